// Drops the observations that an explanation doesn't need, and the ends of its long texts.
//
// Each alternative of a schema is explained separately. So one of them may be faulted for lacking a
// field that the schema as a whole lets a document leave out, although what ruled out the others
// would have ruled it out too.

part proofs/trimming

import ./document { Value }
import ./observation {
  Found, Observation, Step, contradicts, holder_decides, is_found, holder_for, is_present, may_hold,
  suits_the_top, is_long_text, is_shortening_of, start_is_found,
}
import ./pruning { is_pruned, most_keys }
import ./schema { Record, Schema, is_right_at, records_go_by_keys, satisfies, satisfies_record }
import ./validation {
  are_absences_decisive, is_decisive, are_conclusive, are_consistent, are_true_of, are_brief,
  are_whole, is_needed_whole,
}

pub fn trim(edit observations: List<Observation>, schema: Schema) {
  proved require are_conclusive(observations, schema) and are_consistent(observations)
  proved require is_pruned(schema)
  claim are_conclusive(observations, schema)
  claim are_absences_decisive(observations, schema)
  claim every value: Value {
    are_true_of(observations, value) or not are_true_of(old observations, value)
  }

  claim every each in observations { each.found is not :missing or (old observations).has(each) }
  claim (old observations).is_empty() or not observations.is_empty()

  // Absences go first, so that none is kept in place of something that's present.
  absences = observations.filter(each => each.found is :missing)
  for index, absence in reverse absences {
    invariant are_conclusive(observations, schema)
    invariant every value: Value {
      are_true_of(observations, value) or not are_true_of(old observations, value)
    }

    invariant every each in observations {
      each.found is not :missing
        or absences[..index].has(each)
        or is_decisive(each, observations, schema)
    }

    if not observations.has(absence) { continue }  // It was listed twice.

    // It also shows that its record is there, which may be all that it's needed for.
    holder = absence.holder()
    prove every value: Value {
      is_found(value, holder.path, holder.found)
        == (is_found(value, absence.path, :missing) or is_present(value, absence.path))
    } by {
      holder_decides(value, absence.path)
    }

    rest = observations.filter(each => each != absence) + [holder]

    // The document that `rest` leaves has the record, and so has the field.
    prove are_conclusive(rest, schema) or is_decisive(absence, observations, schema)
    prove every each in rest {
      if each.found is :missing and is_decisive(each, observations, schema) {
        is_decisive(each, rest, schema)
      }
    }

    if rule_out(rest, schema) { observations = rest }
  }

  for index in reverse 0..observations.size {
    if observations[index].found is :missing { continue }
    rest = observations[..index] + observations[index + 1..]
    if rule_out(rest, schema) { observations = rest }
  }
}

// Cites each long text by its start, unless that would no longer rule the schema out, as when the
// schema has a long constant that starts the same way.
pub fn shorten_texts(edit observations: [Observation], schema: Schema) {
  proved require are_conclusive(observations, schema) and are_consistent(observations)
  proved require are_absences_decisive(observations, schema) and are_whole(observations)
  proved require is_pruned(schema)
  claim are_brief(observations, schema)
  claim are_conclusive(observations, schema)
  claim are_absences_decisive(observations, schema)
  claim every value: Value {
    are_true_of(observations, value) or not are_true_of(old observations, value)
  }

  claim every each in observations { each.found is not :missing or (old observations).has(each) }
  claim observations.size == old observations.size

  for index in 0..observations.size {
    invariant every value: Value {
      are_true_of(observations, value) or not are_true_of(old observations, value)
    }

    invariant every done in 0..index {
      not is_long_text(observations[done].found) or is_needed_whole(done, observations, schema)
    }

    start = observations[index].shortened() else continue
    spec long = observations[index]
    prove every value: Value {
      is_found(value, start.path, start.found) or not is_found(value, long.path, long.found)
    } by {
      start_is_found(value, long.path, start.found, long.found)
    }

    whole = replace(edit observations[index], start)
    if not rule_out(observations, schema) { observations[index] = whole }
  }
}

// Whether the observations, taken together, leave none of the schema's alternatives standing.
fn rule_out(observations: [Observation], schema: Schema) -> Bool {
  claim if result {
    not observations.is_empty() and are_conclusive(observations, schema)
  }

  claim if not observations.is_empty() and are_consistent(observations) and is_pruned(schema) {
    result or not are_conclusive(observations, schema)
  }

  if observations.is_empty() { return false }
  if observations.any(each => contradicts(schema, each.path, each.found)) { return true }

  if schema is :one_of(options) { return options.all(option => rule_out(observations, option)) }

  steps = first_steps(observations)
  for index, step in steps {
    invariant if are_consistent(observations) and is_pruned(schema) {
      every done in steps[..index] { can_fill_if_entered(observations, schema, done) }
    }

    part = match (schema, step) {
      (:list(each), :item(_)) => each.value
      (:record(record), :key(key)) => record.schema_of(key)
      else => continue
    }

    inner = inside(step, observations)
    if rule_out(inner, part) { return true }
  }

  // The proof that a document is left has to build one, with these keys.
  if schema is :record(record) and record.fields.size + steps.size > most_keys {
    panic("a record has too many keys")
  }

  prove every document: Value {
    if are_true_of(observations, document) and is_pruned(schema) {
      not are_conclusive(observations, schema)
    }
  } by {
    a_document_is_left(observations, steps, schema, document)
  }

  false
}

fn first_steps(observations: [Observation]) -> List<Step> {
  claim every each in observations { each.path.is_empty() or result.has(each.path[0]) }

  Set.of(observations.filter_map(each => each.path.first())).keys()
}

// Returns what's known of the part at `step`. If that part is missing, nothing is.
fn inside(step: Step, observations: [Observation]) -> List<Observation> {
  claim every value: Value {
    if are_true_of(observations, value) { describe_part(result, value, step) }
  }

  claim is_inside(result, step, observations)

  var inner = List<Observation>()
  for each in observations {
    if each.path.first() == step and (each.path.size > 1 or each.found is not :missing) {
      inner.push(Observation { path: each.path[1..], found: each.found })
    }
  }

  inner
}

// If there are any observations, the value has a part at `step`, and they're true of it.
spec fn describe_part(observations: [Observation], value: Value, step: Step) -> Bool {
  observations.is_empty() or match (value, step) {
    (:list(items), :item(index)) => index < items.size and are_true_of(observations, items[index])
    (:record(members), :key(key)) =>
      members.get(key) is some(member) and are_true_of(observations, member)
    else => false
  }
}
