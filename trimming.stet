// Drops the observations that an explanation doesn't need, and the ends of its long texts.
//
// Each alternative of a schema is explained separately. So one of them may be faulted for lacking a
// field that the schema as a whole lets a document leave out, although what ruled out the others
// would have ruled it out too.

part proofs/trimming

import ./document { Value }
import ./facts { Facts, inside, inside_restates, parts_mirror, top_is_mirrored }
import ./observation {
  Found, Observation, Step, contradicts, holder_decides, is_found, holder_for, is_present, may_hold,
  suits_the_top, is_long_text, is_shortening_of, start_is_found,
}
import ./pruning { is_pruned, most_keys }
import ./schema { Record, Schema, is_right_at, records_go_by_keys, satisfies, satisfies_record }
import ./validation {
  are_absences_decisive, is_decisive, are_conclusive, are_consistent, are_true_of, are_brief,
  are_whole, is_needed_whole,
}

pub fn trim(edit observations: List<Observation>, schema: Schema) {
  proved require are_conclusive(observations, schema) and are_consistent(observations)
  proved require is_pruned(schema)
  claim are_conclusive(observations, schema)
  claim are_absences_decisive(observations, schema)
  claim every value: Value {
    are_true_of(observations, value) or not are_true_of(old observations, value)
  }

  claim every each in observations { each.found is not :missing or (old observations).has(each) }
  claim (old observations).is_empty() or not observations.is_empty()

  var facts = Facts.of(observations)

  // Absences go first, so that none is kept in place of something that's present.
  for index in reverse 0..observations.size {
    invariant facts.mirror(observations) and observations.size == old observations.size
    invariant are_conclusive(observations, schema)
    invariant every value: Value {
      are_true_of(observations, value) or not are_true_of(old observations, value)
    }

    invariant every each in observations {
      each.found is not :missing or (old observations).has(each)
    }

    invariant every each in observations[index..] {
      each.found is not :missing or is_decisive(each, observations, schema)
    }

    if observations[index].found is not :missing { continue }
    spec before = observations
    absence = facts.remove(edit observations, index)

    // It also shows that its record is there, which may be all that it's needed for.
    holder = absence.holder()
    prove every value: Value {
      is_found(value, holder.path, holder.found)
        == (is_found(value, absence.path, :missing) or is_present(value, absence.path))
    } by {
      holder_decides(value, absence.path)
    }

    end = observations.size
    facts.insert(edit observations, end, holder)

    // The document that these leave has the record, and so has the field.
    prove are_conclusive(observations, schema) or is_decisive(absence, before, schema)
    prove every each in observations {
      if each.found is :missing and is_decisive(each, before, schema) {
        is_decisive(each, observations, schema)
      }
    }

    if rule_out(facts, schema) { continue }
    _ = facts.remove(edit observations, end)
    facts.insert(edit observations, index, absence)
    prove observations == before
  }

  for index in reverse 0..observations.size {
    invariant facts.mirror(observations) and index <= observations.size
    invariant are_conclusive(observations, schema) and are_absences_decisive(observations, schema)
    invariant (old observations).is_empty() or not observations.is_empty()
    invariant every each in observations {
      each.found is not :missing or (old observations).has(each)
    }

    invariant every value: Value {
      are_true_of(observations, value) or not are_true_of(old observations, value)
    }

    if observations[index].found is :missing { continue }
    spec before = observations
    present = facts.remove(edit observations, index)
    prove every each in observations { before.has(each) }
    proof top_is_mirrored(facts, observations)
    if rule_out(facts, schema) { continue }
    facts.insert(edit observations, index, present)
    prove observations == before
  }
}

// Cites each long text by its start, unless that would no longer rule the schema out, as when the
// schema has a long constant that starts the same way.
pub fn shorten_texts(edit observations: [Observation], schema: Schema) {
  proved require are_conclusive(observations, schema) and are_consistent(observations)
  proved require are_absences_decisive(observations, schema) and are_whole(observations)
  proved require is_pruned(schema)
  claim are_brief(observations, schema)
  claim are_conclusive(observations, schema)
  claim are_absences_decisive(observations, schema)
  claim every value: Value {
    are_true_of(observations, value) or not are_true_of(old observations, value)
  }

  claim every each in observations { each.found is not :missing or (old observations).has(each) }
  claim observations.size == old observations.size

  // Most eliminations cite no long text, and then there's no need to file anything.
  if observations.all(each => each.shortened() is none) { return }
  var facts = Facts.of(observations)
  for index in 0..observations.size {
    invariant facts.mirror(observations)
    invariant every value: Value {
      are_true_of(observations, value) or not are_true_of(old observations, value)
    }

    invariant every done in 0..index {
      not is_long_text(observations[done].found) or is_needed_whole(done, observations, schema)
    }

    start = observations[index].shortened() else continue
    spec long = observations[index]
    prove every value: Value {
      is_found(value, start.path, start.found) or not is_found(value, long.path, long.found)
    } by {
      start_is_found(value, long.path, start.found, long.found)
    }

    whole = facts.replace(edit observations, index, start)
    if not rule_out(facts, schema) { _ = facts.replace(edit observations, index, whole) }
  }
}

// Whether the observations, taken together, leave none of the schema's alternatives standing.
fn rule_out(facts: Facts, schema: Schema) -> Bool {
  claim if result { not facts.is_empty() and leave_nothing(facts, schema) }
  claim if not facts.is_empty() and is_pruned(schema) { result or leave_a_document(facts, schema) }

  proof the_top_decides(facts, schema)
  if facts.is_empty() or schema is :anything { return false }
  if facts.here.any(found => contradicts(schema, [], found)) { return true }

  if schema is :one_of(options) {
    return options.all(option => plainly_rule_out(facts, option) or rule_out(facts, option))
  }

  for step, part in facts.parts {
    invariant if is_pruned(schema) {
      every done, _ in facts.parts { _rest.has(done) or leave_room_at(done, facts, schema) }
    }

    proof a_part_decides(facts, step, part, schema)
    if rule_out_at(step, part, schema, inner => rule_out(part, inner)) { return true }
  }

  // The proof that a document is left has to build one, with these keys.
  if schema is :record(record) and record.fields.size + facts.parts.size > most_keys {
    panic("a record has too many keys")
  }

  prove if is_pruned(schema) { leave_a_document(facts, schema) } by {
    room_leaves_a_document(facts, schema)
  }

  false
}

// The quick look at an alternative, as tags.stet describes. It enters no further union. It needn't
// choose what to look at, since there's only as much as was observed.
fn plainly_rule_out(facts: Facts, schema: Schema) -> Bool {
  claim if result { leave_nothing(facts, schema) }

  proof the_top_decides(facts, schema)
  if facts.here.any(found => contradicts(schema, [], found)) { return true }
  if schema is :anything | :one_of(_) { return false }
  for step, part in facts.parts {
    proof a_part_decides(facts, step, part, schema)
    if rule_out_at(step, part, schema, inner => plainly_rule_out(part, inner)) { return true }
  }

  false
}

// Whether what's known of the part at `step` rules out the schema that holds it. If that depends on
// the part's own schema, `rules_out_inner` decides.
fn rule_out_at(
  step: Step,
  part: Facts,
  schema: Schema,
  rules_out_inner: fn(Schema) -> Bool,
) -> Bool {
  is_missing = part.here.has(:missing)
  match (schema, step) {
    (:list(each), :item(_)) => not is_missing and rules_out_inner(each)
    (:record(record), :key(key)) if is_missing => record.requires(key)
    (:record(record), :key(key)) => rules_out_inner(record.schema_of(key))
    else => true
  }
}
