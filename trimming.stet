// Drops the observations that an explanation doesn't need.
//
// Each alternative of a schema is explained separately. So one of them may be faulted for lacking a
// field that the schema as a whole lets a document leave out, although what ruled out the others
// would have ruled it out too.

part proofs/trimming

import ./document { Value }
import ./observation { Observation, Step, contradicts, holder_decides, is_found, suits_the_top }
import ./pruning { is_pruned }
import ./schema { Record, Schema, is_right_at, records_go_by_keys, satisfies, satisfies_record }
import ./validation { are_conclusive, are_consistent, are_true_of }

// This is as many keys as a Map can hold.
const most_keys = (1 << 32) - 1

pub fn trim(edit observations: List<Observation>, schema: Schema) {
  proved require are_conclusive(observations, schema) and are_consistent(observations)
  claim are_conclusive(observations, schema)
  claim every value: Value {
    are_true_of(observations, value) or not are_true_of(old observations, value)
  }

  claim every each in observations { each.found is not :missing or (old observations).has(each) }
  claim (old observations).is_empty() or not observations.is_empty()

  // Absences go first, so that none is kept in place of something that's present.
  for absence in reverse observations.filter(each => each.found is :missing) {
    // It also shows that its record is there, which may be all that it's needed for.
    holder = absence.holder()
    prove every value: Value {
      if are_true_of(old observations, value) { is_found(value, holder.path, holder.found) }
    } by {
      holder_decides(value, absence.path)
    }

    rest = observations.filter(each => each != absence) + [holder]
    if rule_out(rest, schema) { observations = rest }
  }

  for index in reverse 0..observations.size {
    if observations[index].found is :missing { continue }
    rest = observations[..index] + observations[index + 1..]
    if rule_out(rest, schema) { observations = rest }
  }
}

// Whether the observations, taken together, leave none of the schema's alternatives standing.
fn rule_out(observations: [Observation], schema: Schema) -> Bool {
  claim if result {
    not observations.is_empty() and are_conclusive(observations, schema)
  }

  claim if not observations.is_empty() and are_consistent(observations) and is_pruned(schema) {
    result or not are_conclusive(observations, schema)
  }

  if observations.is_empty() { return false }
  if observations.any(each => contradicts(schema, each.path, each.found)) { return true }

  if schema is :one_of(options) { return options.all(option => rule_out(observations, option)) }

  steps = first_steps(observations)
  for index, step in steps {
    invariant if are_consistent(observations) and is_pruned(schema) {
      every done in steps[..index] { can_fill_if_entered(observations, schema, done) }
    }

    part = match (schema, step) {
      (:list(each), :item(_)) => each.value
      (:record(record), :key(key)) => record.schema_of(key)
      else => continue
    }

    inner = inside(step, observations)
    if rule_out(inner, part) { return true }
    proof part_can_be_filled(observations, step, inner, part)
  }

  // The proof that a document is left has to build one, with these keys.
  if schema is :record(record) and record.fields.size + steps.size > most_keys {
    panic("a record has too many keys")
  }

  prove every document: Value {
    if are_true_of(observations, document) and is_pruned(schema) {
      not are_conclusive(observations, schema)
    }
  } by {
    a_document_is_left(observations, steps, schema, document)
  }

  false
}

fn first_steps(observations: [Observation]) -> List<Step> {
  claim every each in observations { each.path.is_empty() or result.has(each.path[0]) }

  Set.of(observations.filter_map(each => each.path.first())).keys()
}

// Returns what's known of the part at `step`. If that part is missing, nothing is.
fn inside(step: Step, observations: [Observation]) -> List<Observation> {
  claim every value: Value {
    if are_true_of(observations, value) { describe_part(result, value, step) }
  }

  claim is_inside(result, step, observations)

  var inner = List<Observation>()
  for each in observations {
    if each.path.first() == step and (each.path.size > 1 or each.found is not :missing) {
      inner.push(Observation { path: each.path[1..], found: each.found })
    }
  }

  inner
}

// If there are any observations, the value has a part at `step`, and they're true of it.
spec fn describe_part(observations: [Observation], value: Value, step: Step) -> Bool {
  observations.is_empty() or match (value, step) {
    (:list(items), :item(index)) => index < items.size and are_true_of(observations, items[index])
    (:record(members), :key(key)) =>
      members.get(key) is some(member) and are_true_of(observations, member)
    else => false
  }
}
