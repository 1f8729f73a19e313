// Decides whether some observations are enough to rule a schema out, whatever else a document
// holds.

part proofs/ruling_out

import ../document { Value }
import ../observation { Found, Observation, Step, contradicts, is_found, suits_the_top }
import ../pruning { is_pruned, most_keys }
import ../schema { Record, Schema, satisfies }
import ./facts { Facts, inside, inside_restates, parts_mirror, top_is_mirrored }
import ./justification { are_conclusive, are_consistent, are_true_of }

// Whether the observations, taken together, leave none of the schema's alternatives standing.
pub fn rule_out(facts: Facts, schema: Schema) -> Bool {
  claim if result { not facts.is_empty() and leave_nothing(facts, schema) }
  claim if not facts.is_empty() and is_pruned(schema) { result or leave_a_document(facts, schema) }

  proof the_top_decides(facts, schema)
  if facts.is_empty() or schema is :anything { return false }
  if facts.here.any(found => contradicts(schema, [], found)) { return true }

  if schema is :one_of(options) {
    return options.all(option => plainly_rule_out(facts, option) or rule_out(facts, option))
  }

  for step, part in facts.parts {
    invariant if is_pruned(schema) {
      every done, _ in facts.parts { _rest.has(done) or leave_room_at(done, facts, schema) }
    }

    proof a_part_decides(facts, step, part, schema)
    if rule_out_at(step, part, schema, inner => rule_out(part, inner)) { return true }
  }

  // The proof that a document is left has to build one, with these keys.
  if schema is :record(record) and record.fields.size + facts.parts.size > most_keys {
    panic("a record has too many keys")
  }

  prove if is_pruned(schema) { leave_a_document(facts, schema) } by {
    room_leaves_a_document(facts, schema)
  }

  false
}

// The quick look at an alternative, as tags.stet describes. It enters no further union. It needn't
// choose what to look at, since there's only as much as was observed.
fn plainly_rule_out(facts: Facts, schema: Schema) -> Bool {
  claim if result { leave_nothing(facts, schema) }

  proof the_top_decides(facts, schema)
  if facts.here.any(found => contradicts(schema, [], found)) { return true }
  if schema is :anything | :one_of(_) { return false }
  for step, part in facts.parts {
    proof a_part_decides(facts, step, part, schema)
    if rule_out_at(step, part, schema, inner => plainly_rule_out(part, inner)) { return true }
  }

  false
}

// Whether what's known of the part at `step` rules out the schema that holds it. If that depends on
// the part's own schema, `rules_out_inner` decides.
fn rule_out_at(
  step: Step,
  part: Facts,
  schema: Schema,
  rules_out_inner: fn(Schema) -> Bool,
) -> Bool {
  is_missing = part.here.has(:missing)
  match (schema, step) {
    (:list(each), :item(_)) => not is_missing and rules_out_inner(each)
    (:record(record), :key(key)) if is_missing => record.requires(key)
    (:record(record), :key(key)) => rules_out_inner(record.schema_of(key))
    else => true
  }
}
