// Says why a value that failed validation doesn't satisfy its schema. trimming.stet then drops what
// the explanation doesn't need.

import ../document { Value }
import ../observation { Observation, Step, describe }
import ../schema { Schema, satisfies }
import ./blame { item_to_blame, key_to_blame }
import ./justification { are_conclusive, are_consistent, are_fair_to, are_true_of, are_whole }

// Returns observations that rule the schema out. It takes several only where the schema has
// alternatives that fail in different places.
pub fn explain(schema: Schema, value: Value) -> List<Observation> {
  proved require not satisfies(value, schema)
  claim not result.is_empty()
  claim are_true_of(result, value)
  claim are_conclusive(result, schema)
  claim are_fair_to(result, schema)
  claim are_whole(result)

  match (schema, value) {
    (:one_of(options), :list(_) | :record(_)) if not options.is_empty() => {
      var all = List<Observation>()
      for option in options { add_new(edit all, explain(option, value)) }
      drop_implied(edit all)
      return all
    }
    (:list(each), :list(items)) => if item_to_blame(each, items) is some(index) {
      return under(:item(index), explain(each, items[index]))
    }
    (:record(record), :record(members)) => if key_to_blame(record, members) is some(key) {
      member = members.get(key) else return [Observation { path: [:key(key)], found: :missing }]
      return under(:key(key), explain(record.schema_of(key), member))
    }
    else => {}
  }

  // No part is to blame, so it's the value itself that the schema doesn't allow.
  [Observation { path: [], found: describe(value) }]
}

fn add_new(edit observations: List<Observation>, take more: List<Observation>) {
  claim every each in old observations { observations.has(each) }
  claim every each in more { observations.has(each) }
  claim every each in observations { (old observations).has(each) or more.has(each) }

  more.retain(each => not observations.has(each))
  observations.append(more)
}

// Whatever is observed inside a record or a list shows that it's one. Saying that as well, at each
// level of a deep document, would take memory by the square of its depth.
fn drop_implied(edit observations: List<Observation>) {
  proved require are_consistent(observations)
  claim every each in observations { (old observations).has(each) }
  claim every value: Value {
    are_true_of(observations, value) == are_true_of(old observations, value)
  }

  if observations.any(each => not each.path.is_empty()) {
    observations.retain(each => not each.path.is_empty())
  }
}

// Restates observations of a part as observations of the value that holds it.
fn under(step: Step, take observations: List<Observation>) -> List<Observation> {
  claim result
    == observations.map(each => Observation { path: [step] + each.path, found: each.found })

  for edit each in observations { each.path.insert(0, step) }
  observations
}
