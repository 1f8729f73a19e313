// Says why a value that failed validation doesn't satisfy its schema. trimming.stet then drops what
// the explanation doesn't need.

import ../document { Value }
import ../observation { Observation, Step, describe }
import ../schema { Schema, satisfies }
import ../tags { has_wrong_tag, wrong_tag }
import ./justification { are_conclusive, are_consistent, are_fair_to, are_true_of, are_whole }

// Returns observations that rule the schema out. It takes several only where the schema has
// alternatives that fail in different places.
//
// What's present is preferred to what's absent, so that a square with a bad side isn't blamed for
// having no radius. A wrong tag comes first of all, since the rest of that record may be large.
pub fn explain(schema: Schema, value: Value) -> List<Observation> {
  proved require not satisfies(value, schema)
  claim not result.is_empty()
  claim are_true_of(result, value)
  claim are_conclusive(result, schema)
  claim are_fair_to(result, schema)
  claim are_whole(result)

  var best = List<Observation>()
  match (schema, value) {
    (:one_of(options), :list(_) | :record(_)) => {
      for option in options { add_new(edit best, explain(option, value)) }
      drop_implied(edit best)
    }
    (:list(each), :list(items)) => for index, item in items {
      invariant best.is_empty() or are_conclusive(best, schema)
      invariant not best.is_empty() or every done in items[..index] { satisfies(done, each) }

      if each.accepts(item) { continue }
      is_present_fault = has_present_fault(each, item)
      if not is_present_fault and not best.is_empty() { continue }
      best = under(:item(index), explain(each, item))

      // A program that imports this package needs this step for its own proof.
      prove are_conclusive(best, schema)
      if is_present_fault { return best }
    }
    (:record(record), :record(members)) => {
      if wrong_tag(record, members) is some(key) {
        return under(:key(key), explain(record.schema_of(key), members[key]))
      }

      for key, member in members {
        invariant best.is_empty() or are_conclusive(best, schema)
        invariant not best.is_empty() or every other, done in members {
          _rest.has(other) or satisfies(done, record.schema_of(other))
        }

        inner = record.schema_of(key)
        if inner.accepts(member) { continue }
        is_present_fault = has_present_fault(inner, member)
        if not is_present_fault and not best.is_empty() { continue }
        best = under(:key(key), explain(inner, member))

        // This one is for such a program too.
        prove are_conclusive(best, schema)
        if is_present_fault { return best }
      }

      if record.first_missing(members) is some(key) {
        return [Observation { path: [:key(key)], found: :missing }]
      }
    }
    else => {}
  }

  if best.is_empty() { [Observation { path: [], found: describe(value) }] } else { best }
}

fn add_new(edit observations: List<Observation>, take more: List<Observation>) {
  claim every each in old observations { observations.has(each) }
  claim every each in more { observations.has(each) }
  claim every each in observations { (old observations).has(each) or more.has(each) }

  more.retain(each => not observations.has(each))
  observations.append(more)
}

// Whatever is observed inside a record or a list shows that it's one. Saying that as well, at each
// level of a deep document, would take memory by the square of its depth.
fn drop_implied(edit observations: List<Observation>) {
  proved require are_consistent(observations)
  claim every each in observations { (old observations).has(each) }
  claim every value: Value {
    are_true_of(observations, value) == are_true_of(old observations, value)
  }

  if observations.any(each => not each.path.is_empty()) {
    observations.retain(each => not each.path.is_empty())
  }
}

// Whether the value would be refused even if no field were required. That's much less work to see
// than an explanation is, and a document may have faults throughout.
fn has_present_fault(schema: Schema, value: Value) -> Bool {
  match (schema, value) {
    (:one_of(options), _) =>
      options.all(option => has_wrong_tag(option, value) or has_present_fault(option, value))
    (:list(each), :list(items)) => items.any(item => has_present_fault(each, item))
    (:record(record), :record(members)) =>
      members.any((key, member) => has_present_fault(record.schema_of(key), member))
    else => not schema.accepts(value)
  }
}

// Restates observations of a part as observations of the value that holds it.
fn under(step: Step, take observations: List<Observation>) -> List<Observation> {
  claim result
    == observations.map(each => Observation { path: [step] + each.path, found: each.found })

  for edit each in observations { each.path.insert(0, step) }
  observations
}
