// Says why a value doesn't satisfy a schema.

import ./document { Value }
import ./observation {
  Found, Observation, Step, contradicts, describe, holder_comes_first, holder_for, is_found,
  is_long_text, is_present, is_required, is_shortening_of, look, may_hold,
}
import ./schema { Schema, satisfies }
import ./tags { has_wrong_tag, wrong_tag }

pub spec fn are_true_of(observations: [Observation], value: Value) -> Bool {
  every each in observations { is_found(value, each.path, each.found) }
}

pub spec fn are_consistent(observations: [Observation]) -> Bool {
  any value: Value { are_true_of(observations, value) }
}

// No value of which all the observations are true can satisfy the schema.
pub spec fn are_conclusive(observations: [Observation], schema: Schema) -> Bool {
  every value: Value {
    not (are_true_of(observations, value) and satisfies(value, schema))
  }
}

// Nothing is cited as missing unless the schema requires it.
pub spec fn are_fair_to(observations: [Observation], schema: Schema) -> Bool {
  every each in observations { each.found is not :missing or is_required(schema, each.path) }
}

// Whatever is cited as missing makes the difference: the schema has a document that has that field,
// and of which all the other observations are true.
pub spec fn are_absences_decisive(observations: [Observation], schema: Schema) -> Bool {
  every each in observations {
    each.found is not :missing or is_decisive(each, observations, schema)
  }
}

pub spec fn is_decisive(absence: Observation, observations: [Observation], schema: Schema) -> Bool {
  any value: Value {
    satisfies(value, schema) and is_present(value, absence.path) and every other in observations {
      other == absence or is_found(value, other.path, other.found)
    }
  }
}

pub spec fn are_whole(observations: [Observation]) -> Bool {
  every each in observations { each.found is not :text_start(_) }
}

// Each start has 40 characters, and a longer text is only cited whole where it has to be.
pub spec fn are_brief(observations: [Observation], schema: Schema) -> Bool {
  every index, each in observations {
    if each.found is :text_start(start) {
      start.char_count() == 40
    } else {
      not is_long_text(each.found) or is_needed_whole(index, observations, schema)
    }
  }
}

// The schema has a document whose text starts as this one does, and of which all the other
// observations are true.
pub spec fn is_needed_whole(index: Int, observations: [Observation], schema: Schema) -> Bool {
  whole = observations.get(index) else return false
  any start: Observation {
    is_shortening_of(start, whole) and any value: Value {
      satisfies(value, schema)
        and is_found(value, start.path, start.found)
        and every at, other in observations {
          at == index or is_found(value, other.path, other.found)
        }
    }
  }
}

// Returns observations that rule the schema out. It takes several only where the schema has
// alternatives that fail in different places.
//
// What's present is preferred to what's absent, so that a square with a bad side isn't blamed for
// having no radius. A wrong tag comes first of all, since the rest of that record may be large.
pub fn explain(schema: Schema, value: Value) -> List<Observation> {
  proved require not satisfies(value, schema)
  claim not result.is_empty()
  claim are_true_of(result, value)
  claim are_conclusive(result, schema)
  claim are_fair_to(result, schema)
  claim are_whole(result)

  var best = List<Observation>()
  match (schema, value) {
    (:one_of(options), :list(_) | :record(_)) => {
      for option in options { add_new(edit best, explain(option, value)) }
      drop_implied(edit best)
    }
    (:list(each), :list(items)) => for index, item in items {
      invariant best.is_empty() or are_conclusive(best, schema)
      invariant not best.is_empty() or every done in items[..index] { satisfies(done, each) }

      if each.accepts(item) { continue }
      is_present_fault = has_present_fault(each, item)
      if not is_present_fault and not best.is_empty() { continue }
      best = under(:item(index), explain(each, item))

      // A program that imports this package needs this step for its own proof.
      prove are_conclusive(best, schema)
      if is_present_fault { return best }
    }
    (:record(record), :record(members)) => {
      if wrong_tag(record, members) is some(key) {
        return under(:key(key), explain(record.schema_of(key), members[key]))
      }

      for key, member in members {
        invariant best.is_empty() or are_conclusive(best, schema)
        invariant not best.is_empty() or every other, done in members {
          _rest.has(other) or satisfies(done, record.schema_of(other))
        }

        inner = record.schema_of(key)
        if inner.accepts(member) { continue }
        is_present_fault = has_present_fault(inner, member)
        if not is_present_fault and not best.is_empty() { continue }
        best = under(:key(key), explain(inner, member))

        // This one is for such a program too.
        prove are_conclusive(best, schema)
        if is_present_fault { return best }
      }

      if record.first_missing(members) is some(key) {
        return [Observation { path: [:key(key)], found: :missing }]
      }
    }
    else => {}
  }

  if best.is_empty() { [Observation { path: [], found: describe(value) }] } else { best }
}

// Returns the first observation on the way to `path` that rules the schema out by itself. So a
// version that has no `author` record is faulted for that record, and not for what's missing in it.
pub fn objection_along(path: [Step], schema: Schema, value: Value) -> Observation? {
  claim if result is some(found) {
    are_true_of([found], value) and are_conclusive([found], schema) and are_fair_to([found], schema)
  }

  claim if result is some(found) { are_whole([found]) }
  claim if result is some(absence) and absence.found is :missing {
    not absence.path.is_empty()
      and may_hold(schema, absence.path[..absence.path.size - 1], holder_for(absence.path))
  }

  spec var holder: Found = :missing
  for depth in 0..path.size + 1 {
    invariant if depth > 0 and holder is :list | :record {
      may_hold(schema, path[..depth - 1], holder)
    }

    found = try look(value, path[..depth])
    prove if depth > 0 { holder == holder_for(path[..depth]) } by {
      holder_comes_first(value, path[..depth], holder, found)
    }

    if contradicts(schema, path[..depth], found) {
      return Observation { path: path[..depth], found }
    }

    spec holder = found
  }

  none
}

fn add_new(edit observations: List<Observation>, take more: List<Observation>) {
  claim every each in old observations { observations.has(each) }
  claim every each in more { observations.has(each) }
  claim every each in observations { (old observations).has(each) or more.has(each) }

  more.retain(each => not observations.has(each))
  observations.append(more)
}

// Whatever is observed inside a record or a list shows that it's one. Saying that as well, at each
// level of a deep document, would take memory by the square of its depth.
fn drop_implied(edit observations: List<Observation>) {
  proved require are_consistent(observations)
  claim every each in observations { (old observations).has(each) }
  claim every value: Value {
    are_true_of(observations, value) == are_true_of(old observations, value)
  }

  if observations.any(each => not each.path.is_empty()) {
    observations.retain(each => not each.path.is_empty())
  }
}

// Whether the value would be refused even if no field were required. That's much less work to see
// than an explanation is, and a document may have faults throughout.
fn has_present_fault(schema: Schema, value: Value) -> Bool {
  match (schema, value) {
    (:one_of(options), _) =>
      options.all(option => has_wrong_tag(option, value) or has_present_fault(option, value))
    (:list(each), :list(items)) => items.any(item => has_present_fault(each, item))
    (:record(record), :record(members)) =>
      members.any((key, member) => has_present_fault(record.schema_of(key), member))
    else => not schema.accepts(value)
  }
}

// Restates observations of a part as observations of the value that holds it.
fn under(step: Step, take observations: List<Observation>) -> List<Observation> {
  claim result
    == observations.map(each => Observation { path: [step] + each.path, found: each.found })

  for edit each in observations { each.path.insert(0, step) }
  observations
}
