// Proves that following a step in the facts is the same as picking out the observations that take
// it.

part of facts

// The observations of the part at `step`, restated from there.
pub spec fn inside(step: Step, observations: [Observation]) -> [Observation] {
  claim result.size <= observations.size

  last = observations.last() else return []
  before = inside(step, observations[..observations.size - 1])
  if last.path.first() != step { return before }
  before + [Observation { path: last.path[1..], found: last.found }]
}

proof fn inside_counts(step: Step, observations: [Observation], path: [Step], found: Found) {
  claim times_observed(path, found, inside(step, observations))
    == times_observed([step] + path, found, observations)

  if observations.last() is some(last) {
    inside_counts(step, observations[..observations.size - 1], path, found)
  }
}

pub proof fn inside_restates(step: Step, observations: [Observation]) {
  claim every each in observations {
    if each.path.first() == step {
      any inner in inside(step, observations) {
        inner.path == each.path[1..] and inner.found == each.found
      }
    }
  }

  claim every inner in inside(step, observations) {
    any each in observations {
      each.path.first() == step and inner.path == each.path[1..] and inner.found == each.found
    }
  }

  if not observations.is_empty() { inside_restates(step, observations[..observations.size - 1]) }
}

pub proof fn parts_mirror(facts: Facts, observations: [Observation], step: Step) {
  require facts.mirror(observations)
  claim if facts.parts.get(step) is some(part) { part.mirror(inside(step, observations)) }

  if facts.parts.get(step) is some(part) {
    prove every fact: Fact {
      part.count(fact) == times_observed(fact.path, fact.found, inside(step, observations))
    } by {
      inside_counts(step, observations, fact.path, fact.found)
    }
  }
}

proof fn something_is_filed(facts: Facts) {
  require not facts.is_empty()
  claim any fact: Fact { facts.count(fact) > 0 }

  if facts.here.first() is some(found) {
    prove facts.count(Fact { path: [], found }) > 0
  } else {
    step = facts.parts.key_at(0)
    part = facts.parts.value_at(0)
    something_is_filed(part)
    prove every fact: Fact {
      part.count(fact) == facts.count(Fact { path: [step] + fact.path, found: fact.found })
    }
  }
}

// What's filed at the top is just what the observations say of it.
pub proof fn top_is_mirrored(facts: Facts, observations: [Observation]) {
  require facts.mirror(observations)
  claim facts.is_empty() == observations.is_empty()
  claim every each in observations {
    if each.path.first() is some(step) { facts.parts.has(step) } else { facts.here.has(each.found) }
  } by {
    prove facts.count(Fact { path: each.path, found: each.found }) > 0
  }

  claim every found in facts.here {
    any each in observations { each.path.is_empty() and each.found == found }
  } by {
    prove facts.count(Fact { path: [], found }) > 0
  }

  if not facts.is_empty() { something_is_filed(facts) }
  if observations.first() is some(first) {
    prove facts.count(Fact { path: first.path, found: first.found }) > 0
  }
}
