// Observations, filed by their paths. Those of a deep document mostly share a long way down, which
// can then be followed once for all of them.

part proofs/facts

import ../observation { Found, Observation, Step }

pub type Facts {
  // What was found at this place, once for each observation of it.
  pub readonly here: List<Found> = [],
  pub readonly parts: Map<Step, Facts> = Map(),
}
  claim every _, part in @parts { not part.is_empty() }

pub fn Facts.is_empty(self) -> Bool { @here.is_empty() and @parts.is_empty() }

// An observation whose path may be of any length, as the proofs' inductions need.
pub spec data Fact { path: List<Step>, found: Found }

pub spec fn Facts.count(self, fact: Fact) -> Int {
  claim result >= 0

  step = fact.path.first() else return @here.count_of(fact.found)
  part = @parts.get(step) else return 0
  part.count(Fact { path: fact.path[1..], found: fact.found })
}

// Each of the observations is filed as often as it's listed, and nothing else is.
pub spec fn Facts.mirror(self, observations: [Observation]) -> Bool {
  every fact: Fact {
    @count(fact) == times_observed(fact.path, fact.found, observations)
  }
}

spec fn times_observed(path: [Step], found: Found, observations: [Observation]) -> Int {
  observations.count(each => each.path == path and each.found == found)
}

pub fn Facts.of(observations: [Observation]) -> Facts {
  claim result.mirror(observations)

  var facts = Facts {}
  for each in observations { facts.file(each.path, each.found) }

  facts
}

pub fn Facts.file(edit self, path: [Step], found: Found) {
  claim not @is_empty()
  claim every fact: Fact {
    @count(fact) == (old self).count(fact) + Int(fact.path == path and fact.found == found)
  }

  step = path.first() else return @here.push(found)

  // allow(may-not-terminate): each call has a shorter path, and none is deeper than its document.
  @parts.get_or_insert(step, Facts {}).file(path[1..], found)
}

pub fn Facts.unfile(edit self, path: [Step], found: Found) {
  proved require @count(Fact { path, found }) > 0
  claim every fact: Fact {
    @count(fact) == (old self).count(fact) - Int(fact.path == path and fact.found == found)
  }

  if path.first() is some(step) {
    edit part = @parts[step]
    part.unfile(path[1..], found)
    if part.is_empty() { @parts.swap_remove(step) }
  } else {
    @here.remove(@here.find(found) else panic("it was filed here"))
  }
}
