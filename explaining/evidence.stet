// The observations that are being trimmed. Each edit is followed by asking whether they still rule
// a schema out, so they're kept filed by path, and aren't filed again for each question.

import ../observation { Observation }
import ../pruning { is_pruned }
import ../schema { Schema }
import ./facts { Facts, top_is_mirrored }
import ./justification { are_conclusive, are_consistent }
import ./ruling_out { rule_out }

pub type Evidence {
  // These are in the order in which they'll be cited.
  pub readonly observations: List<Observation>,
  facts: Facts,
}
  claim @facts.mirror(@observations)

pub fn Evidence.new(take observations: List<Observation>) -> Evidence {
  claim result.observations == observations

  facts = Facts.of(observations)
  Evidence { observations, facts }
}

pub fn Evidence.into_observations(take self) -> List<Observation> {
  claim result == @observations

  take @observations
}

pub fn Evidence.rules_out(self, schema: Schema) -> Bool {
  claim if result {
    not @observations.is_empty() and are_conclusive(@observations, schema)
  }

  claim if not @observations.is_empty() and are_consistent(@observations) and is_pruned(schema) {
    result == are_conclusive(@observations, schema)
  }

  proof top_is_mirrored(@facts, @observations)
  rule_out(@facts, schema)
}

pub fn Evidence.insert(edit self, index: Size, take other: Observation) {
  proved require index <= @observations.size
  claim @observations == (old @observations)[..index] + [other] + (old @observations)[index..]

  @facts.file(other.path, other.found)
  @observations.insert(index, other)
}

pub fn Evidence.remove(edit self, index: Size) -> Observation {
  proved require index < @observations.size
  claim result == (old @observations)[index]
  claim @observations == (old @observations)[..index] + (old @observations)[index + 1..]

  @facts.unfile(@observations[index].path, @observations[index].found)
  @observations.remove(index)
}

pub fn Evidence.replace(edit self, index: Size, take other: Observation) -> Observation {
  proved require index < @observations.size
  claim result == (old @observations)[index]
  claim @observations == (old @observations)[..index] + [other] + (old @observations)[index + 1..]

  @facts.file(other.path, other.found)
  @facts.unfile(@observations[index].path, @observations[index].found)
  replace(edit @observations[index], other)
}
