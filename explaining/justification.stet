// What it takes for observations to justify an elimination. The claims on explaining are stated in
// these terms, and none of this is ever run.

import ../document { Value }
import ../observation {
  Observation, is_found, is_long_text, is_present, is_required, is_shortening_of,
}
import ../schema { Schema, satisfies }

pub spec fn are_true_of(observations: [Observation], value: Value) -> Bool {
  every each in observations { is_found(value, each.path, each.found) }
}

pub spec fn are_consistent(observations: [Observation]) -> Bool {
  any value: Value { are_true_of(observations, value) }
}

// No value of which all the observations are true can satisfy the schema.
pub spec fn are_conclusive(observations: [Observation], schema: Schema) -> Bool {
  every value: Value {
    not (are_true_of(observations, value) and satisfies(value, schema))
  }
}

// Nothing is cited as missing unless the schema requires it.
pub spec fn are_fair_to(observations: [Observation], schema: Schema) -> Bool {
  every each in observations { each.found is not :missing or is_required(schema, each.path) }
}

// Whatever is cited as missing makes the difference: the schema has a document that has that field,
// and of which all the other observations are true.
pub spec fn are_absences_decisive(observations: [Observation], schema: Schema) -> Bool {
  every each in observations {
    each.found is not :missing or is_decisive(each, observations, schema)
  }
}

pub spec fn is_decisive(absence: Observation, observations: [Observation], schema: Schema) -> Bool {
  any value: Value {
    satisfies(value, schema) and is_present(value, absence.path) and every other in observations {
      other == absence or is_found(value, other.path, other.found)
    }
  }
}

pub spec fn are_whole(observations: [Observation]) -> Bool {
  every each in observations { each.found is not :text_start(_) }
}

// Each start has 40 characters, and a longer text is only cited whole where it has to be.
pub spec fn are_brief(observations: [Observation], schema: Schema) -> Bool {
  every index, each in observations {
    if each.found is :text_start(start) {
      start.char_count() == 40
    } else {
      not is_long_text(each.found) or is_needed_whole(index, observations, schema)
    }
  }
}

// The schema has a document whose text starts as this one does, and of which all the other
// observations are true.
pub spec fn is_needed_whole(index: Int, observations: [Observation], schema: Schema) -> Bool {
  whole = observations.get(index) else return false
  any start: Observation {
    is_shortening_of(start, whole) and any value: Value {
      satisfies(value, schema)
        and is_found(value, start.path, start.found)
        and every at, other in observations {
          at == index or is_found(value, other.path, other.found)
        }
    }
  }
}
