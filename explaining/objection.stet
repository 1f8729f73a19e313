// Says why a probe of the tree eliminates a version. That takes one observation, on the way to the
// place that was probed.

part proofs/objection

import ../document { Value }
import ../observation {
  Found, Observation, Step, contradicts, holder_comes_first, holder_decides, holder_for, is_found,
  look, may_hold,
}
import ../pruning { is_pruned }
import ../schema { Schema, satisfies }
import ./justification {
  are_absences_decisive, are_conclusive, are_fair_to, are_true_of, are_whole,
}
import ./ruling_out { a_document_is_left }

// Returns the first observation on the way to `path` that rules the schema out by itself. So a
// version that has no `author` record is faulted for that record, and not for what's missing in it.
pub fn objection_along(path: [Step], schema: Schema, value: Value) -> Observation? {
  claim if result is some(found) {
    are_true_of([found], value) and are_conclusive([found], schema) and are_fair_to([found], schema)
  }

  claim if result is some(found) { are_whole([found]) }
  claim if result is some(absence) and absence.found is :missing {
    not absence.path.is_empty()
      and may_hold(schema, absence.path[..absence.path.size - 1], holder_for(absence.path))
  }

  spec var holder: Found = :missing
  for depth in 0..path.size + 1 {
    invariant if depth > 0 and holder is :list | :record {
      may_hold(schema, path[..depth - 1], holder)
    }

    found = try look(value, path[..depth])
    prove if depth > 0 { holder == holder_for(path[..depth]) } by {
      holder_comes_first(value, path[..depth], holder, found)
    }

    if contradicts(schema, path[..depth], found) {
      return Observation { path: path[..depth], found }
    }

    spec holder = found
  }

  none
}
