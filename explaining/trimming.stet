// Drops the observations that an explanation doesn't need, and the ends of its long texts.
//
// Each alternative of a schema is explained separately. So one of them may be faulted for lacking a
// field that the schema as a whole lets a document leave out, although what ruled out the others
// would have ruled it out too.

import ../document { Value }
import ../observation {
  Observation, holder_decides, is_found, is_long_text, is_present, start_is_found,
}
import ../pruning { is_pruned }
import ../schema { Schema }
import ./evidence { Evidence }
import ./justification {
  are_absences_decisive, are_brief, are_conclusive, are_consistent, are_true_of, are_whole,
  is_decisive, is_needed_whole,
}

// The observations that are kept say nothing more than those that were given, and cite no other
// absence.
pub spec fn follow_from(kept: [Observation], given: [Observation]) -> Bool {
  (every value: Value { are_true_of(kept, value) or not are_true_of(given, value) })
    and every each in kept { each.found is not :missing or given.has(each) }
}

pub fn trim(take observations: List<Observation>, schema: Schema) -> List<Observation> {
  proved require are_conclusive(observations, schema) and are_consistent(observations)
  proved require is_pruned(schema)
  claim are_conclusive(result, schema)
  claim are_absences_decisive(result, schema)
  claim follow_from(result, observations)
  claim observations.is_empty() or not result.is_empty()
  claim if are_whole(observations) { are_whole(result) }

  // Absences go first, so that none is kept in place of something that's present.
  var evidence = Evidence(observations)
  drop_absences(edit evidence, schema)
  drop_presences(edit evidence, schema)
  evidence.into_observations()
}

// An absence also shows that its record is there, which may be all that it's needed for. So one
// that's dropped leaves an observation of that record.
fn drop_absences(edit evidence: Evidence, schema: Schema) {
  spec given = old evidence.observations
  proved require are_conclusive(evidence.observations, schema)
  proved require are_consistent(evidence.observations) and is_pruned(schema)
  claim are_conclusive(evidence.observations, schema)
  claim are_absences_decisive(evidence.observations, schema)
  claim follow_from(evidence.observations, given) and evidence.observations.size == given.size
  claim if are_whole(given) { are_whole(evidence.observations) }

  for index in reverse 0..evidence.observations.size {
    invariant follow_from(evidence.observations, given) and evidence.observations.size == given.size
    invariant are_conclusive(evidence.observations, schema)
    invariant every each in evidence.observations[index..] {
      each.found is not :missing or is_decisive(each, evidence.observations, schema)
    }

    if evidence.observations[index].found is not :missing { continue }
    spec before = evidence.observations
    absence = evidence.remove(index)
    holder = absence.holder()
    prove every value: Value {
      is_found(value, holder.path, holder.found)
        == (is_found(value, absence.path, :missing) or is_present(value, absence.path))
    } by {
      holder_decides(value, absence.path)
    }

    end = evidence.observations.size
    evidence.insert(end, holder)

    // The document that these leave has the record, and so has the field.
    prove are_conclusive(evidence.observations, schema) or is_decisive(absence, before, schema)

    if evidence.rules_out(schema) { continue }
    _ = evidence.remove(end)
    evidence.insert(index, absence)
    prove evidence.observations == before
  }
}

fn drop_presences(edit evidence: Evidence, schema: Schema) {
  spec given = old evidence.observations
  proved require are_conclusive(evidence.observations, schema)
  proved require are_absences_decisive(evidence.observations, schema)
  claim are_conclusive(evidence.observations, schema)
  claim are_absences_decisive(evidence.observations, schema)
  claim every each in evidence.observations { given.has(each) }
  claim given.is_empty() or not evidence.observations.is_empty()

  for index in reverse 0..evidence.observations.size {
    if evidence.observations[index].found is :missing { continue }
    present = evidence.remove(index)
    if evidence.rules_out(schema) { continue }
    evidence.insert(index, present)
  }
}

// Cites each long text by its start, unless that would no longer rule the schema out, as when the
// schema has a long constant that starts the same way.
pub fn shorten_texts(take observations: List<Observation>, schema: Schema) -> List<Observation> {
  proved require are_conclusive(observations, schema) and are_consistent(observations)
  proved require are_absences_decisive(observations, schema) and are_whole(observations)
  proved require is_pruned(schema)
  claim are_brief(result, schema)
  claim are_conclusive(result, schema)
  claim are_absences_decisive(result, schema)
  claim follow_from(result, observations)
  claim result.size == observations.size

  // Most eliminations cite no long text, and then there's no need to file anything.
  if observations.all(each => each.shortened() is none) { return observations }
  spec given = observations
  var evidence = Evidence(observations)
  for index in 0..evidence.observations.size {
    invariant follow_from(evidence.observations, given) and evidence.observations.size == given.size
    invariant every done in 0..index {
      not is_long_text(evidence.observations[done].found)
        or is_needed_whole(done, evidence.observations, schema)
    }

    start = evidence.observations[index].shortened() else continue
    spec long = evidence.observations[index]
    prove every value: Value {
      is_found(value, start.path, start.found) or not is_found(value, long.path, long.found)
    } by {
      start_is_found(value, long.path, start.found, long.found)
    }

    whole = evidence.replace(index, start)
    if not evidence.rules_out(schema) { _ = evidence.replace(index, whole) }
  }

  evidence.into_observations()
}
