// Drops the observations that an explanation doesn't need, and the ends of its long texts.
//
// Each alternative of a schema is explained separately. So one of them may be faulted for lacking a
// field that the schema as a whole lets a document leave out, although what ruled out the others
// would have ruled it out too.

import ../document { Value }
import ../observation {
  Observation, holder_decides, is_found, is_long_text, is_present, start_is_found,
}
import ../pruning { is_pruned }
import ../schema { Schema }
import ./facts { Facts, top_is_mirrored }
import ./justification {
  are_absences_decisive, are_brief, are_conclusive, are_consistent, are_true_of, are_whole,
  is_decisive, is_needed_whole,
}
import ./ruling_out { rule_out }

pub fn trim(edit observations: List<Observation>, schema: Schema) {
  proved require are_conclusive(observations, schema) and are_consistent(observations)
  proved require is_pruned(schema)
  claim are_conclusive(observations, schema)
  claim are_absences_decisive(observations, schema)
  claim every value: Value {
    are_true_of(observations, value) or not are_true_of(old observations, value)
  }

  claim every each in observations { each.found is not :missing or (old observations).has(each) }
  claim (old observations).is_empty() or not observations.is_empty()

  var facts = Facts.of(observations)

  // Absences go first, so that none is kept in place of something that's present.
  for index in reverse 0..observations.size {
    invariant facts.mirror(observations) and observations.size == old observations.size
    invariant are_conclusive(observations, schema)
    invariant every value: Value {
      are_true_of(observations, value) or not are_true_of(old observations, value)
    }

    invariant every each in observations {
      each.found is not :missing or (old observations).has(each)
    }

    invariant every each in observations[index..] {
      each.found is not :missing or is_decisive(each, observations, schema)
    }

    if observations[index].found is not :missing { continue }
    spec before = observations
    absence = facts.remove(edit observations, index)

    // It also shows that its record is there, which may be all that it's needed for.
    holder = absence.holder()
    prove every value: Value {
      is_found(value, holder.path, holder.found)
        == (is_found(value, absence.path, :missing) or is_present(value, absence.path))
    } by {
      holder_decides(value, absence.path)
    }

    end = observations.size
    facts.insert(edit observations, end, holder)

    // The document that these leave has the record, and so has the field.
    prove are_conclusive(observations, schema) or is_decisive(absence, before, schema)
    prove every each in observations {
      if each.found is :missing and is_decisive(each, before, schema) {
        is_decisive(each, observations, schema)
      }
    }

    if rule_out(facts, schema) { continue }
    _ = facts.remove(edit observations, end)
    facts.insert(edit observations, index, absence)
    prove observations == before
  }

  for index in reverse 0..observations.size {
    invariant facts.mirror(observations) and index <= observations.size
    invariant are_conclusive(observations, schema) and are_absences_decisive(observations, schema)
    invariant (old observations).is_empty() or not observations.is_empty()
    invariant every each in observations {
      each.found is not :missing or (old observations).has(each)
    }

    invariant every value: Value {
      are_true_of(observations, value) or not are_true_of(old observations, value)
    }

    if observations[index].found is :missing { continue }
    spec before = observations
    present = facts.remove(edit observations, index)
    prove every each in observations { before.has(each) }
    proof top_is_mirrored(facts, observations)
    if rule_out(facts, schema) { continue }
    facts.insert(edit observations, index, present)
    prove observations == before
  }
}

// Cites each long text by its start, unless that would no longer rule the schema out, as when the
// schema has a long constant that starts the same way.
pub fn shorten_texts(edit observations: [Observation], schema: Schema) {
  proved require are_conclusive(observations, schema) and are_consistent(observations)
  proved require are_absences_decisive(observations, schema) and are_whole(observations)
  proved require is_pruned(schema)
  claim are_brief(observations, schema)
  claim are_conclusive(observations, schema)
  claim are_absences_decisive(observations, schema)
  claim every value: Value {
    are_true_of(observations, value) or not are_true_of(old observations, value)
  }

  claim every each in observations { each.found is not :missing or (old observations).has(each) }
  claim observations.size == old observations.size

  // Most eliminations cite no long text, and then there's no need to file anything.
  if observations.all(each => each.shortened() is none) { return }
  var facts = Facts.of(observations)
  for index in 0..observations.size {
    invariant facts.mirror(observations)
    invariant every value: Value {
      are_true_of(observations, value) or not are_true_of(old observations, value)
    }

    invariant every done in 0..index {
      not is_long_text(observations[done].found) or is_needed_whole(done, observations, schema)
    }

    start = observations[index].shortened() else continue
    spec long = observations[index]
    prove every value: Value {
      is_found(value, start.path, start.found) or not is_found(value, long.path, long.found)
    } by {
      start_is_found(value, long.path, start.found, long.found)
    }

    whole = facts.replace(edit observations, index, start)
    if not rule_out(facts, schema) { _ = facts.replace(edit observations, index, whole) }
  }
}
