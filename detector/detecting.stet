// Says which versions a document fits, and why it doesn't fit the others.

part of vintage

// Fails only if `source` can't be read. A document that fits no version has empty `fits`.
pub fn Detector.detect_json(self, source: [u8]) -> Detection fails json.Error {
  // So all that's claimed of `detect` holds for the document that was read.
  claim if parse_json(source) returns document { succeeds and result == @detect(document) }
  claim if parse_json(source) fails { fails }
  claim if json.has_lone_surrogate(source) { fails }

  @detect(parse_json(source))
}

pub fn Detector.detect(self, document: Value) -> Detection {
  // The fits are exactly the versions that the document satisfies whatever their gaps say.
  claim every name: Text {
    result.fits.has(name)
      == (@versions.get(name) is some(schema) and is_certain(document, schema, @certain.get(name)))
  }

  // Only a version with gaps may fit.
  claim every name in result.may_fit { @certain.has(name) }

  // A version that the document satisfies with its gaps waived is never eliminated, and every other
  // one is.
  claim every name, schema in @versions {
    is_eliminated(name, result.eliminations) == not satisfies(document, schema)
  }

  claim every each in result.eliminations { is_justified(each, @versions, document) }

  // Each version is named once, and nothing else is.
  claim every name: Text {
    result.fits.count_of(name)
        + result.may_fit.count_of(name)
        + times_eliminated(name, result.eliminations)
      == Int(@versions.has(name))
  }

  // Both lists keep the order of the versions.
  claim result.fits
    == @versions.entry_list()
      .filter(each => is_certain(document, each.value, @certain.get(each.key)))
      .map(each => each.key)
  claim result.may_fit
    == @versions.entry_list()
      .filter(
        each => satisfies(document, each.value)
          and not is_certain(document, each.value, @certain.get(each.key))
      )
      .map(each => each.key)

  var eliminations = List<Elimination>(), fits = List<Text>(), may_fit = List<Text>()
  dropped = @eliminate_by_tree(document, edit eliminations)
  for name, schema in @versions {
    invariant are_justified(eliminations, @versions, document)
    invariant every other: Text {
      fits.count_of(other) + may_fit.count_of(other) + times_eliminated(other, eliminations)
        == Int(dropped.has(other) or (@versions.has(other) and not _rest.has(other)))
    }

    if dropped.has(name) { continue }
    if schema.accepts(document) {
      depends_on_a_gap = @certain.get(name) is some(certain) and not certain.accepts(document)
      if depends_on_a_gap { may_fit.push(name) } else { fits.push(name) }
      continue
    }

    pruned = @pruned[name]
    observations = shorten_texts(trim(explain(pruned, document), pruned), pruned)
    @eliminate(name, observations, :validation, edit eliminations)
  }

  Detection { fits, may_fit, eliminations }
}

// Eliminates the versions that the tree drops, and returns their names. The tree only says where to
// look. A version is eliminated by what's found there, so no fault in a tree can lose one.
fn Detector.eliminate_by_tree(
  self,
  document: Value,
  edit eliminations: List<Elimination>,
) -> Set<Text> {
  proved require eliminations.is_empty()
  claim every name: Text { result.has(name) == is_eliminated(name, eliminations) }
  claim every name: Text {
    times_eliminated(name, eliminations) == Int(result.has(name))
  }

  claim every name in result {
    @versions.get(name) is some(schema) and not satisfies(document, schema)
  }

  claim are_justified(eliminations, @versions, document)

  var turns = List<Turn>(), dropped = Set<Text>()
  @tree.walk(document, edit turns)
  for turn in turns {
    for name in turn.dropped {
      if not dropped.has(name)
          and @pruned.get(name) is some(pruned)
          and objection_along(turn.path, pruned, document) is some(objection) {
        proof lone_absence_is_decisive(objection, pruned, document)
        @eliminate(name, shorten_texts([objection], pruned), :probe, edit eliminations)
        dropped.add(name)
      }
    }
  }

  dropped
}

// Versions that fall to the same observations share one entry. That also keeps a text that has to
// be cited whole from being held once for each of them.
fn Detector.eliminate(
  self,
  name: Str,
  observations: [Observation],
  stage: Stage,
  edit eliminations: List<Elimination>,
) {
  proved require @versions.has(name) and not observations.is_empty()
  proved require @pruned.get(name) is some(pruned)
    and are_conclusive(observations, pruned)
    and are_fair_to(observations, pruned)
    and are_absences_decisive(observations, pruned)
    and are_brief(observations, pruned)
  claim every document: Value {
    if are_true_of(observations, document)
        and are_justified(old eliminations, @versions, document) {
      are_justified(eliminations, @versions, document)
    }
  }

  claim every other: Text {
    times_eliminated(other, eliminations)
      == times_eliminated(other, old eliminations) + Int(other == name)
  }

  claim every other: Text {
    is_eliminated(other, eliminations) == (other == name or is_eliminated(other, old eliminations))
  }

  prove are_absences_decisive(observations, @versions[name])
  match eliminations.find_where(each => each.stage == stage and each.observations == observations) {
    some(index) => eliminations[index].versions.push(name)
    none => eliminations.push(Elimination { versions: [name], observations, stage })
  }
}
