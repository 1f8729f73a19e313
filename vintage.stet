// Tells which of several schemas an unlabeled document follows.

pub module

import json
import ./document { Value, parse_json }
import ./observation { Observation }
import ./planning { plan }
import ./schema { Schema, satisfies }
import ./tree { Tree, Turn, is_within }
import ./trimming { trim }
import ./validation { are_conclusive, are_fair_to, are_true_of, explain, objection_along }

pub type Detector { pub readonly versions: Map<Text, Schema>, pub readonly tree: Tree }
  claim is_within(@tree, max(@versions.size - 1, 0))

pub data Detection {
  // Every version that the document satisfies, in the order that the detector was given them.
  fits: List<Text>,
  // Each of the other versions is in one of these.
  eliminations: List<Elimination>,
}

// The observations, taken together, rule out each of the versions.
pub data Elimination { versions: List<Text>, observations: List<Observation>, stage: Stage }

// Whether a probe of the tree made the observations, or the validation that followed.
pub type Stage = probe | validation

pub type InvalidVersion = duplicate_name(Text)

InvalidVersion is Shown {
  fn text(self) -> Text {
    match self {
      :duplicate_name(name) => "two versions are named {json.quote(name)}"
    }
  }
}

Elimination is Shown {
  fn text(self) -> Text {
    "not {@versions.join(", ")}: {@observations.map(each => "{each}").join(" and ")}"
  }
}

Detection is Shown {
  fn text(self) -> Text {
    var text: Text = if @fits.is_empty() { "fits no version" } else { "fits {@fits.join(", ")}" }
    for elimination in @eliminations { text.add("\n  {elimination}") }
    text
  }
}

// Takes each release's name and schema. The tree has at most `probes_per_version` probes for each
// release. Fewer leave more to validation, and never change which versions fit.
pub fn Detector.new(releases: [(Str, Schema)], probes_per_version: u16 = 8) -> Detector
    fails InvalidVersion {
  claim if succeeds {
    result.versions.size == releases.size
      and every (name, schema) in releases { identical(result.versions.get(name), some(schema)) }
  }

  var versions = Map<Text, Schema>()
  for (name, schema) in releases {
    if versions.has(name) { fail :duplicate_name(name) }
    versions[name] = schema
  }

  Detector { versions, tree: plan(versions, probes_per_version) }
}

// Fails only if `source` can't be read. A document that fits no version has empty `fits`.
pub fn Detector.detect_json(self, source: [u8]) -> Detection fails json.Error {
  @detect(parse_json(source))
}

pub fn Detector.detect(self, document: Value) -> Detection {
  // The answer is exactly the versions that the document satisfies.
  claim every name: Text {
    result.fits.has(name) == (@versions.get(name) is some(schema) and satisfies(document, schema))
  }

  // A version that the document satisfies is never eliminated, and every other one is.
  claim every name, schema in @versions {
    is_eliminated(name, result.eliminations) == not satisfies(document, schema)
  }

  claim every each in result.eliminations { is_justified(each, @versions, document) }

  var eliminations = List<Elimination>(), fits = List<Text>()
  dropped = @probe(document, edit eliminations)
  for name, schema in @versions {
    if dropped.has(name) { continue }
    if schema.accepts(document) {
      fits.push(name)
      continue
    }

    var observations = explain(schema, document)
    trim(edit observations, schema)
    eliminate(edit eliminations, name, observations, :validation)
  }

  Detection { fits, eliminations }
}

// Eliminates the versions that the tree drops, and returns their names. The tree only says where to
// look. A version is eliminated by what's found there, so no fault in a tree can lose one.
fn Detector.probe(self, document: Value, edit eliminations: List<Elimination>) -> Set<Text> {
  proved require eliminations.is_empty()
  claim every name: Text { result.has(name) == is_eliminated(name, eliminations) }
  claim every each in eliminations { is_justified(each, @versions, document) }

  var turns = List<Turn>(), dropped = Set<Text>()
  @tree.walk(document, edit turns)
  for turn in turns {
    for name in turn.dropped {
      if @versions.get(name) is some(schema)
          and objection_along(turn.path, schema, document) is some(objection) {
        eliminate(edit eliminations, name, [objection], :probe)
        dropped.add(name)
      }
    }
  }

  dropped
}

// Versions that fall to the same observations share one entry. That also keeps a long text in the
// document from being held once for each of them.
fn eliminate(
  edit eliminations: List<Elimination>,
  name: Str,
  observations: [Observation],
  stage: Stage,
) {
  match eliminations.find_where(each => each.stage == stage and each.observations == observations) {
    some(index) => eliminations[index].versions.push(name)
    none => eliminations.push(Elimination { versions: [name], observations, stage })
  }
}

pub spec fn is_eliminated(name: Text, eliminations: [Elimination]) -> Bool {
  any each in eliminations { each.versions.has(name) }
}

// The observations are true of the document, they're enough to rule out each version that's named,
// and they call a field missing only if that version requires it.
pub spec fn is_justified(
  elimination: Elimination,
  versions: Map<Text, Schema>,
  document: Value,
) -> Bool {
  observations = elimination.observations
  not observations.is_empty()
    and are_true_of(observations, document)
    and every name in elimination.versions {
      versions.get(name) is some(schema)
        and are_conclusive(observations, schema)
        and are_fair_to(observations, schema)
    }
}
