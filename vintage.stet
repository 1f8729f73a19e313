// Tells which of several schemas an unlabeled document follows.

pub module

import json
import ./document { Value, parse_json }
import ./observation { Observation }
import ./schema { Schema, satisfies }
import ./trimming { trim }
import ./validation { are_conclusive, are_fair_to, are_true_of, explain }

pub type Detector { pub readonly versions: Map<Text, Schema> }

pub data Detection {
  // Every version that the document satisfies, in the order that the detector was given them.
  fits: List<Text>,
  // Each of the other versions is in one of these.
  eliminations: List<Elimination>,
}

// The observations, taken together, rule out each of the versions.
pub data Elimination { versions: List<Text>, observations: List<Observation> }

pub type InvalidVersion = duplicate_name(Text)

InvalidVersion is Shown {
  fn text(self) -> Text {
    match self {
      :duplicate_name(name) => "two versions are named {json.quote(name)}"
    }
  }
}

Elimination is Shown {
  fn text(self) -> Text {
    "not {@versions.join(", ")}: {@observations.map(each => "{each}").join(" and ")}"
  }
}

Detection is Shown {
  fn text(self) -> Text {
    var text: Text = if @fits.is_empty() { "fits no version" } else { "fits {@fits.join(", ")}" }
    for elimination in @eliminations { text.add("\n  {elimination}") }
    text
  }
}

// Takes each release's name and schema.
pub fn Detector.new(releases: [(Str, Schema)]) -> Detector fails InvalidVersion {
  claim if succeeds {
    result.versions.size == releases.size
      and every (name, schema) in releases { identical(result.versions.get(name), some(schema)) }
  }

  var versions = Map<Text, Schema>()
  for (name, schema) in releases {
    if versions.has(name) { fail :duplicate_name(name) }
    versions[name] = schema
  }

  Detector { versions }
}

// Fails only if `source` can't be read. A document that fits no version has empty `fits`.
pub fn Detector.detect_json(self, source: [u8]) -> Detection fails json.Error {
  @detect(parse_json(source))
}

pub fn Detector.detect(self, document: Value) -> Detection {
  // The answer is exactly the versions that the document satisfies.
  claim every name: Text {
    result.fits.has(name) == (@versions.get(name) is some(schema) and satisfies(document, schema))
  }

  // A version that the document satisfies is never eliminated, and every other one is.
  claim every name, schema in @versions {
    is_eliminated(name, result.eliminations) == not satisfies(document, schema)
  }

  claim every each in result.eliminations { is_justified(each, @versions, document) }

  var fits = List<Text>(), eliminations = List<Elimination>()
  for name, schema in @versions {
    if schema.accepts(document) {
      fits.push(name)
      continue
    }

    var observations = explain(schema, document)
    trim(edit observations, schema)
    eliminate(edit eliminations, name, observations)
  }

  Detection { fits, eliminations }
}

// Versions that fall to the same observations share one entry. That also keeps a long text in the
// document from being held once for each of them.
fn eliminate(edit eliminations: List<Elimination>, name: Str, observations: [Observation]) {
  match eliminations.find_where(each => each.observations == observations) {
    some(index) => eliminations[index].versions.push(name)
    none => eliminations.push(Elimination { versions: [name], observations })
  }
}

pub spec fn is_eliminated(name: Text, eliminations: [Elimination]) -> Bool {
  any each in eliminations { each.versions.has(name) }
}

// The observations are true of the document, they're enough to rule out each version that's named,
// and they call a field missing only if that version requires it.
pub spec fn is_justified(
  elimination: Elimination,
  versions: Map<Text, Schema>,
  document: Value,
) -> Bool {
  observations = elimination.observations
  not observations.is_empty()
    and are_true_of(observations, document)
    and every name in elimination.versions {
      versions.get(name) is some(schema)
        and are_conclusive(observations, schema)
        and are_fair_to(observations, schema)
    }
}
