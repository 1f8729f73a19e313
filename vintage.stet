// Tells which of several schemas an unlabeled document follows, and names the versions that can't
// be told apart.
//
// This file has the detector and its answers. The calls and their claims are in detector/:
// - `Detector(releases)` and `Detector.of_releases(releases)` build one (building.stet).
// - `detect_json(source)` and `detect(document)` give a Detection (detecting.stet).
// - `indistinguishable()` groups the versions that have the same documents, `overlaps()` gives an
//   Overlap for each pair that shares one, and `is_compared` says which versions those two cover
//   (comparing.stet).
//
// A release is written with schema.stet, or read with json_schema.stet.

pub module

part detector/building, detector/detecting, detector/comparing, detector/printing, detector/terms

import json
import ./document { Value, parse_json }
import ./explaining/explanation { explain }
import ./explaining/justification {
  are_absences_decisive, are_brief, are_conclusive, are_fair_to, are_true_of,
}
import ./explaining/objection { lone_absence_is_decisive, objection_along }
import ./explaining/trimming { shorten_texts, trim }
import ./observation { Observation }
import ./planning { plan }
import ./pruning { is_pruning_of, prune }
import ./release { Release, is_certain }
import ./schema { Schema, has_a_document, have_same_documents, satisfies }
import ./searching/search { example }
import ./tree { Tree, Turn, is_within }

pub type Detector {
  // Every version, with its gaps waived.
  pub readonly versions: Map<Text, Schema>,
  // The versions that have gaps, and what each allows whatever those say.
  pub readonly certain: Map<Text, Schema>,
  pub readonly tree: Tree,
  // The same versions without their impossible records. Probes and explanations go by these.
  pruned: Map<Text, Schema>,
}
  claim is_within(@tree, max(@versions.size - 1, 0))
  claim every name, _ in @pruned { @versions.has(name) }
  claim every name, schema in @versions {
    @pruned.get(name) is some(pruned) and is_pruning_of(pruned, schema)
  }

pub Detector is Equal

pub data Detection {
  // The versions that the document is known to satisfy, in the order of the releases.
  fits: List<Text>,
  // The versions where that depends on a gap, in the same order.
  may_fit: List<Text> = [],
  // Each of the other versions is in one of these.
  eliminations: List<Elimination>,
}

// The observations, taken together, rule out each of the versions.
pub data Elimination { versions: List<Text>, observations: List<Observation>, stage: Stage }

// Whether a probe of the tree made the observations, or the validation that followed.
pub type Stage = probe | validation

// Two versions that some documents don't tell apart. Each value is an example of such a document.
pub data Overlap {
  first: Text,
  second: Text,
  fits_both: Value,
  only_first: Value?,  // This is none if every document of the first version fits the second too.
  only_second: Value?,
}

// Why a detector can't be built. Each case has the name of the version at fault.
pub type InvalidVersion = duplicate_name(Text) | impossible(Text)
