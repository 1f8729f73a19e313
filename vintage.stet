// Tells which of several schemas an unlabeled document follows, and names the versions that can't
// be told apart.

pub module

import json
import ./document { Value, parse_json }
import ./observation { Observation }
import ./planning { plan }
import ./pruning { is_pruning_of, prune }
import ./release { Release, is_certain }
import ./schema { Schema, has_a_document, have_same_documents, satisfies }
import ./search { example }
import ./tree { Tree, Turn, is_within }
import ./trimming { lone_absence_is_decisive, shorten_texts, trim }
import ./validation {
  are_absences_decisive, are_brief, are_conclusive, are_fair_to, are_true_of, explain,
  objection_along,
}

pub type Detector {
  // Every version, with its gaps waived.
  pub readonly versions: Map<Text, Schema>,
  // The versions that have gaps, and what each allows whatever those say.
  pub readonly certain: Map<Text, Schema>,
  pub readonly tree: Tree,
  // The same versions without their impossible records. Probes and explanations go by these.
  pruned: Map<Text, Schema>,
}
  claim is_within(@tree, max(@versions.size - 1, 0))
  claim every name, _ in @pruned { @versions.has(name) }
  claim every name, schema in @versions {
    @pruned.get(name) is some(pruned) and is_pruning_of(pruned, schema)
  }

pub Detector is Equal

pub data Detection {
  // The versions that the document is known to satisfy, in the order of the releases.
  fits: List<Text>,
  // The versions where that depends on a gap, in the same order.
  may_fit: List<Text> = [],
  // Each of the other versions is in one of these.
  eliminations: List<Elimination>,
}

// The observations, taken together, rule out each of the versions.
pub data Elimination { versions: List<Text>, observations: List<Observation>, stage: Stage }

// Whether a probe of the tree made the observations, or the validation that followed.
pub type Stage = probe | validation

// Two versions that some documents don't tell apart. Each value is an example of such a document.
pub data Overlap {
  first: Text,
  second: Text,
  fits_both: Value,
  only_first: Value?,  // This is none if every document of the first version fits the second too.
  only_second: Value?,
}

pub type InvalidVersion = duplicate_name(Text) | impossible(Text)

InvalidVersion is Shown {
  fn text(self) -> Text {
    match self {
      :duplicate_name(name) => "two versions are named {json.quote(name)}"
      :impossible(name) => "no document can satisfy version {json.quote(name)}"
    }
  }
}

Elimination is Shown {
  fn text(self) -> Text {
    "not {@versions.join(", ")}: {@observations.map(each => "{each}").join(" and ")}"
  }
}

Detection is Shown {
  fn text(self) -> Text {
    var halves = List<Text>()
    if not @fits.is_empty() { halves.push("fits {@fits.join(", ")}") }
    if not @may_fit.is_empty() { halves.push("may fit {@may_fit.join(", ")}") }
    var text: Text = if halves.is_empty() { "fits no version" } else { halves.join("; ") }
    for elimination in @eliminations { text.add("\n  {elimination}") }
    text
  }
}

Overlap is Shown {
  fn text(self) -> Text {
    match (@only_first, @only_second) {
      (none, none) => "{@first} and {@second} have the same documents"
      (none, some(_)) => "every document of {@first} fits {@second} too"
      (some(_), none) => "every document of {@second} fits {@first} too"
      (some(_), some(_)) => "{@first} and {@second} both fit {@fits_both}"
    }
  }
}

// Takes each release's name and schema. The tree has at most `probes_per_version` probes for each
// release. Fewer leave more to validation, and never change which versions fit.
pub fn Detector.new(releases: [(Str, Schema)], probes_per_version: u16 = 8) -> Detector
    fails InvalidVersion {
  claim if succeeds {
    result.versions.size == releases.size
      and every (name, schema) in releases { identical(result.versions.get(name), some(schema)) }
  }

  claim if succeeds {
    every index, (name, schema) in releases {
      result.versions.position(name) == index and has_a_document(schema)
    }
  }

  claim if succeeds { result.certain.is_empty() }

  // The groups and the overlaps cover every handwritten version.
  claim if succeeds {
    every (name, _) in releases {
      result.is_compared(name, true) and result.is_compared(name, false)
    }
  }

  // It only refuses releases for a reason that's true of them.
  claim if fails :duplicate_name(name) {
    any j in 0..releases.size {
      releases[j].0 == name and any i in 0..j { releases[i].0 == name }
    }
  }

  claim if fails :impossible(name) {
    any release in releases { release.0 == name and not has_a_document(release.1) }
  }

  Detector.of_releases(
    releases.map(((name, schema)) => (name, Release.handwritten(schema))),
    probes_per_version,
  )
}

// The same for releases that may have gaps. One is only impossible if it's so with those waived.
pub fn Detector.of_releases(releases: [(Str, Release)], probes_per_version: u16 = 8) -> Detector
    fails InvalidVersion {
  claim if succeeds {
    result.versions.size == releases.size and every (name, release) in releases {
      identical(result.versions.get(name), some(release.waived))
        and identical(result.certain.get(name), release.certain)
    }
  }

  claim if succeeds {
    every index, (name, release) in releases {
      result.versions.position(name) == index and has_a_document(release.waived)
    }
  }

  claim if succeeds {
    result.certain.is_empty() == every (_, release) in releases { release.gaps.is_empty() }
  }

  // A version without gaps is never left out of comparing, and none is when gaps are waived.
  claim if succeeds {
    every (name, release) in releases {
      result.is_compared(name, true) and result.is_compared(name, false) == release.gaps.is_empty()
    }
  }

  claim if fails :duplicate_name(name) {
    any j in 0..releases.size {
      releases[j].0 == name and any i in 0..j { releases[i].0 == name }
    }
  }

  claim if fails :impossible(name) {
    any release in releases { release.0 == name and not has_a_document(release.1.waived) }
  }

  var versions = Map<Text, Schema>(), certain = Map<Text, Schema>(), pruned = Map<Text, Schema>()
  for index, (name, release) in releases {
    invariant every known, _ in versions {
      any i in 0..index { releases[i].0 == known }
    }

    invariant every known, _ in certain { versions.has(known) }
    invariant pruned.size == versions.size
      and every other: Text { pruned.has(other) == versions.has(other) }

    if versions.has(name) { fail :duplicate_name(name) }
    if example([release.waived], []) is none { fail :impossible(name) }
    versions[name] = release.waived
    pruned[name] = prune(release.waived)
    if release.certain is some(schema) { certain[name] = schema }
  }

  Detector { versions, certain, tree: plan(pruned, probes_per_version), pruned }
}

// Fails only if `source` can't be read. A document that fits no version has empty `fits`.
pub fn Detector.detect_json(self, source: [u8]) -> Detection fails json.Error {
  // So all that's claimed of `detect` holds for the document that was read.
  claim if parse_json(source) returns document { succeeds and result == @detect(document) }
  claim if parse_json(source) fails { fails }
  claim if json.has_lone_surrogate(source) { fails }

  @detect(parse_json(source))
}

pub fn Detector.detect(self, document: Value) -> Detection {
  // The fits are exactly the versions that the document satisfies whatever their gaps say.
  claim every name: Text {
    result.fits.has(name)
      == (@versions.get(name) is some(schema) and is_certain(document, schema, @certain.get(name)))
  }

  // Only a version with gaps may fit.
  claim every name in result.may_fit { @certain.has(name) }

  // A version that the document satisfies with its gaps waived is never eliminated, and every other
  // one is.
  claim every name, schema in @versions {
    is_eliminated(name, result.eliminations) == not satisfies(document, schema)
  }

  claim every each in result.eliminations { is_justified(each, @versions, document) }

  // Each version is named once, and nothing else is.
  claim every name: Text {
    result.fits.count_of(name)
        + result.may_fit.count_of(name)
        + times_eliminated(name, result.eliminations)
      == Int(@versions.has(name))
  }

  // Both lists keep the order of the versions.
  claim result.fits
    == @versions.entry_list()
      .filter(each => is_certain(document, each.value, @certain.get(each.key)))
      .map(each => each.key)
  claim result.may_fit
    == @versions.entry_list()
      .filter(
        each => satisfies(document, each.value)
          and not is_certain(document, each.value, @certain.get(each.key))
      )
      .map(each => each.key)

  var eliminations = List<Elimination>(), fits = List<Text>(), may_fit = List<Text>()
  dropped = @probe(document, edit eliminations)
  for name, schema in @versions {
    invariant are_justified(eliminations, @versions, document)
    invariant every other: Text {
      fits.count_of(other) + may_fit.count_of(other) + times_eliminated(other, eliminations)
        == Int(dropped.has(other) or (@versions.has(other) and not _rest.has(other)))
    }

    if dropped.has(name) { continue }
    if schema.accepts(document) {
      depends_on_a_gap = @certain.get(name) is some(certain) and not certain.accepts(document)
      if depends_on_a_gap { may_fit.push(name) } else { fits.push(name) }
      continue
    }

    var observations = explain(@pruned[name], document)
    trim(edit observations, @pruned[name])
    shorten_texts(edit observations, @pruned[name])
    @eliminate(name, observations, :validation, edit eliminations)
  }

  Detection { fits, may_fit, eliminations }
}

// Eliminates the versions that the tree drops, and returns their names. The tree only says where to
// look. A version is eliminated by what's found there, so no fault in a tree can lose one.
fn Detector.probe(self, document: Value, edit eliminations: List<Elimination>) -> Set<Text> {
  proved require eliminations.is_empty()
  claim every name: Text { result.has(name) == is_eliminated(name, eliminations) }
  claim every name: Text {
    times_eliminated(name, eliminations) == Int(result.has(name))
  }

  claim every name in result {
    @versions.get(name) is some(schema) and not satisfies(document, schema)
  }

  claim are_justified(eliminations, @versions, document)

  var turns = List<Turn>(), dropped = Set<Text>()
  @tree.walk(document, edit turns)
  for turn in turns {
    for name in turn.dropped {
      if not dropped.has(name)
          and @pruned.get(name) is some(pruned)
          and objection_along(turn.path, pruned, document) is some(objection) {
        proof lone_absence_is_decisive(objection, pruned, document)
        var observations = [objection]
        shorten_texts(edit observations, pruned)
        @eliminate(name, observations, :probe, edit eliminations)
        dropped.add(name)
      }
    }
  }

  dropped
}

// Versions that fall to the same observations share one entry. That also keeps a text that has to
// be cited whole from being held once for each of them.
fn Detector.eliminate(
  self,
  name: Str,
  observations: [Observation],
  stage: Stage,
  edit eliminations: List<Elimination>,
) {
  proved require @versions.has(name) and not observations.is_empty()
  proved require @pruned.get(name) is some(pruned)
    and are_conclusive(observations, pruned)
    and are_fair_to(observations, pruned)
    and are_absences_decisive(observations, pruned)
    and are_brief(observations, pruned)
  claim every document: Value {
    if are_true_of(observations, document)
        and are_justified(old eliminations, @versions, document) {
      are_justified(eliminations, @versions, document)
    }
  }

  claim every other: Text {
    times_eliminated(other, eliminations)
      == times_eliminated(other, old eliminations) + Int(other == name)
  }

  claim every other: Text {
    is_eliminated(other, eliminations) == (other == name or is_eliminated(other, old eliminations))
  }

  prove are_absences_decisive(observations, @versions[name])
  match eliminations.find_where(each => each.stage == stage and each.observations == observations) {
    some(index) => eliminations[index].versions.push(name)
    none => eliminations.push(Elimination { versions: [name], observations, stage })
  }
}

// Nothing exact can be said of a version with gaps, so it's left out unless they're waived.
pub fn Detector.is_compared(self, name: Text, waive_gaps: Bool) -> Bool {
  // The claims on the groups and the overlaps call this too, so only these say who's left out.
  claim if @versions.has(name) and not @certain.has(name) { result }
  claim if @versions.has(name) and @certain.has(name) { result == waive_gaps }
  claim if result { @versions.has(name) }

  @versions.has(name) and (waive_gaps or not @certain.has(name))
}

// Returns each group of versions that have exactly the same documents. No document can ever tell
// the versions in a group apart, except by a gap that was waived.
pub fn Detector.indistinguishable(self, waive_gaps: Bool = false) -> List<List<Text>> {
  // Two versions share a group exactly when both are compared, and no document tells them apart.
  claim every a, first in @versions {
    every b, second in @versions {
      a == b
        or are_grouped(a, b, result)
          == (@is_compared(a, waive_gaps)
            and @is_compared(b, waive_gaps)
            and have_same_documents(first, second))
    }
  }

  // No version is named twice, or stands alone, and nothing else is named.
  claim every name: Text {
    times_grouped(name, result) <= Int(@is_compared(name, waive_gaps))
  }

  claim every group in result { group.size > 1 }

  var groups = List<List<Text>>()
  for name, schema in @versions {
    invariant every other: Text {
      times_grouped(other, groups) == Int(@is_compared(other, waive_gaps) and not _rest.has(other))
    }

    invariant every other, _ in @versions {
      _rest.has(other)
        or not @is_compared(other, waive_gaps)
        or any group in groups { group.has(other) }
    }

    invariant every group in groups {
      not group.is_empty() and every member in group { are_alike(group[0], member, @versions) }
    }

    invariant every i in 0..groups.size {
      every j in 0..i { not are_alike(groups[i][0], groups[j][0], @versions) }
    }

    if not @is_compared(name, waive_gaps) { continue }
    match groups.find_where(group => are_equivalent(@versions[group[0]], schema)) {
      some(index) => groups[index].push(name)
      none => groups.push([name])
    }
  }

  prove every group in groups {
    every a in group {
      every b in group { are_alike(a, b, @versions) }
    }
  }

  prove every group in groups {
    every a in group { @is_compared(a, waive_gaps) }
  }

  prove every a, _ in @versions {
    every b, _ in @versions {
      are_grouped(a, b, groups)
        == (@is_compared(a, waive_gaps)
          and @is_compared(b, waive_gaps)
          and are_alike(a, b, @versions))
    }
  }

  groups.filter(group => group.size > 1)
}

pub spec fn are_grouped(a: Text, b: Text, groups: [List<Text>]) -> Bool {
  any group in groups { group.has(a) and group.has(b) }
}

pub spec fn times_grouped(name: Text, groups: [List<Text>]) -> Int {
  groups.sum(group => group.count_of(name))
}

spec fn are_alike(a: Text, b: Text, versions: Map<Text, Schema>) -> Bool {
  versions.get(a) is some(first)
    and versions.get(b) is some(second)
    and have_same_documents(first, second)
}

fn are_equivalent(a: Schema, b: Schema) -> Bool {
  claim result == have_same_documents(a, b)

  example([a], [b]) is none and example([b], [a]) is none
}

// Returns each pair of versions that one document can fit. If there are none with gaps waived,
// `detect` never leaves more than one version.
pub fn Detector.overlaps(self, waive_gaps: Bool = false) -> List<Overlap> {
  claim every each in result { has_true_examples(each, @versions) }
  claim every each in result {
    @is_compared(each.first, waive_gaps) and @is_compared(each.second, waive_gaps)
  }

  // Each pair that shares a document is listed once, in the order of the versions.
  claim every i in 0..@versions.size { are_listed(result, self, waive_gaps, i, @versions.size) }
  claim every each in result { pair_of(each, @versions).0 < pair_of(each, @versions).1 }

  claim every later in 1..result.size {
    comes_before(pair_of(result[later - 1], @versions), pair_of(result[later], @versions))
  }

  var overlaps = List<Overlap>()
  for i in 0..@versions.size {
    invariant every done in 0..i { are_listed(overlaps, self, waive_gaps, done, @versions.size) }

    if not @is_compared(@versions.key_at(i), waive_gaps) { continue }
    for j in i + 1..@versions.size {
      invariant are_listed(overlaps, self, waive_gaps, i, j)
      invariant every done in 0..i { are_listed(overlaps, self, waive_gaps, done, @versions.size) }
      invariant every each in overlaps { comes_before(pair_of(each, @versions), (i, j)) }

      if not @is_compared(@versions.key_at(j), waive_gaps) { continue }
      a = @versions.value_at(i)
      b = @versions.value_at(j)
      fits_both = example([a, b], []) else continue
      overlap = Overlap {
        first: @versions.key_at(i),
        second: @versions.key_at(j),
        fits_both,
        only_first: example([a], [b]),
        only_second: example([b], [a]),
      }

      // This keeps the proof quick.
      prove has_true_examples(overlap, @versions)
      overlaps.push(overlap)
    }
  }

  overlaps
}

pub spec fn has_true_examples(overlap: Overlap, versions: Map<Text, Schema>) -> Bool {
  first = versions.get(overlap.first) else return false
  second = versions.get(overlap.second) else return false
  satisfies(overlap.fits_both, first)
    and satisfies(overlap.fits_both, second)
    and fits_only(overlap.only_first, first, second)
    and fits_only(overlap.only_second, second, first)
}

// The document fits one schema and not the other. If there's none, no document does.
spec fn fits_only(document: Value?, fit: Schema, miss: Schema) -> Bool {
  match document {
    some(value) => satisfies(value, fit) and not satisfies(value, miss)
    none => every value: Value { satisfies(value, miss) or not satisfies(value, fit) }
  }
}

pub spec fn share_a_document(a: Schema, b: Schema) -> Bool {
  any value: Value { satisfies(value, a) and satisfies(value, b) }
}

// The version at `first` is listed with each later one, up to `end`, that shares a document with
// it, if both are compared.
pub spec fn are_listed(
  overlaps: [Overlap],
  detector: Detector,
  waive_gaps: Bool,
  first: Int,
  end: Int,
) -> Bool {
  entries = detector.versions.entry_list()
  every second in first + 1..end {
    if 0 <= first
        and second < entries.size
        and detector.is_compared(entries[first].key, waive_gaps)
        and detector.is_compared(entries[second].key, waive_gaps)
        and share_a_document(entries[first].value, entries[second].value) {
      any overlap in overlaps {
        overlap.first == entries[first].key and overlap.second == entries[second].key
      }
    }
  }
}

// The positions of the two versions.
pub spec fn pair_of(overlap: Overlap, versions: Map<Text, Schema>) -> (Int, Int) {
  (versions.position(overlap.first) else -1, versions.position(overlap.second) else -1)
}

pub spec fn comes_before(a: (Int, Int), b: (Int, Int)) -> Bool {
  a.0 < b.0 or (a.0 == b.0 and a.1 < b.1)
}

pub spec fn is_eliminated(name: Text, eliminations: [Elimination]) -> Bool {
  any each in eliminations { each.versions.has(name) }
}

pub spec fn times_eliminated(name: Text, eliminations: [Elimination]) -> Int {
  eliminations.sum(each => each.versions.count_of(name))
}

spec fn are_justified(
  eliminations: [Elimination],
  versions: Map<Text, Schema>,
  document: Value,
) -> Bool {
  every each in eliminations { is_justified(each, versions, document) }
}

// The observations are true of the document, they're enough to rule out each version that's named,
// and they call a field missing only if that version requires it, and its absence makes the
// difference. They cite a long text by its start, unless that wouldn't be enough.
pub spec fn is_justified(
  elimination: Elimination,
  versions: Map<Text, Schema>,
  document: Value,
) -> Bool {
  opaque
  observations = elimination.observations
  not elimination.versions.is_empty()
    and not observations.is_empty()
    and are_true_of(observations, document)
    and every name in elimination.versions {
      versions.get(name) is some(schema)
        and are_conclusive(observations, schema)
        and are_fair_to(observations, schema)
        and are_absences_decisive(observations, schema)
        and are_brief(observations, schema)
    }
}
