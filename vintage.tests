import random
import ./samples { random_record, random_schema, value_near }
import ./schema { exact_int, exact_text, list_of, nothing, nullable, optional, record, required }

const names = ["u", "v", "w", "x", "y", "z"]

// Release 1.1 added optional tags, 2.0 made the author a record, and 3.0 at last has a number.
fn notes() -> Detector {
  title = required("title", :text)
  tags = optional("tags", list_of(:text))
  author = required("author", record([required("name", :text), optional("email", :text)]))
  Detector([
    ("1.0", record([title, required("author", :text)])),
    ("1.1", record([title, required("author", :text), tags])),
    ("2.0", record([title, author, tags])),
    ("3.0", record([required("format", exact_int(3)), title, author, tags])),
  ])
}

// A detector refuses a schema that no document satisfies, so those are drawn again.
fn random_releases(edit rng: random.Rng, count: Size, depth: Int) -> List<(Str, Schema)> {
  var releases = List<(Str, Schema)>()
  while releases.size < count {
    schema = if rng.chance(0.7) {
      random_record(edit rng, depth)
    } else {
      random_schema(edit rng, depth + 1)
    }

    if example([schema], []) is not none { releases.push((names[releases.size], schema)) }
  }

  releases
}

test "a document of each release is recognized" {
  detector = notes()
  expect detector.detect_json(`{"title": "", "author": "Al", "tags": []}`).fits == ["1.1"]
  expect detector.detect_json(`{"title": "", "author": {"name": "Al"}}`).fits == ["2.0"]
  expect detector.detect_json(`{"format": 3, "title": "", "author": {"name": ""}}`).fits == ["3.0"]
}

test "a document without an optional field fits the releases from before and after it" {
  expect notes().detect_json(`{"title": "", "author": "Al"}`).fits == ["1.0", "1.1"]
}

test "a document still fits a version after any of its optional fields is taken out" (seed: u64) {
  var rng = random.new(seed)
  releases = random_releases(edit rng, 4, depth: 1)
  detector = Detector(releases)
  for (name, schema) in releases {
    :record(listed) = schema else continue
    :record(members) = value_near(edit rng, schema) else continue
    if not detector.detect(:record(members)).fits.has(name) { continue }
    for key, _ in members {
      var fewer = members
      fewer.swap_remove(key)
      is_optional = not (listed.fields.get(key)?.is_required else false)
      expect detector.detect(:record(fewer)).fits.has(name) == is_optional
    }
  }
}

test "the last candidate is still validated in full" {
  detection =
    notes().detect_json(`{"format": 3, "title": "", "author": {"name": ""}, "tags": ["", 7]}`)
  expect "{detection}" == """
    fits no version
      not 1.0, 1.1: $.author is a record
      not 2.0: $.format is 3
      not 3.0: $.tags[1] is 7
    """
}

test "broken JSON is a failure, and not a document that fits nothing" {
  expect notes().detect_json("[") fails json.Error { .. }
}

test "half a surrogate pair isn't taken for the constant U+FFFD" {
  detector = Detector([("1", exact_text("\u{fffd}"))])
  expect detector.detect_json(`"\ud800"`) fails json.Error { .. }
  expect detector.detect_json(`"\ufffd"`).fits == ["1"]
}

test "two versions can't share a name" {
  expect Detector([("1", Schema.text), ("1", Schema.bool)]) fails :duplicate_name("1")
}

test "with no versions, nothing fits" {
  expect Detector([]).detect_json("1") == Detection { fits: [], eliminations: [] }
}

test "the fits keep their order, and each other version is eliminated once" (seed: u64) {
  var rng = random.new(seed)
  count = 1 + rng.below(6)
  releases = random_releases(edit rng, count, depth: 2)
  detector = Detector(releases)
  for (_, source) in releases {
    value = value_near(edit rng, source)
    detection = detector.detect(value)
    fitting = releases.filter(((_, schema)) => schema.accepts(value)).map(((name, _)) => name)
    eliminated = detection.eliminations.flat_map(each => each.versions)
    expect detection.fits.join(" ") == fitting.join(" ")
    expect (detection.fits + eliminated).sorted().join(" ") == names[..count].join(" ")
  }
}

test "probes eliminate what they can, and validation does the rest" {
  detection = notes().detect_json(`{"title": 5, "author": {"name": "Al"}}`)
  expect detection.eliminations.map(each => "{each.stage}: {each}") == [
    "probe: not 1.0, 1.1: $.author is a record",
    "probe: not 3.0: $.format is missing",
    "validation: not 2.0: $.title is 5",
  ]
}

test "a version is faulted for a record that it doesn't have, and not for what's missing in it" {
  with_id = record([optional("meta", record([required("id", :integer)]))])
  without_id = record([required("meta", record([]))])
  detector = Detector([("a", record([])), ("b", with_id), ("c", without_id)])
  expect "{detector.detect_json(`{"meta": {}}`)}" == """
    fits c
      not a: $.meta is a record
      not b: $.meta.id is missing
    """
}

test "a field that only an impossible alternative requires isn't cited as missing" {
  impossible = record([required("a", nothing)], others: :anything)
  detector = Detector([("1", :one_of([record([required("b", :integer)]), impossible]))])
  expect "{detector.detect_json(`{"b": {"b": 1}}`).eliminations[0]}" == "not 1: $.b is a record"
  expect "{detector.detect_json(`{}`).eliminations[0]}" == "not 1: $.b is missing"
}

test "a record that can't be there is faulted for being there, by a probe or by validation" {
  impossible = record([required("a", nothing)])
  detector = Detector(
    [("1", record([optional("m", impossible)])), ("2", record([required("m", record([]))]))],
    probes_per_version: each(0, 8),
  )

  expect "{detector.detect_json(`{"m": {}}`)}" == """
    fits 2
      not 1: $.m is a record
    """
}

test "the tree drops just the versions that its probes eliminate" (seed: u64) {
  var rng = random.new(seed)
  releases = random_releases(edit rng, 6, depth: 2)
  detector = Detector(releases)
  for (_, source) in releases {
    value = value_near(edit rng, source)
    var turns = List<Turn>()
    detector.tree.walk(value, edit turns)
    by_probe = detector.detect(value).eliminations.filter(each => each.stage is :probe)
    expect by_probe.flat_map(each => each.versions).sorted()
      == turns.flat_map(turn => turn.dropped).sorted()
  }
}

test "a faulty tree neither loses a version nor names one twice" {
  detector = Detector([("a", Schema.text), ("b", Schema.bool)])
  faulty = Tree { ..detector.tree, candidates: ["b", "a", "b", "c"] }
  expect "{Detector { ..detector, tree: faulty }.detect_json(`""`)}" == """
    fits a
      not b: $ is ""
    """
}

test "a version that no document can satisfy is refused" {
  expect Detector([("1", record([required("a", nothing)]))]) fails :impossible("1")
}

test "a refusal names the version" {
  expect "{InvalidVersion.duplicate_name("1.0")}" == `two versions are named "1.0"`
  expect "{InvalidVersion.impossible("1.0")}" == `no document can satisfy version "1.0"`
}

test "groups and their versions keep the order of the releases" {
  detector = Detector([("z", Schema.text), ("y", :bool), ("x", :bool), ("w", :text), ("v", :text)])
  expect detector.indistinguishable().map(group => group.join(" ")) == ["z w v", "y x"]
}

test "a release that only added an optional field overlaps the one before it" {
  [overlap] = notes().overlaps() else panic("expected one overlap")
  expect "{overlap}" == "every document of 1.0 fits 1.1 too"
  expect "{overlap.fits_both}" == `{"title": "", "author": ""}`
  expect overlap.only_second == parse_json(`{"title": "", "author": "", "tags": []}`)
  expect notes().indistinguishable().is_empty()
}

test "versions are indistinguishable by their documents, and not by how their schemas are written" {
  detector = Detector([
    ("a", record([optional("x", nullable(:number))])),
    ("b", list_of(:bool)),
    ("c", record([optional("x", :number)])),
    ("d", :one_of([record([]), record([required("x", nullable(:one_of([:integer, :number])))])])),
    ("e", list_of(:one_of([:constant(:bool(true)), :constant(:bool(false))]))),
    ("f", list_of(:text)),
  ])

  expect "{detector.indistinguishable()}" == "{[["a", "d"], ["b", "e"]]}"
  expect detector.overlaps().map(overlap => "{overlap}") == [
    "every document of c fits a too",
    "a and d have the same documents",
    "b and e have the same documents",
    "b and f both fit []",
    "every document of c fits d too",
    "e and f both fit []",
  ]
}

test "what's said of each pair of versions holds for the documents that are detected" (seed: u64) {
  var rng = random.new(seed)
  releases = random_releases(edit rng, 5, depth: 0)
  detector = Detector(releases)
  overlaps = detector.overlaps()
  groups = detector.indistinguishable()
  for (_, source) in releases {
    fits = detector.detect(value_near(edit rng, source)).fits
    both = overlaps.filter(overlap => fits.has(overlap.first) and fits.has(overlap.second))
    expect both.size == fits.size * (fits.size - 1) / 2
    expect groups.all(group => group.all(name => fits.has(name) == fits.has(group[0])))
    for overlap in overlaps {
      expect overlap.only_first is not none or fits.has(overlap.first) <= fits.has(overlap.second)
      expect overlap.only_second is not none or fits.has(overlap.second) <= fits.has(overlap.first)
    }
  }

  same = overlaps.filter(overlap => overlap.only_first is none and overlap.only_second is none)
  expect same.size == groups.sum(group => group.size * (group.size - 1) / 2)
}

// Only null is certain to fit releases 2 and 3, as if they had a `minimum`.
fn with_gaps() -> Detector {
  limited = Release.between(nullable(:number), :constant(:null), ["/anyOf/1/minimum"])
  Detector.of_releases([
    ("3", limited),
    ("1", Release.handwritten(nullable(:integer))),
    ("2", limited),
  ])
}

test "a version with gaps fits, may fit or is eliminated" {
  detector = with_gaps()
  expect "{detector.detect_json("null")}" == "fits 3, 1, 2"
  expect "{detector.detect_json("7")}" == "fits 1; may fit 3, 2"
  expect "{detector.detect_json("7.5")}" == "may fit 3, 2\n  not 1: $ is 7.5"
  expect "{detector.detect_json("true")}" == "fits no version\n  not 3, 1, 2: $ is true"
}

test "a release is only impossible if it's so with its gaps waived" {
  expect Detector.of_releases([("1", Release.between(:text, nothing, ["/not"]))]).versions.size == 1
  expect Detector.of_releases([
    ("1", Release.between(nothing, nothing, ["/not"])),
  ]) fails :impossible("1")
}

test "versions with gaps are only compared if their gaps are waived" {
  detector = with_gaps()
  expect detector.indistinguishable().is_empty() and detector.overlaps().is_empty()
  expect detector.indistinguishable(waive_gaps: true) == [["3", "2"]]
  expect detector.overlaps(waive_gaps: true).map(overlap => "{overlap}") == [
    "every document of 1 fits 3 too",
    "3 and 2 have the same documents",
    "every document of 1 fits 2 too",
  ]
}
