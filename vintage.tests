import random
import ./samples { random_record, random_schema, value_near }
import ./schema { exact_int, list_of, optional, record, required }

// Release 1.1 added optional tags, 2.0 made the author a record, and 3.0 at last has a number.
fn notes() -> Detector {
  title = required("title", :text)
  tags = optional("tags", list_of(:text))
  author = required("author", record([required("name", :text), optional("email", :text)]))
  Detector([
    ("1.0", record([title, required("author", :text)])),
    ("1.1", record([title, required("author", :text), tags])),
    ("2.0", record([title, author, tags])),
    ("3.0", record([required("format", exact_int(3)), title, author, tags])),
  ])
}

test "a document of each release is recognized" {
  detector = notes()
  expect detector.detect_json(`{"title": "", "author": "Al", "tags": []}`).fits == ["1.1"]
  expect detector.detect_json(`{"title": "", "author": {"name": "Al"}}`).fits == ["2.0"]
  expect detector.detect_json(`{"format": 3, "title": "", "author": {"name": ""}}`).fits == ["3.0"]
}

test "a document without an optional field fits the releases from before and after it" {
  expect notes().detect_json(`{"title": "", "author": "Al"}`).fits == ["1.0", "1.1"]
}

test "the last candidate is still validated in full" {
  detection =
    notes().detect_json(`{"format": 3, "title": "", "author": {"name": ""}, "tags": ["", 7]}`)
  expect "{detection}" == """
    fits no version
      not 1.0, 1.1: $.author is a record
      not 2.0: $.format is 3
      not 3.0: $.tags[1] is 7
    """
}

test "broken JSON is a failure, and not a document that fits nothing" {
  expect notes().detect_json("[") fails json.Error { .. }
}

test "two versions can't share a name" {
  expect Detector([("1", Schema.text), ("1", Schema.bool)]) fails :duplicate_name("1")
}

test "with no versions, nothing fits" {
  expect Detector([]).detect_json("1") == Detection { fits: [], eliminations: [] }
}

test "the fits keep their order, and each other version is eliminated once" (seed: u64) {
  var rng = random.new(seed)
  names = ["u", "v", "w", "x", "y", "z"][..1 + rng.below(6)]
  releases = names.map(name => (name, random_record(edit rng, 2)))
  detector = Detector(releases)
  for (_, source) in releases {
    value = value_near(edit rng, source)
    detection = detector.detect(value)
    fitting = releases.filter(((_, schema)) => schema.accepts(value)).map(((name, _)) => name)
    eliminated = detection.eliminations.flat_map(each => each.versions)
    expect detection.fits.join(" ") == fitting.join(" ")
    expect (detection.fits + eliminated).sorted().join(" ") == names.join(" ")
  }
}

test "probes eliminate what they can, and validation does the rest" {
  detection = notes().detect_json(`{"title": 5, "author": {"name": "Al"}}`)
  expect detection.eliminations.map(each => "{each.stage}: {each}") == [
    "probe: not 1.0, 1.1: $.author is a record",
    "probe: not 3.0: $.format is missing",
    "validation: not 2.0: $.title is 5",
  ]
}

test "a version is faulted for a record that it doesn't have, and not for what's missing in it" {
  with_id = record([optional("meta", record([required("id", :integer)]))])
  without_id = record([required("meta", record([]))])
  detector = Detector([("a", record([])), ("b", with_id), ("c", without_id)])
  expect "{detector.detect_json(`{"meta": {}}`)}" == """
    fits c
      not a: $.meta is a record
      not b: $.meta.id is missing
    """
}

test "the tree drops just the versions that its probes eliminate" (seed: u64) {
  var rng = random.new(seed)
  releases = ["u", "v", "w", "x", "y", "z"].map(name => (name, random_record(edit rng, 2)))
  detector = Detector(releases)
  for (_, source) in releases {
    value = value_near(edit rng, source)
    var turns = List<Turn>()
    detector.tree.walk(value, edit turns)
    by_probe = detector.detect(value).eliminations.filter(each => each.stage is :probe)
    expect by_probe.flat_map(each => each.versions).sorted()
      == turns.flat_map(turn => turn.dropped).sorted()
  }
}
