// How a detection cites a long text.

import json
import ./json_schema { read_release }
import ./observation { Observation }
import ./schema { Schema, exact_text, list_of, one_of_texts, optional, record, required }
import ./vintage { Detector, Elimination, Stage }

const forty = "0123456789012345678901234567890123456789"

// Without probes, it's validation that eliminates.
fn detector_at(stage: Stage, releases: [(Str, Schema)]) -> Detector {
  Detector(releases, probes_per_version: if stage is :probe { 8 } else { 0 })
}

fn articles(stage: Stage) -> Detector {
  title = required("title", :text)
  detector_at(stage, [("1", record([title])), ("2", record([title, optional("image", :text)]))])
}

// The image is given as the document spells it.
fn article(image: Str) -> Text { `{"title":"a","image":"` + image + `"}` }

fn printed(image: Str) -> Text { "{articles(each(Stage.all)).detect_json(article(image))}" }

test "a text of 40 characters is cited whole, and one of 41 by its start" {
  expect printed(forty) == "fits 2\n  not 1: $.image is \"{forty}\""
  expect printed("{forty}x") == "fits 2\n  not 1: $.image starts with \"{forty}\""
}

test "the observation of a million characters holds only the first 40" {
  stage = each(Stage.all)
  detection = articles(stage).detect_json(article(forty.repeat(25_000)))
  start = Observation { path: [:key("image")], found: :text_start(forty) }
  expect detection.eliminations == [Elimination { versions: ["1"], observations: [start], stage }]
  expect "{detection}" == "fits 2\n  not 1: $.image starts with \"{forty}\""
}

test "a character is a code point, however the document escaped it" {
  face = each("😀", `\ud83d\ude00`)
  faces = "😀".repeat(40)
  expect printed(face.repeat(40)) == "fits 2\n  not 1: $.image is \"{faces}\""
  expect printed(face.repeat(41)) == "fits 2\n  not 1: $.image starts with \"{faces}\""
}

test "a start is cut before it's quoted" {
  letters = "a".repeat(39)
  expect printed(letters + `\nbc`) == "fits 2\n  not 1: $.image starts with \"{letters}\\n\""
}

test "any characters are counted and cut by code point" (tail: Text) {
  text = "e\u{301}".repeat(19) + tail
  characters = text.char_list()
  var start = ""
  for character in characters.first_items(40) { start.push_char(character) }
  verb = if characters.size > 40 { "starts with" } else { "is" }
  expect "{Detector([("1", Schema.integer)]).detect_json(json.quote(text)).eliminations[0]}"
    == "not 1: $ {verb} {json.quote(start)}"
}

test "a list's later item is cited by its start" {
  detection = Detector([("L", list_of(:integer))]).detect_json("[1,\"{forty}x\"]")
  expect "{detection}" == "fits no version\n  not L: $[1] starts with \"{forty}\""
}

test "versions that fall to the same start share an entry" {
  detector = Detector.of_releases([
    ("A", read_release(`{"properties":{"kind":{"enum":["note","page"]}}}`)),
    ("B", read_release(`{"properties":{"kind":{"type":"integer"}}}`)),
    ("C", read_release(`{"properties":{"kind":{"type":"string","pattern":"x$"}}}`)),
  ])

  expect "{detector.detect_json("\{\"kind\":\"{forty}x\"}")}"
    == "may fit C\n  not A, B: $.kind starts with \"{forty}\""
}

test "a long key or number is cited whole" {
  detector = Detector([("1", record([required("title", :text)]))])
  expect "{detector.detect_json("\{\"title\":\"a\",\"k{forty}\":1}")}"
    == "fits no version\n  not 1: $.k{forty} is 1"
  expect "{detector.detect_json("\{\"title\":1.{forty}}")}"
    == "fits no version\n  not 1: $.title is 1.{forty}"
}

test "the tree and the overlaps print a long constant whole" {
  long = "{forty}x"
  detector = Detector([("1", one_of_texts([long, "a"])), ("2", one_of_texts([long, "b"]))])
  expect "{detector.tree}".contains("\"{long}\": validate 1, 2")
  expect detector.overlaps().map(overlap => "{overlap}") == ["1 and 2 both fit \"{long}\""]
}

test "a text stays whole against just the versions that its start wouldn't rule out" {
  detector = detector_at(each(Stage.all), [
    ("same", exact_text("{forty}y")),
    ("alike", one_of_texts(["note", "{forty}x"])),
    ("start", exact_text(forty)),
    ("unlike", exact_text("x{forty}")),
    ("longer", exact_text("{forty}yz")),
    ("integer", :integer),
  ])

  expect "{detector.detect_json(json.quote("{forty}y"))}" == """
    fits same
      not alike, longer: $ is "{forty}y"
      not start, unlike, integer: $ starts with "{forty}"
    """
}

test "one text of an explanation is shortened although another has to stay whole" {
  either: Schema = :one_of([
    record([required("a", exact_text("{forty}x")), required("b", :text)]),
    record([required("a", :text), required("b", :integer)]),
  ])

  detection = Detector([("1", either)]).detect_json("\{\"a\":\"{forty}y\",\"b\":\"{forty}y\"}")
  expect "{detection.eliminations[0]}"
    == "not 1: $.a is \"{forty}y\" and $.b starts with \"{forty}\""
}

test "a constant doesn't keep a text whole if another observation rules its alternative out" {
  either: Schema = :one_of([
    record([required("a", exact_text("{forty}x")), required("b", :bool)]),
    record([required("a", :integer), required("b", :integer)]),
    record([required("a", :text), required("b", :bool)]),
  ])

  detection = Detector([("1", either)]).detect_json("\{\"a\":\"{forty}y\",\"b\":1}")
  expect "{detection.eliminations[0]}" == "not 1: $.a starts with \"{forty}\" and $.b is 1"
}

test "a wrong tag is the reason and stays whole, although a shorter fault comes first" {
  release = read_release(
    `{"type":"object","properties":{"url":{"const":"`
      + forty
      + `x"},"n":{"type":"integer"}},"required":["url","n"]}`
  )

  detection =
    Detector.of_releases([("1", release)]).detect_json("\{\"n\":1.5,\"url\":\"{forty}y\"}")
  expect "{detection}" == "fits no version\n  not 1: $.url is \"{forty}y\""
}
