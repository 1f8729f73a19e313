// These tests run out of time if validating, explaining or printing a document grows much faster
// than the document does.

import ../document { Value, parse_json }
import ../schema { Schema, exact_text, list_of, nullable, record, required }
import ../vintage { Detector }
import ../test/helpers/shapes { nested }
import ./tagged { Tagging, plain_nestings, sixteen, unions }

test "what a tagged record holds isn't validated once for each alternative" {
  tagging = each(Tagging.all)
  nesting = each(plain_nestings)
  rows = list_of(record([required("id", :integer)]))
  detector = Detector([("1", unions(sixteen, tagging, nesting, rows))])
  for last in [`{"id": 1}`, `{"id": 1.5}`, `{}`] {
    var document = parse_json("[" + `{"id": 1},`.repeat(50_000) + last + "]")
    for _ in 0..3 {
      document = :record(Map.of_pairs([nesting.member(document), ("tag", tagging.value(15))]))
    }

    expect detector.detect(document).fits.size == Int(last == `{"id": 1}`)
  }
}

// What else each level of a deep document might have been, and so has to be ruled out there.
type Rival = scalar | tagged | tagged_by_a_long_text | with_another_key

fn Rival.tag(self) -> Text {
  "x".repeat(if self is :tagged_by_a_long_text { 41 } else { 1 })
}

fn Rival.schema(self) -> Schema {
  match self {
    :scalar => nullable(:text)
    :tagged | :tagged_by_a_long_text => record([required("tag", exact_text("y"))], :anything)
    :with_another_key => record([required("b", :text)], :anything)
  }
}

test "a fault that's 600 levels deep is explained, whatever each level has to rule out" {
  rival = each(Rival.all)
  (bottom, found) = each((`{"id": 1.5}`, "1.5"), (`{}`, "missing"))
  schema = nested(600, record([required("id", :integer)]), inner => {
    :one_of([
      record([required("a", inner), required("tag", exact_text(rival.tag()))]),
      rival.schema(),
    ])
  })

  source = "\{\"tag\": \"{rival.tag()}\", \"a\": ".repeat(600) + bottom + "}".repeat(600)
  [elimination] = Detector([("1", schema)]).detect_json(source).eliminations else panic("it fits")
  expect elimination.observations.size == if rival is :scalar { 1 } else { 601 }
  expect elimination.observations.any(each => "{each}" == "${".a".repeat(600)}.id is {found}")
}

// Each alternative is told by its one key, so an empty record lacks something for every one.
fn commands(count: Size) -> Schema {
  :one_of(List.filled_by(count, n => record([required("k{n}", :text)])))
}

test "a long list of empty records is explained by its first, among many alternatives" {
  detection =
    Detector([("1", list_of(commands(600)))]).detect_json("[" + `{}, `.repeat(30_000) + `{}]`)

  expect detection.eliminations[0].observations.size == 600
  expect detection.eliminations[0].observations.all(each => each.path[0] == :item(0))
}

test "a document with faults throughout is explained, wherever they are" {
  command = commands(600)
  keys = List.filled_by(30_000, n => "\"m{n}\"")
  (schema, source) = match each(0..3) {
    0 => (record([], others: command), "\{{keys.map(key => "{key}: \{}").join(", ")}}")
    1 => (list_of(list_of(command)), "[{keys.map(_ => "[\{}]").join(", ")}]")
    else => (list_of(command), "[{keys.map(_ => "\{}").join(", ")}, 1]")
  }

  expect Detector([("1", schema)]).detect_json(source).eliminations.size == 1
}

test "a long text at the bottom of a deep document is printed, whatever holds it" {
  is_in_lists = each(true, false)
  var document = Value.scalar(:text("x".repeat(40_000_000)))
  for _ in 0..10_000 {
    if is_in_lists {
      var items = List<Value>()
      items.push(document)
      document = :list(items)
    } else {
      var members = Map<Text, Value>()
      members["a"] = document
      document = :record(members)
    }
  }

  expect "{document}".size
    == 40_000_002 + 10_000 * (if is_in_lists { "[]" } else { `{"a": }` }).size
}
