// Where required constants tell records apart, the order of keys and fields mustn't matter. These
// tests fail, by running out of time, if work is done for the records that a tag rules out.

import ./document { Value, parse_json }
import ./schema {
  Field, Schema, exact_int, exact_text, list_of, nullable, optional, record, required,
}
import ./search { example }
import ./vintage { Detector }

// How a record says which of a union's alternatives it is.
type Tagging = constant | enum | in_a_record | in_a_nullable_record | in_a_union

fn Tagging.schema(self, n: Int) -> Schema {
  header = record([required("format", exact_text("a")), required("kind", exact_int(n))])
  match self {
    :constant => exact_int(n)
    :enum => :one_of([exact_text("{n}"), exact_int(n)])
    :in_a_record => record([required("header", header)])
    :in_a_nullable_record => nullable(record([required("header", nullable(header))]))
    :in_a_union => :one_of(["old", "header"].map(key => record([required(key, header)])))
  }
}

fn Tagging.value(self, n: Int) -> Value {
  if self is :constant | :enum { return parse_json("{n}") }
  parse_json(`{"header": {"format": "a", "kind": ` + "{n}}}")
}

// How a record holds the next level.
type Holding = required | optional | list | map

fn Holding.field(self, inner: Schema) -> (Text, Field) {
  match self {
    :required => required("data", inner)
    :optional => optional("data", inner)
    :list => required("data", list_of(inner))
    :map => required("data", record([], others: inner))
  }
}

fn Holding.value(self, take inner: Value) -> Value {
  match self {
    :required | :optional => inner
    :list => :list([inner])
    :map => :record(Map.of_pairs([("a", inner)]))
  }
}

// Three levels of unions, each with an alternative for each of the kinds. The tags come last.
fn unions(kinds: [Int], tagging: Tagging, holding: Holding, bottom: Schema) -> Schema {
  var schema = bottom
  for _ in 0..3 {
    schema =
      :one_of(kinds.map(n => record([holding.field(schema), required("tag", tagging.schema(n))])))
  }

  schema
}

const sixteen = List<Int>.filled_by(16, n => n)

test "what a tagged record holds isn't validated once for each alternative" {
  tagging = each(Tagging.all)
  holding = each(Holding.all)
  rows = list_of(record([required("id", :integer)]))
  detector = Detector([("1", unions(sixteen, tagging, holding, rows))])
  for last in [`{"id": 1}`, `{"id": 1.5}`, `{}`] {
    var document = parse_json("[" + `{"id": 1},`.repeat(50_000) + last + "]")
    for _ in 0..3 {
      document =
        :record(Map.of_pairs([("data", holding.value(document)), ("tag", tagging.value(15))]))
    }

    expect detector.detect(document).fits.size == Int(last == `{"id": 1}`)
  }
}

test "what tagged records hold isn't compared for each pair of alternatives" {
  tagging = each(Tagging.all)
  holding = each(Holding.all)
  integers = unions(sixteen, tagging, holding, :integer)
  reordered = unions(sixteen.reversed(), tagging, holding, :integer)
  texts = unions(sixteen, tagging, holding, :text)
  expect example([integers], [reordered]) is none
  expect example([integers], [texts]) is not none
  expect (example([integers, texts], []) is none) == (holding is :required)
  expect (example([texts, reordered], []) is none) == (holding is :required)
}
