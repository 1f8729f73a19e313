// Where required constants tell records apart, the order of keys and fields mustn't matter. These
// tests fail, by running out of time, if work is done for the records that a tag rules out.

import random
import ./document { Value, parse_json }
import ./schema {
  Field, Schema, exact_int, exact_text, list_of, nullable, optional, record, required,
}
import ./search { example }
import ./vintage { Detector }

// How a record says which of a union's alternatives it is.
type Tagging = constant | enum | in_a_record | in_a_nullable_record | in_a_union

fn Tagging.schema(self, n: Int) -> Schema {
  header = record([required("format", exact_text("a")), required("kind", exact_int(n))])
  match self {
    :constant => exact_int(n)
    :enum => :one_of([exact_text("{n}"), exact_int(n)])
    :in_a_record => record([required("header", header)])
    :in_a_nullable_record => nullable(record([required("header", nullable(header))]))
    :in_a_union => :one_of(["old", "header"].map(key => record([required(key, header)])))
  }
}

fn Tagging.value(self, n: Int) -> Value {
  if self is :constant | :enum { return parse_json("{n}") }
  parse_json(`{"header": {"format": "a", "kind": ` + "{n}}}")
}

// How a record holds the next level.
type Holding = required | optional | list | map

fn Holding.field(self, inner: Schema) -> (Text, Field) {
  match self {
    :required => required("data", inner)
    :optional => optional("data", inner)
    :list => required("data", list_of(inner))
    :map => required("data", record([], others: inner))
  }
}

fn Holding.value(self, take inner: Value) -> Value {
  match self {
    :required | :optional => inner
    :list => :list([inner])
    :map => :record(Map.of_pairs([("a", inner)]))
  }
}

// Three levels of unions, each with an alternative for each of the kinds. The tags come last.
fn unions(kinds: [Int], tagging: Tagging, holding: Holding, bottom: Schema) -> Schema {
  var schema = bottom
  for _ in 0..3 {
    schema =
      :one_of(kinds.map(n => record([holding.field(schema), required("tag", tagging.schema(n))])))
  }

  schema
}

const sixteen = List<Int>.filled_by(16, n => n)

test "what a tagged record holds isn't validated once for each alternative" {
  tagging = each(Tagging.all)
  holding = each(Holding.all)
  rows = list_of(record([required("id", :integer)]))
  detector = Detector([("1", unions(sixteen, tagging, holding, rows))])
  for last in [`{"id": 1}`, `{"id": 1.5}`, `{}`] {
    var document = parse_json("[" + `{"id": 1},`.repeat(50_000) + last + "]")
    for _ in 0..3 {
      document =
        :record(Map.of_pairs([("data", holding.value(document)), ("tag", tagging.value(15))]))
    }

    expect detector.detect(document).fits.size == Int(last == `{"id": 1}`)
  }
}

test "what tagged records hold isn't compared for each pair of alternatives" {
  tagging = each(Tagging.all)
  holding = each(Holding.all)
  integers = unions(sixteen, tagging, holding, :integer)
  reordered = unions(sixteen.reversed(), tagging, holding, :integer)
  texts = unions(sixteen, tagging, holding, :text)
  expect example([integers], [reordered]) is none
  expect example([integers], [texts]) is not none
  expect (example([integers, texts], []) is none) == (holding is :required)
  expect (example([texts, reordered], []) is none) == (holding is :required)
}

test "a tagged record that was split in two isn't compared in full with the other alternatives" {
  actor = required("actor", record(List.filled_by(100, n => required("f{n}", :text))))
  releases = [List.filled(1, Schema.bool), [:constant(:bool(true)), :constant(:bool(false))]].map(
    flags => {
      Schema.one_of(List.filled_by(1_000, n => n).flat_map(n => {
        flags.map(flag => record([actor, required("ok", flag), required("tag", exact_int(n))]))
      }))
    }
  )

  expect example([releases[0]], [releases[1]]) is none
}

// The values that a record allows for each of its tags.
type Block = List<List<Int>>

// Cuts a block into smaller ones that don't overlap, each time along a random tag.
fn cut(edit rng: random.Rng, block: Block, cuts: Int) -> List<Block> {
  var blocks: List<Block> = [block]
  for _ in 0..cuts {
    index = rng.below(blocks.size)
    tag = rng.below(block.size)
    var values = copy blocks[index][tag], other = copy blocks[index]
    if values.size == 1 { continue }
    rng.shuffle(edit values)
    other[tag] = values.split_off(values.size / 2)
    blocks[index][tag] = values
    blocks.push(other)
  }

  rng.shuffle(edit blocks)
  blocks
}

fn record_of(block: Block, are_nested: Bool) -> Schema {
  tags = List.filled_by(block.size, n => {
    tag: Schema = :one_of(block[n].map(value => exact_int(value)))
    required("k{n}", if are_nested { record([required("kind", tag)]) } else { tag })
  })

  record([required("data", nullable(list_of(:text)))] + tags)
}

test "a record is compared with its parts, however a few tags divide it" (seed: u64) {
  var rng = random.new(seed)
  (tags, values) = [(2, 16), (3, 6), (4, 4)][rng.below(3)]
  are_nested = rng.chance(0.5)
  block = List.filled(tags, List<Int>.filled_by(values, n => n))
  cuts = [300, 20_000][rng.below(2)]
  parts = cut(edit rng, block, cuts).map(part => record_of(part, are_nested))
  whole = record_of(block, are_nested)
  all: Schema = :one_of(parts)
  all_but_one: Schema = :one_of(parts[1..])
  expect example([whole], [all]) is none
  expect example([whole], [all_but_one]) is some(value) and parts[0].accepts(value)
}

test "tags that are together in an inner record aren't searched again at each level above" {
  var rng = random.new(1)
  block = List.filled(2, sixteen)
  whole = in_headers(record_of(block, are_nested: false))
  parts = cut(edit rng, block, 20_000).map(part => in_headers(record_of(part, are_nested: false)))
  all: Schema = :one_of(parts)
  all_but_one: Schema = :one_of(parts[1..])
  expect example([whole], [all]) is none
  expect example([whole], [all_but_one]) is some(value) and parts[0].accepts(value)
}

fn in_headers(take schema: Schema) -> Schema {
  for _ in 0..3 {
    schema = record([required("date", :text), required("header", schema)])
  }

  schema
}
