// These tests run out of time if comparing versions grows much faster than their schemas do.

import random
import ../samples { random_schema }
import ../schema { Field, Schema, exact_int, list_of, nullable, optional, record, required }
import ../searching/search { example }
import ../vintage { Detector }
import ../test/helpers/shapes { Nesting, nested }
import ./tagged { Tagging, plain_nestings, sixteen, unions }

fn events(count: Size) -> Schema {
  :one_of(List.filled_by(count, n => {
    fields = [optional("x{n}", :text), optional("y{n}", :integer), optional("kind", exact_int(n))]
    record(fields, others: :anything)
  }))
}

test "a release that adds one to forty alternatives is compared with the last" {
  detector = Detector([("1", events(40)), ("2", events(41))])
  expect detector.indistinguishable().is_empty()
  expect detector.overlaps().map(overlap => "{overlap}") == ["every document of 1 fits 2 too"]
}

// Returns a schema that allows all that this one does, as a later release would.
fn widened(edit rng: random.Rng, schema: Schema) -> Schema {
  wider = match schema {
    :integer => [Schema.integer, Schema.number][rng.below(2)]
    :list(each) => list_of(widened(edit rng, each))
    :record(listed) => {
      fields = listed.fields.map(
        (key, field) => (
          key,
          Field {
            schema: widened(edit rng, field.schema),
            is_required: field.is_required and rng.chance(0.8),
          },
        )
      )

      others = widened(edit rng, listed.others)
      record(fields + [optional("added", others)], others)
    }
    :one_of(options) => {
      var shuffled = options.map(option => widened(edit rng, option))
      rng.shuffle(edit shuffled)
      :one_of(shuffled)
    }
    else => schema
  }

  if rng.chance(0.1) { nullable(wider) } else { wider }
}

// One document can fit most of these alternatives, which is the hardest case for the search.
test "any release that only allows more is compared with the last" (seed: u64) {
  var rng = random.new(seed)
  alternatives: Schema = :one_of(List.filled_by(30, n => {
    fields = ["x{n}", "y{n}", "z{n}"].map(key => optional(key, random_schema(edit rng, 1)))
    record(fields, others: :anything)
  }))

  earlier = match rng.below(3) {
    0 => alternatives
    1 => list_of(alternatives)
    else => record([required("body", alternatives)])
  }

  detector = Detector([("earlier", earlier), ("later", widened(edit rng, earlier))])
  [overlap] = detector.overlaps() else panic("expected one overlap")
  expect overlap.only_first is none
}

test "every call returns for schemas that are 800 levels deep, however they're nested" {
  nesting = each(Nesting.all)
  detector = Detector([
    ("integer", nested(800, :integer, inner => nesting.around(inner))),
    ("number", nested(800, :number, inner => nesting.around(inner))),
  ])

  [overlap] = detector.overlaps() else panic("expected one overlap")
  only_number = overlap.only_second else panic("expected an example")
  expect detector.detect(only_number).fits == ["number"]
  expect detector.indistinguishable().is_empty()
}

test "what tagged records hold isn't compared for each pair of alternatives" {
  tagging = each(Tagging.all)
  nesting = each(plain_nestings)
  integers = unions(sixteen, tagging, nesting, :integer)
  reordered = unions(sixteen.reversed(), tagging, nesting, :integer)
  texts = unions(sixteen, tagging, nesting, :text)
  expect example([integers], [reordered]) is none
  expect example([integers], [texts]) is not none
  expect (example([integers, texts], []) is none) == (nesting is :required)
  expect (example([texts, reordered], []) is none) == (nesting is :required)
}

test "a tagged record that was split in two isn't compared in full with the other alternatives" {
  actor = required("actor", record(List.filled_by(100, n => required("f{n}", :text))))
  releases = [List.filled(1, Schema.bool), [:constant(:bool(true)), :constant(:bool(false))]].map(
    flags => {
      Schema.one_of(List.filled_by(1_000, n => n).flat_map(n => {
        flags.map(flag => record([actor, required("ok", flag), required("tag", exact_int(n))]))
      }))
    }
  )

  expect example([releases[0]], [releases[1]]) is none
}

// The values that a record allows for each of its tags.
type Block = List<List<Int>>

// Cuts a block into smaller ones that don't overlap, each time along a random tag.
fn cut(edit rng: random.Rng, block: Block, cuts: Int) -> List<Block> {
  var blocks: List<Block> = [block]
  for _ in 0..cuts {
    index = rng.below(blocks.size)
    tag = rng.below(block.size)
    var values = copy blocks[index][tag], other = copy blocks[index]
    if values.size == 1 { continue }
    rng.shuffle(edit values)
    other[tag] = values.split_off(values.size / 2)
    blocks[index][tag] = values
    blocks.push(other)
  }

  rng.shuffle(edit blocks)
  blocks
}

fn record_of(block: Block, are_nested: Bool) -> Schema {
  tags = List.filled_by(block.size, n => {
    tag: Schema = :one_of(block[n].map(value => exact_int(value)))
    required("k{n}", if are_nested { record([required("kind", tag)]) } else { tag })
  })

  record([required("data", nullable(list_of(:text)))] + tags)
}

test "a record is compared with its parts, however a few tags divide it" (seed: u64) {
  var rng = random.new(seed)
  (tags, values) = [(2, 16), (3, 6), (4, 4)][rng.below(3)]
  are_nested = rng.chance(0.5)
  block = List.filled(tags, List<Int>.filled_by(values, n => n))
  cuts = [300, 20_000][rng.below(2)]
  parts = cut(edit rng, block, cuts).map(part => record_of(part, are_nested))
  whole = record_of(block, are_nested)
  all: Schema = :one_of(parts)
  all_but_one: Schema = :one_of(parts[1..])
  expect example([whole], [all]) is none
  expect example([whole], [all_but_one]) is some(value) and parts[0].accepts(value)
}

test "tags that are together in an inner record aren't searched again at each level above" {
  var rng = random.new(1)
  block = List.filled(2, sixteen)
  whole = in_headers(record_of(block, are_nested: false))
  parts = cut(edit rng, block, 20_000).map(part => in_headers(record_of(part, are_nested: false)))
  all: Schema = :one_of(parts)
  all_but_one: Schema = :one_of(parts[1..])
  expect example([whole], [all]) is none
  expect example([whole], [all_but_one]) is some(value) and parts[0].accepts(value)
}

fn in_headers(take schema: Schema) -> Schema {
  nested(3, schema, inner => record([required("date", :text), required("header", inner)]))
}
