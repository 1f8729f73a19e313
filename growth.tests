// The proofs don't say how long a call takes. These tests fail, by running out of time, if the
// work grows much faster than the schemas or the document do.

import random
import ./document { Value }
import ./samples { random_schema, tall_schema }
import ./schema {
  Field, Schema, exact_int, exact_text, list_of, nullable, optional, record, required,
}
import ./vintage { Detector }

// Ten fields are named at one level, and every other level is a map, whose keys may be anything.
fn named_at(level: Int, levels: Int) -> Schema {
  var schema = Schema.text
  for each in reverse 0..levels {
    schema = if each == level {
      record(List.filled_by(10, n => optional("k{n}", :anything)))
    } else {
      record([], others: schema)
    }
  }

  schema
}

test "fields that are named at different levels of nested maps don't multiply" {
  names = List.filled_by(8, n => "v{n}")
  var releases = List<(Str, Schema)>()
  for level, name in names { releases.push((name, named_at(level, names.size))) }
  expect Detector(releases).detect_json(`{"k0": {"k1": 5}}`).fits == ["v0", "v1"]
}

test "a detector is built for any small schemas, however they're nested" (seed: u64) {
  var rng = random.new(seed)
  detector = Detector(["a", "b", "c"].map(name => (name, tall_schema(edit rng, 50))))
  expect detector.versions.size == 3
}

fn events(count: Size) -> Schema {
  :one_of(List.filled_by(count, n => {
    fields = [optional("x{n}", :text), optional("y{n}", :integer), optional("kind", exact_int(n))]
    record(fields, others: :anything)
  }))
}

test "a release that adds one to forty alternatives is compared with the last" {
  detector = Detector([("1", events(40)), ("2", events(41))])
  expect detector.indistinguishable().is_empty()
  expect detector.overlaps().map(overlap => "{overlap}") == ["every document of 1 fits 2 too"]
}

// Returns a schema that allows all that this one does, as a later release would.
fn widened(edit rng: random.Rng, schema: Schema) -> Schema {
  wider = match schema {
    :integer => [Schema.integer, Schema.number][rng.below(2)]
    :list(each) => list_of(widened(edit rng, each))
    :record(listed) => {
      fields = listed.fields.map(
        (key, field) => (
          key,
          Field {
            schema: widened(edit rng, field.schema),
            is_required: field.is_required and rng.chance(0.8),
          },
        )
      )

      others = widened(edit rng, listed.others)
      record(fields + [optional("added", others)], others)
    }
    :one_of(options) => {
      var shuffled = options.map(option => widened(edit rng, option))
      rng.shuffle(edit shuffled)
      :one_of(shuffled)
    }
    else => schema
  }

  if rng.chance(0.1) { nullable(wider) } else { wider }
}

// One document can fit most of these alternatives, which is the hardest case for the search.
test "any release that only allows more is compared with the last" (seed: u64) {
  var rng = random.new(seed)
  alternatives: Schema = :one_of(List.filled_by(30, n => {
    fields = ["x{n}", "y{n}", "z{n}"].map(key => optional(key, random_schema(edit rng, 1)))
    record(fields, others: :anything)
  }))

  earlier = match rng.below(3) {
    0 => alternatives
    1 => list_of(alternatives)
    else => record([required("body", alternatives)])
  }

  detector = Detector([("earlier", earlier), ("later", widened(edit rng, earlier))])
  [overlap] = detector.overlaps() else panic("expected one overlap")
  expect overlap.only_first is none
}

fn nested(levels: Int, take innermost: Schema, around: fn(Schema) -> Schema) -> Schema {
  var schema = innermost
  for _ in 0..levels { schema = around(schema) }
  schema
}

test "a detector is built for required fields that are 800 levels deep" {
  schema = nested(800, :text, inner => record([required("a", inner)]))
  source = `{"a": `.repeat(800) + `""` + "}".repeat(800)
  expect Detector([("1", schema), ("2", schema)]).detect_json(source).fits == ["1", "2"]
}

type Nesting = list | required | optional | map | nullable | alternative

fn Nesting.around(self, inner: Schema) -> Schema {
  match self {
    :list => list_of(inner)
    :required => record([required("a", inner)])
    :optional => record([optional("a", inner)])
    :map => record([], others: inner)
    :nullable => record([required("a", nullable(inner))])
    :alternative => :one_of([record([required("a", inner)]), record([required("b", :text)])])
  }
}

test "every call returns for schemas that are 800 levels deep, however they're nested" {
  nesting = each(Nesting.all)
  detector = Detector([
    ("integer", nested(800, :integer, inner => nesting.around(inner))),
    ("number", nested(800, :number, inner => nesting.around(inner))),
  ])

  [overlap] = detector.overlaps() else panic("expected one overlap")
  only_number = overlap.only_second else panic("expected an example")
  expect detector.detect(only_number).fits == ["number"]
  expect detector.indistinguishable().is_empty()
}

// What else each level of a deep document might have been, and so has to be ruled out there.
type Rival = scalar | tagged | tagged_by_a_long_text | with_another_key

fn Rival.tag(self) -> Text {
  "x".repeat(if self is :tagged_by_a_long_text { 41 } else { 1 })
}

fn Rival.schema(self) -> Schema {
  match self {
    :scalar => nullable(:text)
    :tagged | :tagged_by_a_long_text => record([required("tag", exact_text("y"))], :anything)
    :with_another_key => record([required("b", :text)], :anything)
  }
}

test "a fault that's 600 levels deep is explained, whatever each level has to rule out" {
  rival = each(Rival.all)
  (bottom, found) = each((`{"id": 1.5}`, "1.5"), (`{}`, "missing"))
  schema = nested(600, record([required("id", :integer)]), inner => {
    :one_of([
      record([required("a", inner), required("tag", exact_text(rival.tag()))]),
      rival.schema(),
    ])
  })

  source = "\{\"tag\": \"{rival.tag()}\", \"a\": ".repeat(600) + bottom + "}".repeat(600)
  [elimination] = Detector([("1", schema)]).detect_json(source).eliminations else panic("it fits")
  expect elimination.observations.size == if rival is :scalar { 1 } else { 601 }
  expect elimination.observations.any(each => "{each}" == "${".a".repeat(600)}.id is {found}")
}

// Each alternative is told by its one key, so an empty record lacks something for every one.
fn commands(count: Size) -> Schema {
  :one_of(List.filled_by(count, n => record([required("k{n}", :text)])))
}

test "a long list of empty records is explained by its first, among many alternatives" {
  detection =
    Detector([("1", list_of(commands(600)))]).detect_json("[" + `{}, `.repeat(30_000) + `{}]`)

  expect detection.eliminations[0].observations.size == 600
  expect detection.eliminations[0].observations.all(each => each.path[0] == :item(0))
}

test "a document with faults throughout is explained, wherever they are" {
  command = commands(600)
  keys = List.filled_by(30_000, n => "\"m{n}\"")
  (schema, source) = match each(0..3) {
    0 => (record([], others: command), "\{{keys.map(key => "{key}: \{}").join(", ")}}")
    1 => (list_of(list_of(command)), "[{keys.map(_ => "[\{}]").join(", ")}]")
    else => (list_of(command), "[{keys.map(_ => "\{}").join(", ")}, 1]")
  }

  expect Detector([("1", schema)]).detect_json(source).eliminations.size == 1
}

test "a long text at the bottom of a deep document is printed, whatever holds it" {
  is_in_lists = each(true, false)
  var document = Value.scalar(:text("x".repeat(40_000_000)))
  for _ in 0..10_000 {
    if is_in_lists {
      var items = List<Value>()
      items.push(document)
      document = :list(items)
    } else {
      var members = Map<Text, Value>()
      members["a"] = document
      document = :record(members)
    }
  }

  expect "{document}".size
    == 40_000_002 + 10_000 * (if is_in_lists { "[]" } else { `{"a": }` }).size
}
