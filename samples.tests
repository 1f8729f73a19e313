// Random schemas and documents. They share a few keys and scalars, so that they often overlap.

import random { Rng }
import ./document { Scalar, Value, parse_json }
import ./schema { Field, Schema, list_of, nothing, optional, record }

const keys: List<Text> = ["a", "b", "c"]
const scalars = ["null", "true", "false", "0", "1", "0.5", `"x"`, `"y"`]

fn pick<T: Copy>(edit rng: Rng, items: [T]) -> T { items[rng.below(items.size)] }

fn random_scalar(edit rng: Rng) -> Scalar {
  :scalar(scalar) = parse_json(pick(edit rng, scalars)) else panic("these are all scalars")
  scalar
}

pub fn random_schema(edit rng: Rng, depth: Int) -> Schema {
  match rng.below(if depth > 0 { 10 } else { 3 }) {
    0 | 1 => pick<Schema>(edit rng, [:anything, :bool, :integer, :number, :text, :text, nothing])
    2 => :constant(random_scalar(edit rng))
    3 => list_of(random_schema(edit rng, depth - 1))
    4 => :one_of([random_schema(edit rng, depth - 1), random_schema(edit rng, depth - 1)])
    5 => :one_of(List.filled_by(2 + rng.below(2), _ => random_record(edit rng, depth - 1)))
    else => random_record(edit rng, depth - 1)
  }
}

pub fn random_record(edit rng: Rng, depth: Int) -> Schema {
  var fields = List<(Text, Field)>()
  for key in keys {
    if rng.chance(0.4) { continue }
    schema = random_schema(edit rng, depth)
    fields.push((key, Field { schema, is_required: schema != nothing and rng.chance(0.5) }))
  }

  others = match rng.below(4) {
    0 => Schema.anything
    1 => random_schema(edit rng, 0)
    else => nothing
  }

  record(fields, others)
}

// Returns a small schema that's very deep, since only one part of each level leads further down.
pub fn tall_schema(edit rng: Rng, levels: Int) -> Schema {
  var schema = Schema.text
  for _ in 0..levels {
    fields = keys.map(key => optional(key, random_schema(edit rng, 0)))
    is_required = rng.chance(0.5)
    schema = match rng.below(4) {
      0 => list_of(schema)
      1 => record(fields + [("next", Field { schema, is_required })])
      else => :one_of([record(fields), record(fields[..rng.below(2)], others: schema)])
    }
  }

  schema
}

// Returns a value that follows the schema, apart from the occasional slip.
pub fn value_near(edit rng: Rng, schema: Schema) -> Value {
  if rng.chance(0.06) { return value_near(edit rng, random_schema(edit rng, 1)) }

  match schema {
    :bool => :scalar(:bool(rng.chance(0.5)))
    :integer => parse_json(pick(edit rng, ["0", "1", "7"]))
    :number => parse_json(pick(edit rng, ["0", "7", "0.5", "7.5"]))
    :text => :scalar(:text(pick(edit rng, ["x", "y", "z"])))
    :constant(scalar) => :scalar(scalar)
    :list(each) => :list(List.filled_by(rng.below(3), _ => value_near(edit rng, each)))
    :record(record) => {
      var members = Map<Text, Value>()
      for key in keys + ["d", "e"] {
        chance = match record.fields.get(key) {
          some(field) => if field.is_required { 0.85 } else { 0.5 }
          none => if record.others == nothing { 0.02 } else { 0.3 }
        }

        if rng.chance(chance) { members[key] = value_near(edit rng, record.schema_of(key)) }
      }

      :record(members)
    }
    :one_of(options) if not options.is_empty() => value_near(edit rng, pick(edit rng, options))
    :one_of(_) | :anything => :scalar(random_scalar(edit rng))
  }
}
