// Decides whether any value satisfies two of a list of schemas.
//
// The search could say, but its work can't be paid for from a budget, and it's too slow for each
// pair of a thousand alternatives. Its shortcuts can't be paid for either.

import ../document { Scalar, Value }
import ../schema { Record, Schema, are_apart, satisfies, satisfies_record }
import ./refusal { Budget, InvalidSchema }

// Most alternatives are constants, or have a constant under one required key. Those are filed in an
// index by their constants, and two that share none needn't be compared.
pub fn are_disjoint(schemas: [Schema], edit budget: Budget) -> Bool fails InvalidSchema {
  claim if succeeds and result {
    every j in 0..schemas.size {
      every i in 0..j { are_apart(schemas[i], schemas[j]) }
    }
  }

  key = index_key(schemas, edit budget)
  var index = Index(), unfiled = List<Size>()
  for position, schema in schemas {
    invariant every j in 0..position {
      every i in 0..j { are_apart(schemas[i], schemas[j]) }
    }

    invariant every i in 0..position { unfiled.has(i) or is_filed(i, schemas[i], key, index) }

    var constants = Set<Scalar>()
    has_constants = add_constants(schema, key, edit constants, edit budget)
    rivals = if has_constants {
      filed_under(constants, index) + copy unfiled
    } else {
      List.filled_by(position, i => Size(i))
    }

    prove every i in 0..position { rivals.has(i) or are_apart(schemas[i], schema) }
    if meets_any(schema, schemas, rivals, edit budget) { return false }
    if has_constants { file_under(constants, position, edit index) } else { unfiled.push(position) }
  }

  true
}

// The positions of the schemas that have each constant.
type Index = Map<Scalar, List<Size>>

spec fn is_under(constant: Scalar, position: Int, index: Index) -> Bool {
  index.get(constant) is some(positions) and any each in positions { each == position }
}

// The schema's position is under the constant of each of its values.
spec fn is_filed(position: Int, schema: Schema, key: Text?, index: Index) -> Bool {
  every value: Value {
    if satisfies(value, schema) {
      constant_at(value, key) is some(constant) and is_under(constant, position, index)
    }
  }
}

spec fn constant_at(value: Value, key: Text?) -> Scalar? {
  name = key else return if value is :scalar(scalar) { scalar } else { none }
  if value is :record(members) and members.get(name) is some(:scalar(scalar)) {
    scalar
  } else {
    none
  }
}

fn file_under(constants: Set<Scalar>, position: Size, edit index: Index) {
  claim every constant in constants { is_under(constant, position, index) }
  claim every constant: Scalar {
    every other: Size {
      is_under(constant, other, index) or not is_under(constant, other, old index)
    }
  }

  for constant in constants { index.get_or_insert(constant, []).push(position) }
}

fn filed_under(constants: Set<Scalar>, index: Index) -> List<Size> {
  claim every constant in constants {
    every position: Size {
      result.has(position) or not is_under(constant, position, index)
    }
  }

  var all = List<Size>()
  for constant in constants {
    if index.get(constant) is some(positions) { all.extend(positions) }
  }

  all
}

// Returns the required key that holds the most different constants, or none if none holds any.
fn index_key(schemas: [Schema], edit budget: Budget) -> Text? fails InvalidSchema {
  var options = List<read Schema>(), constants_by_key = Map<Text, Set<Scalar>>()
  for schema in schemas { schema.add_options(edit options) }
  budget.spend(options.size)
  for option in options {
    :record(record) = option else continue
    for key, field in record.fields {
      budget.spend_on_text(key.size)
      var constants = Set<Scalar>()
      if field.is_required and add_constants(field.schema, none, edit constants, edit budget) {
        constants_by_key.get_or_insert(key, Set()).add_all(constants)
      }
    }
  }

  constants_by_key.keys().max_by(key => constants_by_key[key].size)
}

// Adds each scalar that the schema's values can have at `key`, or can be if there's no key. Returns
// false if the schema doesn't limit them to a list of constants.
fn add_constants(
  schema: Schema,
  key: Text?,
  edit constants: Set<Scalar>,
  edit budget: Budget,
) -> Bool fails InvalidSchema {
  claim every constant in old constants { constants.has(constant) }
  claim if succeeds and result {
    every value: Value {
      if satisfies(value, schema) {
        constant_at(value, key) is some(constant) and constants.has(constant)
      }
    }
  }

  budget.spend_on_text(key?.size else 0)
  match (schema, key) {
    (:one_of(options), _) => {
      for option in options {
        if not add_constants(option, key, edit constants, edit budget) { return false }
      }

      true
    }
    (:record(record), some(name)) => record.requires(name)
      and add_constants(record.schema_of(name), none, edit constants, edit budget)
    (:constant(scalar), none) => {
      budget.spend_on_scalar(scalar)
      constants.add(scalar)
      true
    }
    else => false
  }
}

fn meets_any(schema: Schema, schemas: [Schema], positions: [Size], edit budget: Budget) -> Bool
    fails InvalidSchema {
  claim if succeeds and not result {
    every position in positions {
      position < schemas.size and are_apart(schemas[position], schema)
    }
  }

  var hints = Hints()
  for position in positions {
    if meet(schema, schemas[position], 0, edit hints, edit budget) { return true }
  }

  false
}

// The key that last told two records apart, at each depth. It's likely to do so for the next two,
// so it's tried before their other fields.
type Hints = Map<Size, Text>

// Whether some value satisfies both.
fn meet(a: Schema, b: Schema, depth: Size, edit hints: Hints, edit budget: Budget) -> Bool
    fails InvalidSchema {
  claim if succeeds and not result { are_apart(a, b) }

  budget.spend(1)
  match (a, b) {
    (:one_of(options), other) | (other, :one_of(options)) => {
      for option in options {
        // allow(may-not-terminate): each call is on an alternative or a part of one schema.
        if meet(option, other, depth, edit hints, edit budget) { return true }
      }

      false
    }
    (:constant(scalar), other) | (other, :constant(scalar)) => {
      budget.spend_on_scalar(scalar)
      other.accepts_scalar(scalar)
    }
    (:record(first), :record(second)) => records_meet(first, second, depth, edit hints, edit budget)
    (:record(record), :anything) | (:anything, :record(record)) => records_meet(
      record,
      Record { fields: Map(), others: :anything },
      depth,
      edit hints,
      edit budget,
    )
    (:anything, _) | (_, :anything) | (:bool, :bool) | (:text, :text) => true
    (:integer | :number, :integer | :number) => true
    (:list(_), :list(_)) => true  // The empty list satisfies both.
    else => false
  }
}

// Only the keys that one of them requires matter, since the rest can be left out.
fn records_meet(a: Record, b: Record, depth: Size, edit hints: Hints, edit budget: Budget) -> Bool
    fails InvalidSchema {
  claim if succeeds and not result { are_records_apart(a, b) }

  hint: Text? = hints.get(depth)
  if hint is some(key) and not meet_at(key, a, b, depth, edit hints, edit budget) { return false }
  for key, _ in a.fields {
    if key != hint and not meet_at(key, a, b, depth, edit hints, edit budget) { return false }
  }

  for key, _ in b.fields {
    if key == hint or a.fields.has(key) { continue }
    if not meet_at(key, a, b, depth, edit hints, edit budget) { return false }
  }

  true
}

fn meet_at(
  key: Text,
  a: Record,
  b: Record,
  depth: Size,
  edit hints: Hints,
  edit budget: Budget,
) -> Bool fails InvalidSchema {
  claim if succeeds and not result { are_records_apart(a, b) }

  budget.spend_on_text(key.size)
  if not (a.requires(key) or b.requires(key)) { return true }
  if meet(a.schema_of(key), b.schema_of(key), depth + 1, edit hints, edit budget) { return true }
  hints[depth] = key
  false
}

spec fn are_records_apart(a: Record, b: Record) -> Bool {
  every members: Map<Text, Value> {
    not (satisfies_record(members, a) and satisfies_record(members, b))
  }
}
