// Turns a rule into two schemas: one that allows all that it may allow, and one that allows only
// what it's certain to.

import ../document { Value }
import ../schema {
  Field, Record, Schema, have_same_documents, list_of, nothing, null, satisfies, records_go_by_keys,
}
import ./disjoint { are_disjoint }
import ./intersection { intersect, intersect_each, union, unlisted }
import ./refusal { Budget, InvalidSchema }
import ./rule {
  OneOf, Pass, Place, Rule, Shape, conforms, conforms_waived, has_type_and_keys,
  waiving_only_allows_more,
}

pub data Bounds { waived: Schema, certain: Schema }

pub spec fn are_bounds(waived: Schema, certain: Schema, rule: Rule) -> Bool {
  every value: Value {
    satisfies(value, waived) == conforms_waived(value, rule) and every passes: List<Pass> {
      conforms(value, rule, passes) or not satisfies(value, certain)
    }
  }
}

// Adds the rule's gaps to `gaps`, along with each `oneOf` that turns out to be one.
pub fn bounds_of(rule: Rule, edit gaps: Set<Place>, edit budget: Budget) -> Bounds
    fails InvalidSchema {
  claim if succeeds { are_bounds(result.waived, result.certain, rule) }
  claim if succeeds and gaps.is_empty() {
    (old gaps).is_empty() and have_same_documents(result.waived, result.certain)
  }

  match rule {
    :anything => Bounds { waived: :anything, certain: :anything }
    :constants(scalars) => {
      schema = union(scalars.map(scalar => Schema.constant(scalar)))
      Bounds { waived: schema, certain: schema }
    }
    // allow(may-not-terminate): each call is on a part of its caller's rule.
    :shape(shape) => bounds_of_shape(shape, edit gaps, edit budget)
    :all_of(rules) => bounds_of_all(rules, edit gaps, edit budget)
    :any_of(rules) => {
      (waived, certain) = bounds_of_each(rules, edit gaps, edit budget)
      Bounds { waived: union(waived), certain: union(certain) }
    }
    :one_of(choice) => bounds_of_one(choice, edit gaps, edit budget)
    :gap(place) => {
      gaps.add(place)
      Bounds { waived: :anything, certain: nothing }
    }
  }
}

// This goes by halves, so that a long `allOf` doesn't visit the first one's fields for each other.
fn bounds_of_all(rules: [Rule], edit gaps: Set<Place>, edit budget: Budget) -> Bounds
    fails InvalidSchema {
  claim if succeeds {
    every value: Value {
      satisfies(value, result.waived) == every rule in rules { conforms_waived(value, rule) }
    }
  }

  claim if succeeds {
    every value: Value {
      every passes: List<Pass> {
        every rule in rules {
          conforms(value, rule, passes) or not satisfies(value, result.certain)
        }
      }
    }
  }

  claim if succeeds and gaps.is_empty() {
    (old gaps).is_empty() and have_same_documents(result.waived, result.certain)
  }

  if rules.is_empty() { return Bounds { waived: :anything, certain: :anything } }
  if rules is [only] { return bounds_of(only, edit gaps, edit budget) }
  middle = rules.size / 2
  first = bounds_of_all(rules[..middle], edit gaps, edit budget)
  second = bounds_of_all(rules[middle..], edit gaps, edit budget)
  Bounds {
    waived: intersect(first.waived, second.waived, edit budget),
    certain: intersect(first.certain, second.certain, edit budget),
  }
}

// Returns the rules' waived schemas, and their certain ones.
fn bounds_of_each(
  rules: [Rule],
  edit gaps: Set<Place>,
  edit budget: Budget,
) -> (List<Schema>, List<Schema>) fails InvalidSchema {
  claim if succeeds {
    result.0.size == rules.size
      and result.1.size == rules.size
      and every i, rule in rules { are_bounds(result.0[i], result.1[i], rule) }
  }

  claim if succeeds and gaps.is_empty() {
    (old gaps).is_empty()
      and every i in 0..rules.size { have_same_documents(result.0[i], result.1[i]) }
  }

  var waived = List<Schema>(), certain = List<Schema>()
  for rule in rules {
    bounds = bounds_of(rule, edit gaps, edit budget)
    waived.push(bounds.waived)
    certain.push(bounds.certain)
  }

  (waived, certain)
}

fn bounds_of_one(choice: OneOf, edit gaps: Set<Place>, edit budget: Budget) -> Bounds
    fails InvalidSchema {
  claim if succeeds {
    are_bounds(result.waived, result.certain, :one_of(Box.of(choice)))
  }

  claim if succeeds and gaps.is_empty() {
    (old gaps).is_empty() and have_same_documents(result.waived, result.certain)
  }

  neighbours = bounds_of(choice.neighbours, edit gaps, edit budget)
  (waived, certain) = bounds_of_each(choice.options, edit gaps, edit budget)
  allowed = intersect_each(waived, neighbours.waived, edit budget)
  prove every option in choice.options {
    every value: Value {
      every passes: List<Pass> {
        conforms_waived(value, option) or not conforms(value, option, passes)
      }
    }
  } by {
    waiving_only_allows_more(value, option, passes)
  }

  if not are_disjoint(allowed, edit budget) {
    gaps.add(choice.place)
    return Bounds { waived: union(allowed), certain: nothing }
  }

  Bounds {
    waived: union(allowed),
    certain: union(intersect_each(certain, neighbours.certain, edit budget)),
  }
}

fn bounds_of_shape(shape: Shape, edit gaps: Set<Place>, edit budget: Budget) -> Bounds
    fails InvalidSchema {
  claim if succeeds {
    are_bounds(result.waived, result.certain, :shape(Box.of(shape)))
  }

  claim if succeeds and gaps.is_empty() {
    (old gaps).is_empty() and have_same_documents(result.waived, result.certain)
  }

  items = bounds_of(shape.items, edit gaps, edit budget)
  others = bounds_of(shape.others, edit gaps, edit budget)
  var waived = Record { fields: Map(), others: others.waived }
  var certain = Record { fields: Map(), others: others.certain }
  spec had_no_gaps = gaps.is_empty()
  for key, rule in shape.properties {
    invariant every other: Text {
      waived.fields.has(other) == (shape.properties.has(other) and not _rest.has(other))
        and certain.fields.has(other) == waived.fields.has(other)
    }

    invariant every other: Text { not waived.requires(other) and not certain.requires(other) }
    invariant every other, done in shape.properties {
      _rest.has(other) or are_bounds(waived.schema_of(other), certain.schema_of(other), done)
    }

    invariant if gaps.is_empty() {
      had_no_gaps and every other: Text {
        have_same_documents(waived.schema_of(other), certain.schema_of(other))
      }
    }

    bounds = bounds_of(rule, edit gaps, edit budget)
    waived.fields[key] = Field { schema: bounds.waived, is_required: false }
    certain.fields[key] = Field { schema: bounds.certain, is_required: false }
  }

  Bounds {
    waived: assemble(shape, items.waived, waived, edit budget),
    certain: assemble(shape, items.certain, certain, edit budget),
  }
}

// Returns the schema for the shape's types and required keys, given what its lists and records
// hold.
fn assemble(shape: Shape, take items: Schema, take record: Record, edit budget: Budget) -> Schema
    fails InvalidSchema {
  proved require every key: Text { not record.requires(key) }
  claim if succeeds {
    every value: Value {
      satisfies(value, result)
        == (has_type_and_keys(value, shape) and has_parts(value, items, record))
    }
  }

  var options = List<Schema>()
  if shape.types.has(:null) { options.push(null) }
  if shape.types.has(:boolean) { options.push(:bool) }
  if shape.types.has(:integer) { options.push(:integer) }
  if shape.types.has(:number) { options.push(:number) }
  if shape.types.has(:string) { options.push(:text) }
  if shape.types.has(:array) { options.push(list_of(items)) }
  if shape.types.has(:object) {
    object: Schema = :record(Box.of(requiring(shape.required, record, edit budget)))
    prove every value: Value {
      satisfies(value, object)
        == (value is :record(_)
          and has_type_and_keys(value, shape)
          and has_parts(value, old items, old record))
    } by {
      records_go_by_keys(value, object)
    }

    options.push(object)
  }

  union(options)
}

spec fn has_parts(value: Value, each: Schema, record: Record) -> Bool {
  match value {
    :scalar(_) => true
    :list(items) => every item in items { satisfies(item, each) }
    :record(members) => every key, member in members { satisfies(member, record.schema_of(key)) }
  }
}

// A key may be required without being listed, and then it still has to suit `others`.
fn requiring(keys: Set<Text>, take record: Record, edit budget: Budget) -> Record
    fails InvalidSchema {
  claim if succeeds {
    every key: Text {
      result.requires(key) == (keys.has(key) or record.requires(key))
        and identical(result.schema_of(key), record.schema_of(key))
    }
  }

  for key in keys {
    if not record.fields.has(key) { record.fields[key] = unlisted(record.others, edit budget) }
    record.fields[key].is_required = true
  }

  record
}
