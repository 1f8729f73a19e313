// Builds the schema of the values that satisfy two others.
//
// The result is made from the two schemas' own parts. Those are only copied where alternatives
// multiply, or else an `allOf` at each level of a schema would copy all that's below it again.

import /document { Scalar, Value }
import /schema {
  Field, Record, Schema, is_right_at, list_of, nothing, satisfies, satisfies_any, satisfies_record,
}
import ./refusal { Budget, InvalidSchema }

pub spec fn is_intersection(both: Schema, a: Schema, b: Schema) -> Bool {
  every value: Value {
    satisfies(value, both) == (satisfies(value, a) and satisfies(value, b))
  }
}

pub fn intersect(take a: Schema, take b: Schema, edit budget: Budget) -> Schema
    fails InvalidSchema {
  claim if succeeds { is_intersection(result, a, b) }

  budget.spend(1)
  if a is :anything { return b }
  if b is :anything { return a }
  if a is :one_of(_) or b is :one_of(_) {
    // allow(may-not-terminate): each call is on alternatives or parts of its caller's schemas.
    return intersect_options(Options.of(a), Options.of(b), edit budget)
  }

  if a is :constant(scalar) {
    return if b.accepts_scalar(scalar) { a } else { nothing }
  }

  if b is :constant(scalar) {
    return if a.accepts_scalar(scalar) { b } else { nothing }
  }

  match (take a, take b) {
    (:bool, :bool) => :bool
    (:text, :text) => :text
    (:number, :number) => :number
    (:integer | :number, :integer | :number) => :integer
    (:list(first), :list(second)) =>
      list_of(intersect(take first.value, take second.value, edit budget))
    (:record(first), :record(second)) =>
      intersect_records(take first.value, take second.value, edit budget)
    else => nothing
  }
}

// Intersects each of the options with one other schema.
pub fn intersect_each(
  take options: List<Schema>,
  take other: Schema,
  edit budget: Budget,
) -> List<Schema> fails InvalidSchema {
  claim if succeeds {
    result.size == options.size
      and every i, each in result { is_intersection(each, options[i], other) }
  }

  var narrowed = List<Schema>()
  last = options.pop() else return narrowed
  for option in take options {
    pay_to_copy(other, edit budget)
    narrowed.push(intersect(option, other, edit budget))
  }

  narrowed.push(intersect(last, other, edit budget))
  narrowed
}

// Returns the schema of the values that satisfy any of the options.
pub fn union(take options: List<Schema>) -> Schema {
  claim every value: Value { satisfies(value, result) == satisfies_any(value, options) }

  if options.any(option => option is :anything) { return :anything }
  options.retain(option => option is not :one_of([]))
  if options.size == 1 { options.remove(0) } else { :one_of(options) }
}

fn intersect_records(take a: Record, take b: Record, edit budget: Budget) -> Schema
    fails InvalidSchema {
  claim if succeeds {
    every value: Value {
      satisfies(value, result)
        == (value is :record(members)
          and satisfies_record(members, a)
          and satisfies_record(members, b))
    }
  }

  var fields = Map<Text, Field>()
  for key, own in take a.fields {
    budget.spend_on_text(key.size)
    other = b.fields.swap_remove(key) else unlisted(b.others, edit budget)
    fields[key] = intersect_fields(own, other, edit budget)
  }

  for key, own in take b.fields {
    budget.spend_on_text(key.size)
    other = unlisted(a.others, edit budget)
    fields[key] = intersect_fields(other, own, edit budget)
  }

  // Dropping this now keeps alternatives with different tags from multiplying.
  if fields.any((_, field) => field.is_required and field.schema is :one_of([])) { return nothing }
  :record(Box.of(Record { fields, others: intersect(a.others, b.others, edit budget) }))
}

fn intersect_fields(take a: Field, take b: Field, edit budget: Budget) -> Field
    fails InvalidSchema {
  Field {
    is_required: a.is_required or b.is_required,
    schema: intersect(a.schema, b.schema, edit budget),
  }
}

// What a record says of a key that it doesn't list.
pub fn unlisted(others: Schema, edit budget: Budget) -> Field fails InvalidSchema {
  pay_to_copy(others, edit budget)
  Field { schema: others, is_required: false }
}

// A schema's alternatives, sorted so that only those of one kind have to be paired up.
data Options {
  constants: Set<Scalar> = Set(),
  scalar_types: List<Schema> = [],
  lists: List<Schema> = [],
  records: List<Schema> = [],
}

fn Options.of(take schema: Schema) -> Options {
  var options = Options {}
  options.add(schema)
  options
}

fn Options.add(edit self, take schema: Schema) {
  match take schema {
    :anything => {
      @constants.add(:null)
      @scalar_types = [:bool, :number, :text]
      @lists.push(list_of(:anything))
      @records.push(:record(Box.of(Record { fields: Map(), others: :anything })))
    }
    // allow(may-not-terminate): each call is on an alternative.
    :one_of(options) => for option in take options { @add(option) }
    :constant(scalar) => @constants.add(scalar)
    :list(each) => @lists.push(:list(each))
    :record(record) => @records.push(:record(record))
    scalar_type => @scalar_types.push_unique(scalar_type)
  }
}

fn Options.accepts_scalar(self, scalar: Scalar) -> Bool {
  @constants.has(scalar) or @scalar_types.any(option => option.accepts_scalar(scalar))
}

fn intersect_options(take a: Options, take b: Options, edit budget: Budget) -> Schema
    fails InvalidSchema {
  var options = List<Schema>()
  for scalar in a.constants.union(b.constants) {
    budget.spend_on_scalar(scalar)
    if a.accepts_scalar(scalar) and b.accepts_scalar(scalar) { options.push(:constant(scalar)) }
  }

  options.append(pair_up(a.scalar_types, b.scalar_types, edit budget))
  options.append(pair_up(a.lists, b.lists, edit budget))
  options.append(pair_up(a.records, b.records, edit budget))
  union(options)
}

fn pair_up(
  take firsts: List<Schema>,
  take seconds: List<Schema>,
  edit budget: Budget,
) -> List<Schema> fails InvalidSchema {
  claim if succeeds {
    every value: Value {
      satisfies_any(value, result)
        == (satisfies_any(value, firsts) and satisfies_any(value, seconds))
    }
  }

  var pairs = List<Schema>()
  last = seconds.pop() else return pairs
  for second in take seconds {
    for first in firsts { pay_to_copy(first, edit budget) }
    pairs.append(intersect_each(firsts, second, edit budget))
  }

  pairs.append(intersect_each(firsts, last, edit budget))
  pairs
}

fn pay_to_copy(schema: Schema, edit budget: Budget) fails InvalidSchema {
  if schema is :constant(scalar) { return budget.spend_on_scalar(scalar) }
  budget.spend(1)
  match schema {
    :list(each) => pay_to_copy(each, edit budget)
    :one_of(options) => for option in options { pay_to_copy(option, edit budget) }
    :record(record) => {
      pay_to_copy(record.others, edit budget)
      for key, field in record.fields {
        budget.spend_on_text(key.size)
        pay_to_copy(field.schema, edit budget)
      }
    }
    else => {}
  }
}
