// Builds the schema of the values that satisfy two others.
//
// The result is made from the two schemas' own parts. Those are only copied where alternatives
// multiply, or else an `allOf` at each level of a schema would copy all that's below it again.

import ../document { Scalar, Value }
import ../schema {
  Field, Record, Schema, is_right_at, list_of, nothing, satisfies, satisfies_any, satisfies_record,
}
import ../searching/shortcuts { is_plainly_within }
import ./refusal { Budget, InvalidSchema }

pub spec fn is_intersection(both: Schema, a: Schema, b: Schema) -> Bool {
  every value: Value {
    satisfies(value, both) == (satisfies(value, a) and satisfies(value, b))
  }
}

pub fn intersect(take a: Schema, take b: Schema, edit budget: Budget) -> Schema
    fails InvalidSchema {
  claim if succeeds { is_intersection(result, a, b) }

  budget.spend(1)
  if a is :anything { return b }
  if b is :anything { return a }
  if a is :one_of(_) or b is :one_of(_) {
    // allow(may-not-terminate): each call is on alternatives or parts of its caller's schemas.
    return intersect_options(Options.of(a), Options.of(b), edit budget)
  }

  if a is :constant(scalar) {
    return if b.accepts_scalar(scalar) { a } else { nothing }
  }

  if b is :constant(scalar) {
    return if a.accepts_scalar(scalar) { b } else { nothing }
  }

  match (take a, take b) {
    (:bool, :bool) => :bool
    (:text, :text) => :text
    (:number, :number) => :number
    (:integer | :number, :integer | :number) => :integer
    (:list(first), :list(second)) =>
      list_of(intersect(take first.value, take second.value, edit budget))
    (:record(first), :record(second)) =>
      intersect_records(take first.value, take second.value, edit budget)
    else => nothing
  }
}

// Intersects each of the options with one other schema.
pub fn intersect_each(
  take options: List<Schema>,
  take other: Schema,
  edit budget: Budget,
) -> List<Schema> fails InvalidSchema {
  claim if succeeds {
    result.size == options.size
      and every i, each in result { is_intersection(each, options[i], other) }
  }

  claim if succeeds {
    every value: Value {
      satisfies_any(value, result) == (satisfies_any(value, options) and satisfies(value, other))
    }
  }

  var narrowed = List<Schema>()
  last = options.pop() else return narrowed
  for option in take options {
    pay_to_copy(other, edit budget)
    narrowed.push(intersect(option, other, edit budget))
  }

  narrowed.push(intersect(last, other, edit budget))
  narrowed
}

// Returns the schema of the values that satisfy any of the options.
pub fn union(take options: List<Schema>) -> Schema {
  claim every value: Value { satisfies(value, result) == satisfies_any(value, options) }

  if options.any(option => option is :anything) { return :anything }
  options.retain(option => option is not :one_of([]))
  if options.size == 1 { options.remove(0) } else { :one_of(options) }
}

fn intersect_records(take a: Record, take b: Record, edit budget: Budget) -> Schema
    fails InvalidSchema {
  claim if succeeds {
    every value: Value {
      satisfies(value, result)
        == (value is :record(members)
          and satisfies_record(members, a)
          and satisfies_record(members, b))
    }
  }

  keys = Set.of(a.fields.keys() + b.fields.keys())
  var fields = Map<Text, Field>()
  for key in keys {
    invariant every other: Text {
      fields.has(other) == (keys.has(other) and not _rest.has(other))
    }

    invariant every other: Text {
      if _rest.has(other) {
        identical(a.fields.get(other), (old a).fields.get(other))
          and identical(b.fields.get(other), (old b).fields.get(other))
      }
    }

    invariant every other, field in fields { is_shared_field(field, other, old a, old b) }

    budget.spend_on_text(key.size)
    first = a.fields.swap_remove(key) else unlisted(a.others, edit budget)
    second = b.fields.swap_remove(key) else unlisted(b.others, edit budget)
    fields[key] = Field {
      is_required: first.is_required or second.is_required,
      schema: intersect(first.schema, second.schema, edit budget),
    }
  }

  // Dropping this now keeps alternatives with different tags from multiplying.
  if fields.any((_, field) => field.is_required and field.schema is :one_of([])) { return nothing }
  :record(Box.of(Record { fields, others: intersect(a.others, b.others, edit budget) }))
}

spec fn is_shared_field(field: Field, key: Text, a: Record, b: Record) -> Bool {
  field.is_required == (a.requires(key) or b.requires(key))
    and is_intersection(field.schema, a.schema_of(key), b.schema_of(key))
}

// What a record says of a key that it doesn't list.
pub fn unlisted(others: Schema, edit budget: Budget) -> Field fails InvalidSchema {
  pay_to_copy(others, edit budget)
  Field { schema: others, is_required: false }
}

// A schema's alternatives, sorted so that only those of one kind have to be paired up.
data Options {
  constants: Set<Scalar> = Set(),
  scalar_types: List<Schema> = [],
  lists: List<Schema> = [],
  records: List<Schema> = [],
}

spec fn Options.allow(self, value: Value) -> Bool {
  match value {
    :scalar(scalar) => @constants.has(scalar) or satisfies_any(value, @scalar_types)
    :list(_) => satisfies_any(value, @lists)
    :record(_) => satisfies_any(value, @records)
  }
}

spec fn Options.are_sorted(self) -> Bool {
  (every each in @scalar_types { each is :bool | :integer | :number | :text })
    and (every each in @lists { each is :list(_) })
    and every each in @records { each is :record(_) }
}

fn Options.of(take schema: Schema) -> Options {
  claim result.are_sorted()
  claim every value: Value { result.allow(value) == satisfies(value, schema) }

  var options = Options {}
  options.add(schema)
  options
}

fn Options.add(edit self, take schema: Schema) {
  proved require @are_sorted()
  claim @are_sorted()
  claim every value: Value {
    @allow(value) == ((old self).allow(value) or satisfies(value, schema))
  }

  match take schema {
    :anything => {
      @constants.add(:null)
      @scalar_types = [:bool, :number, :text]
      @lists.push(list_of(:anything))
      @records.push(:record(Box.of(Record { fields: Map(), others: :anything })))
    }
    // allow(may-not-terminate): each call is on an alternative.
    :one_of(options) => for option in take options { @add(option) }
    :constant(scalar) => @constants.add(scalar)
    :list(each) => @lists.push(:list(each))
    :record(record) => @records.push(:record(record))
    // With `push_unique`, a program that imports this package can't prove the claims.
    other => if not @scalar_types.any(known => is_plainly_within(other, known)) {
      @scalar_types.push(other)
    }
  }
}

fn Options.accepts_scalar(self, scalar: Scalar) -> Bool {
  claim result == @allow(:scalar(scalar))

  @constants.has(scalar) or @scalar_types.any(option => option.accepts_scalar(scalar))
}

fn intersect_options(take a: Options, take b: Options, edit budget: Budget) -> Schema
    fails InvalidSchema {
  proved require a.are_sorted() and b.are_sorted()
  claim if succeeds {
    every value: Value {
      satisfies(value, result) == (a.allow(value) and b.allow(value))
    }
  }

  var options = shared_constants(a, b, edit budget)
  options.append(pair_up(a.scalar_types, b.scalar_types, edit budget))
  options.append(pair_up(a.lists, b.lists, edit budget))
  options.append(pair_up(a.records, b.records, edit budget))
  union(options)
}

fn shared_constants(a: Options, b: Options, edit budget: Budget) -> List<Schema>
    fails InvalidSchema {
  claim if succeeds {
    every value: Value {
      satisfies_any(value, result)
        == (value is :scalar(scalar)
          and (a.constants.has(scalar) or b.constants.has(scalar))
          and a.allow(value)
          and b.allow(value))
    }
  }

  named = a.constants.union(b.constants)
  var shared = List<Schema>()
  for scalar in named {
    invariant every value: Value {
      satisfies_any(value, shared)
        == (value is :scalar(done)
          and named.has(done)
          and not _rest.has(done)
          and a.allow(value)
          and b.allow(value))
    }

    budget.spend_on_scalar(scalar)
    if a.accepts_scalar(scalar) and b.accepts_scalar(scalar) { shared.push(:constant(scalar)) }
  }

  shared
}

fn pair_up(
  take firsts: List<Schema>,
  take seconds: List<Schema>,
  edit budget: Budget,
) -> List<Schema> fails InvalidSchema {
  claim if succeeds {
    every value: Value {
      satisfies_any(value, result)
        == (satisfies_any(value, firsts) and satisfies_any(value, seconds))
    }
  }

  var pairs = List<Schema>()
  last = seconds.pop() else return pairs
  for index, second in take seconds {
    invariant every value: Value {
      satisfies_any(value, pairs)
        == (satisfies_any(value, firsts) and satisfies_any(value, (old seconds)[..index]))
    }

    for first in firsts { pay_to_copy(first, edit budget) }
    pairs.append(intersect_each(firsts, second, edit budget))
  }

  pairs.append(intersect_each(firsts, last, edit budget))
  pairs
}

fn pay_to_copy(schema: Schema, edit budget: Budget) fails InvalidSchema {
  if schema is :constant(scalar) { return budget.spend_on_scalar(scalar) }
  budget.spend(1)
  match schema {
    :list(each) => pay_to_copy(each, edit budget)
    :one_of(options) => for option in options { pay_to_copy(option, edit budget) }
    :record(record) => {
      pay_to_copy(record.others, edit budget)
      for key, field in record.fields {
        budget.spend_on_text(key.size)
        pay_to_copy(field.schema, edit budget)
      }
    }
    else => {}
  }
}
