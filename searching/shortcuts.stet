// Compares two schemas part by part, where that's enough to spare a search. Each of these is right
// when it says yes. When it says no, the search has to decide.

import ../document { Value }
import ../schema { Record, Schema, are_apart, satisfies }
import ../tags { Round, nested_unions, round_for }

pub spec fn is_subset(a: Schema, b: Schema) -> Bool {
  every value: Value { satisfies(value, b) or not satisfies(value, a) }
}

pub spec fn is_subset_at(key: Text, a: Record, b: Record) -> Bool {
  (a.requires(key) or not b.requires(key)) and is_subset(a.schema_of(key), b.schema_of(key))
}

// Whether each part of `a` is allowed by the same part of `b`, or by one alternative there. That's
// quick to see, but misses what it takes several alternatives to allow.
//
// The alternatives of `b` are tried from `position` on, since most keep their places.
pub fn is_plainly_within(a: Schema, b: Schema, position: Size = 0) -> Bool {
  claim if result { is_subset(a, b) }

  match (a, b) {
    (_, :anything) | (:bool, :bool) | (:text, :text) => true
    (:integer, :integer) | (:integer | :number, :number) => true
    (:one_of(options), _) => {
      for index, option in options {
        if not is_plainly_within(option, b, index) { return false }
      }

      true
    }
    (_, :one_of(options)) => {
      start = min(position, options.size)
      options[start..].any(option => is_within_option(a, option, position))
        or options[..start].any(option => is_within_option(a, option, position))
    }
    (:constant(scalar), _) => b.accepts_scalar(scalar)
    (:list(first), :list(second)) => is_plainly_within(first, second)
    (:record(first), :record(second)) => {
      if not is_within_from(0, first, second) { return false }

      // A program that imports this package needs this step for its own proof.
      prove every value: Value { satisfies(value, b) or not satisfies(value, a) }

      true
    }
    else => false
  }
}

fn is_within_option(schema: Schema, option: Schema, position: Size) -> Bool {
  claim if result { is_subset(schema, option) }

  if option is :record(_) and are_plainly_apart(schema, option) { return false }
  is_plainly_within(schema, option, position)
}

// Returns the field of `a` at which it isn't plainly within `b`, if that's their only difference.
pub fn only_difference(a: Record, b: Record) -> Text? {
  claim if result is some(only) {
    every key: Text { key == only or is_subset_at(key, a, b) }
  }

  position = try next_difference(0, a, b)
  if is_within_from(position + 1, a, b) { a.fields.key_at(position) } else { none }
}

// Whether `a` is plainly within `b` at each key, apart from its fields before `start`.
fn is_within_from(start: Size, a: Record, b: Record) -> Bool {
  claim if result {
    every key: Text {
      (a.fields.position(key) is some(position) and position < start) or is_subset_at(key, a, b)
    }
  }

  next_difference(start, a, b) is none and is_within_unlisted(a, b)
}

// Returns the position of the first field of `a`, from `start` on, that isn't plainly within `b`.
inline fn next_difference(start: Size, a: Record, b: Record) -> Size? {
  claim if result is some(position) { start <= position < a.fields.size }
  claim every position in start..(result else a.fields.size) {
    is_subset_at(a.fields.key_at(position), a, b)
  }

  for position in start..a.fields.size {
    key = a.fields.key_at(position)
    field = a.fields.value_at(position)
    if not is_within_at(key, b, field.schema, field.is_required) { return position }
  }

  none
}

// Whether `a` is plainly within `b` at the keys that it doesn't list.
fn is_within_unlisted(a: Record, b: Record) -> Bool {
  claim if result {
    every key: Text { a.fields.has(key) or is_subset_at(key, a, b) }
  }

  for key, _ in b.fields {
    invariant every done, _ in b.fields {
      _rest.has(done) or a.fields.has(done) or is_subset_at(done, a, b)
    }

    if not a.fields.has(key) and not is_within_at(key, b, a.others, is_required: false) {
      return false
    }
  }

  is_plainly_within(a.others, b.others)
}

// Whether what `b` allows at the key plainly covers a field with this schema.
fn is_within_at(key: Str, b: Record, schema: Schema, is_required: Bool) -> Bool {
  claim if result {
    (is_required or not b.requires(key)) and is_subset(schema, b.schema_of(key))
  }

  (is_required or not b.requires(key)) and is_plainly_within(schema, b.schema_of(key))
}

// Whether the tags of `a`, or the types of its required fields, show that no value satisfies both.
pub fn are_plainly_apart(a: Schema, b: Schema, unions: Size = nested_unions) -> Bool {
  claim if result { are_apart(a, b) }

  // allow(may-not-terminate): each call is on a part of a schema, or has one union less to enter.
  Round.all.any(round => separates(round, a, b, unions))
}

fn separates(round: Round, a: Schema, b: Schema, unions: Size) -> Bool {
  claim if result { are_apart(a, b) }

  match (a, b) {
    (:anything, _) | (_, :anything) => false
    (:constant(scalar), other) | (other, :constant(scalar)) => not other.accepts_scalar(scalar)
    (:record(first), :record(second)) => first.fields.any((key, field) => {
      round.looks_at(field)
        and (field.is_required or second.requires(key))
        and separates(round, field.schema, second.schema_of(key), unions)
    })
    // A record is looked into in every round, but a union is too costly for that. So this pair
    // waits for the union's own round, when the next arm takes it.
    (:record(_), :one_of(options)) if round != round_for(options) => false
    (:one_of(_), _) | (_, :one_of(_)) => differ_in_each_pair(a, b, unions)
    (:bool, :bool) | (:text, :text) | (:list(_), :list(_)) => false
    (:integer | :number, :integer | :number) => false
    else => true
  }
}

// Pairs each of one schema's alternatives with each of the other's.
fn differ_in_each_pair(a: Schema, b: Schema, unions: Size) -> Bool {
  claim if result { are_apart(a, b) }

  match (a, b) {
    (:constant(scalar), _) => not b.accepts_scalar(scalar)
    // Otherwise a schema that has no documents would differ from itself.
    (:one_of([]), _) => false
    (:one_of(options), _) => options.all(option => differ_in_each_pair(option, b, unions))
    (_, :one_of(options)) => options.all(option => differ_in_each_pair(a, option, unions))
    else => unions > 0 and are_plainly_apart(a, b, unions - 1)
  }
}
