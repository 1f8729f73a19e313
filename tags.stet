// Tells a union's records apart by their tags, before any work is done on the rest of them. A tag
// is a constant or an enum in a field, which may be inside other required fields.
//
// These are shortcuts. If they find nothing, the caller has to look at the whole record.

import ./document { Value }
import ./schema { Field, Record, Schema, are_apart, satisfies }

// A record's fields are looked at in rounds, so that no cheap tag waits for a costly field.
type Round = constants | short_enums | long_enums | types | short_unions | long_unions

// Comparing two schemas' fields takes a search, so their plain types are worth a look too. A
// value's types are checked as quickly by validation.
const tag_rounds: List<Round> = Round.all.filter(round => round is not :types)

// This is enough for a JSON Schema without a `type`, which is a union of all the types.
const short_size = 8

// How many unions deep a tag is looked for. If that had no end, each level of a deep schema would
// look at all of those below it.
const nested_unions = 2

fn Round.looks_at(self, field: Field) -> Bool {
  match field.schema {
    :constant(_) => self is :constants
    :record(_) => field.is_required
    :one_of(options) => field.is_required and not options.is_empty() and self == round_for(options)
    :bool | :integer | :number | :text | :list(_) => field.is_required and self is :types
    :anything => false
  }
}

// A wrong guess only costs time, so this goes by the first and last alternatives.
fn round_for(options: [Schema]) -> Round {
  is_enum = options.first() is some(:constant(_)) and options.last() is some(:constant(_))
  match (is_enum, options.size <= short_size) {
    (true, true) => :short_enums
    (true, false) => :long_enums
    (false, true) => :short_unions
    (false, false) => :long_unions
  }
}

// Whether this alternative is a record that the value's tags rule out.
pub fn has_wrong_tag(option: Schema, value: Value) -> Bool {
  claim if result { not satisfies(value, option) }

  option is :record(record) and value is :record(members) and wrong_tag(record, members) is not none
}

// Returns a key whose member has a tag that the record doesn't allow.
pub fn wrong_tag(record: Record, members: Map<Text, Value>, unions: Size = nested_unions) -> Str? {
  from record
  claim if result is some(key) { is_wrong_at(key, record, members) }

  for round in tag_rounds {
    if round.wrong_tag(record, members, unions) is some(key) { return key }
  }

  none
}

pub spec fn is_wrong_at(key: Str, record: Record, members: Map<Text, Value>) -> Bool {
  members.get(key) is some(member) and not satisfies(member, record.schema_of(key))
}

fn Round.wrong_tag(self, record: Record, members: Map<Text, Value>, unions: Size) -> Str? {
  from record
  claim if result is some(key) { is_wrong_at(key, record, members) }

  for key, field in record.fields {
    if @looks_at(field)
        and members.get(key) is some(member)
        and @refuses(field.schema, member, unions) {
      return key
    }
  }

  none
}

fn Round.refuses(self, schema: Schema, value: Value, unions: Size) -> Bool {
  claim if result { not satisfies(value, schema) }

  match (schema, value) {
    (_, :scalar(scalar)) => not schema.accepts_scalar(scalar)
    (:record(record), :record(members)) => @wrong_tag(record, members, unions) is not none
    (:one_of(options), _) => unions > 0 and options.all(option => {
      tag_rounds.any(round => round.refuses(option, value, unions - 1))
        or has_forbidden_key(option, value)
    })
    (:anything, _) | (:list(_), :list(_)) => false
    else => true
  }
}

// An inner union's alternatives may keep their tags under different keys.
fn has_forbidden_key(option: Schema, value: Value) -> Bool {
  claim if result { not satisfies(value, option) }

  option is :record(record)
    and record.others is :one_of([])
    and value is :record(members)
    and members.any((key, _) => not record.fields.has(key))
}

// Whether one of the first schema's tags is enough to show that no value satisfies both.
pub fn have_different_tags(a: Schema, b: Schema, unions: Size = nested_unions) -> Bool {
  claim if result { are_apart(a, b) }

  // allow(may-not-terminate): each call is on a part of a schema, or has one union less to enter.
  Round.all.any(round => round.separates(a, b, unions))
}

fn Round.separates(self, a: Schema, b: Schema, unions: Size) -> Bool {
  claim if result { are_apart(a, b) }

  match (a, b) {
    (:anything, _) | (_, :anything) => false
    (:constant(scalar), other) | (other, :constant(scalar)) => not other.accepts_scalar(scalar)
    (:record(first), :record(second)) => first.fields.any((key, field) => {
      @looks_at(field)
        and (field.is_required or second.requires(key))
        and @separates(field.schema, second.schema_of(key), unions)
    })
    (:record(_), :one_of(options)) if self != round_for(options) => false
    (:one_of(_), _) | (_, :one_of(_)) => differ_in_each_pair(a, b, unions)
    (:bool, :bool) | (:text, :text) | (:list(_), :list(_)) => false
    (:integer | :number, :integer | :number) => false
    else => true
  }
}

// Pairs each of one schema's alternatives with each of the other's.
fn differ_in_each_pair(a: Schema, b: Schema, unions: Size) -> Bool {
  claim if result { are_apart(a, b) }

  match (a, b) {
    (:constant(scalar), _) => not b.accepts_scalar(scalar)
    // Otherwise a schema that has no documents would differ from itself.
    (:one_of([]), _) => false
    (:one_of(options), _) => options.all(option => differ_in_each_pair(option, b, unions))
    (_, :one_of(options)) => options.all(option => differ_in_each_pair(a, option, unions))
    else => unions > 0 and have_different_tags(a, b, unions - 1)
  }
}
