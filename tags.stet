// Finds a record's wrong tag, before any work is done on the rest of that record.
//
// A *tag* is a field that can show at a glance which record a value is meant to be. It's one of:
// - a constant, whether or not it's required
// - a required enum, or any other required union
// - a required record
// A record or a union is only checked for its type and for the tags that it holds in turn, so no
// tag is looked for in a list, or under a key that isn't listed.
//
// Most of a union's alternatives are wrong for any one value. So whatever goes through a union
// gives each alternative a quick look, and only gives it a full one if that found nothing:
//
//   against        quick look          full look
//   a value        has_wrong_tag       Schema.accepts_contents, has_present_fault
//   observations   plainly_rule_out    rule_out
//   a schema       are_plainly_apart   is_plainly_within, the search

import ./document { Value }
import ./schema { Field, Record, Schema, satisfies }

// A record's fields are looked at in these rounds, so that no cheap tag waits for a costly field,
// however they're listed. The order also decides which of two wrong tags an explanation cites.
pub type Round =
  | constants    // Each takes one comparison.
  | short_enums  // Each takes a comparison for each of its constants.
  | long_enums
  | types         // These aren't tags. They're cheap, but seldom what tells two records apart.
  | short_unions  // These come last, since each alternative has rounds of its own.
  | long_unions

// Only `are_plainly_apart` looks at plain types. Validation checks a value's types as quickly.
const tag_rounds: List<Round> = Round.all.filter(round => round is not :types)

// This is enough for a JSON Schema without a `type`, which is a union of all the types.
const short_size = 8

// How many unions deep a tag is looked for. If that had no end, each level of a deep schema would
// look at all of those below it.
pub const nested_unions = 2

// A required record is looked into in every round, for that round's fields.
pub fn Round.looks_at(self, field: Field) -> Bool {
  match field.schema {
    :constant(_) => self is :constants
    :record(_) => field.is_required
    :one_of(options) => field.is_required and not options.is_empty() and self == round_for(options)
    :bool | :integer | :number | :text | :list(_) => field.is_required and self is :types
    :anything => false
  }
}

// Either guess is sound, so this goes by the first and last alternatives.
pub fn round_for(options: [Schema]) -> Round {
  is_enum = options.first() is some(:constant(_)) and options.last() is some(:constant(_))
  match (is_enum, options.size <= short_size) {
    (true, true) => :short_enums
    (true, false) => :long_enums
    (false, true) => :short_unions
    (false, false) => :long_unions
  }
}

// Whether this alternative is a record that the value's tags rule out.
pub fn has_wrong_tag(option: Schema, value: Value) -> Bool {
  claim if result { not satisfies(value, option) }

  option is :record(record) and value is :record(members) and wrong_tag(record, members) is not none
}

// Returns a key whose member has a tag that the record doesn't allow.
pub fn wrong_tag(record: Record, members: Map<Text, Value>, unions: Size = nested_unions) -> Str? {
  from record
  claim if result is some(key) { is_wrong_at(key, record, members) }

  for round in tag_rounds {
    if round.wrong_tag(record, members, unions) is some(key) { return key }
  }

  none
}

pub spec fn is_wrong_at(key: Str, record: Record, members: Map<Text, Value>) -> Bool {
  members.get(key) is some(member) and not satisfies(member, record.schema_of(key))
}

fn Round.wrong_tag(self, record: Record, members: Map<Text, Value>, unions: Size) -> Str? {
  from record
  claim if result is some(key) { is_wrong_at(key, record, members) }

  for key, field in record.fields {
    if @looks_at(field)
        and members.get(key) is some(member)
        and @refuses(field.schema, member, unions) {
      return key
    }
  }

  none
}

fn Round.refuses(self, schema: Schema, value: Value, unions: Size) -> Bool {
  claim if result { not satisfies(value, schema) }

  match (schema, value) {
    (_, :scalar(scalar)) => not schema.accepts_scalar(scalar)
    (:record(record), :record(members)) => @wrong_tag(record, members, unions) is not none
    (:one_of(options), _) => unions > 0 and options.all(option => {
      tag_rounds.any(round => round.refuses(option, value, unions - 1))
        or has_forbidden_key(option, value)
    })
    (:anything, _) | (:list(_), :list(_)) => false
    else => true
  }
}

// An inner union's alternatives may keep their tags under different keys.
fn has_forbidden_key(option: Schema, value: Value) -> Bool {
  claim if result { not satisfies(value, option) }

  option is :record(record)
    and record.others is :one_of([])
    and value is :record(members)
    and members.any((key, _) => not record.fields.has(key))
}
