// Describes the documents that one release of a format may have written.

pub module

import json
import ./document { Number, Scalar, Value }
import ./tags { has_wrong_tag }

pub type Schema =
  | anything
  | bool
  | integer
  | number  // This includes the integers.
  | text
  | constant(Scalar)
  | list(Box<Schema>)
  | record(Box<Record>)
  | one_of(List<Schema>)  // A value has to satisfy at least one.

// A key that isn't in `fields` is optional, and its value has to satisfy `others`.
pub data Record { fields: Map<Text, Field>, others: Schema }
pub data Field { schema: Schema, is_required: Bool }

pub data DuplicateField { name: Text }

DuplicateField is Shown {
  fn text(self) -> Text { "a record lists the field {json.quote(@name)} twice" }
}

// No value satisfies this.
pub const nothing: Schema = :one_of([])

pub const null: Schema = :constant(:null)

// A record with these fields. It may have no other keys, unless `others` says what they hold.
pub fn record(fields: [(Text, Field)], take others: Schema = nothing) -> Schema
    fails DuplicateField {
  claim succeeds == fields.all_distinct(field => field.0)
  claim if succeeds {
    result is :record(built)
      and identical(built.others, others)
      and built.fields.size == fields.size
      and every (name, field) in fields { identical(built.fields.get(name), some(field)) }
  }

  var by_name = Map<Text, Field>()
  for index, (name, field) in fields {
    invariant every known, _ in by_name {
      any i in 0..index { fields[i].0 == known }
    }

    if by_name.has(name) { fail DuplicateField { name } }
    by_name[name] = field
  }

  :record(Box.of(Record { fields: by_name, others }))
}

pub fn required(name: Str, take schema: Schema) -> (Text, Field) {
  claim result.0 == name and identical(result.1.schema, schema) and result.1.is_required

  (name, Field { schema, is_required: true })
}

// The field may be left out. That doesn't let it be null, as `nullable` does.
pub fn optional(name: Str, take schema: Schema) -> (Text, Field) {
  claim result.0 == name and identical(result.1.schema, schema) and not result.1.is_required

  (name, Field { schema, is_required: false })
}

pub fn list_of(take items: Schema) -> Schema {
  claim result is :list(each) and identical(each.value, items)

  :list(Box.of(items))
}

pub fn nullable(take schema: Schema) -> Schema {
  claim every value: Value {
    satisfies(value, result) == (value is :scalar(:null) or satisfies(value, schema))
  }

  :one_of([null, schema])
}

pub fn exact_text(text: Str) -> Schema {
  claim every value: Value {
    satisfies(value, result) == (value is :scalar(:text(found)) and found == text)
  }

  :constant(:text(text))
}

pub fn exact_int(n: Int) -> Schema { :constant(:number(Number.from_int(n))) }

pub fn one_of_texts(texts: [Str]) -> Schema {
  claim every value: Value {
    satisfies(value, result) == (value is :scalar(:text(found)) and texts.has(found))
  }

  :one_of(texts.map(text => exact_text(text)))
}

// What it means for a value to satisfy a schema. The package's claims are stated in these terms.
pub spec fn satisfies(value: Value, schema: Schema) -> Bool {
  match schema {
    :anything => true
    :bool => value is :scalar(:bool(_))
    :integer => value is :scalar(:number(number)) and number.is_integer
    :number => value is :scalar(:number(_))
    :text => value is :scalar(:text(_))
    :constant(constant) => value is :scalar(scalar) and scalar == constant
    :list(each) => value is :list(items) and every item in items { satisfies(item, each) }
    :record(record) => value is :record(members)
      and (every key, field in record.fields { not field.is_required or members.has(key) })
      and every key, member in members {
        if record.fields.get(key) is some(field) {
          satisfies(member, field.schema)
        } else {
          satisfies(member, record.others)
        }
      }
    :one_of(options) => any option in options { satisfies(value, option) }
  }
}

// The same for a record, one key at a time.
internal spec fn satisfies_record(members: Map<Text, Value>, record: Record) -> Bool {
  every key: Text { is_right_at(key, members, record) }
}

internal spec fn is_right_at(key: Text, members: Map<Text, Value>, record: Record) -> Bool {
  member = members.get(key) else return not record.requires(key)
  satisfies(member, record.schema_of(key))
}

internal proof fn records_go_by_keys(value: Value, schema: Schema) {
  claim if schema is :record(record) {
    satisfies(value, schema) == (value is :record(members) and satisfies_record(members, record))
  }
}

// This and two of its helpers are inline, so that each level of a deep document costs one call.
pub inline fn Schema.accepts(self, value: Value) -> Bool {
  claim result == satisfies(value, self)

  match (self, value) {
    (:anything, _) => true
    (_, :scalar(scalar)) => @accepts_scalar(scalar)
    else => @accepts_container(value)
  }
}

fn Schema.accepts_container(self, value: Value) -> Bool {
  proved require value is not :scalar(_)
  claim result == satisfies(value, self)

  not @misses_a_field(value) and @accepts_contents(value)
}

// The same for a union's alternative. Its tags are looked at before its
// contents, but a missing field is even quicker to see.
fn Schema.accepts_tags_first(self, value: Value) -> Bool {
  proved require value is not :scalar(_)
  claim result == satisfies(value, self)

  not @misses_a_field(value) and not has_wrong_tag(self, value) and @accepts_contents(value)
}

// Whether this is a record, and the value lacks one of its required fields.
fn Schema.misses_a_field(self, value: Value) -> Bool {
  self is :record(record)
    and value is :record(members)
    and record.first_missing(members) is not none
}

inline fn Schema.accepts_contents(self, value: Value) -> Bool {
  proved require value is not :scalar(_) and not @misses_a_field(value)
  claim result == satisfies(value, self)

  match (self, value) {
    (:anything, _) => true
    (:one_of(options), _) => options.any(option => option.accepts_tags_first(value))
    (:list(each), :list(items)) => items.all(item => each.accepts(item))
    (:record(record), :record(members)) => record.accepts_members(members)
    else => false
  }
}

internal inline fn Record.accepts_members(self, members: Map<Text, Value>) -> Bool {
  claim result == every key, member in members { satisfies(member, @schema_of(key)) }

  for key, member in members {
    if not @schema_of(key).accepts(member) { return false }
  }

  true
}

internal fn Schema.accepts_scalar(self, scalar: Scalar) -> Bool {
  claim result == satisfies(:scalar(scalar), self)

  match self {
    :anything => true
    :bool => scalar is :bool(_)
    :integer => scalar is :number(number) and number.is_integer
    :number => scalar is :number(_)
    :text => scalar is :text(_)
    :constant(constant) => scalar == constant
    :list(_) | :record(_) => false
    // An enum may be long, and a call for each of its constants would triple the time.
    :one_of(options) => options.any(option => match option {
      :constant(constant) => scalar == constant
      else => option.accepts_scalar(scalar)
    })
  }
}

internal fn Record.schema_of(self, key: Str) -> read Schema {
  if @fields.get(key) is some(field) { field.schema } else { @others }
}

// Returns the first required key that isn't among the members.
internal fn Record.first_missing(self, members: Map<Text, Value>) -> Str? {
  claim if result is some(key) { @requires(key) and not members.has(key) }
  claim if result is none {
    every key: Text { not @requires(key) or members.has(key) }
  }

  for key, field in @fields {
    if field.is_required and not members.has(key) { return key }
  }

  none
}

internal fn Record.requires(self, key: Str) -> Bool {
  @fields.get(key) is some(field) and field.is_required
}

// The schema's alternatives, with nested ones flattened.
internal spec fn alternatives(schema: Schema) -> [Schema] {
  claim every option in result { option is not :one_of(_) }
  claim every value: Value { satisfies(value, schema) == satisfies_any(value, result) }

  if schema is :one_of(options) {
    options.flat_map(option => alternatives(option))
  } else {
    [schema]
  }
}

internal spec fn is_among(schema: Schema, schemas: [Schema]) -> Bool {
  any each in schemas { identical(each, schema) }
}

internal spec fn satisfies_any(value: Value, schemas: [Schema]) -> Bool {
  any schema in schemas { satisfies(value, schema) }
}

internal fn Schema.add_options(self, edit options: List<read Schema>) {
  from self
  claim every option in options {
    is_among(option, old options) or is_among(option, alternatives(self))
  }

  claim every option in old options { is_among(option, options) }
  claim every option in alternatives(self) { is_among(option, options) }

  match self {
    :one_of(inner) => for option in inner { option.add_options(edit options) }
    else => options.push(self)
  }
}

internal fn constants_in(options: [read Schema]) -> Set<Scalar> {
  claim every option in options {
    if option is :constant(scalar) { result.has(scalar) }
  }

  claim every scalar in result { satisfies_any(:scalar(scalar), options) }

  Set.of(options.filter_map(option => if option is :constant(scalar) { scalar } else { none }))
}

pub spec fn has_a_document(schema: Schema) -> Bool {
  any value: Value { satisfies(value, schema) }
}

pub spec fn have_same_documents(a: Schema, b: Schema) -> Bool {
  every value: Value { satisfies(value, a) == satisfies(value, b) }
}

internal spec fn are_apart(a: Schema, b: Schema) -> Bool {
  every value: Value { not (satisfies(value, a) and satisfies(value, b)) }
}
