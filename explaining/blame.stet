// Chooses which part of a list or a record to explain, when several are at fault.
//
// What's present is preferred to what's absent, so that a square with a bad side isn't blamed for
// having no radius. A wrong tag comes first of all, since the rest of that record may be large.

import ../document { Value }
import ../schema { Record, Schema, is_right_at, satisfies, satisfies_record }
import ../tags { has_wrong_tag, wrong_tag }

pub fn item_to_blame(each: Schema, items: [Value]) -> Size? {
  claim if result is some(index) { index < items.size and not satisfies(items[index], each) }
  claim if result is none {
    every item in items { satisfies(item, each) }
  }

  worst_part(items.size, index => fault_of(each, items[index]))?.position
}

// The key may be one that's missing.
pub fn key_to_blame(record: Record, members: Map<Text, Value>) -> Str? {
  claim if result is some(key) { not is_right_at(key, members, record) }
  claim if result is none { satisfies_record(members, record) }

  if wrong_tag(record, members) is some(key) { return key }
  worst = worst_part(members.size, position => {
    fault_of(record.schema_of(members.key_at(position)), members.value_at(position))
  })

  prove if worst is none {
    every key, member in members { satisfies(member, record.schema_of(key)) }
  }

  // The record's own missing field comes before one that's missing further down.
  if worst?.fault != :present and record.first_missing(members) is some(key) { return key }
  members.key_at((try worst).position)
}

// Whether something that a value has is wrong, or it only lacks required fields.
type Fault = present | absent

data FaultyPart { position: Size, fault: Fault }

// Returns the first of `count` parts that has a present fault, or else the first that has any.
fn worst_part(count: Size, fault_at: fn(Size) -> Fault?) -> FaultyPart? {
  var first: FaultyPart? = none
  for position in 0..count {
    fault = fault_at(position) else continue
    if fault is :present { return FaultyPart { position, fault } }
    if first is none { first = FaultyPart { position, fault } }
  }

  first
}

fn fault_of(schema: Schema, value: Value) -> Fault? {
  claim (result is none) == satisfies(value, schema)

  if schema.accepts(value) { return none }
  if has_present_fault(schema, value) { :present } else { :absent }
}

// Whether the value would be refused even if no field were required. That's much less work to see
// than an explanation is, and a document may have faults throughout.
fn has_present_fault(schema: Schema, value: Value) -> Bool {
  match (schema, value) {
    (:one_of(options), _) =>
      options.all(option => has_wrong_tag(option, value) or has_present_fault(option, value))
    (:list(each), :list(items)) => items.any(item => has_present_fault(each, item))
    (:record(record), :record(members)) =>
      members.any((key, member) => has_present_fault(record.schema_of(key), member))
    else => not schema.accepts(value)
  }
}
