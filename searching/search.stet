// Searches for a value that satisfies some schemas and none of some others. The search is complete,
// so finding nothing means that there's no such value.

part proofs/search

import ../document { Scalar, Value }
import ../outcome { named_scalars, unnamed_scalars }
import ../schema {
  Record, Schema, alternatives, constants_in, is_among, is_right_at, records_go_by_keys, satisfies,
  satisfies_any, satisfies_record,
}
import ../tags { wrong_tag }
import ./shortcuts { are_plainly_apart, is_plainly_within, only_difference }

pub spec fn is_example(value: Value, fits: [Schema], misses: [Schema]) -> Bool {
  satisfies_all(value, fits) and not satisfies_any(value, misses)
}

spec fn satisfies_all(value: Value, schemas: [Schema]) -> Bool {
  every schema in schemas { satisfies(value, schema) }
}

pub fn example(fits: [read Schema], misses: [read Schema]) -> Value? {
  claim if result is some(value) { is_example(value, fits, misses) }
  claim if result is none {
    every value: Value { not is_example(value, fits, misses) }
  }

  // Most of a release's schema is the same as the last one's, so this saves most of the work.
  if is_plainly_hopeless(fits, misses) { return none }

  missed = options_of(misses)
  if missed.any(miss => miss is :anything) { return none }

  if find_scalar(fits, missed) is some(scalar) { return :scalar(scalar) }

  for choice in container_choices(fits) {
    // allow(may-not-terminate): a call either goes into the schemas' parts, or breaks another miss.
    if find_container(choice, rivals_of(choice, missed)) is some(value) { return value }
  }

  none
}

// Whether one of the misses plainly allows all that one of the fits does.
fn is_plainly_hopeless(fits: [read Schema], misses: [read Schema]) -> Bool {
  claim if result {
    every value: Value { not is_example(value, fits, misses) }
  }

  misses.any(miss => fits.any(fit => is_plainly_within(fit, miss)))
}

// Leaves out the misses whose tags differ from a fit's, since any example breaks those anyway. A
// lone miss is only searched once, so its tags would save nothing.
fn rivals_of(fits: [read Schema], misses: [read Schema]) -> List<read Schema> {
  claim every rival in result { is_among(rival, misses) }
  claim every value: Value {
    is_example(value, fits, result) == is_example(value, fits, misses)
  }

  misses.filter(miss => misses.size == 1 or not fits.any(fit => are_plainly_apart(fit, miss)))
}

fn find_container(fits: [read Schema], misses: [read Schema]) -> Value? {
  proved require every fit in fits { fit is :list(_) | :record(_) }
  proved require every miss in misses { miss is not :anything | :one_of(_) }
  claim if result is some(value) { value is not :scalar(_) and is_example(value, fits, misses) }
  claim if result is none {
    every value: Value { value is :scalar(_) or not is_example(value, fits, misses) }
  }

  // The search would only find such a miss after trying every way to break the ones before it.
  if is_plainly_hopeless(fits, misses) { return none }

  items = items_of(fits)
  missed_items = items_of(misses)
  prove every value: Value {
    if value is :list(_) {
      is_example(value, fits, misses)
        == (items.size == fits.size and is_list_example(value, items, missed_items))
    }
  }

  if items.size == fits.size and find_list(items, missed_items) is some(list) { return list }

  records = records_of(fits)
  missed_records = records_of(misses)
  prove every value: Value {
    if value is :record(_) {
      is_example(value, fits, misses)
        == (records.size == fits.size and is_record_example(value, records, missed_records))
    }
  } by {
    prove every schema in fits + misses {
      if schema is :record(record) and value is :record(members) {
        satisfies(value, schema) == satisfies_record(members, record)
      }
    } by {
      records_go_by_keys(value, schema)
    }
  }

  if records.size == fits.size { find_record(records, missed_records) } else { none }
}

// Tries each scalar that a schema names, and one of each kind to stand for all the others.
fn find_scalar(fits: [read Schema], misses: [read Schema]) -> Scalar? {
  claim if result is some(scalar) { is_example(:scalar(scalar), fits, misses) }
  claim if result is none {
    every scalar: Scalar { not is_example(:scalar(scalar), fits, misses) }
  }

  constants = constants_in(options_of(fits + misses))
  candidates = unnamed_scalars(constants) + named_scalars(constants)
  prove every scalar: Scalar {
    any candidate in candidates { are_treated_alike(scalar, candidate, fits + misses) }
  } by {
    a_candidate_stands_in(scalar, candidates, constants, fits + misses)
  }

  // A tag's values are broken one after another, so most of them may be among the misses.
  missed = constants_in(misses)
  prove every scalar in missed { not is_example(:scalar(scalar), fits, misses) }
  for scalar in candidates {
    if not missed.has(scalar)
        and fits.all(fit => fit.accepts_scalar(scalar))
        and not misses.any(miss => miss.accepts_scalar(scalar)) {
      return scalar
    }
  }

  prove every candidate in candidates { not is_example(:scalar(candidate), fits, misses) }
  prove every scalar: Scalar { not is_example(:scalar(scalar), fits, misses) } by {
    if candidates.first_where(each => are_treated_alike(scalar, each, fits + misses))
        is some(candidate) {
      alike_as_examples(scalar, candidate, fits, misses)
    }
  }

  none
}

fn options_of(schemas: [read Schema]) -> List<read Schema> {
  claim every schema in schemas {
    every option in alternatives(schema) { is_among(option, result) }
  }

  claim every option in result { option is not :one_of(_) }
  claim every value: Value {
    satisfies_any(value, result) == satisfies_any(value, schemas)
  }

  var options = List<read Schema>()
  for schema in schemas { schema.add_options(edit options) }
  options
}

// Returns each way to choose a list or a record from every schema that doesn't allow anything.
fn container_choices(schemas: [read Schema]) -> List<List<read Schema>> {
  claim every choice in result {
    every schema in choice { schema is :list(_) | :record(_) }
  }

  claim every value: Value {
    if value is not :scalar(_) {
      satisfies_all(value, schemas) == satisfies_a_choice(value, result)
    }
  }

  var choices: List<List<read Schema>> = [[]]
  for index, schema in schemas {
    invariant every value: Value {
      if value is not :scalar(_) {
        satisfies_all(value, schemas[..index]) == satisfies_a_choice(value, choices)
      }
    }

    options = options_of([schema])
    if options.any(option => option is :anything) { continue }
    containers = options.filter(option => option is :list(_) | :record(_))
    choices = extended(choices, containers)
  }

  choices
}

// Returns each of the choices with each of the options added, unless their tags differ.
fn extended(choices: [List<read Schema>], options: [read Schema]) -> List<List<read Schema>> {
  claim every value: Value {
    satisfies_a_choice(value, result)
      == (satisfies_a_choice(value, choices) and satisfies_any(value, options))
  }

  claim every longer in result {
    any choice in choices {
      any option in options { identical(longer, choice + [option]) }
    }
  }

  // A lone pair is only searched once, so its tags would save nothing.
  is_lone = choices.size == 1 and options.size == 1
  var all = List<List<read Schema>>()
  for choice in choices {
    spec before = all
    for j, option in options {
      invariant every value: Value {
        satisfies_a_choice(value, all)
          == (satisfies_a_choice(value, before)
            or (satisfies_all(value, choice) and satisfies_any(value, options[..j])))
      }

      if not is_lone and choice.any(chosen => are_plainly_apart(chosen, option)) { continue }
      all.push(choice + [option])
    }
  }

  all
}

spec fn satisfies_a_choice(value: Value, choices: [List<Schema>]) -> Bool {
  any choice in choices { satisfies_all(value, choice) }
}

fn items_of(schemas: [read Schema]) -> List<read Schema> {
  claim result.size == schemas.count(schema => schema is :list(_))
  claim every schema in schemas {
    if schema is :list(each) {
      any item in result { identical(item, each.value) }
    }
  }

  claim every item in result {
    any schema in schemas { schema is :list(each) and identical(item, each.value) }
  }

  var items = List<read Schema>()
  for schema in schemas {
    if schema is :list(each) { items.push(each) }
  }

  items
}

fn records_of(schemas: [read Schema]) -> List<read Record> {
  claim result.size == schemas.count(schema => schema is :record(_))
  claim every schema in schemas {
    if schema is :record(each) {
      any item in result { identical(item, each.value) }
    }
  }

  claim every item in result {
    any schema in schemas { schema is :record(each) and identical(item, each.value) }
  }

  var records = List<read Record>()
  for schema in schemas {
    if schema is :record(record) { records.push(record) }
  }

  records
}

spec fn is_list_example(value: Value, fits: [Schema], misses: [Schema]) -> Bool {
  value is :list(items)
    and (every item in items { satisfies_all(item, fits) })
    and every miss in misses {
      any item in items { not satisfies(item, miss) }
    }
}

spec fn is_record_example(value: Value, fits: [Record], misses: [Record]) -> Bool {
  value is :record(members)
    and (every fit in fits { satisfies_record(members, fit) })
    and every miss in misses { not satisfies_record(members, miss) }
}

// The schemas are those of the items. The list has one item to break each of the misses.
fn find_list(fits: [read Schema], misses: [read Schema]) -> Value? {
  claim if result is some(value) { is_list_example(value, fits, misses) }
  claim if result is none {
    every value: Value { not is_list_example(value, fits, misses) }
  }

  var items = List<Value>()
  for miss in misses { items.push(try example(fits, [miss])) }
  :list(items)
}

// For each key, the positions of some of the misses.
type MissesByKey = Map<Text, List<Size>>

// A record that satisfies all the fits. `broken` has the misses that each key has been chosen to
// break, and has to go on breaking. `kept` has those that it has to suit, because breaking them
// there has been tried. Without that, a record with several tags would be reached once for each
// order in which they can be changed.
data Draft {
  members: Map<Text, Value> = Map(),
  broken: MissesByKey = Map(),
  kept: MissesByKey = Map(),
}

fn find_record(fits: [read Record], misses: [read Record]) -> Value? {
  claim if result is some(value) { is_record_example(value, fits, misses) }
  claim if result is none {
    every value: Value { not is_record_example(value, fits, misses) }
  }

  keys = Set.of((fits + misses).flat_map(record => record.fields.keys()))
  var draft = Draft { broken: forced_breaks(fits, misses) }
  spec forced = draft.broken
  for key in keys {
    invariant identical(draft.broken, forced) and draft.kept.is_empty()
    invariant every other, _ in draft.members { not _rest.has(other) }
    invariant every fit in fits {
      every other: Text { _rest.has(other) or is_right_at(other, draft.members, fit) }
    }

    if not fits.any(fit => fit.requires(key)) { continue }
    targets = (draft.broken.get(key) else []).map(each => misses[each])
    prove every members: Map<Text, Value> {
      if is_record_example(:record(members), fits, misses) {
        members.has(key) and is_example_at(key, members, fits, targets)
      }
    }

    draft.members[key] = try find_member(key, fits, targets)
  }

  break_misses(draft, keys, fits, misses)
}

// Finds the misses that only one required key could break. Breaking those together takes one search
// of what the key holds. Taking them in turn would multiply the searches at each level.
fn forced_breaks(fits: [read Record], misses: [read Record]) -> MissesByKey {
  claim every members: Map<Text, Value> {
    if is_record_example(:record(members), fits, misses) { breaks(members, result, misses) }
  }

  var forced = MissesByKey()
  if fits.is_empty() or misses.size == 1 { return forced }
  for position, miss in misses {
    if only_difference(fits[0], miss) is some(key) and fits[0].requires(key) {
      forced.get_or_insert(key, []).push(position)
    }
  }

  forced
}

// Returns a value for the key that suits each of the fits and breaks each of the misses.
fn find_member(key: Text, fits: [read Record], misses: [read Record]) -> Value? {
  claim if result is some(value) {
    every fit in fits { satisfies(value, fit.schema_of(key)) }
  }

  claim if result is none {
    every members: Map<Text, Value> {
      not (members.has(key) and is_example_at(key, members, fits, misses))
    }
  }

  example(fits.map(fit => fit.schema_of(key)), misses.map(miss => miss.schema_of(key)))
}

// The same for a value that also suits each of `kept`. Those are only added to the fits as they're
// needed, since the fits' alternatives multiply.
fn find_member_keeping(
  key: Text,
  fits: [read Record],
  kept: [read Record],
  misses: [read Record],
) -> Value? {
  claim if result is some(value) {
    every fit in fits { satisfies(value, fit.schema_of(key)) }
  }

  claim if result is none {
    every members: Map<Text, Value> {
      not (members.has(key)
        and is_example_at(key, members, fits, misses)
        and is_example_at(key, members, kept, []))
    }
  }

  value = try find_member(key, fits, misses)
  unsuited = kept.find_where(record => not record.schema_of(key).accepts(value)) else return value
  find_member_keeping(key, fits + [kept[unsuited]], kept, misses)
}

spec fn is_example_at(
  key: Text,
  members: Map<Text, Value>,
  fits: [Record],
  misses: [Record],
) -> Bool {
  (every fit in fits { is_right_at(key, members, fit) })
    and every miss in misses { not is_right_at(key, members, miss) }
}

// Takes the first miss that the draft still satisfies, and tries each key that could break it.
fn break_misses(
  take draft: Draft,
  keys: Set<Text>,
  fits: [read Record],
  misses: [read Record],
) -> Value? {
  proved require every record in fits + misses {
    every key, _ in record.fields { keys.has(key) }
  }

  proved require every fit in fits { satisfies_record(draft.members, fit) }
  claim if result is some(value) { is_record_example(value, fits, misses) }
  claim if result is none {
    every members: Map<Text, Value> { not is_solution(members, draft, fits, misses) }
  }

  position =
    misses.find_where(miss => is_unbroken(miss, draft.members)) else return :record(draft.members)

  // A key that nobody lists can't get in the way of a later choice, so it needs no second thoughts.
  if example(fits.map(fit => fit.others), [misses[position].others]) is some(value) {
    var next = draft
    next.members[unused_key(keys, draft.members)] = value
    return break_misses(next, keys, fits, misses)
  }

  prove every members: Map<Text, Value> {
    every key: Text {
      if is_solution(members, draft, fits, misses) and not keys.has(key) {
        is_right_at(key, members, misses[position])
      }
    }
  }

  var kept = draft.kept
  for key in keys {
    invariant every members: Map<Text, Value> {
      if is_solution(members, draft, fits, misses) { keeps(members, kept, misses) }
    }

    // A solution would have to break the miss at one of the keys that are left.
    invariant every members: Map<Text, Value> {
      if is_solution(members, draft, fits, misses) {
        every other: Text {
          _rest.has(other) or is_right_at(other, members, misses[position])
        }
      }
    }

    positions = (draft.broken.get(key) else []) + [position]
    targets = positions.map(each => misses[each])
    spared = (draft.kept.get(key) else []).map(each => misses[each])
    prove every members: Map<Text, Value> {
      if is_solution(members, draft, fits, misses)
          and not is_right_at(key, members, misses[position]) {
        is_example_at(key, members, fits, targets) and is_example_at(key, members, spared, [])
      }
    }

    member: Value? = if targets.all(miss => miss.requires(key))
        and not fits.any(fit => fit.requires(key))
        and not spared.any(miss => miss.requires(key)) {
      none
    } else {
      find_member_keeping(key, fits, spared, targets) else continue
    }

    var next = Draft { members: draft.members, broken: draft.broken, kept }
    next.broken[key] = positions
    prove every members: Map<Text, Value> {
      if is_solution(members, draft, fits, misses)
          and not is_right_at(key, members, misses[position]) {
        is_solution(members, next, fits, misses)
      }
    }

    if member is some(value) { next.members[key] = value } else { next.members.swap_remove(key) }
    if break_misses(next, keys, fits, misses) is some(found) { return found }
    kept.get_or_insert(key, []).push(position)
  }

  none
}

// The misses are alternatives of a union, so each one's tags are looked at before its members.
fn is_unbroken(miss: Record, members: Map<Text, Value>) -> Bool {
  claim result == satisfies_record(members, miss)

  miss.first_missing(members) is none
    and wrong_tag(miss, members) is none
    and miss.accepts_members(members)
}

// The record is an example, and breaks and keeps each miss at the keys that the draft chose.
spec fn is_solution(
  members: Map<Text, Value>,
  draft: Draft,
  fits: [Record],
  misses: [Record],
) -> Bool {
  is_record_example(:record(members), fits, misses)
    and keeps(members, draft.kept, misses)
    and breaks(members, draft.broken, misses)
}

spec fn breaks(members: Map<Text, Value>, broken: MissesByKey, misses: [Record]) -> Bool {
  every key, positions in broken {
    every position in positions {
      misses.get(position) is some(miss) and not is_right_at(key, members, miss)
    }
  }
}

spec fn keeps(members: Map<Text, Value>, kept: MissesByKey, misses: [Record]) -> Bool {
  every key, positions in kept {
    every position in positions {
      misses.get(position) is some(miss) and is_right_at(key, members, miss)
    }
  }
}

fn unused_key(keys: Set<Text>, members: Map<Text, Value>) -> Text {
  claim not keys.has(result) and not members.has(result)

  var key = "other"
  while keys.has(key) or members.has(key) { key.add("_") }
  key
}
