// Searches for a value that satisfies some schemas and none of some others. The search is complete,
// so finding nothing means that there's no such value.

part records, proofs/search

import ../document { Scalar, Value }
import ../outcome { named_scalars, unnamed_scalars }
import ../schema {
  Record, Schema, alternatives, constants_in, is_among, is_right_at, records_go_by_keys, satisfies,
  satisfies_any, satisfies_record,
}
import ../tags { wrong_tag }
import ./shortcuts { are_plainly_apart, is_plainly_within, only_difference }

pub spec fn is_example(value: Value, fits: [Schema], misses: [Schema]) -> Bool {
  satisfies_all(value, fits) and not satisfies_any(value, misses)
}

spec fn satisfies_all(value: Value, schemas: [Schema]) -> Bool {
  every schema in schemas { satisfies(value, schema) }
}

pub fn example(fits: [read Schema], misses: [read Schema]) -> Value? {
  claim if result is some(value) { is_example(value, fits, misses) }
  claim if result is none {
    every value: Value { not is_example(value, fits, misses) }
  }

  // Most of a release's schema is the same as the last one's, so this saves most of the work.
  if is_plainly_hopeless(fits, misses) { return none }

  missed = options_of(misses)
  if missed.any(miss => miss is :anything) { return none }

  if find_scalar(fits, missed) is some(scalar) { return :scalar(scalar) }

  for choice in container_choices(fits) {
    // allow(may-not-terminate): a call either goes into the schemas' parts, or breaks another miss.
    if find_container(choice, rivals_of(choice, missed)) is some(value) { return value }
  }

  none
}

// Whether one of the misses plainly allows all that one of the fits does.
fn is_plainly_hopeless(fits: [read Schema], misses: [read Schema]) -> Bool {
  claim if result {
    every value: Value { not is_example(value, fits, misses) }
  }

  misses.any(miss => fits.any(fit => is_plainly_within(fit, miss)))
}

// A shortcut that sifts several schemas saves a search for each, or for each combination. A lone
// one is searched just once anyway, and sifting it would walk a deep schema again at every level.
fn is_worth_sifting(count: Size) -> Bool { count > 1 }

// Whether one of `count` schemas needn't be searched, since it shares no value with the fits.
fn is_sifted_out(schema: Schema, count: Size, fits: [read Schema]) -> Bool {
  claim if result {
    every value: Value {
      not (satisfies(value, schema) and satisfies_all(value, fits))
    }
  }

  is_worth_sifting(count) and fits.any(fit => are_plainly_apart(fit, schema))
}

// Leaves out the misses that any example breaks anyway.
fn rivals_of(fits: [read Schema], misses: [read Schema]) -> List<read Schema> {
  claim every rival in result { is_among(rival, misses) }
  claim every value: Value {
    is_example(value, fits, result) == is_example(value, fits, misses)
  }

  misses.filter(miss => not is_sifted_out(miss, misses.size, fits))
}

fn find_container(fits: [read Schema], misses: [read Schema]) -> Value? {
  proved require every fit in fits { fit is :list(_) | :record(_) }
  proved require every miss in misses { miss is not :anything | :one_of(_) }
  claim if result is some(value) { value is not :scalar(_) and is_example(value, fits, misses) }
  claim if result is none {
    every value: Value { value is :scalar(_) or not is_example(value, fits, misses) }
  }

  // The search would only find such a miss after trying every way to break the ones before it.
  if is_plainly_hopeless(fits, misses) { return none }

  items = items_of(fits)
  missed_items = items_of(misses)
  prove every value: Value {
    if value is :list(_) {
      is_example(value, fits, misses)
        == (items.size == fits.size and is_list_example(value, items, missed_items))
    }
  }

  if items.size == fits.size and find_list(items, missed_items) is some(list) { return list }

  records = records_of(fits)
  missed_records = records_of(misses)
  prove every value: Value {
    if value is :record(_) {
      is_example(value, fits, misses)
        == (records.size == fits.size and is_record_example(value, records, missed_records))
    }
  } by {
    prove every schema in fits + misses {
      if schema is :record(record) and value is :record(members) {
        satisfies(value, schema) == satisfies_record(members, record)
      }
    } by {
      records_go_by_keys(value, schema)
    }
  }

  if records.size == fits.size { find_record(records, missed_records) } else { none }
}

// Tries each scalar that a schema names, and one of each kind to stand for all the others.
fn find_scalar(fits: [read Schema], misses: [read Schema]) -> Scalar? {
  claim if result is some(scalar) { is_example(:scalar(scalar), fits, misses) }
  claim if result is none {
    every scalar: Scalar { not is_example(:scalar(scalar), fits, misses) }
  }

  constants = constants_in(options_of(fits + misses))
  candidates = unnamed_scalars(constants) + named_scalars(constants)
  prove every scalar: Scalar {
    any candidate in candidates { are_treated_alike(scalar, candidate, fits + misses) }
  } by {
    a_candidate_stands_in(scalar, candidates, constants, fits + misses)
  }

  // A tag's values are broken one after another, so most of them may be among the misses.
  missed = constants_in(misses)
  prove every scalar in missed { not is_example(:scalar(scalar), fits, misses) }
  for scalar in candidates {
    if not missed.has(scalar)
        and fits.all(fit => fit.accepts_scalar(scalar))
        and not misses.any(miss => miss.accepts_scalar(scalar)) {
      return scalar
    }
  }

  prove every candidate in candidates { not is_example(:scalar(candidate), fits, misses) }
  prove every scalar: Scalar { not is_example(:scalar(scalar), fits, misses) } by {
    if candidates.first_where(each => are_treated_alike(scalar, each, fits + misses))
        is some(candidate) {
      alike_as_examples(scalar, candidate, fits, misses)
    }
  }

  none
}

fn options_of(schemas: [read Schema]) -> List<read Schema> {
  claim every schema in schemas {
    every option in alternatives(schema) { is_among(option, result) }
  }

  claim every option in result { option is not :one_of(_) }
  claim every value: Value {
    satisfies_any(value, result) == satisfies_any(value, schemas)
  }

  var options = List<read Schema>()
  for schema in schemas { schema.add_options(edit options) }
  options
}

// Returns each way to choose a list or a record from every schema that doesn't allow anything.
fn container_choices(schemas: [read Schema]) -> List<List<read Schema>> {
  claim every choice in result {
    every schema in choice { schema is :list(_) | :record(_) }
  }

  claim every value: Value {
    if value is not :scalar(_) {
      satisfies_all(value, schemas) == satisfies_a_choice(value, result)
    }
  }

  var choices: List<List<read Schema>> = [[]]
  for index, schema in schemas {
    invariant every value: Value {
      if value is not :scalar(_) {
        satisfies_all(value, schemas[..index]) == satisfies_a_choice(value, choices)
      }
    }

    options = options_of([schema])
    if options.any(option => option is :anything) { continue }
    containers = options.filter(option => option is :list(_) | :record(_))
    choices = extended(choices, containers)
  }

  choices
}

// Returns each of the choices with each of the options added, unless they plainly share no value.
fn extended(choices: [List<read Schema>], options: [read Schema]) -> List<List<read Schema>> {
  claim every value: Value {
    satisfies_a_choice(value, result)
      == (satisfies_a_choice(value, choices) and satisfies_any(value, options))
  }

  claim every longer in result {
    any choice in choices {
      any option in options { identical(longer, choice + [option]) }
    }
  }

  count = max(choices.size, options.size)
  var all = List<List<read Schema>>()
  for choice in choices {
    spec before = all
    for j, option in options {
      invariant every value: Value {
        satisfies_a_choice(value, all)
          == (satisfies_a_choice(value, before)
            or (satisfies_all(value, choice) and satisfies_any(value, options[..j])))
      }

      if not is_sifted_out(option, count, choice) { all.push(choice + [option]) }
    }
  }

  all
}

spec fn satisfies_a_choice(value: Value, choices: [List<Schema>]) -> Bool {
  any choice in choices { satisfies_all(value, choice) }
}

fn items_of(schemas: [read Schema]) -> List<read Schema> {
  claim result.size == schemas.count(schema => schema is :list(_))
  claim every schema in schemas {
    if schema is :list(each) {
      any item in result { identical(item, each.value) }
    }
  }

  claim every item in result {
    any schema in schemas { schema is :list(each) and identical(item, each.value) }
  }

  var items = List<read Schema>()
  for schema in schemas {
    if schema is :list(each) { items.push(each) }
  }

  items
}

fn records_of(schemas: [read Schema]) -> List<read Record> {
  claim result.size == schemas.count(schema => schema is :record(_))
  claim every schema in schemas {
    if schema is :record(each) {
      any item in result { identical(item, each.value) }
    }
  }

  claim every item in result {
    any schema in schemas { schema is :record(each) and identical(item, each.value) }
  }

  var records = List<read Record>()
  for schema in schemas {
    if schema is :record(record) { records.push(record) }
  }

  records
}

spec fn is_list_example(value: Value, fits: [Schema], misses: [Schema]) -> Bool {
  value is :list(items)
    and (every item in items { satisfies_all(item, fits) })
    and every miss in misses {
      any item in items { not satisfies(item, miss) }
    }
}

// The schemas are those of the items. The list has one item to break each of the misses.
fn find_list(fits: [read Schema], misses: [read Schema]) -> Value? {
  claim if result is some(value) { is_list_example(value, fits, misses) }
  claim if result is none {
    every value: Value { not is_list_example(value, fits, misses) }
  }

  var items = List<Value>()
  for miss in misses { items.push(try example(fits, [miss])) }
  :list(items)
}
