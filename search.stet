// Searches for a value that satisfies some schemas and none of some others. The search is complete,
// so finding nothing means that there's no such value.

import ./document { Scalar, Value }
import ./outcome { named_scalars, unnamed_scalars }
import ./schema { Record, Schema, alternatives, constants_in, satisfies }

pub spec fn is_example(value: Value, fits: [Schema], misses: [Schema]) -> Bool {
  (every fit in fits { satisfies(value, fit) })
    and every miss in misses { not satisfies(value, miss) }
}

pub fn example(fits: [read Schema], misses: [read Schema]) -> Value? {
  claim if result is some(value) {
    (every fit in fits { satisfies(value, fit) })
      and every miss in misses { not satisfies(value, miss) }
  }

  value = try find_value(fits, misses)
  if not fits.all(fit => fit.accepts(value)) or misses.any(miss => miss.accepts(value)) {
    panic("the search found a value that isn't an example")
  }

  value
}

fn find_value(fits: [read Schema], misses: [read Schema]) -> Value? {
  // Most of a release's schema is the same as the last one's, so this saves most of the work.
  if misses.any(miss => fits.any(fit => fit.is_written_like(miss))) { return none }

  missed = options_of(misses)
  if missed.any(miss => miss is :anything) { return none }

  if find_scalar(fits, missed) is some(scalar) { return :scalar(scalar) }

  for choice in container_choices(fits) {
    items = items_of(choice)

    // allow(may-not-terminate): a call either goes into the schemas' parts, or breaks another miss.
    if items.size == choice.size and find_list(items, items_of(missed)) is some(list) {
      return list
    }

    records = records_of(choice)
    if records.size == choice.size and find_record(records, records_of(missed)) is some(record) {
      return record
    }
  }

  none
}

// Tries each scalar that a schema names, and one of each kind to stand for all the others.
fn find_scalar(fits: [read Schema], misses: [read Schema]) -> Scalar? {
  claim if result is some(scalar) { is_example(:scalar(scalar), fits, misses) }
  claim if result is none {
    every scalar: Scalar { not is_example(:scalar(scalar), fits, misses) }
  }

  constants = constants_in(options_of(fits + misses))
  candidates = unnamed_scalars(constants) + named_scalars(constants)
  prove every scalar: Scalar {
    if is_example(:scalar(scalar), fits, misses) {
      any candidate in candidates { is_example(:scalar(candidate), fits, misses) }
    }
  } by {
    if not candidates.has(scalar) {
      stand_in = candidates[if scalar is :number(number) { Int(not number.is_integer) } else { 2 }]
      prove every schema in fits + misses {
        satisfies(:scalar(scalar), schema) == satisfies(:scalar(stand_in), schema)
      } by {
        unnamed_scalars_are_alike(scalar, stand_in, schema)
      }

      prove is_example(:scalar(stand_in), fits, misses)
    }
  }

  for scalar in candidates {
    if fits.all(fit => fit.accepts_scalar(scalar))
        and not misses.any(miss => miss.accepts_scalar(scalar)) {
      return scalar
    }
  }

  none
}

proof fn unnamed_scalars_are_alike(a: Scalar, b: Scalar, schema: Schema) {
  require match (a, b) {
    (:number(x), :number(y)) => x.is_integer == y.is_integer
    (:text(_), :text(_)) => true
    else => false
  }

  require every option in alternatives(schema) {
    if option is :constant(constant) { constant != a and constant != b }
  }

  claim satisfies(:scalar(a), schema) == satisfies(:scalar(b), schema)
}

fn options_of(schemas: [read Schema]) -> List<read Schema> {
  claim identical(result, schemas.flat_map(schema => alternatives(schema)))

  var options = List<read Schema>()
  for schema in schemas { schema.add_options(edit options) }
  options
}

// Returns each way to choose a list or a record from every schema that doesn't allow anything.
fn container_choices(schemas: [read Schema]) -> List<List<read Schema>> {
  var choices: List<List<read Schema>> = [[]]
  for schema in schemas {
    options = options_of([schema])
    if options.any(option => option is :anything) { continue }
    containers = options.filter(option => option is :list(_) | :record(_))
    choices = choices.flat_map(choice => containers.map(container => choice + [container]))
  }

  choices
}

fn items_of(schemas: [read Schema]) -> List<read Schema> {
  var items = List<read Schema>()
  for schema in schemas {
    if schema is :list(each) { items.push(each) }
  }

  items
}

fn records_of(schemas: [read Schema]) -> List<read Record> {
  var records = List<read Record>()
  for schema in schemas {
    if schema is :record(record) { records.push(record) }
  }

  records
}

// The schemas are those of the items. The list has one item to break each of the misses.
fn find_list(fits: [read Schema], misses: [read Schema]) -> Value? {
  var items = List<Value>()
  for miss in misses { items.push(try find_value(fits, [miss])) }
  :list(items)
}

// A record that satisfies all the fits. `broken` has the positions of the misses that each key has
// been chosen to break, and has to go on breaking.
data Draft { members: Map<Text, Value> = Map(), broken: Map<Text, List<Size>> = Map() }

fn find_record(fits: [read Record], misses: [read Record]) -> Value? {
  keys = Set.of((fits + misses).flat_map(record => record.fields.keys()))
  var draft = Draft {}
  for key in keys {
    if fits.any(fit => fit.requires(key)) {
      draft.members[key] = try find_value(fits.map(fit => fit.schema_of(key)), [])
    }
  }

  break_misses(draft, keys, fits, misses)
}

// Takes the first miss that the draft still satisfies, and tries each key that could break it.
fn break_misses(
  draft: Draft,
  keys: Set<Text>,
  fits: [read Record],
  misses: [read Record],
) -> Value? {
  position =
    misses.find_where(miss => miss.accepts(draft.members)) else return :record(draft.members)

  // A key that nobody lists can't get in the way of a later choice, so it needs no second thoughts.
  if find_value(fits.map(fit => fit.others), [misses[position].others]) is some(value) {
    var next = draft
    next.members[unused_key(keys, draft.members)] = value
    return break_misses(next, keys, fits, misses)
  }

  for key in keys {
    positions = (draft.broken.get(key) else []) + [position]
    targets = positions.map(each => misses[each])
    member: Value? = if targets.all(miss => miss.requires(key))
        and not fits.any(fit => fit.requires(key)) {
      none
    } else {
      find_value(fits.map(fit => fit.schema_of(key)), targets.map(miss => miss.schema_of(key)))
        else continue
    }

    var next = draft
    next.broken[key] = positions
    if member is some(value) { next.members[key] = value } else { next.members.swap_remove(key) }
    if break_misses(next, keys, fits, misses) is some(found) { return found }
  }

  none
}

fn unused_key(keys: Set<Text>, members: Map<Text, Value>) -> Text {
  var key = "other"
  while keys.has(key) or members.has(key) { key.add("_") }
  key
}
