import random
import ../samples { random_record, random_schema, value_near }
import ../schema { exact_int, exact_text, list_of, nothing, optional, record, required }

fn found(fit: Schema, miss: Schema) -> Text {
  if example([fit], [miss]) is some(value) { "{value}" } else { "none" }
}

const yes: Schema = :constant(:bool(true))
const no: Schema = :constant(:bool(false))

test "a scalar is found that avoids the constants" {
  expect found(:integer, :one_of([exact_int(0), exact_int(1)])) == "2"
  expect found(:text, :one_of([exact_text(""), exact_text("1")])) == `"2"`
  expect found(:number, :integer) == "0.5"
  expect found(:integer, :number) == "none"
  expect found(:bool, :one_of([yes, no])) == "none"
}

test "a list may need a different item to break each alternative" {
  either = list_of(:one_of([:text, :integer]))
  expect found(either, :one_of([list_of(:text), list_of(:integer)])) == `[0, ""]`
  expect found(list_of(nothing), list_of(:text)) == "none"
}

test "a record may need an unlisted key to break each alternative" {
  maps: Schema =
    :one_of([record([optional("other", :bool)], yes), record([optional("other", :bool)], no)])
  expect found(record([], :bool), maps) == `{"other_": false, "other__": true}`
}

test "alternatives may cover a record that none of them covers alone" {
  whole = record([required("a", :bool), optional("b", :bool)])
  parts = [
    record([required("a", yes), optional("b", :bool)]),
    record([required("a", :bool), required("b", yes)]),
    record([required("a", no), optional("b", no)]),
  ]

  expect found(whole, :one_of(parts)) == "none"
  expect found(whole, :one_of(parts[..2])) == `{"a": false}`
  expect found(whole, :one_of(parts[1..])) == `{"a": true}`
}

test "a required field that nothing satisfies leaves no record, and an optional one does" {
  expect found(record([required("a", nothing)]), nothing) == "none"
  expect found(record([optional("a", nothing)]), nothing) == `{}`
}

// A value that's found is right, and any value that a sample turns up shows that one must be found.
fn check_search(edit rng: random.Rng, fits: [read Schema], misses: [read Schema]) {
  var values = List.filled_by(60, _ => value_near(edit rng, fits[0]))
  answer = example(fits, misses)
  if answer is some(value) { values = [value] }
  expect (answer is not none) == values.any(value => {
    fits.all(fit => fit.accepts(value)) and not misses.any(miss => miss.accepts(value))
  })
}

test "the search agrees with sampling" (seed: u64) {
  var rng = random.new(seed)
  a = random_schema(edit rng, 3)
  b = random_schema(edit rng, 3)
  check_search(edit rng, [a, b], [])
  check_search(edit rng, [a], [b])
}

// Each of the keys a, b and c is missing, true or false, so there are 27 records to try.
test "the search agrees with trying every record" (seed: u64) {
  var rng = random.new(seed)
  keys = ["a", "b", "c"]
  schemas = List.filled_by(2 + rng.below(14), _ => record(keys.map(key => {
    schema = [:bool, :bool, yes, no, nothing][rng.below(5)]
    if rng.chance(0.3) { required(key, schema) } else { optional(key, schema) }
  })))

  records = List.filled_by(27, n => {
    var members = Map<Text, Value>()
    for index, key in keys {
      digit = n / 3.pow(index) % 3
      if digit > 0 { members[key] = :scalar(:bool(digit == 1)) }
    }

    Value.record(members)
  })

  miss: Schema = :one_of(schemas[1..])
  wanted = records.filter(value => schemas[0].accepts(value) and not miss.accepts(value))
  expect if example([schemas[0]], [miss]) is some(value) {
    wanted.has(value)
  } else {
    wanted.is_empty()
  }
}
