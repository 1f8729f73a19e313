import random
import ../samples { random_schema }
import ../schema { exact_int, optional, record, required }
import ../searching/search { example }

fn both(a: Schema, b: Schema, parts: Int = 100_000) -> Schema {
  var budget = Budget(parts)
  intersect(a, b, edit budget)
}

test "the search finds no value on which an intersection is wrong" (seed: u64) {
  var rng = random.new(seed)
  a = random_schema(edit rng, 2)
  b = random_schema(edit rng, 2)
  shared = both(a, b)
  expect example([a, b], [shared]) is none
  expect example([shared], [a]) is none and example([shared], [b]) is none
}

test "a field that only one record lists has to suit the other's `others`" {
  expect both(record([required("a", :number)]), record([], others: :integer))
    == record([required("a", :integer)])
  expect both(record([required("a", :number)]), record([])) == nothing
}

test "long lists of constants aren't paired up" {
  evens: Schema = :one_of(List.filled_by(5_000, n => exact_int(2 * n)))
  expect both(evens, :one_of(List.filled_by(5_000, n => exact_int(-n)))) == exact_int(0)
}

test "a large part is paid for when it's copied, and not when it's moved" {
  large = record([optional("a", record(List.filled_by(1_000, n => optional("k{n}", :text))))])
  open = record([], others: :anything)
  expect both(large, :one_of([:text, open]), parts: 100) == large
  expect both(large, :one_of([open, open]), parts: 100) fails :too_large
}
