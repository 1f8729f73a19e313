import random
import ../samples { random_schema }
import ../schema { exact_int, one_of_texts, optional, record, required }

test "any schema is plainly within itself" (seed: u64) {
  var rng = random.new(seed)
  schema = random_schema(edit rng, 3)
  expect is_plainly_within(schema, schema)
}

test "the order of a record's fields doesn't count in what it's within" {
  fields = [required("a", :text), optional("b", :bool)]
  expect is_plainly_within(record(fields), record(fields.reversed()))
}

test "two records' tags only differ if one is required, and they share no constant" {
  tagged = record([required("a", one_of_texts(["x", "y"]))])
  expect are_plainly_apart(tagged, record([optional("a", one_of_texts(["v", "w"]))]))
  expect not are_plainly_apart(tagged, record([required("a", one_of_texts(["y", "z"]))]))
  expect not are_plainly_apart(
    record([optional("a", exact_int(1))]),
    record([optional("a", exact_int(2))]),
  )
}
