import random
import ../samples { random_schema }
import ../schema { optional, record, required }

test "any schema is plainly within itself" (seed: u64) {
  var rng = random.new(seed)
  schema = random_schema(edit rng, 3)
  expect is_plainly_within(schema, schema)
}

test "the order of a record's fields doesn't count in what it's within" {
  fields = [required("a", :text), optional("b", :bool)]
  expect is_plainly_within(record(fields), record(fields.reversed()))
}
