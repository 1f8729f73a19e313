import ./schema { optional, record, required }

test "a record that no document can satisfy is removed, however deep it is" {
  impossible = record([required("a", nothing)], others: :anything)
  expect prune(impossible) == nothing
  expect prune(record([required("b", :one_of([impossible]))])) == nothing
  expect prune(record([optional("b", impossible)], impossible)) == record([optional("b", nothing)])
  expect prune(list_of(:one_of([:text, impossible]))) == list_of(:one_of([:text, nothing]))
}

test "a record is kept if it can do without the impossible part" {
  schema = record([optional("a", nothing), required("b", list_of(nothing))])
  expect prune(schema) == schema
}
