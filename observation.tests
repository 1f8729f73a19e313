import ./document { parse_json }
import ./schema { exact_text, list_of, nullable, optional, record, required }

test "looking tells a missing key from a place that can't be reached" {
  value = parse_json(`{"a": {"b": "x"}, "c": [[]], "d": null}`)
  expect look(value, []) == :record
  expect look(value, [:key("a"), :key("b")]) == :scalar(:text("x"))
  expect look(value, [:key("c"), :item(0)]) == :list
  expect look(value, [:key("a"), :key("z")]) == :missing
  expect look(value, [:key("c"), :item(1)]) == :missing
  expect look(value, [:key(each("c", "d", "z")), :key("b")]) is none
}

test "a path is shown without ambiguity" {
  path: List<Step> = [:key("layers"), :item(0), :key("a.b"), :key(""), :key("2"), :key("x_2")]
  expect "{Observation { path, found: :missing }}" == `$.layers[0]["a.b"][""]["2"].x_2 is missing`
  expect "{Observation { path: [], found: :list }}" == "$ is a list"
}

test "presence, a type or a constant can contradict a schema" {
  schema = record([required("kind", exact_text("a")), required("sizes", list_of(:integer))])
  expect contradicts(schema, [:key("kind")], :missing)
  expect contradicts(schema, [:key("other")], :scalar(:null))
  expect contradicts(schema, [:key("sizes")], :record)
  expect contradicts(schema, [:key("sizes"), :item(7)], :scalar(:text("")))
  expect contradicts(schema, [:key("kind")], :scalar(:text("b")))
  expect not contradicts(schema, [:key("kind")], :scalar(:text("a")))
  expect not contradicts(schema, [:key("sizes"), :item(0)], :missing)
}

test "the absence of an optional or unlisted field contradicts nothing" {
  expect not contradicts(record([optional("a", :text)]), [:key(each("a", "b"))], :missing)
}

test "alternatives are only contradicted when all of them are" {
  schema = nullable(record([required("a", :text)]))
  expect contradicts(schema, [:key("a")], :missing)
  expect not contradicts(schema, [], each(Found.record, Found.scalar(:null)))
}

test "a text's start is quoted like a whole text" {
  found = Found.text_start("a\n\"b")
  expect "{Observation { path: [:key("body")], found }}" == `$.body starts with "a\n\"b"`
  expect "{found}" == `a text that starts with "a\n\"b"`
}

test "a text's start contradicts a schema unless that allows a longer text with the same start" {
  start = Found.text_start("ab")
  expect contradicts(each(Schema.integer, list_of(:text), record([])), [], start)
  expect contradicts(exact_text(each("a", "ab", "acb")), [], start)
  expect contradicts(:text, [:key("a")], start)
  expect not contradicts(each(Schema.anything, Schema.text, nullable(exact_text("abé"))), [], start)
}
