import ./document { parse_json }

fn Schema.takes(self, source: Str) -> Bool { @accepts(parse_json(source)) }

const one_of_each_type = ["null", "true", "3", "3.5", `"3"`, "[]", `{}`]

fn taken_by(schema: Schema) -> Text {
  one_of_each_type.filter(source => schema.takes(source)).join(" ")
}

test "each type takes just its own values" {
  expect taken_by(:anything) == one_of_each_type.join(" ")
  expect taken_by(nothing) == ""
  expect taken_by(null) == "null"
  expect taken_by(:bool) == "true"
  expect taken_by(:integer) == "3"
  expect taken_by(:number) == "3 3.5"
  expect taken_by(:text) == `"3"`
  expect taken_by(list_of(:text)) == "[]"
  expect taken_by(record([])) == `{}`
  expect taken_by(nullable(:bool)) == "null true"
}

test "a constant takes one value" {
  expect taken_by(exact_int(3)) == "3" and taken_by(exact_int(4)) == ""
  expect exact_int(3).takes("3.0")
  expect taken_by(one_of_texts(["2", "3"])) == `"3"`
}

test "every item of a list counts" {
  expect list_of(:integer).takes("[1, 2, 3]")
  expect not list_of(:integer).takes("[1, 2, null]")
}

test "an optional field may be left out, but not be null" {
  schema = record([required("a", :integer), optional("b", :text)])
  expect schema.takes(each(`{"a": 1}`, `{"b": "", "a": 1}`))
  expect not schema.takes(each(`{"b": ""}`, `{"a": 1, "b": null}`))
}

test "a record has no other keys unless it says what they hold" {
  fields = [required("a", :integer)]
  expect not record(fields).takes(`{"a": 1, "b": true}`)
  expect record(fields, others: :bool).takes(`{"a": 1, "b": true}`)
  expect not record(fields, others: :bool).takes(each(`{"a": 1, "b": 2}`, `{"a": true}`))
}

test "a field can't be listed twice" {
  expect record([required("a", :text), optional("a", :bool)]) fails DuplicateField { name: "a" }
}

test "a repeated field is named" {
  expect "{DuplicateField { name: "a" }}" == `a record lists the field "a" twice`
}
