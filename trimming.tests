import ./document { parse_json }
import ./schema { list_of, optional, record, required }
import ./validation { explain }

fn trimmed(schema: Schema, source: Str) -> Text {
  value = parse_json(source)
  if schema.accepts(value) { return "fits" }
  var observations = explain(schema, value)
  trim(edit observations, schema)
  observations.map(each => "{each}").join(", ")
}

test "an absence isn't cited against alternatives that don't depend on it" {
  long = record([required("a", :text), required("b", :text)])
  short = record([optional("a", :text), required("b", :text)])
  either: Schema = :one_of(each([long, short], [short, long]))
  expect trimmed(either, `{}`) == "$.b is missing"
  expect trimmed(record([optional("rows", list_of(either))]), `{"rows": [{"b": ""}, {}]}`)
    == "$.rows[1].b is missing"
}

test "observations that are only conclusive together are all kept" {
  either: Schema = :one_of([record([required("a", :text)]), record([required("b", :text)])])
  expect trimmed(list_of(either), `[{}]`) == "$[0].a is missing, $[0].b is missing"
}

test "an observation that another one implies is dropped" {
  either: Schema = :one_of([:text, record([required("a", :text)])])
  expect trimmed(either, `{"a": 1}`) == "$.a is 1"
}
