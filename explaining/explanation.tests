import random
import ../samples { random_schema, value_near }
import ../schema { Field, Record, exact_text, list_of, optional, record, required }
import ./helpers { explained, printed }

test "the explanation names the place that's wrong" {
  schema = record([required("rows", list_of(record([required("id", :integer)])))])
  expect printed(explained(schema, `[]`)) == "$ is a list"
  expect printed(explained(schema, `{}`)) == "$.rows is missing"
  expect printed(explained(schema, `{"rows": [], "note": {}}`)) == "$.note is a record"
  expect printed(explained(schema, `{"rows": [{"id": 1}, {}]}`)) == "$.rows[1].id is missing"
  expect printed(explained(schema, `{"rows": [{}, {"id": 1.5}]}`)) == "$.rows[1].id is 1.5"
}

test "a square with a bad side isn't blamed for having no radius" {
  circle = record([required("radius", :number), required("kind", exact_text("circle"))], :anything)
  square = record([optional("side", :number), required("kind", exact_text("square"))])
  shape: Schema = :one_of([circle, square])
  expect printed(explained(shape, `{"side": "x", "kind": "square"}`))
    == `$.kind is "square", $.side is "x"`
  expect printed(explained(shape, `{"kind": "star"}`)) == `$.kind is "star"`
}

test "a wrong tag is cited before any other fault, wherever it comes" {
  circle = record([required("radius", :number), required("kind", exact_text("circle"))])
  source = each(`{"radius": "x", "kind": "star"}`, `{"kind": "star", "radius": "x"}`)
  expect printed(explained(circle, source)) == `$.kind is "star"`
}

fn with_all_optional(schema: Schema) -> Schema {
  match schema {
    :list(each) => list_of(with_all_optional(each))
    :one_of(options) => :one_of(options.map(option => with_all_optional(option)))
    :record(listed) => record(
      listed.fields.map((key, field) => optional(key, with_all_optional(field.schema))),
      with_all_optional(listed.others),
    )
    else => schema
  }
}

test "an absence is only cited when nothing that's present is at fault" (seed: u64) {
  var rng = random.new(seed)
  schema = random_schema(edit rng, 3)
  for _ in 0..20 {
    value = value_near(edit rng, schema)
    if not schema.accepts(value) {
      has_absence = explain(schema, value).any(each => each.found is :missing)
      expect has_absence == with_all_optional(schema).accepts(value)
    }
  }
}
