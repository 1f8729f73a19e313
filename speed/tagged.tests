// Unions of tagged records, for the tests of detecting and comparing.

import ../document { Value, parse_json }
import ../schema { Schema, exact_int, exact_text, nullable, record, required }
import ../test/helpers/shapes { Nesting, nested }

// How a record says which of a union's alternatives it is.
pub type Tagging = constant | enum | in_a_record | in_a_nullable_record | in_a_union

pub fn Tagging.schema(self, n: Int) -> Schema {
  header = record([required("format", exact_text("a")), required("kind", exact_int(n))])
  match self {
    :constant => exact_int(n)
    :enum => :one_of([exact_text("{n}"), exact_int(n)])
    :in_a_record => record([required("header", header)])
    :in_a_nullable_record => nullable(record([required("header", nullable(header))]))
    :in_a_union => :one_of(["old", "header"].map(key => record([required(key, header)])))
  }
}

pub fn Tagging.value(self, n: Int) -> Value {
  if self is :constant | :enum { return parse_json("{n}") }
  parse_json(`{"header": {"format": "a", "kind": ` + "{n}}}")
}

// Three levels of unions, each with an alternative for each of the kinds. The tags come last.
pub fn unions(kinds: [Int], tagging: Tagging, nesting: Nesting, bottom: Schema) -> Schema {
  nested(3, bottom, inner => {
    :one_of(kinds.map(n => record([nesting.field(inner), required("tag", tagging.schema(n))])))
  })
}

// These put no further union between one level and the next.
pub const plain_nestings: List<Nesting> = [:required, :optional, :list, :map]

pub const sixteen = List<Int>.filled_by(16, n => n)
