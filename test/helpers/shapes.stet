// Deep schemas, for the scripts and for the tests in speed/.

import ../../document { Value }
import ../../schema { Field, Schema, list_of, nullable, optional, record, required }

// How one level of a schema holds the next.
pub type Nesting = list | required | optional | map | nullable | alternative

pub fn Nesting.around(self, inner: Schema) -> Schema {
  match self {
    :list => list_of(inner)
    :map => record([], others: inner)
    :alternative => :one_of([record([required("a", inner)]), record([required("b", :text)])])
    // allow(may-not-terminate): `field` only calls this for the other cases.
    :required | :optional | :nullable => record([@field(inner)])
  }
}

// The same as a field, for a record that has others too.
pub fn Nesting.field(self, inner: Schema) -> (Text, Field) {
  match self {
    :required => required("a", inner)
    :optional => optional("a", inner)
    :nullable => required("a", nullable(inner))
    :list | :map | :alternative => required("a", @around(inner))
  }
}

// A member that suits that field.
pub fn Nesting.member(self, take inner: Value) -> (Text, Value) {
  match self {
    :required | :optional | :nullable => ("a", inner)
    :list => ("a", :list([inner]))
    :map | :alternative => ("a", :record(Map.of_pairs([("a", inner)])))
  }
}

pub fn nested<E>(
  levels: Int,
  take innermost: Schema,
  around: fn(Schema) -> Schema fails E,
) -> Schema fails E {
  var schema = innermost
  for _ in 0..levels { schema = around(schema) }
  schema
}
