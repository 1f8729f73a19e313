// These tests run out of time if building a detector grows much faster than the schemas do.

import random
import ../samples { tall_schema }
import ../schema { Schema, optional, record }
import ../vintage { Detector }
import ../test/helpers/shapes { Nesting, nested }

// Ten fields are named at one level, and every other level is a map, whose keys may be anything.
fn named_at(level: Int, levels: Int) -> Schema {
  var schema = Schema.text
  for each in reverse 0..levels {
    schema = if each == level {
      record(List.filled_by(10, n => optional("k{n}", :anything)))
    } else {
      record([], others: schema)
    }
  }

  schema
}

test "fields that are named at different levels of nested maps don't multiply" {
  names = List.filled_by(8, n => "v{n}")
  var releases = List<(Str, Schema)>()
  for level, name in names { releases.push((name, named_at(level, names.size))) }
  expect Detector(releases).detect_json(`{"k0": {"k1": 5}}`).fits == ["v0", "v1"]
}

test "a detector is built for any small schemas, however they're nested" (seed: u64) {
  var rng = random.new(seed)
  detector = Detector(["a", "b", "c"].map(name => (name, tall_schema(edit rng, 50))))
  expect detector.versions.size == 3
}

test "a detector is built for required fields that are 800 levels deep" {
  schema = nested(800, :text, inner => Nesting.required.around(inner))
  source = `{"a": `.repeat(800) + `""` + "}".repeat(800)
  expect Detector([("1", schema), ("2", schema)]).detect_json(source).fits == ["1", "2"]
}
