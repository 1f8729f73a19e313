// The proofs don't say how long a call takes. These tests fail, by running out of time, if the
// work grows much faster than the schemas or the document do.

import random
import ./samples { tall_schema }
import ./schema { Schema, exact_int, optional, record }
import ./vintage { Detector }

// Ten fields are named at one level, and every other level is a map, whose keys may be anything.
fn named_at(level: Int, levels: Int) -> Schema {
  var schema = Schema.text
  for each in reverse 0..levels {
    schema = if each == level {
      record(List.filled_by(10, n => optional("k{n}", :anything)))
    } else {
      record([], others: schema)
    }
  }

  schema
}

test "fields that are named at different levels of nested maps don't multiply" {
  names = List.filled_by(8, n => "v{n}")
  var releases = List<(Str, Schema)>()
  for level, name in names { releases.push((name, named_at(level, names.size))) }
  expect Detector(releases).detect_json(`{"k0": {"k1": 5}}`).fits == ["v0", "v1"]
}

test "a detector is built for any small schemas, however they're nested" (seed: u64) {
  var rng = random.new(seed)
  detector = Detector(["a", "b", "c"].map(name => (name, tall_schema(edit rng, 50))))
  expect detector.versions.size == 3
}

fn events(count: Size) -> Schema {
  :one_of(List.filled_by(count, n => {
    fields = [optional("x{n}", :text), optional("y{n}", :integer), optional("kind", exact_int(n))]
    record(fields, others: :anything)
  }))
}

test "a release that adds one to forty alternatives is compared with the last" {
  detector = Detector([("1", events(40)), ("2", events(41))])
  expect detector.indistinguishable().is_empty()
  expect detector.overlaps().map(overlap => "{overlap}") == ["every document of 1 fits 2 too"]
}
