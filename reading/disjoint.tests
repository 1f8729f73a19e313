import random
import ../samples { random_schema }
import ../schema { Field, exact_int, null, record, required }
import ../searching/search { example }

fn disjoint(schemas: [Schema]) -> Bool {
  var budget = Budget(200_000)
  are_disjoint(schemas, edit budget)
}

// Returns a schema that usually has one or two constants, which others may share.
fn random_alternative(edit rng: random.Rng) -> Schema {
  constants: Schema = :one_of(List.filled_by(1 + rng.below(2), _ => exact_int(rng.below(6))))
  match rng.below(6) {
    0 | 1 => random_schema(edit rng, 2)
    2 => constants
    else => record([
      ("a", Field { schema: constants, is_required: rng.chance(0.9) }),
      required("b", random_schema(edit rng, 1)),
    ])
  }
}

test "schemas are disjoint exactly when the search finds no value for any pair" (seed: u64) {
  var rng = random.new(seed)
  for _ in 0..20 {
    schemas = List.filled_by(rng.below(5), _ => random_alternative(edit rng))
    var is_shared = false
    for j, later in schemas {
      if schemas[..j].any(earlier => example([earlier, later], []) is not none) { is_shared = true }
    }

    expect disjoint(schemas) == not is_shared
  }
}

test "thousands of constants, or of tagged records, aren't compared in pairs" {
  expect disjoint(List.filled_by(5_000, n => exact_int(n)))
  events = List.filled_by(5_000, n => record([
    required("format", exact_int(1)),
    required("kind", exact_int(n)),
  ]))
  expect disjoint([null] + events)
  expect not disjoint(events + [events[7]])
}

test "comparing in pairs is paid for" {
  expect disjoint(List.filled_by(5_000, n => record([required("k{n}", :text)]))) fails :too_large
}

test "wide records that differ in their last field aren't compared in full for each pair" {
  shared = List.filled_by(100, n => required("k{n}", :text))
  expect disjoint(List.filled_by(100, n => record(shared + [required("only{n}", :text)])))
  expect disjoint(
    List.filled_by(
      100,
      n => record(shared + [required("header", record([required("kind", exact_int(n))]))]),
    )
  )
}
