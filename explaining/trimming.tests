import random
import ../observation { Found, Step }
import ../pruning { prune }
import ../samples { value_near }
import ../schema { Field, list_of, nothing, optional, record, required }
import ../searching/search { example }
import ./explanation { explain }
import ./helpers { explained, printed }

fn trimmed(schema: Schema, source: Str) -> Text { printed(trim(explained(schema, source), schema)) }

fn open(fields: [(Text, Field)]) -> Schema { record(fields, others: :anything) }

fn needing(key: Str) -> Schema { open([required(key, :bool)]) }

test "an absence isn't cited against alternatives that don't depend on it" {
  long = record([required("a", :text), required("b", :text)])
  short = record([optional("a", :text), required("b", :text)])
  either: Schema = :one_of(each([long, short], [short, long]))
  expect trimmed(either, `{}`) == "$.b is missing"
  expect trimmed(record([optional("rows", list_of(either))]), `{"rows": [{"b": ""}, {}]}`)
    == "$.rows[1].b is missing"
}

test "observations that are only conclusive together are all kept" {
  either: Schema = :one_of([record([required("a", :text)]), record([required("b", :text)])])
  expect trimmed(list_of(either), `[{}]`) == "$[0].a is missing, $[0].b is missing"
}

test "an observation that another one implies is dropped" {
  either: Schema = :one_of([:text, record([required("a", :text)])])
  expect trimmed(either, `{"a": 1}`) == "$.a is 1"
}

// $.a.u.p only counts against the first alternative, which $.b.q rules out anyway. But it also
// shows that $.a.u isn't text, and the last alternative needs that.
test "an absence isn't cited just to show that the record around it is there" {
  either: Schema = :one_of([
    open([required("a", open([required("u", needing("p"))])), required("b", needing("q"))]),
    open([required("b", needing("q"))]),
    open([required("a", needing("s"))]),
    open([
      required("c", needing("r")),
      required("a", :one_of([open([required("u", :text)]), needing("s")])),
    ]),
  ])

  expect trimmed(either, `{"c": {}, "a": {"u": {}}, "b": {}}`)
    == "$.b.q is missing, $.a.s is missing, $.a.u is a record"
}

// Alternatives that differ mostly in what they require, two levels deep. A few are impossible.
fn random_alternatives(edit rng: random.Rng, depth: Int) -> Schema {
  :one_of(List.filled_by(1 + rng.below(3), _ => {
    fields = ["a", "b", "c"].map(key => {
      schema = if depth > 0 and (key == "a" or rng.chance(0.2)) {
        random_alternatives(edit rng, depth - 1)
      } else if rng.chance(0.08) {
        nothing
      } else {
        [Schema.bool, Schema.anything][rng.below(2)]
      }

      if rng.chance(0.5) { required(key, schema) } else { optional(key, schema) }
    })

    record(fields, others: :anything)
  }))
}

// Returns the schema of all the documents that have `found` at a path of keys.
fn having(path: [Step], found: Found) -> Schema {
  some(:key(key)) = path.first() else {
    return match found {
      :missing => nothing
      :scalar(scalar) => :constant(scalar)
      :text_start(_) => panic("trimming shortens no text")
      :list => list_of(:anything)
      :record => record([], others: :anything)
    }
  }

  is_required = path.size > 1 or found is not :missing
  record([(key, Field { schema: having(path[1..], found), is_required })], others: :anything)
}

test "without any one observation, some document of the version would match the rest" (seed: u64) {
  var rng = random.new(seed)
  schema = random_alternatives(edit rng, 1)
  pruned = prune(schema)
  if example([schema], []) is none { return }  // A detector refuses such a version.
  for _ in 0..10 {
    value = value_near(edit rng, schema)
    if schema.accepts(value) { continue }
    observations = trim(explain(pruned, value), pruned)
    facts = observations.map(each => having(each.path, each.found))
    for left_out in 0..facts.size {
      var fits: List<read Schema> = [schema]
      for index, fact in facts {
        if index != left_out { fits.push(fact) }
      }

      expect example(fits, []) is not none

      // If it's an absence, one of those documents has the field.
      if observations[left_out].found is :missing {
        holder = observations[left_out].holder()
        around = having(holder.path, holder.found)
        expect example(fits + [around], [facts[left_out]]) is not none
      }
    }
  }
}
