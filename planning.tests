import random
import ./observation { contradicts, look }
import ./samples { random_record, random_schema, value_near }
import ./schema { exact_int, exact_text, list_of, nullable, optional, record, required }
import ./tree { Turn }

// The versions are named by their positions.
fn planned(schemas: [Schema], probes_per_version: u16 = 8) -> Tree {
  var versions = Map<Text, Schema>()
  for index, schema in schemas { versions["v{index}"] = schema }
  plan(versions, probes_per_version)
}

test "one version, or versions that are alike, need no probe" {
  expect "{planned([])}" == "validate nothing"
  expect "{planned([:text])}" == "validate v0"
  expect "{planned([:text, :text])}" == "validate v0, v1"
}

test "a constant that differs in every version is the only probe" {
  tree = planned(List.filled_by(100, n => {
    record([required("key{n % 10}", :text), required("magic", exact_int(n))])
  }))

  expect tree.path == [:key("magic")] and tree.probe_count() == 1 and tree.branches.size == 100
}

test "releases that each add a required field are searched by halves" {
  tree = planned(List.filled_by(64, n => record(List.filled_by(n, i => required("key{i}", :text)))))
  expect tree.depth() == 6 and tree.probe_count() == 63
}

test "releases that each add an optional field are tried from the newest" {
  tree = planned(List.filled_by(3, n => record(List.filled_by(n, i => optional("key{i}", :text)))))
  expect "{tree}" == """
    probe $.key1
      missing: probe $.key0
        missing: validate v0, v1, v2
        text: validate v1, v2
      text: validate v2
    """
}

test "a constant is listed only where it matters" {
  tree = planned([exact_text("a"), nullable(:text), :one_of([exact_int(1), :number])])
  expect "{tree}" == """
    probe $
      "a": validate v0, v1
      null or other text: validate v1
      an integer or a fraction: validate v2
    """
}

test "an optional constant is probed before a field that only one version has" {
  tree = planned(List.filled_by(6, n => {
    record([optional("key{n}", :text), optional("magic", exact_int(n / 2))])
  }))

  expect tree.path == [:key("magic")]
}

test "a place is only probed for outcomes that the earlier probes have left possible" {
  with_text = record([required("b", :text)])
  tree = planned([
    record([optional("a", with_text)]),
    record([optional("a", record([required("b", :bool)]))]),
    record([required("a", :one_of([with_text, :integer]))]),
  ])

  expect "{tree}" == """
    probe $.a
      missing: validate v0, v1
      an integer: validate v2
      a record: probe $.a.b
        true or false: validate v1
        text: validate v0, v2
    """
}

test "independent optional fields don't make the tree explode" {
  tree = planned(List.filled_by(40, n => record([optional("key{n}", :text)], others: :anything)))
  expect 0 < tree.probe_count() <= 40 * 8
}

test "the tree keeps within its allowance" (seed: u64) {
  var rng = random.new(seed)
  count = 1 + rng.below(8)
  per_version = u16(rng.below(4))
  tree = planned(List.filled_by(count, _ => random_record(edit rng, 1)), per_version)
  expect tree.depth() < count and tree.probe_count() <= count * per_version
}

test "a place inside a list is unreachable when the list is empty" {
  tree = planned([:text, Schema.bool].map(schema => list_of(record([required("a", schema)]))))
  expect "{tree}" == """
    probe $[0].a
      unreachable: validate v0, v1
      true or false: validate v1
      text: validate v0
    """
}

test "a probe drops every version that its finding rules out, and none that fits" (seed: u64) {
  var rng = random.new(seed)
  schemas = List.filled_by(6, _ => random_schema(edit rng, 3))
  tree = planned(schemas)
  for source in schemas {
    value = value_near(edit rng, source)
    var turns = List<Turn>(), dropped = Set<Text>()
    tree.walk(value, edit turns)
    for turn in turns {
      for index, schema in schemas {
        if dropped.has("v{index}") { continue }
        is_dropped = turn.dropped.has("v{index}")
        expect not (is_dropped and schema.accepts(value))
        if look(value, turn.path) is some(found) {
          expect is_dropped == contradicts(schema, turn.path, found)
        }
      }

      dropped.extend(turn.dropped)
    }
  }
}
