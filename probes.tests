import random
import ./observation { path_text }
import ./samples { tall_schema }
import ./schema { exact_text, list_of, optional, record, required }

// Returns each probe's place, and the survivors of its splits.
fn summary(probes: [Probe]) -> List<Text> {
  probes.map(probe => "{path_text(probe.path)} {probe.splits.map(split => split.survivors)}")
}

test "places where the versions agree aren't probed" {
  same = record([required("a", :text), optional("b", list_of(:bool))])
  expect find_probes([same, same]).is_empty()
}

test "a required key splits the versions, and an optional key's absence doesn't" {
  without = record([])
  expect summary(find_probes([without, record([required("a", :text)])])) == ["$.a [[0], [1]]"]
  expect summary(find_probes([without, record([optional("a", :text)])])) == ["$.a [[0, 1], [1]]"]
}

test "a constant is told from other values of its type" {
  [probe] = find_probes([exact_text(""), :text]) else panic("expected one probe")
  expect probe.splits == [
    Split { outcomes: [:constant(:text(""))], survivors: [0, 1] },
    Split { outcomes: [:kind(:text)], survivors: [1] },
  ]
}

test "a constant that a version allows under any key counts at another version's field" {
  [probe] = find_probes([record([], others: exact_text("x")), record([required("a", :text)])])
    else panic("expected one probe")

  expect probe.splits.has(Split { outcomes: [:constant(:text("x"))], survivors: [0, 1] })
}

test "what a map holds is looked into under the first key that another version names" {
  map = record([], others: record([required("id", :text)]))
  named = record(["a", "b"].map(key => required(key, record([], others: :anything))))
  expect find_probes([map, named]).map(probe => path_text(probe.path)) == ["$.a", "$.a.id", "$.b"]
}

test "a place inside a list may be unreachable, since the list may be empty" {
  versions = [:text, Schema.bool].map(schema => list_of(record([required("a", schema)])))
  probes = find_probes(versions)
  expect summary(probes) == ["$[0].a [[0, 1], [1], [0]]"]
  expect probes[0].splits[0].outcomes == [:unreachable]
}

test "an outcome says whether the places in and beside it can be reached" {
  a: List<Step> = [:key("a")]
  a_b = a + [:key("b")]
  a_c = a + [:key("c")]
  expect prevents(a, each(Outcome.missing, Outcome.kind(:list)), a_b, :missing)
  expect prevents(a, :kind(:record), a_b, :unreachable)
  expect prevents(a_c, :missing, a_b, :unreachable)
  expect not prevents(a, :kind(:record), a_b, :missing)
  expect not prevents(a_c, :unreachable, a_b, :unreachable)
  expect not prevents(a + [:item(0)], :missing, a_b, :unreachable)
  expect not prevents([:key("z")], :missing, a_b, each(Outcome.missing, Outcome.unreachable))
}

fn fields_and_lists(schema: Schema) -> Int {
  match schema {
    :list(each) => 1 + fields_and_lists(each)
    :one_of(options) => options.sum(option => fields_and_lists(option))
    :record(listed) => fields_and_lists(listed.others)
      + listed.fields.values().sum(field => 1 + fields_and_lists(field.schema))
    else => 0
  }
}

test "there's at most a probe for the document, and one for each field and list" (seed: u64) {
  var rng = random.new(seed)
  versions = List.filled_by(3, _ => tall_schema(edit rng, 8))
  expect find_probes(versions).size <= 1 + versions.sum(version => fields_and_lists(version))
}
