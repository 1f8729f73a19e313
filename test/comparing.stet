// Shows that many, large and awkward releases are compared in seconds, from reading them to the
// answer.
import vintage { Detector }
import vintage/document { parse_json }
import vintage/schema { Schema, list_of, nullable, optional, record, required }
import ./helpers/sources {
  Order, braced, constant, detector_of, integer, numbered, object, one_of, reference, string,
  with_definitions,
}
import ./helpers/timing { check }

// Each release adds three fields, and every second one adds a required field among them.
fn release(n: Int) -> Schema {
  record(List.filled_by(100 + 3 * n, i => {
    schema = [:text, nullable(:integer), list_of(record([required("x", :number)]))][i % 3]
    if i % 6 == 0 { required("k{i}", schema) } else { optional("k{i}", schema) }
  }))
}

fn comparing_many_releases() {
  names = List.filled_by(60, n => "v{n}")
  var releases = List<(Str, Schema)>()
  for n, name in names { releases.push((name, release(n))) }
  check("many releases", () => {
    detector = Detector(releases)
    overlaps = detector.overlaps()
    detector.indistinguishable().is_empty()
      and overlaps.size == 29
      and overlaps.all(each => detector.detect(each.fits_both).fits == [each.first, each.second])
  })
}

fn envelopes(levels: Size, types: Size, id: Str, order: Order) -> Text {
  unions = List<(Text, Text)>.filled_by(levels, level => {
    data = reference("l{level + 1}")
    options =
      List.filled_by(types, n => object(order.of([("type", constant("t{n}")), ("data", data)])))
    ("l{level}", one_of(options))
  })

  with_definitions(reference("l0"), unions + [("l{levels}", object([("id", id)]))])
}

fn comparing_envelopes(levels: Size, types: Size, order: Order) {
  check("{levels} levels of {types} types, {order}", () => {
    detector = detector_of([integer, string].map(id => envelopes(levels, types, id, order)))
    detector.indistinguishable().is_empty() and detector.overlaps().is_empty()
  })
}

fn event_log(when: Str, order: Order) -> Text {
  events = List.filled_by(200, n => {
    object(order.of([("type", constant("t{n}")), ("actor", reference("actor")), ("when", when)]))
  })

  actor = object(numbered(100, string, prefix: "f"))
  with_definitions(one_of(events), [("actor", actor)])
}

// There are two kinds of release, and `count` of each.
fn comparing_event_logs(count: Size, order: Order) {
  releases = [integer, string].flat_map(when => List.filled(count, event_log(when, order)))
  groups = [1, count + 1].map(first => List.filled_by(count, n => "{first + n}"))
  check("{releases.size} event logs, {order}", () => {
    detector = detector_of(releases)
    overlaps = detector.overlaps()
    detector.indistinguishable() == groups
      and overlaps.size == count * (count - 1)
      and overlaps.all(
        each => groups.any(group => group.has(each.first) and group.has(each.second))
      )
  })
}

// Each tag is a key and how many values it has. They're named by the key's first letter.
type Tags = List<(Text, Size)>

fn with_enums(tags: Tags) -> Text {
  object(tags.map(((key, count)) => {
    values = List.filled_by(count, n => "\"{key[..1]}{n}\"")
    (key, braced([("enum", "[{values.join(",")}]")]))
  }))
}

fn spelled_out(tags: Tags) -> List<Text> {
  var choices: List<List<(Text, Text)>> = [[]]
  for (key, count) in tags {
    choices = choices.flat_map(chosen => {
      List.filled_by(count, n => chosen + [(key, constant("{key[..1]}{n}"))])
    })
  }

  choices.map(properties => object(properties))
}

fn comparing_several_tags() {
  pairs: Tags = [("entity", 20), ("action", 10)]
  triples: Tags = [("entity", 6), ("action", 6), ("state", 6)]
  lopsided: Tags = [("entity", 2_000), ("action", 2)]
  for tags in [pairs, triples, lopsided] {
    check("the tags {tags}", () => {
      detector = detector_of([with_enums(tags), one_of(spelled_out(tags))])
      detector.indistinguishable() == [["1", "2"]]
        and detector.overlaps().map(each => "{each}") == ["1 and 2 have the same documents"]
    })
  }

  check("2 tags without their last pair", () => {
    detector = detector_of([with_enums(pairs), one_of(spelled_out(pairs)[..199])])
    detector.indistinguishable().is_empty()
      and detector.overlaps() is [overlap]
      and "{overlap}" == "every document of 2 fits 1 too"
      and overlap.only_first == parse_json(`{"entity":"e19","action":"a9"}`)
  })
}

fn main() {
  comparing_many_releases()
  for order in Order.all {
    comparing_envelopes(2, 100, order)
    comparing_envelopes(3, 20, order)
    comparing_event_logs(3, order)
    comparing_event_logs(10, order)
  }

  comparing_several_tags()
}
