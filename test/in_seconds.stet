// Shows that awkward releases and documents take seconds, from reading the releases to the answer.
import vintage { Detector }
import vintage/document { parse_json }
import vintage/json_schema { read_release }
import vintage/release { Release }

const integer = `{"type":"integer"}`
const string = `{"type":"string"}`

fn check<E>(what: Str, is_right: fn() -> Bool fails E) fails E {
  start = Clock.monotonic()
  was_right = is_right()
  time = Clock.monotonic() - start
  Console.print("{what}: {time}")
  if not was_right { panic("the answer is wrong") }
  if time > 10s { panic("that took too long") }
}

// The releases are named 1, 2 and so on.
fn detector_of(sources: [Text], recursive_refs: Size = 2) -> Detector {
  names = List.filled_by(sources.size, n => "{n + 1}")
  var releases = List<(Str, Release)>()
  for n, name in names {
    releases.push((name, read_release(sources[n], recursive_refs)))
  }

  Detector.of_releases(releases)
}

// Each member is a key, and the JSON of its value.
fn braced(members: [(Text, Text)]) -> Text {
  "\{{members.map(((key, value)) => "\"{key}\":{value}").join(",")}}"
}

fn object(properties: [(Text, Text)], optional: Str = "") -> Text {
  keys = properties.filter(((key, _)) => key != optional).map(((key, _)) => "\"{key}\"")
  braced([
    ("type", `"object"`),
    ("properties", braced(properties)),
    ("required", "[{keys.join(",")}]"),
  ])
}

fn constant(text: Str) -> Text { braced([("const", "\"{text}\"")]) }

fn one_of(options: [Text]) -> Text { braced([("oneOf", "[{options.join(",")}]")]) }

fn reference(name: Str) -> Text { braced([("$ref", "\"#/$defs/{name}\"")]) }

fn with_definitions(schema: Str, definitions: [(Text, Text)]) -> Text {
  "\{\"$defs\":{braced(definitions)},{schema[1..]}"
}

type Order = tag_first | sorted

// The members are given with their tag first.
fn Order.of(self, take members: List<(Text, Text)>) -> List<(Text, Text)> {
  if self is :sorted { members.sort() }
  members
}

fn rich_text_release(types: Size) -> Text {
  children = `{"type":"array","items":{"$ref":"#"}}`
  elements = List.filled_by(types, n => {
    object([("type", constant("t{n}")), ("children", children)], optional: "children")
  })

  one_of(elements + [object([("type", constant("text")), ("value", string)])])
}

fn element(n: Int, children: [Text], order: Order) -> Text {
  braced(order.of([("type", "\"t{n}\""), ("children", "[{children.join(",")}]")]))
}

// The last child's children end with `extra`.
fn rich_text(order: Order, extra: [Text]) -> Text {
  texts = List<Text>.filled(10, `{"type":"text","value":"hello"}`)
  children = List.filled_by(2_999, i => element(i % 40, texts, order))
  element(39, children + [element(39, texts + extra, order)], order)
}

fn detecting_rich_text(order: Order) {
  releases = [40, 41, 42].map(types => rich_text_release(types))
  check("rich text that fits, {order}", () => {
    "{detector_of(releases).detect_json(rich_text(order, []))}" == "fits 1, 2, 3"
  })

  check("rich text with a late type, {order}", () => {
    detection = detector_of(releases).detect_json(rich_text(order, [`{"type":"t41"}`]))
    detection.fits == ["3"]
      and detection.eliminations.flat_map(each => each.versions) == ["1", "2"]
      and detection.eliminations.all(elimination => elimination.observations.any(each => {
        "{each}" == `$.children[2999].children[10].type is "t41"`
      }))
  })
}

fn envelopes(levels: Size, types: Size, id: Str, order: Order) -> Text {
  unions = List<(Text, Text)>.filled_by(levels, level => {
    data = reference("l{level + 1}")
    options =
      List.filled_by(types, n => object(order.of([("type", constant("t{n}")), ("data", data)])))
    ("l{level}", one_of(options))
  })

  with_definitions(reference("l0"), unions + [("l{levels}", object([("id", id)]))])
}

fn comparing_envelopes(levels: Size, types: Size, order: Order) {
  check("{levels} levels of {types} types, {order}", () => {
    detector = detector_of([integer, string].map(id => envelopes(levels, types, id, order)))
    detector.indistinguishable().is_empty() and detector.overlaps().is_empty()
  })
}

fn event_log(when: Str, order: Order) -> Text {
  events = List.filled_by(200, n => {
    object(order.of([("type", constant("t{n}")), ("actor", reference("actor")), ("when", when)]))
  })

  actor = object(List<(Text, Text)>.filled_by(100, n => ("f{n}", string)))
  with_definitions(one_of(events), [("actor", actor)])
}

// There are two kinds of release, and `count` of each.
fn comparing_event_logs(count: Size, order: Order) {
  releases = [integer, string].flat_map(when => List.filled(count, event_log(when, order)))
  groups = [1, count + 1].map(first => List.filled_by(count, n => "{first + n}"))
  check("{releases.size} event logs, {order}", () => {
    detector = detector_of(releases)
    overlaps = detector.overlaps()
    detector.indistinguishable() == groups
      and overlaps.size == count * (count - 1)
      and overlaps.all(
        each => groups.any(group => group.has(each.first) and group.has(each.second))
      )
  })
}

fn inside(levels: Size, opening: Str, innermost: Str) -> Text {
  opening.repeat(levels) + innermost + "}".repeat(levels)
}

fn explaining_wrappers() {
  releases = [integer, `{"type":"number"}`].map(value => one_of([
    object([("type", constant("wrap")), ("inner", `{"$ref":"#"}`)]),
    object([("type", constant("leaf")), ("value", value)]),
  ]))

  document = inside(400, `{"type":"wrap","inner":`, `{"type":"leaf","value":1.5}`)
  leaf = "${".inner".repeat(400)}"
  expected = List.filled_by(400, n => "${".inner".repeat(n)}.type is \"wrap\"")
    + ["{leaf}.type is \"leaf\"", "{leaf}.value is 1.5"]
  check("400 wrappers", () => {
    detection = detector_of(releases, recursive_refs: 400).detect_json(document)
    detection.fits == ["2"]
      and detection.eliminations is [only]
      and only.versions == ["1"]
      and only.observations.map(each => "{each}").sorted() == expected.sorted()
  })
}

fn explaining_by_one_observation() {
  check("1,000 causes", () => {
    release =
      `{"type":["object","null"],"properties":{"code":{"type":"integer"},"cause":{"$ref":"#"}}}`
    document = inside(1_000, `{"cause":`, `{"code":1.5}`)
    "{detector_of([release], recursive_refs: 1_000).detect_json(document)}"
      == "fits no version\n  not 1: ${".cause".repeat(1_000)}.code is 1.5"
  })

  check("1,500 maps", () => {
    release = inside(1_500, `{"additionalProperties":`, integer)
    "{detector_of([release]).detect_json(inside(1_500, `{"a":`, "1.5"))}"
      == "fits no version\n  not 1: ${".a".repeat(1_500)} is 1.5"
  })
}

// Each tag is a key and how many values it has. They're named by the key's first letter.
type Tags = List<(Text, Size)>

fn with_enums(tags: Tags) -> Text {
  object(tags.map(((key, count)) => {
    values = List.filled_by(count, n => "\"{key[..1]}{n}\"")
    (key, braced([("enum", "[{values.join(",")}]")]))
  }))
}

fn spelled_out(tags: Tags) -> List<Text> {
  var choices: List<List<(Text, Text)>> = [[]]
  for (key, count) in tags {
    choices = choices.flat_map(chosen => {
      List.filled_by(count, n => chosen + [(key, constant("{key[..1]}{n}"))])
    })
  }

  choices.map(properties => object(properties))
}

fn comparing_several_tags() {
  pairs: Tags = [("entity", 20), ("action", 10)]
  triples: Tags = [("entity", 6), ("action", 6), ("state", 6)]
  lopsided: Tags = [("entity", 2_000), ("action", 2)]
  for tags in [pairs, triples, lopsided] {
    check("the tags {tags}", () => {
      detector = detector_of([with_enums(tags), one_of(spelled_out(tags))])
      detector.indistinguishable() == [["1", "2"]]
        and detector.overlaps().map(each => "{each}") == ["1 and 2 have the same documents"]
    })
  }

  check("2 tags without their last pair", () => {
    detector = detector_of([with_enums(pairs), one_of(spelled_out(pairs)[..199])])
    detector.indistinguishable().is_empty()
      and detector.overlaps() is [overlap]
      and "{overlap}" == "every document of 2 fits 1 too"
      and overlap.only_first == parse_json(`{"entity":"e19","action":"a9"}`)
  })
}

fn main() {
  for order in Order.all {
    detecting_rich_text(order)
    comparing_envelopes(2, 100, order)
    comparing_envelopes(3, 20, order)
    comparing_event_logs(3, order)
    comparing_event_logs(10, order)
  }

  explaining_wrappers()
  explaining_by_one_observation()
  comparing_several_tags()
}
