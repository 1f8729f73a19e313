// Shows that large, deep and awkward documents are detected in seconds, from reading the releases
// to the answer.
import vintage { Detector }
import vintage/schema { list_of, record, required }
import ./helpers/shapes { Nesting, nested }
import ./helpers/sources {
  Order, braced, constant, detector_of, inside, integer, object, one_of, string,
}
import ./helpers/timing { check }

fn detecting_large_documents() {
  check("a long document", () => {
    detector = Detector([("1", list_of(record([required("id", :integer)])))])
    detection = detector.detect_json("[" + `{"id": 1},`.repeat(500_000) + `{}]`)
    "{detection.eliminations[0]}" == "not 1: $[500000].id is missing"
  })

  check("a long text", () => {
    detector = Detector([("1", list_of(:integer))])
    detection = detector.detect_json(`[1, "` + "é".repeat(50_000_000) + `"]`)
    "{detection.eliminations[0]}" == "not 1: $[1] starts with \"{"é".repeat(40)}\""
  })

  check("a deep document", () => {
    detector = Detector([("any", list_of(:anything)), ("flat", list_of(:text))])
    detector.detect_json("[".repeat(10_000) + "]".repeat(10_000)).fits == ["any"]
  })
}

fn detecting_among_deep_schemas() {
  depth = 200
  check("deep schemas", () => {
    detector = Detector([
      ("text", nested(depth, :text, inner => Nesting.required.around(inner))),
      ("bool", nested(depth, :bool, inner => Nesting.required.around(inner))),
    ])

    detection = detector.detect_json(inside(depth - 1, `{"a": `, `{}`))
    "{detection.eliminations[0]}" == "not text, bool: ${".a".repeat(depth)} is missing"
      and detector.overlaps().is_empty()
      and detector.indistinguishable().is_empty()
  })
}

fn rich_text_release(types: Size) -> Text {
  children = `{"type":"array","items":{"$ref":"#"}}`
  elements = List.filled_by(types, n => {
    object([("type", constant("t{n}")), ("children", children)], optional: "children")
  })

  one_of(elements + [object([("type", constant("text")), ("value", string)])])
}

fn element(n: Int, children: [Text], order: Order) -> Text {
  braced(order.of([("type", "\"t{n}\""), ("children", "[{children.join(",")}]")]))
}

// The last child's children end with `extra`.
fn rich_text(order: Order, extra: [Text]) -> Text {
  texts = List<Text>.filled(10, `{"type":"text","value":"hello"}`)
  children = List.filled_by(2_999, i => element(i % 40, texts, order))
  element(39, children + [element(39, texts + extra, order)], order)
}

fn detecting_rich_text(order: Order) {
  releases = [40, 41, 42].map(types => rich_text_release(types))
  check("rich text that fits, {order}", () => {
    "{detector_of(releases).detect_json(rich_text(order, []))}" == "fits 1, 2, 3"
  })

  check("rich text with a late type, {order}", () => {
    detection = detector_of(releases).detect_json(rich_text(order, [`{"type":"t41"}`]))
    detection.fits == ["3"]
      and detection.eliminations.flat_map(each => each.versions) == ["1", "2"]
      and detection.eliminations.all(elimination => elimination.observations.any(each => {
        "{each}" == `$.children[2999].children[10].type is "t41"`
      }))
  })
}

fn explaining_wrappers() {
  releases = [integer, `{"type":"number"}`].map(value => one_of([
    object([("type", constant("wrap")), ("inner", `{"$ref":"#"}`)]),
    object([("type", constant("leaf")), ("value", value)]),
  ]))

  document = inside(400, `{"type":"wrap","inner":`, `{"type":"leaf","value":1.5}`)
  leaf = "${".inner".repeat(400)}"
  expected = List.filled_by(400, n => "${".inner".repeat(n)}.type is \"wrap\"")
    + ["{leaf}.type is \"leaf\"", "{leaf}.value is 1.5"]
  check("400 wrappers", () => {
    detection = detector_of(releases, recursive_refs: 400).detect_json(document)
    detection.fits == ["2"]
      and detection.eliminations is [only]
      and only.versions == ["1"]
      and only.observations.map(each => "{each}").sorted() == expected.sorted()
  })
}

fn explaining_by_one_observation() {
  check("1,000 causes", () => {
    release =
      `{"type":["object","null"],"properties":{"code":{"type":"integer"},"cause":{"$ref":"#"}}}`
    document = inside(1_000, `{"cause":`, `{"code":1.5}`)
    "{detector_of([release], recursive_refs: 1_000).detect_json(document)}"
      == "fits no version\n  not 1: ${".cause".repeat(1_000)}.code is 1.5"
  })

  check("1,500 maps", () => {
    release = inside(1_500, `{"additionalProperties":`, integer)
    "{detector_of([release]).detect_json(inside(1_500, `{"a":`, "1.5"))}"
      == "fits no version\n  not 1: ${".a".repeat(1_500)} is 1.5"
  })
}

fn main() {
  detecting_large_documents()
  detecting_among_deep_schemas()
  for order in Order.all { detecting_rich_text(order) }
  explaining_wrappers()
  explaining_by_one_observation()
}
