// Shows that ordinary JSON Schemas of 100,000 fields are read, and that enormous ones are refused
// soon, whatever makes them so.
import vintage { Detector }
import vintage/json_schema { read_release }
import ./helpers/sources { braced, constant, numbered, object, string }
import ./helpers/timing { check }

const doubling = `{"properties": {"a": NEXT, "b": NEXT}}`

// Writes `template` once for each number up to `count`, with that number in place of `mark`.
fn repeated(count: Size, template: Str, mark: Str = "%") -> Text {
  List.filled_by(count, n => template.replace(mark, "{n}")).join(", ")
}

// Refers to the first of `count` definitions. Each but the last is `link`, where NEXT is the next.
fn chain(count: Size, link: Str, last: Str = string) -> Text {
  definitions = List.filled_by(count, n => {
    next = `{"$ref": "#/$defs/d%"}`.replace("%", "{n + 1}")
    "\"d{n}\": {if n + 1 < count { link.replace("NEXT", next) } else { last }}"
  })

  `{"$ref": "#/$defs/d0", "$defs": {` + definitions.join(", ") + "}}"
}

fn combined(keyword: Str, count: Size, template: Str) -> Text {
  "\{\"{keyword}\": [{repeated(count, template, mark: "@")}]}"
}

fn in_lists(depth: Size, innermost: Str) -> Text {
  `{"type": "array", "items": `.repeat(depth) + innermost + "}".repeat(depth)
}

fn check_read(what: Str, source: Str, gap_count: Size = 0) {
  release = read_release(source) catch e { panic("{what}: {e}") }
  detection = Detector.of_releases([("v", release)]).detect_json(`{}`)
  if release.gaps.size != gap_count or detection.eliminations.size != 1 {
    panic("wrong answer for {what}")
  }
}

fn check_refused(what: Str, source: Str, recursive_refs: Size = 2) {
  check(what, () => {
    _ = read_release(source, recursive_refs) catch :too_large { return true }
    false
  })
}

fn ordinary_schemas() {
  described = `{"type": ["string", "null"], "maxLength": 80, "description": "`
    + "and so on, ".repeat(10)
    + `"}`
  check_read("one object", object(numbered(100_000, described)), gap_count: 100_000)
  check_read(
    "shared definitions",
    chain(6, object(numbered(10, "NEXT")), `{"enum": [1, 2, 3, 4, 5]}`),
  )

  halves = ["a", "b"].map(key => object([(key, "NEXT")])).join(", ")
  check_read("an allOf at each level", chain(17, `{"allOf": [` + halves + "]}"))
  check_read(
    "a oneOf at each level",
    chain(17, `{"oneOf": [{"type": "null"}, ` + object(numbered(2, "NEXT")) + "]}"),
  )
  check_read("a long allOf", combined("allOf", 1_000, object(numbered(100, string, prefix: "k@_"))))

  tag = object([("kind", `{"const": @}`)])
  for header in [tag, object([("header", tag)])] {
    check_read(
      "a long oneOf",
      combined("oneOf", 1_000, `{"allOf": [` + object(numbered(100, string)) + ", {header}]}"),
    )
  }

  check_read("the deepest lists", in_lists(3_100, string))
}

fn enormous_schemas() {
  check_refused("doubling properties", chain(40, doubling))
  check_refused("wide objects", chain(5, object(numbered(1_000, "NEXT"))))
  for keyword in ["allOf", "anyOf", "oneOf"] {
    check_refused("a doubling {keyword}", chain(40, combined(keyword, 2, "NEXT")))
  }

  either = `{"anyOf": [{"required": ["a@"]}, {"required": ["b@"]}]}`
  check_refused("alternatives that multiply", combined("allOf", 40, either))

  closed = `{"type": "object", "properties": {"k@": true}, "required": ["k@"], "additionalProperties": false}`
  check_refused("untagged alternatives", combined("oneOf", 50_000, closed))

  long = "x".repeat(1_000_000)
  check_refused("a long constant", chain(16, doubling, constant(long)))
  check_refused("a long key", chain(16, doubling, object([(long, string)])))
  check_refused("long pointers to gaps", braced([
    ("properties", braced([(long, object(numbered(100_000, `{"minimum": 1}`)))])),
  ]))
  check_refused("unknown keywords", chain(16, doubling, "\{{repeated(100_000, `"x%": 0`)}}"))
  check_refused("a long text", `{"default": [` + "0,".repeat(20_000_000) + "0]}")

  check_refused("a long chain", chain(100_000, "NEXT"))
  check_refused("deep lists", in_lists(9_000, string))
  check_refused("endless recursion", `{"$ref": "#"}`, recursive_refs: 1 << 40)
}

// The keywords are reached over and over. Those before them make their object too large to be
// searched without hashing.
fn reaching(keywords: Str) -> Text {
  chain(31, doubling, "\{{repeated(20, `"x%": 1`)}, {keywords}}")
}

fn long_parts() {
  check_refused("a long unknown keyword", reaching("\"{"x".repeat(4_000_000)}\": 1"))

  // Each place where a text or a number can stand, whether it's read, is a gap or is ignored.
  digits = "1".repeat(4_000_000)
  places = [
    `"title": "LONG"`,
    `"x": {"LONG": 1}`,
    `"$defs": {"LONG": true}`,
    `"LONG": {"type": "null"}`,
    `"pattern": "LONG"`,
    `"minLength": LONG`,
    `"patternProperties": {"LONG": true}`,
    `"const": "LONG"`,
    `"const": LONG`,
    `"const": 1eLONG`,
    `"const": ["LONG"]`,
    `"enum": [1, "LONG"]`,
    `"enum": [["LONG"]]`,
    `"required": ["LONG"]`,
    `"properties": {"LONG": true}`,
    `"$id": "LONG"`,
    `"$id": "LONG/", "$ref": "a"`,
    `"$ref": "LONG"`,
    `"$ref": "#LONG"`,
    `"LONG": true, "$ref": "#/$defs/d30/LONG"`,
  ]

  for place in places {
    check_refused(place, reaching(place.replace("LONG", digits)))
  }
}

fn main() {
  ordinary_schemas()
  enormous_schemas()
  long_parts()
}
