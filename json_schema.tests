import ./schema { record, required }
import ./vintage { Detector }

const draft_4 = `"$schema": "http://json-schema.org/draft-04/schema#"`
const draft_7 = `"$schema": "http://json-schema.org/draft-07/schema#"`

fn in_draft(draft: Str, source: Str) -> Text { "\{{draft}, {source[1..]}" }

type Answer = fits | may_fit | eliminated

fn answer(source: Str, document: Str) -> Answer {
  detection = Detector.of_releases([("v", read_release(source))]).detect_json(document)
  match (detection.fits.size, detection.may_fit.size, detection.eliminations.size) {
    (1, 0, 0) => :fits
    (0, 1, 0) => :may_fit
    (0, 0, 1) => :eliminated
    else => panic("the version isn't named once")
  }
}

fn gaps_of(source: Str) -> List<Text> { read_release(source).gaps }

fn refusal_of(source: Str) -> Text {
  _ = read_release(source) catch e { return "{e}" }
  "read"
}

test "releases that were read share a detector with a handwritten one" {
  start = `{"type":"object","properties":{"title":{"type":"string"}},"required":["title"]`
  closed = read_release(start + `,"additionalProperties":false}`)
  open = read_release(start + "}")
  expect closed.gaps.is_empty() and open.gaps.is_empty()

  detector = Detector.of_releases([
    ("1", closed),
    ("H", Release.handwritten(record([required("title", :text)]))),
    ("2", open),
  ])
  expect "{detector.detect_json(`{"title":"a"}`)}" == "fits 1, H, 2"
  expect "{detector.detect_json(`{"title":"a","x":1}`)}" == "fits 2\n  not 1, H: $.x is 1"
  expect detector.indistinguishable() == [["1", "H"]]
}

test "properties and required don't imply an object" {
  source = `{"properties":{"a":{"type":"integer"}},"required":["b"]}`
  expect gaps_of(source).is_empty()
  expect answer(source, each("7", `{"a":1.0,"b":null}`)) == :fits
  expect answer(source, `{"a":1}`) == :eliminated
}

test "each schema in an allOf applies by itself" {
  source = `{"allOf":[{"properties":{"a":{"enum":[1,"x",null]}},"additionalProperties":false},`
    + `{"type":"object","properties":{"a":{"type":["integer","null"]},"b":true}}]}`
  expect gaps_of(source).is_empty()
  expect answer(source, each(`{}`, `{"a":1}`, `{"a":null}`)) == :fits
  expect answer(source, each(`{"a":"x"}`, `{"b":1}`, `[]`)) == :eliminated
}

test "a oneOf is exact if its neighbours keep the alternatives apart" {
  end = `"oneOf":[{"properties":{"k":{"const":1}}},{"properties":{"k":{"const":2}}}]}`
  exact = `{"type":"object","required":["k"],` + end
  expect gaps_of(exact).is_empty() and answer(exact, `{"k":2}`) == :fits

  loose = `{"type":"object",` + end
  expect gaps_of(loose) == ["/oneOf"]
  expect answer(loose, each(`{"k":2}`, `{}`)) == :may_fit
  expect answer(loose, `{"k":3}`) == :eliminated
}

test "releases that differ only in a gap are compared only with gaps waived" {
  start = `{"type":"object","properties":{"id":{"type":"string"`
  a = read_release(start + `,"pattern":"^a"}}}`)
  expect a.gaps == ["/properties/id/pattern"]

  detector = Detector.of_releases([
    ("A", a),
    ("B", read_release(start + `,"pattern":"^b"}}}`)),
    ("C", read_release(start + "}}}")),
  ])
  expect "{detector.detect_json(`{}`)}" == "fits A, B, C"
  expect "{detector.detect_json(`{"id":"a"}`)}" == "fits C; may fit A, B"
  expect "{detector.detect_json(`{"id":5}`)}" == "fits no version\n  not A, B, C: $.id is 5"
  expect detector.indistinguishable().is_empty() and detector.overlaps().is_empty()
  expect detector.indistinguishable(waive_gaps: true) == [["A", "B", "C"]]
  expect detector.overlaps(waive_gaps: true).size == 3
}

test "what depends on a gap is waived with it" {
  patterned = read_release(`{"patternProperties":{"^x-":true},"additionalProperties":false}`)
  expect patterned.gaps == ["/patternProperties"]
  expect "{Detector.of_releases([("D", patterned)]).detect_json(`{"x-a":1}`)}" == "may fit D"

  tuple = `{"items": false, "prefixItems": [{"minimum": 1}]}`
  expect gaps_of(tuple) == ["/prefixItems"] and answer(tuple, "[1]") == :may_fit
  expect answer(in_draft(draft_7, tuple), "[1]") == :eliminated
  expect gaps_of(`{"then": {"minimum": 1}, "if": true, "else": false}`) == ["/if"]
}

test "an enum that holds a list is waived whole" {
  expect answer(`{"enum": [1, [2]]}`, each("1", "[2]", "3")) == :may_fit
}

test "gaps are listed in the order of the text" {
  source = `{"oneOf": [{"not": {}}, {}], "properties": {"a/~": {"maximum": 1}}, "minimum": 0}`
  expect gaps_of(source) == ["/oneOf", "/oneOf/0/not", "/properties/a~1~0/maximum", "/minimum"]
}

test "annotations, unknown keywords and another draft's keywords are ignored" {
  expect answer(`{"title": 5, "format": "email", "x-a": {"minimum": 9}}`, `"a"`) == :fits
  expect answer(in_draft(draft_4, `{"const": 2, "type": "integer"}`), "1.0") == :fits
}

test "true allows everything, and false is read but is impossible" {
  expect answer("true", "[]") == :fits
  expect Detector.of_releases([("v", read_release("false"))]) fails :impossible("v")
  expect answer(in_draft(draft_4, `{"additionalProperties": false}`), `{"a": 1}`) == :eliminated
}

test "a malformed keyword is refused where it is" {
  (source, pointer) = each(
    (`{"type":"str"}`, "/type"),
    (`{"type": []}`, "/type"),
    (`{"type": ["null", "null"]}`, "/type"),
    (`{"enum": 1}`, "/enum"),
    (`{"required": true}`, "/required"),
    (`{"required": ["a", 1]}`, "/required"),
    (`{"properties": []}`, "/properties"),
    (`{"type": "null", "properties": {"a": 1}}`, "/properties/a"),
    (`{"additionalProperties": null}`, "/additionalProperties"),
    (`{"items": [{}]}`, "/items"),
    (`{"items": 1, "prefixItems": [{}]}`, "/items"),
    (`{"allOf": []}`, "/allOf"),
    (`{"anyOf": {}}`, "/anyOf"),
    (`{"oneOf": [{}, "a"]}`, "/oneOf/1"),
  )

  expect refusal_of(source).starts_with("{pointer} must be ")
}

test "draft 4 refuses some of what later drafts allow" {
  source = each(`{"items": true}`, `{"required": []}`, `{"enum": []}`, `{"enum": [1, 1.0]}`)
  expect refusal_of(source) == "read"
  expect read_release(in_draft(draft_4, source)) fails :malformed(_, _)
}

test "a refusal says where and why" {
  expect refusal_of(`{"type":"str"}`) == "/type must be a type's name, or a list of different ones"
  expect refusal_of("[]") == "the whole text must be a schema"
  expect refusal_of(`{"$schema": "a"}`) == "/$schema isn't draft 4, 6, 7, 2019-09 or 2020-12"
  expect refusal_of(`{"items": {"$schema": 4}}`).starts_with("/items/$schema isn't")
  expect refusal_of(`{"a": [1,, 2]}`)
    == "the schema's JSON is refused: must be JSON, but has a syntax error at byte 9"
}

test "the keywords beside a $ref apply, except before 2019-09" {
  source = `{"definitions":{"n":{"type":"number"},"unused":{"minimum":1}},`
    + `"properties":{"a":{"$ref":"#/definitions/n","type":"integer"}}}`
  expect gaps_of(source).is_empty()
  expect answer(source, `{"a":1.5}`) == :eliminated
  expect answer(in_draft(draft_7, source), `{"a":1.5}`) == :fits
  expect gaps_of(in_draft(draft_7, `{"$ref": "#/x", "x": {}, "minimum": 1, "type": 5}`)).is_empty()
}

test "two recursive references are followed, or as many as the caller chooses" {
  source = `{"type":"object","properties":{"kids":{"type":"array","items":{"$ref":"#"}}}}`
  expect gaps_of(source) == ["/properties/kids/items/$ref"]

  detector = Detector.of_releases([
    ("2", read_release(source)),
    ("3", read_release(source, recursive_refs: 3)),
  ])
  expect "{detector.detect_json(`{"kids":[{"kids":[{"kids":[]}]}]}`)}" == "fits 2, 3"
  expect "{detector.detect_json(`{"kids":[{"kids":[5]}]}`)}"
    == "fits no version\n  not 2, 3: $.kids[0].kids[0] is 5"
  expect "{detector.detect_json(`{"kids":[{"kids":[{"kids":[{}]}]}]}`)}" == "fits 3; may fit 2"
  expect answer(`{"$ref": "#"}`, "1") == :may_fit
}

test "recursive references are counted together, on each way down" {
  source =
    `{"properties": {"a": {"$ref": "#/b"}, "z": {"$ref": "#"}}, "b": {"items": {"$ref": "#"}}}`
  expect answer(source, `{"a": [{"a": []}], "z": {"z": {}}}`) == :fits
  expect answer(source, each(`{"a": [{"a": [1]}]}`, `{"z": {"z": {"a": [1]}}}`)) == :may_fit
}

test "a gap in a definition is listed once, where it's written" {
  source = `{"items": {"$ref": "#/n"}, "maxItems": 1, "n": {"minimum": 1}, "additionalProperties": {"$ref": "#/n"}}`
  expect gaps_of(source) == ["/maxItems", "/n/minimum"]
}

test "a reference to another file is a gap" {
  source = `{"$ref": "other.json#/a", "type": "string"}`
  expect gaps_of(source) == ["/$ref"]
  expect answer(source, "1") == :eliminated and answer(in_draft(draft_7, source), "1") == :may_fit
}

test "a recursive oneOf is only a gap where the recursion is cut off" {
  source = `{"oneOf": [{"type": "integer"}, {"$ref": "#/list"}], "list": {"type": "array", "items": {"$ref": "#"}}}`
  detector = Detector.of_releases([("v", read_release(source, recursive_refs: 1))])
  expect read_release(source, recursive_refs: 1).gaps == ["/oneOf", "/oneOf/1/$ref"]
  expect detector.detect_json("[]").fits == ["v"] and detector.detect_json("[1]").may_fit == ["v"]
}

test "a bundled schema has its own draft and its own definitions" {
  inner = in_draft(
    draft_7,
    `{"$id": "inner", "items": {"$ref": "#/x", "type": "null"}, "x": {"type": "string"}}`,
  )
  source = `{"$ref": "inner", "x": false, "$defs": {"a": ` + inner + "}}"
  expect answer(source, `["a"]`) == :fits and answer(source, "[null]") == :eliminated
}

test "a reference that leads to no schema is refused, unless it's unused" {
  expect read_release(`{"items":{"$ref":"#/$defs/no"}}`) fails :leads_nowhere("/items/$ref")
  expect refusal_of(`{"$ref": "#/title", "title": "a"}`) == "/$ref leads to no schema"
  expect refusal_of(`{"$ref": 5}`) == "/$ref must be a string"
  expect refusal_of(`{"$defs": {"a": {"$ref": "#/no", "type": 5}}}`) == "read"
}

test "JSON that would be refused as a document is refused, with its place" {
  start = "the schema's JSON is refused: "
  expect refusal_of(`{"a": [{"b": 1, "b": 2}]}`) == start + `"a[0].b": is a repeated key`
  expect refusal_of(`{"\ud83d\ude00\"": "\ud800"}`)
    == start + "the string at byte 20 has half a surrogate pair"
  expect read_release(
    `{"default":` + "[".repeat(10_000) + "]".repeat(10_000) + "}"
  ) fails :unreadable(_)
  expect refusal_of(`{"default":` + "[".repeat(9_999) + "]".repeat(9_999) + "}") == "read"
}

test "a gap counts for every value at its place, even one that it can't limit" {
  detector = Detector.of_releases([
    ("1", read_release(`{"type":["string","null"],"maxLength":5}`)),
    ("2", read_release(`{"anyOf":[{"type":"string","maxLength":5},{"type":"null"}]}`)),
  ])

  expect "{detector.detect_json("null")}" == "fits 2; may fit 1"
}

fn printed(release: Release, document: Str) -> Text {
  "{Detector.of_releases([("1", release)]).detect_json(document)}"
}

test "an $id under an unknown keyword is ignored, even if a reference leads there" {
  release = read_release(
    `{"$ref":"#/components/a","$defs":{"x":{"type":"string"}},"components":{"a":{`
      + `"$id":"http://x/inner","properties":{"p":{"$ref":"#/$defs/x"}},`
      + `"$defs":{"x":{"type":"integer"}}}}}`
  )

  expect release.gaps.is_empty()
  expect printed(release, `{"p":"a"}`) == "fits 1"
  expect printed(release, `{"p":1}`) == "fits no version\n  not 1: $.p is 1"
}

test "a $schema beside a $ref is ignored in draft 7" {
  release = read_release(
    in_draft(
      draft_7,
      `{"definitions":{"n":{"type":"number"}},"properties":{"p":{`
        + `"$schema":"https://json-schema.org/draft/2020-12/schema",`
        + `"$ref":"#/definitions/n","type":"integer"}}}`,
    )
  )

  expect release.gaps.is_empty()
  expect printed(release, `{"p":1.5}`) == "fits 1"
  expect printed(release, `{"p":"a"}`) == "fits no version\n  not 1: $.p is \"a\""
}

test "a oneOf is a gap at the top if only its recursion's end tells its alternatives apart" {
  chain = `"NAME":{"type":"object","required":["next"],`
    + `"properties":{"next":{"anyOf":[{"const":"END"},{"$ref":"#/$defs/NAME"}]}}}`
  chains = ["A", "B"].map(name => chain.replace("NAME", name).replace("END", name.lower_ascii()))
  release = read_release(
    `{"oneOf":[{"$ref":"#/$defs/A"},{"$ref":"#/$defs/B"}],"$defs":{` + chains.join(",") + "}}"
  )

  expect release.gaps.has("/oneOf")
  expect printed(release, `{"next":"a"}`) == "may fit 1"
  expect printed(release, `{"next":"c"}`) == "fits no version\n  not 1: $.next is \"c\""
}

test "seven definitions that all refer to each other are only read if no recursion is followed" {
  names = List.filled_by(7, n => "t{n}")
  any_node = `"anyOf":[` + names.map(name => "\{\"$ref\":\"#/$defs/{name}\"}").join(",") + "]"
  node = `"NAME":{"type":"object","required":["type"],"properties":{"type":{"const":"NAME"},`
    + `"children":{"type":"array","items":{`
    + any_node
    + "}}}}"
  source = "\{{any_node},\"$defs\":\{{names.map(name => node.replace("NAME", name)).join(",")}}}"
  expect read_release(source) fails :too_large

  release = read_release(source, recursive_refs: 0)
  expect printed(release, `{"type":"t0","children":[{"type":"t1"}]}`) == "fits 1"
}

test "a tag inside three schemas without a type gives the same answers in either order of keys" {
  hidden = `{"properties":{"k":`.repeat(3) + `{"const":"TAG"}` + `},"required":["k"]}`.repeat(3)
  option = `{"type":"object","properties":{"data":{"type":"DATA"},"head":`
    + hidden
    + `},"required":["data","head"]}`
  first = option.replace("DATA", "integer").replace("TAG", "a")
  second = option.replace("DATA", "string").replace("TAG", "b")
  release = read_release("\{\"anyOf\":[{first},{second}]}")

  document =
    each(`{"data":DATA,"head":{"k":{"k":{"k":"b"}}}}`, `{"head":{"k":{"k":{"k":"b"}}},"data":DATA}`)

  expect printed(release, document.replace("DATA", `"x"`)) == "fits 1"
  expect printed(release, document.replace("DATA", "1"))
    == "fits no version\n  not 1: $.head.k.k.k is \"b\" and $.data is 1"
}
