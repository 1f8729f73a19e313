// Compares detection with a plain validator, which follows README.md's rules for JSON Schema and
// walks a schema's text as it goes.

import random { Rng }
import ../document { Value, parse_json }
import ../json_schema { read_release }
import ../samples { value_near }
import ../vintage { Detector }

// What the validator does at a gap.
type Mode = check | waive | allow_nothing

data Validator {
  root: read Value,
  is_draft_7: Bool,
  mode: Mode,
  way_down: List<Text> = ["#"],
  refs_left: Int,
}

fn Value.at(self, key: Str) -> read Value? {
  from self

  if self is :record(members) { members.get(key) } else { none }
}

fn Value.items(self) -> List<Value> {
  if self is :list(items) { items } else { [] }
}

fn Value.members(self) -> Map<Text, Value> {
  if self is :record(members) { members } else { Map() }
}

fn Value.word(self) -> Text {
  if self is :scalar(:text(text)) { text } else { panic("expected text") }
}

fn has_type(value: Value, name: Str) -> Bool {
  match value {
    :scalar(:null) => name == "null"
    :scalar(:bool(_)) => name == "boolean"
    :scalar(:number(number)) => name == "number" or (name == "integer" and number.is_integer)
    :scalar(:text(_)) => name == "string"
    :list(_) => name == "array"
    :record(_) => name == "object"
  }
}

fn Validator.allows(self, schema: Value, value: Value) -> Bool {
  if schema is :scalar(:bool(flag)) { return flag }
  if @is_draft_7 and schema.at("$ref") is some(target) { return @follows(target.word(), value) }
  schema.members().all((keyword, argument) => @passes(keyword, argument, schema, value))
}

fn Validator.passes(self, keyword: Str, argument: Value, schema: Value, value: Value) -> Bool {
  match keyword {
    "type" => argument.items().any(name => has_type(value, name.word()))
    "enum" => argument.items().has(value)
    "const" => argument == value
    "required" =>
      value is not :record(_) or argument.items().all(key => value.at(key.word()) is not none)
    "properties" => argument.members()
      .all((key, inner) => value.at(key).map(member => @allows(inner, member)) else true)
    "additionalProperties" => {
      has_pattern = schema.at("patternProperties") is not none
      (has_pattern and @mode is :waive) or value.members().all((key, member) => {
        schema.at("properties")?.at(key) is not none
          or (has_pattern and key == "a")
          or @allows(argument, member)
      })
    }
    "items" => {
      has_prefix = not @is_draft_7 and schema.at("prefixItems") is not none
      items = value.items()
      (has_prefix and @mode is :waive)
        or items[min(Int(has_prefix), items.size)..].all(item => @allows(argument, item))
    }
    "allOf" => argument.items().all(inner => @allows(inner, value))
    "oneOf" if @mode is :check => argument.items().count(inner => @allows(inner, value)) == 1
    "anyOf" | "oneOf" => argument.items().any(inner => @allows(inner, value))
    "$ref" => @follows(argument.word(), value)
    "prefixItems" if @is_draft_7 => true
    "not" | "prefixItems" | "patternProperties" if @mode is not :check => @mode is :waive
    "not" => not @allows(argument, value)
    "prefixItems" => value.items().first_items(1).all(item => @allows(argument.items()[0], item))
    "patternProperties" => @passes("properties", argument, schema, value)  // The pattern is "a".
    else => true
  }
}

fn Validator.follows(self, reference: Text, value: Value) -> Bool {
  is_recursive = @way_down.has(reference)
  if is_recursive and @refs_left <= 0 and @mode is not :check { return @mode is :waive }
  inner = Validator {
    ..self,
    way_down: @way_down + [reference],
    refs_left: @refs_left - Int(is_recursive),
  }

  inner.allows(@root.at(reference.trim_prefix("#/")) else @root, value)
}

fn some_of(edit rng: Rng, items: [Str]) -> Text {
  var shuffled = copy items
  rng.shuffle(edit shuffled)
  "[{shuffled[..1 + rng.below(items.size)].join(", ")}]"
}

const types = [`"null"`, `"boolean"`, `"integer"`, `"number"`, `"string"`, `"array"`, `"object"`]
const scalars = ["null", "true", "0", "1.0", "0.5", `"x"`]
const every_ref: List<Text> = ["#", "#/shared"]

// A reference may only go back once the schema has gone into a part of the document. Otherwise the
// validator wouldn't end.
fn random_source(edit rng: Rng, depth: Int, refs: [Text]) -> Text {
  if rng.chance(0.15) { "{rng.chance(0.5)}" } else { "\{{random_keywords(edit rng, depth, refs)}}" }
}

fn random_keywords(edit rng: Rng, depth: Int, refs: [Text]) -> Text {
  var keywords = Map<Text, Text>()
  for _ in 0..1 + rng.below(2 + depth) {
    (keyword, argument): (Str, Text) = match rng.below(if depth > 0 { 14 } else { 5 }) {
      0 if not refs.is_empty() => ("$ref", "\"{refs[rng.below(refs.size)]}\"")
      0..=2 => ("type", some_of(edit rng, types))
      3 if rng.chance(0.3) => ("const", scalars[rng.below(scalars.size)])
      3 => ("enum", some_of(edit rng, scalars))
      4 => ("required", some_of(edit rng, [`"a"`, `"b"`]))
      5..=7 => {
        a = random_source(edit rng, depth - 1, every_ref)
        (
          "properties",
          "\{\"a\": {a}, \"{["b", "c"][rng.below(2)]}\": {random_source(edit rng, depth - 1, every_ref)}}",
        )
      }
      8 | 9 => (
        ["items", "additionalProperties"][rng.below(2)],
        random_source(edit rng, depth - 1, every_ref),
      )
      10 => match rng.below(3) {
        0 => ("not", random_source(edit rng, 0, refs))
        1 => ("prefixItems", "[{random_source(edit rng, 0, every_ref)}]")
        else => ("patternProperties", "\{\"a\": {random_source(edit rng, 0, every_ref)}}")
      }
      else => {
        options = List.filled_by(1 + rng.below(3), _ => random_source(edit rng, depth - 1, refs))
        (["allOf", "anyOf", "oneOf"][rng.below(3)], "[{options.join(", ")}]")
      }
    }

    keywords[keyword] = argument
  }

  keywords.map((keyword, argument) => "\"{keyword}\": {argument}").join(", ")
}

fn random_text(edit rng: Rng, is_draft_7: Bool) -> Text {
  draft = if is_draft_7 { `"$schema": "http://json-schema.org/draft-07/schema#", ` } else { "" }
  shared = random_source(edit rng, 1, [])
  "\{{draft}\"shared\": {shared}, {random_keywords(edit rng, 2, ["#/shared"])}}"
}

fn check_against_validator(edit rng: Rng, source: Str, is_draft_7: Bool, recursive_refs: Size) {
  root = parse_json(source)
  release = read_release(source, recursive_refs)
  detector = Detector.of_releases([("v", release)]) catch :impossible(_) { Detector([]) }
  for _ in 0..30 {
    document = value_near(edit rng, release.waived)
    detection = detector.detect(document)
    [is_valid, is_left, is_sure] = Mode.all.map(
      mode => Validator { root, is_draft_7, mode, refs_left: recursive_refs }.allows(root, document)
    ) else panic("expected three modes")
    fits = detection.fits == ["v"]
    may_fit = detection.may_fit == ["v"]
    expect if is_valid { fits or may_fit } else { not fits }
    expect (fits or may_fit) == is_left
    expect not (may_fit and release.gaps.is_empty())

    // The validator can't tell whether a oneOf is a gap.
    expect if release.gaps.any(gap => gap.ends_with("/oneOf")) {
      fits <= is_sure
    } else {
      fits == is_sure
    }
  }
}

fn check_random_schema(seed: u64, is_draft_7: Bool) {
  var rng = random.new(seed)
  source = random_text(edit rng, is_draft_7)
  check_against_validator(edit rng, source, is_draft_7, recursive_refs: 0)
  for recursive_refs in 1..=2 {
    check_against_validator(edit rng, source, is_draft_7, recursive_refs) catch :too_large {
      // Only several recursions can make so small a text that large, as in the last test.
      expect source.count(`"#"`) > 1
    }
  }
}

test "detection agrees with a plain validator" (seed: u64, is_draft_7: Bool) {
  check_random_schema(seed, is_draft_7)
}

test "three recursions under nested, overlapping oneOfs multiply beyond the limit" {
  seed: u64 = 9782971458630227921
  check_random_schema(seed, is_draft_7: false)
  var rng = random.new(seed)
  source = random_text(edit rng, is_draft_7: false)
  check_against_validator(edit rng, source, is_draft_7: false, recursive_refs: 1)
  expect read_release(source) fails :too_large
}
