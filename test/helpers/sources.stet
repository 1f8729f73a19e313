// Writes JSON Schemas and documents, for the scripts.

import vintage { Detector }
import vintage/json_schema { read_release }
import vintage/release { Release }

pub const integer = `{"type": "integer"}`
pub const string = `{"type": "string"}`

// The releases are named 1, 2 and so on.
pub fn detector_of(sources: [Text], recursive_refs: Size = 2) -> Detector {
  names = List.filled_by(sources.size, n => "{n + 1}")
  var releases = List<(Str, Release)>()
  for n, name in names {
    releases.push((name, read_release(sources[n], recursive_refs)))
  }

  Detector.of_releases(releases)
}

// Each member is a key, and the JSON of its value.
pub fn braced(members: [(Text, Text)]) -> Text {
  "\{{members.map(((key, value)) => "\"{key}\": {value}").join(", ")}}"
}

// Every property is required, apart from the one that `optional` names.
pub fn object(properties: [(Text, Text)], optional: Str = "") -> Text {
  keys = properties.filter(((key, _)) => key != optional).map(((key, _)) => "\"{key}\"")
  braced([
    ("type", `"object"`),
    ("properties", braced(properties)),
    ("required", "[{keys.join(", ")}]"),
  ])
}

// Properties named k0, k1 and so on, which all have the same schema.
pub fn numbered(count: Size, schema: Str, prefix: Str = "k") -> List<(Text, Text)> {
  List<(Text, Text)>.filled_by(count, n => ("{prefix}{n}", schema))
}

pub fn constant(text: Str) -> Text { braced([("const", "\"{text}\"")]) }

pub fn one_of(options: [Text]) -> Text { braced([("oneOf", "[{options.join(",")}]")]) }

pub fn reference(name: Str) -> Text { braced([("$ref", "\"#/$defs/{name}\"")]) }

pub fn with_definitions(schema: Str, definitions: [(Text, Text)]) -> Text {
  "\{\"$defs\":{braced(definitions)},{schema[1..]}"
}

pub type Order = tag_first | sorted

// The members are given with their tag first.
pub fn Order.of(self, take members: List<(Text, Text)>) -> List<(Text, Text)> {
  if self is :sorted { members.sort() }
  members
}

// Wraps the JSON in objects that each start with `opening`.
pub fn inside(levels: Size, opening: Str, innermost: Str) -> Text {
  opening.repeat(levels) + innermost + "}".repeat(levels)
}
