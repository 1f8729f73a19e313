// A document as schemas see it: records, lists and scalars, whatever format it was read from.

pub module

import json

pub type Value = scalar(Scalar) | list(List<Value>) | record(Map<Text, Value>)
pub type Scalar = null | bool(Bool) | number(Number) | text(Text)

Scalar is Shown {
  fn text(self) -> Text {
    match self {
      :null => "null"
      :bool(flag) => "{flag}"
      :number(number) => number.spelling
      :text(text) => json.quote(text)
    }
  }
}

// A value is shown as JSON, on one line.
Value is Shown {
  fn text(self) -> Text {
    var text = ""
    @write(edit text)
    text
  }
}

fn Value.write(self, edit text: Text) {
  match self {
    :scalar(scalar) => text.add("{scalar}")
    :list(items) => {
      text.add("[")
      for index, item in items {
        if index > 0 { text.add(", ") }
        item.write(edit text)
      }

      text.add("]")
    }
    :record(members) => {
      var separator = ""
      text.add("\{")
      for key, member in members {
        text.add("{separator}{json.quote(key)}: ")
        member.write(edit text)
        separator = ", "
      }

      text.add("}")
    }
  }
}

// An exact number of any size. Each value has one spelling, so 1, 1.0 and 10e-1 are `==`.
pub type Number { pub readonly spelling: Text, pub readonly is_integer: Bool }

pub Number is Equal

pub fn Number.from_int(n: Int) -> Number { Number { spelling: "{n}", is_integer: true } }

internal fn Number.half_past(n: Size) -> Number { Number { spelling: "{n}.5", is_integer: false } }

// Reads a number as JSON writes it, or returns none if `source` isn't one.
pub fn Number.parse(source: Str) -> Number? {
  written = try json.Number.of(source)
  if written.int() is some(n) { return Number.from_int(n) }
  spelling = json.normalize(source) catch _ { return none }
  Number { spelling, is_integer: is_whole(spelling) }
}

// The spelling is a normalized one, so its decimal places don't end with a zero.
fn is_whole(spelling: Str) -> Bool {
  (digits, exponent) = spelling.cut('e')
  places = digits.cut('.').1?.size else 0
  written = exponent else return places == 0

  // An exponent that's too large for an Int outweighs any number of places.
  power = written.to_int() else return not written.starts_with("-")
  power >= places
}

// This is as deep as the JSON library can read.
internal const deepest_json = 10_000

// Reads a JSON document. It's refused if an object repeats a key, or a string has half a surrogate
// pair. Readers disagree about what those mean, and so would the versions that it seemed to fit.
// To read each half as U+FFFD instead, pass the source through `json.make_strict` first.
pub fn parse_json(source: [u8]) -> Value fails json.Error {
  claim if json.has_lone_surrogate(source) { fails }

  // This comes first, or two keys that only differ in such halves would be called a repeat.
  refuse_lone_surrogates(source)
  convert(json.parse_with(source, json.Options { max_depth: deepest_json }).root(), deepest_json)
}

// Converts JSON that's already parsed, or a part of it, and refuses what `parse_json` does. For a
// `json.Tree`, pass its `root()`. A Tree has already turned half a surrogate pair into U+FFFD.
pub fn from_json(node: json.Node) -> Value fails json.Error {
  refuse_lone_surrogates(node.json())
  if node.has_duplicate_names() { fail node.error("has an object that repeats a key") }
  convert(node, deepest_json)
}

fn refuse_lone_surrogates(source: [u8]) fails json.Error {
  if json.has_lone_surrogate(source) {
    fail json.Error { path: "", reason: "a string has half a surrogate pair" }
  }
}

// A `json.Tree` has been through no parser, so this limits the depth too.
fn convert(node: json.Node, levels: Size) -> Value fails json.Error {
  decreases levels
  claim terminates

  match node.value() {
    :list(_) | :object(_) if levels == 0 => fail json.Error {
      path: "",
      reason: "is nested more than {deepest_json} levels deep",
      cause: :too_deep,
    }
    :null => :scalar(:null)
    :bool(flag) => :scalar(:bool(flag))
    :number(source) => :scalar(:number(Number.parse(source) else fail node.error("isn't a number")))
    :text(text) => :scalar(:text(text))
    // allow(deep-input): `levels` limits the depth.
    :list(items) => :list(items.map(item => convert(item, levels - 1)))
    :object(entries) => {
      var members = Map<Text, Value>()
      for entry in entries { members[entry.name] = convert(entry.value, levels - 1) }
      :record(members)
    }
    :missing => fail node.error("is missing")
    :raw => fail node.error("is nested too deeply to have been parsed")
  }
}
