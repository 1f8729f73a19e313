// Parses a schema's text, as a document's would be.

import json
import ../document { Value, deepest_json, parse_json }
import ./refusal { Budget, InvalidSchema }

pub fn parse_text(source: [u8], edit budget: Budget) -> Value fails InvalidSchema {
  // The text is paid for before it's parsed. Each value in it follows one of these marks.
  budget.spend_on_text(source.size)
  budget.spend(source.count(byte => byte is ',' | '[' | '{'))
  parse_json(source) catch error { fail :unreadable(locate(error, source) else error) }
}

// `parse_json` doesn't say where a repeated key or half a surrogate pair is, so this finds them.
fn locate(error: json.Error, source: [u8]) -> json.Error? {
  if error.cause is :duplicate_name {
    options = json.Options {
      allow_duplicates: true,
      max_depth: deepest_json,
      keep_deeper_raw: true,
    }

    parsed = json.parse_with(source, options) catch other { return other }
    return json.Error { ..try find_repeated_key(parsed.root()), cause: error.cause }
  }

  var offset = 0
  for piece in source.split('"') {
    if json.has_lone_surrogate(piece) {
      return json.Error {
        ..error,
        reason: "the string at byte {offset} has half a surrogate pair",
        offset,
      }
    }

    offset += piece.size + 1
  }

  none
}

fn find_repeated_key(node: json.Node) -> json.Error? {
  match node.value() {
    :list(items) => for item in items {
      // allow(may-not-terminate): each call is on a part of the JSON, whose depth is limited.
      if find_repeated_key(item) is some(error) { return error }
    }
    :object(entries) => {
      var keys = Set<Text>()
      for entry in entries {
        if not keys.add(entry.name) { return entry.value.error("is a repeated key") }
        if find_repeated_key(entry.value) is some(error) { return error }
      }
    }
    else => {}
  }

  none
}
