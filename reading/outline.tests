import ../document { parse_json }

// Says where a reference leads, if it's written at the place that `start` leads to.
fn followed(source: Str, reference: Str, start: Str = "#") -> Text {
  var budget = Budget()
  root = parse_json(source)
  outline = Outline.of(root, edit budget)
  :at(place) = outline.follow(start, top, edit budget) else panic("expected a start")
  target = outline.follow(reference, place, edit budget)
  if target is :at(found) { "#{outline.pointer(found)}" } else { "{target}" }
}

test "a pointer's escapes are read and written" {
  source = `{"a/b": {"~1": [1, 2]}, "c d+": 3, "": {"": 4}}`
  expect followed(source, each("", "#")) == "#"
  expect followed(source, "#/a~1b/~01/1") == "#/a~1b/~01/1"
  expect followed(source, each("#/c%20d+", "#/c d+")) == "#/c d+"
  expect followed(source, "#//") == "#//"
}

test "a pointer leads nowhere unless each step is there, and is spelled as RFC 6901 says" {
  reference = each("#/b", "#/a/2", "#/a/01", "#/a/-1", "#/a/-", "#/a/0/0", "#/a/", "#/~", "#/%zz")
  expect followed(`{"a": [1, 2], "~": 3}`, reference) == "nowhere"
}

test "another file and an anchor are elsewhere" {
  expect followed(`{"a": {}}`, each("b.json", "b.json#/a", "#a", ".", "urn:x:y#/a")) == "elsewhere"
}

const bundle =
  `{"$id": "https://example.com/s/main.json", "x": 1, "$defs": {"a": {"$id": "a.json", "x": 2}}}`

test "an address that's an $id in the text is followed" {
  expect followed(bundle, each("https://example.com/s/main.json#/x", "main.json#/x")) == "#/x"
  expect followed(bundle, "../s/a.json#/x") == "#/$defs/a/x"
  expect followed(bundle, "../a.json#/x") == "elsewhere"
  expect followed(`{"$id": "urn:x:y", "a": 1}`, "urn:x:y#/a") == "#/a"
  expect followed(`{"allOf": [{"$id": "twice"}, {"$id": "twice"}]}`, "twice") == "elsewhere"
}

test "a pointer starts from the nearest schema that has an address of its own" {
  expect followed(bundle, "#/x", start: "#/$defs/a") == "#/$defs/a/x"
  expect followed(`{"items": {"$id": "#name"}}`, "#", start: "#/items") == "#"
  expect followed(`{"items": {"id": "a.json"}}`, "#", start: "#/items") == "#"
  expect followed(`{"default": {"$id": "a.json"}}`, "#", start: "#/default") == "#"

  draft_4 = `{"$schema": "http://json-schema.org/draft-04/schema#", "allOf": [{"id": "a"}, {"id": "b", "$ref": "#"}]}`
  expect followed(draft_4, "#", start: "#/allOf/0") == "#/allOf/0"
  expect followed(draft_4, "#", start: "#/allOf/1") == "#"
}
