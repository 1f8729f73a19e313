import ./document { parse_json }
import ./schema { exact_int, list_of, nullable, one_of_texts, optional, record, required }

fn wrong_key(fields: [(Text, Field)], source: Str) -> Text? {
  :record(members) = parse_json(source) else panic("expected an object")
  wrong_tag(Record { fields: Map.of_pairs(fields), others: :anything }, members)
}

test "the cheapest wrong tag is found, wherever it's listed" {
  header = record([required("kind", exact_int(1))])
  fields: List<(Text, Field)> = [
    required("a", nullable(header)),
    required("b", one_of_texts(["x", "y"])),
    required("c", header),
  ]

  listed = each(fields, fields.reversed())
  expect wrong_key(listed, `{"a": {"kind": 2}, "b": "z", "c": {"kind": 2}}`) == "c"
  expect wrong_key(listed, `{"a": {"kind": 2}, "b": "z", "c": {"kind": 1}}`) == "b"
  expect wrong_key(listed, `{"a": {"kind": 2}, "b": "y", "c": {"kind": 1}}`) == "a"
  expect wrong_key(listed, `{"a": null, "b": "y", "c": {"kind": 1}}`) is none
}

test "a tag is only wrong if it's present" {
  fields = [required("a", exact_int(1)), optional("b", exact_int(1))]
  expect wrong_key(fields, `{}`) is none
  expect wrong_key(fields, each(`{"b": 2}`, `{"b": [1]}`)) == "b"
}

test "no tag is looked for in a list" {
  expect wrong_key([required("a", nullable(list_of(exact_int(1))))], `{"a": [2]}`) is none
}
