import ../document { parse_json }

fn chosen_by(address: Str) -> Draft? { Draft.chosen_by(:scalar(:text(address))) }

test "a draft is chosen by its address, in any of its usual spellings" {
  expect chosen_by("http://json-schema.org/draft-04/schema#") == :draft_4
  expect chosen_by("http://json-schema.org/draft-06/schema") == :draft_6
  expect chosen_by("https://json-schema.org/draft-07/schema#") == :draft_7
  expect chosen_by("https://json-schema.org/draft/2019-09/schema") == :draft_2019
  expect chosen_by("https://json-schema.org/draft/2020-12/schema") == :draft_2020
  expect chosen_by(
    each("http://json-schema.org/draft-03/schema#", "http://json-schema.org/schema#", "")
  ) is none
}

// Returns the drafts in which the schema's first keyword is a gap.
fn drafts_with_gap(source: Str) -> List<Int> {
  :record(keywords) = parse_json(source) else panic("expected an object")
  Draft.all.filter(draft => draft.has_gap(keywords, keywords.key_at(0))).map(draft => draft.number)
}

test "a keyword is only a gap in the drafts that have it" {
  expect drafts_with_gap(each(`{"minimum": 0}`, `{"enum": [1, []]}`)) == [4, 6, 7, 2019, 2020]
  expect drafts_with_gap(each(`{"const": {}}`, `{"contains": true}`)) == [6, 7, 2019, 2020]
  expect drafts_with_gap(`{"if": {}, "else": false}`) == [7, 2019, 2020]
  expect drafts_with_gap(`{"dependencies": {"a": ["b"]}}`) == [4, 6, 7]
  expect drafts_with_gap(`{"unevaluatedProperties": false}`) == [2019, 2020]
  expect drafts_with_gap(`{"items": [{}]}`) == [4, 6, 7, 2019]
  expect drafts_with_gap(`{"$recursiveRef": "#"}`) == [2019]
  expect drafts_with_gap(each(`{"prefixItems": [{}]}`, `{"$dynamicRef": "#a"}`)) == [2020]
}

test "a keyword that has no effect isn't a gap" {
  source = each(
    `{"minItems": 0.0}`,
    `{"uniqueItems": false}`,
    `{"if": false}`,
    `{"then": false}`,
    `{"additionalItems": false}`,
    `{"minContains": 2}`,
    `{"patternProperties": {}}`,
    `{"unevaluatedProperties": true}`,
    `{"format": "email"}`,
  )

  expect drafts_with_gap(source).is_empty()
}
