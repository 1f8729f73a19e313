fn number(source: Str) -> Number { Number.parse(source) else panic("not a number") }

test "a document is shown as the JSON that it was read from" {
  source = `{"name": "a \"b\"", "sizes": [1, 2.5, null, true], "extra": {}}`
  expect "{parse_json(source)}" == source
}

test "any JSON reads back from how it's shown" (sample: json.Sample) {
  tree = sample.tree()
  value = from_json(tree.root())
  expect parse_json("{value}") == value
}

test "numbers are equal when their values are" {
  expect number(each("1", "1.0", "10e-1", "0.1E+1")) == Number.from_int(1)
  expect number(each("0", "-0", "-0.0", "0e99")) == Number.from_int(0)
  expect number("9007199254740993") != number("9007199254740992")
}

test "an Int has the same spelling however it's written" (n: Int) {
  expect number("{n}.0") == Number.from_int(n)
}

test "a whole number is an integer, however large" {
  source = each("-3", "2.00", "1.5e1", "1.5e30", "123456789012345678901234567890")
  expect number(source).is_integer
  expect number("1.5e99999999999999999999999").is_integer
}

test "any other number isn't an integer, however close" {
  source = each("0.5", "1e-7", "1.00000000000000000001", "1000000000000000000000000.5")
  expect not number(source).is_integer
  expect not number("1e-99999999999999999999999").is_integer
}

test "only a JSON number is a Number" {
  expect Number.parse(each("", "01", "+1", "1.", "true", `"1"`, " 1")) is none
}

test "broken JSON and repeated keys are refused" {
  expect parse_json(each("", "[1,", `{"a": 1, "a": 2}`)) fails json.Error { .. }
}

test "a document may be nested 10,000 levels deep" {
  expect parse_json("[".repeat(10_000) + "]".repeat(10_000)) is :list(_)
  expect parse_json("[".repeat(10_001) + "]".repeat(10_001)) fails json.Error { .. }
}

test "a part that's missing or was left unparsed is refused" {
  expect from_json(json.parse(`{}`).at("a")) fails json.Error { .. }
  expect from_json(json.parse("[".repeat(200) + "]".repeat(200)).root()) fails json.Error { .. }
}
