fn number(source: Str) -> Number { Number.parse(source) else panic("not a number") }

fn refusal(read: fn() -> Value fails json.Error) -> Text {
  value = read() catch e { return "{e.reason}" }
  "read as {value}"
}

test "a document is shown as the JSON that it was read from" {
  source = `{"name": "a \"b\"", "sizes": [1, 2.5, null, true], "extra": {}}`
  expect "{parse_json(source)}" == source
}

test "any JSON reads back from how it's shown" (sample: json.Sample) {
  tree = sample.tree()
  value = from_json(tree.root())
  expect parse_json("{value}") == value
}

// Showing and reading could share a mistake, so this asks the JSON library what the source holds.
test "reading loses nothing of any JSON" (sample: json.Sample) {
  source = json.encode(sample.tree())
  expect json.normalize("{parse_json(source)}") == json.normalize(source)
}

// Writes `digits` times ten to the `power`, with some more zeros, and the point moved left.
fn spelled(digits: Int, power: Int, zeros: Int, places: Int) -> Text {
  all = "{digits.abs()}{"0".repeat(zeros)}".pad_start(places + 1, '0')
  fraction = if places > 0 { ".{all[all.size - places..]}" } else { "" }
  exponent = power - zeros + places
  unsigned = "{all[..all.size - places]}{fraction}" + if exponent == 0 { "" } else { "e{exponent}" }
  if digits < 0 { "-{unsigned}" } else { unsigned }
}

// The powers cross the points where an Int ends, and where a spelling gains an exponent.
test "a number's value decides what it equals and whether it's an integer" {
  var seen = Set<Number>()
  for digits in [1, -1, 25, -301, Int.max_value(), -Int.max_value()] {
    for power in -30..=30 {
      plain = number(spelled(digits, power, 0, 0))
      expect plain.is_integer == (power >= 0) and not seen.has(plain)
      seen.add(plain)
      for zeros in [0, 1, max(power, 0), 25] {
        expect [0, 1, 2, 40].all(places => number(spelled(digits, power, zeros, places)) == plain)
      }
    }
  }
}

test "numbers are equal when their values are" {
  expect number(each("1", "1.0", "10e-1", "0.1E+1")) == Number.from_int(1)
  expect number(each("0", "-0", "-0.0", "0e99")) == Number.from_int(0)
  expect number("-9223372036854775808.0") == Number.from_int(Int.min_value())
  expect number("10e99999999999999999999998") == number("1e99999999999999999999999")
  expect number("9007199254740993") != number("9007199254740992")
}

test "an Int has the same spelling however it's written" (n: Int) {
  expect number("{n}.0") == Number.from_int(n)
}

test "a half has the spelling that it's read with" (n: Size) {
  expect number("{n}.50") == Number.half_past(n)
}

test "a whole number is an integer, however large" {
  source = each("-3", "2.00", "1.5e1", "1.5e30", "123456789012345678901234567890")
  expect number(source).is_integer
  expect number("1.5e99999999999999999999999").is_integer
}

test "any other number isn't an integer, however close" {
  source = each("0.5", "1e-7", "1.00000000000000000001", "1000000000000000000000000.5")
  expect not number(source).is_integer
  expect not number("1e-99999999999999999999999").is_integer
}

test "only a JSON number is a Number" {
  expect Number.parse(each("", "01", "+1", "1.", "true", `"1"`, " 1")) is none
}

test "broken JSON and repeated keys are refused" {
  expect parse_json(each("", "[1,", `{"a": 1, "a": 2}`)) fails json.Error { .. }
}

test "half a surrogate pair is refused for what it is, in a value or a key" {
  source = each(
    `"\ud800"`,
    `["a\uDC00b"]`,
    `"\ude00\ud83d"`,
    `"\ud83d\ud83d\ude00"`,
    `"\\\ud800"`,
    `{"\ud800": 1}`,
    `{"\ud800": 1, "\ud801": 2}`,
  )

  parsed = json.parse_with(source, json.Options { allow_duplicates: true })
  expect refusal(() => parse_json(source)) == "a string has half a surrogate pair"
  expect refusal(() => from_json(parsed.root())) == "a string has half a surrogate pair"
}

test "a whole pair, U+FFFD itself and an escaped backslash are read" {
  expect parse_json(`"\ud83d\ude00"`) == :scalar(:text("😀"))
  expect parse_json(each(`"\ufffd"`, "\"\u{fffd}\"")) == :scalar(:text("\u{fffd}"))
  expect parse_json(`"\\ud800"`) == :scalar(:text(`\ud800`))
}

test "a caller can choose to read half a pair as U+FFFD" {
  expect parse_json(json.make_strict(`"\ud800"`, :null)) == :scalar(:text("\u{fffd}"))
}

test "bytes that aren't UTF-8 are refused" {
  expect parse_json(['"', 0xff, '"']) fails json.Error { .. }
  expect parse_json(['"', 0xed, 0xa0, 0x80, '"']) fails json.Error { .. }
}

test "a repeated key is refused however it's spelled, and whoever parsed it" {
  source = each(`{"a": 1, "a": 2}`, `[{"b": {"a": 1, "\u0061": 1}}]`)
  parsed = json.parse_with(source, json.Options { allow_duplicates: true })
  expect parse_json(source) fails json.Error { cause: :duplicate_name, .. }
  expect refusal(() => from_json(parsed.root())) == "has an object that repeats a key"
}

test "a document may be nested 10,000 levels deep" {
  expect parse_json("[".repeat(10_000) + "]".repeat(10_000)) is :list(_)
  expect parse_json("[".repeat(10_001) + "]".repeat(10_001)) fails json.Error { .. }
}

test "a part that's missing or was left unparsed is refused" {
  expect from_json(json.parse(`{}`).at("a")) fails json.Error { .. }
  expect from_json(json.parse("[".repeat(200) + "]".repeat(200)).root()) fails json.Error { .. }
}

fn in_a_list(take tree: json.Tree) -> json.Tree {
  var items = List<json.Tree>()
  items.push(tree)
  :list(items)
}

test "a tree that's too deep is refused, and doesn't overflow the stack" {
  var tree = json.Tree.null
  for _ in 0..1_000_000 { tree = in_a_list(tree) }
  expect from_json(tree.root()) fails json.Error { .. }
}

fn in_an_object(take tree: json.Tree) -> json.Tree {
  var object = json.parse(`{}`).root().tree()
  _ = object.put("a", tree)
  object
}

fn cause_of(read: fn() -> Value fails json.Error) -> json.Cause? {
  _ = read() catch e { return e.cause }
  none
}

test "a tree is read to exactly the depth that its text is" {
  levels = each(9_999..=10_001)
  has_objects = each(true, false)
  var tree = json.parse(each("null", "[]", `{}`)).root().tree()
  for _ in 0..levels {
    tree = if has_objects { in_an_object(tree) } else { in_a_list(tree) }
  }

  expect cause_of(() => from_json(tree.root())) == cause_of(() => parse_json(tree.json()))
}
