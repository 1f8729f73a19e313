// The proofs only cover calls that return. This shows that large and deep inputs do.
import vintage { Detector }
import vintage/schema { Field, Schema, list_of, nullable, optional, record, required }

fn check(is_right: Bool, what: Str) {
  if not is_right { panic("wrong answer for {what}") }
}

// Each release adds three fields, and every second one adds a required field among them.
fn release(n: Int) -> Schema {
  record(List.filled_by(100 + 3 * n, i => {
    schema = [:text, nullable(:integer), list_of(record([required("x", :number)]))][i % 3]
    if i % 6 == 0 { required("k{i}", schema) } else { optional("k{i}", schema) }
  }))
}

fn many_releases() {
  names = List.filled_by(60, n => "v{n}")
  var releases = List<(Str, Schema)>()
  for n, name in names { releases.push((name, release(n))) }
  detector = Detector(releases)
  overlaps = detector.overlaps()
  check(detector.indistinguishable().is_empty() and overlaps.size == 29, "many releases")
  for overlap in overlaps {
    check(detector.detect(overlap.fits_both).fits == [overlap.first, overlap.second], "an overlap")
  }
}

fn long_document() {
  detector = Detector([("1", list_of(record([required("id", :integer)])))])
  detection = detector.detect_json("[" + `{"id": 1},`.repeat(500_000) + `{}]`)
  check("{detection.eliminations[0]}" == "not 1: $[500000].id is missing", "a long document")
}

fn long_text() {
  detector = Detector([("1", list_of(:integer))])
  detection = detector.detect_json(`[1, "` + "é".repeat(50_000_000) + `"]`)
  check(
    "{detection.eliminations[0]}" == "not 1: $[1] starts with \"{"é".repeat(40)}\"",
    "a long text",
  )
}

fn deep_document() {
  detector = Detector([("any", list_of(:anything)), ("flat", list_of(:text))])
  source = "[".repeat(10_000) + "]".repeat(10_000)
  check(detector.detect_json(source).fits == ["any"], "a deep document")
}

fn nested(depth: Int, take innermost: Schema) -> Schema {
  var schema = innermost
  for _ in 0..depth { schema = record([required("a", schema)]) }
  schema
}

fn deep_schemas() {
  depth = 200
  detector = Detector([("text", nested(depth, :text)), ("bool", nested(depth, :bool))])
  detection = detector.detect_json(`{"a": `.repeat(depth - 1) + `{}` + "}".repeat(depth - 1))
  check(
    "{detection.eliminations[0]}" == "not text, bool: ${".a".repeat(depth)} is missing",
    "depth",
  )
  check(detector.overlaps().is_empty() and detector.indistinguishable().is_empty(), "deep schemas")
}

fn main() {
  many_releases()
  long_document()
  long_text()
  deep_document()
  deep_schemas()
}
