# vintage
This package tells which release of a file format wrote a document that has no version number.

You give it each release's schema, written by hand or as JSON Schema. It finds the evidence that separates the releases, such as a key's presence or a value's type, and arranges those probes into a short decision tree. A document is walked down the tree, and the versions that remain are validated in full. You get every version that fits, and the observations that eliminated the others. The package also names the versions that can't be told apart.

## Detecting a version
In your own project, run `stet add DIR formats/vintage`, where DIR is this folder. Save this as src/main.stet, and run it with `stet run src/main.stet`.

```stet
import formats/vintage { Detector }
import formats/vintage/schema { list_of, optional, record, required }

fn main() {
  title = required("title", :text)
  tags = optional("tags", list_of(:text))
  detector = Detector([
    ("1.0", record([title, required("author", :text)])),
    ("1.1", record([title, required("author", :text), tags])),
    ("2.0", record([title, required("author", record([required("name", :text)])), tags])),
  ])

  detection = detector.detect_json(`{"title": "Seeds", "author": "Ada"}`)
  Console.print("{detection}")  // detection.fits is ["1.0", "1.1"].
  for overlap in detector.overlaps() { Console.print("{overlap}") }
}
```
```
fits 1.0, 1.1
  not 2.0: $.author is "Ada"
every document of 1.0 fits 1.1 too
```
For a longer example that also prints the tree, run `stet run demo/main.stet` in this folder.

| Call | What it does |
|-|-|
| `Detector(releases)` | Builds a detector, which you can reuse. It fails if two releases share a name, or if no document can satisfy one. |
| `Detector.of_releases(releases)` | Does the same for releases that were read from JSON Schema. |
| `detect_json(source)` | Returns the versions that fit (`fits`), those that may fit (`may_fit`) and the `eliminations`. Each of those has its `versions`, the `observations` that rule them out, and the `stage` that made them. It fails only on JSON that it can't read. |
| `detect(value)` | Does the same for a `document.Value`, which you can make with `document.from_json` or build from another format. |
| `indistinguishable()` | Returns the groups of versions that have exactly the same documents. |
| `overlaps()` | Returns each pair of versions that one document can fit, with an example of that (`fits_both`), and of a document that fits just one where there is any (`only_first`, `only_second`). |
| `tree` | Holds the decision tree. It has at most 8 probes for each version, unless you build the detector with another `probes_per_version`. |

The fits, the groups and the overlaps keep the order in which you gave the releases.

An observation cites a text of more than 40 characters by its first 40, as in `$.image starts with "…"`, and its `found` is then `:text_start(start)`. It only cites such a text whole when the start wouldn't rule the version out, because the version has a long constant that starts the same way.

## Writing a schema
| Write | For |
|-|-|
| `:bool`, `:integer`, `:number`, `:text`, `null` | A value of that type. `:number` includes the integers. |
| `exact_text("a")`, `exact_int(3)`, `one_of_texts(["a", "b"])`, `:constant(scalar)` | Constants |
| `list_of(schema)` | A list whose items all satisfy the schema |
| `record([required("a", schema), optional("b", schema)])` | A record with no other keys |
| `record(fields, others: schema)` | One whose other keys hold that schema, which may be `:anything` |
| `:one_of([a, b])`, `nullable(schema)` | A value that satisfies at least one alternative |
| `:anything`, `nothing` | Every value, and none |

A handwritten schema has no ranges or patterns, and can't refer to itself. Use `:anything` below the depth that you care about.

## Reading JSON Schema
```stet
import formats/vintage { Detector }
import formats/vintage/json_schema { read_release }
import formats/vintage/release { Release }
import formats/vintage/schema { optional, record }

fn main() {
  first = Release.handwritten(record([optional("id", :text)]))
  second = read_release(`{"properties": {"id": {"type": "string", "pattern": "^a"}}}`)
  for gap in second.gaps { Console.print("gap at {gap}") }

  detector = Detector.of_releases([("1", first), ("2", second)])
  for document in [`{"id": "b"}`, `{"x": 1}`] { Console.print("{detector.detect_json(document)}") }
  for overlap in detector.overlaps(waive_gaps: true) { Console.print("{overlap}") }
}
```
```
gap at /properties/id/pattern
fits 1; may fit 2
fits 2
  not 1: $.x is 1
every document of 1 fits 2 too
```
`$schema` chooses draft 4, 6, 7, 2019-09 or 2020-12, which is the default. Each keyword means what that draft says, except that 1.0 is always an integer. Annotations, `format` and unknown keywords are ignored. These are understood exactly:
- `true`, `false`, `type`, and `enum` and `const` of scalars
- `properties`, `required`, `additionalProperties`, and `items` with one schema
- `allOf`, `anyOf`, and a `oneOf` whose alternatives can't overlap
- `$ref` to a JSON Pointer in the same text

Anything else that limits documents is a *gap*, and a release's `gaps` lists their pointers. To *waive* a gap is to ignore it, with whatever depends on it.
- A version is **eliminated** if the document fails it with its gaps waived.
- It **fits** if the document satisfies it without relying on any subschema that has a gap among its own keywords.
- Otherwise it **may fit**. That's so even if the gap can't limit the value, so `null` only may fit `{"type": ["string", "null"], "maxLength": 5}`.

`indistinguishable` and `overlaps` leave out the versions with gaps, unless you pass `waive_gaps: true`.

On any one way down a schema, two recursive references are followed in all, unless you pass another `recursive_refs`. The next is a gap. It can make a `oneOf` above it a gap too, so that even a shallow document only may fit.

`read_release` fails with an `InvalidSchema`, which says where and why, if the JSON is unreadable, the draft is unknown, a keyword is malformed, a reference leads nowhere or the schema is too large.

## What's proved
These hold for every schema and every document, whenever the call returns. A document *satisfies* a version here if it does so with any gaps waived.
- A version is eliminated exactly when the document doesn't satisfy it. Each version is named once, and `fits` and `may_fit` keep your order.
- An elimination's observations are true of the document, and together rule the version out, whatever else the document holds.
- A field is only cited as missing if the version requires it, in at least one alternative, and its absence makes the difference.
- A text's cited start really is its first 40 characters, and a longer text is only cited whole where its start wouldn't do.
- `indistinguishable` groups two versions exactly when the same documents satisfy them. `overlaps` lists exactly the pairs that share a document, once each and in order, with true examples. Both leave a version out exactly when it has gaps that you didn't waive.
- `Detector` refuses releases exactly when two share a name or no document satisfies one.
- No document meets more probes than there are versions, less one.
- `record` keeps its fields, and fails exactly when two share a name. The other helpers for writing a schema allow just what they say, apart from `exact_int`, which is only tested.
- `detect_json` gives the answer of `detect` for the document that it read.

For a JSON Schema, the proofs start once it's *unfolded*, which means that its keywords have been picked out and its references followed. Whatever its gaps allow, a document that satisfies the whole unfolded schema is never eliminated, and one that doesn't never fits. A version without gaps never merely may fit.

## What's only tested
- Unfolding is tested against a plain validator, on random schemas. A slip there could eliminate a version wrongly, or say that it fits.
- Only tests show that a good schema isn't refused, that `gaps` is right, and that a version with gaps is said to fit whenever it should be.
- Reading a document's JSON, and deciding which numbers are equal or are integers, are only tested.
- The proofs don't show that a call returns, or how soon. Tests do that for large, deep and awkward inputs.
- The tree's choice of probes, and the limit on their total number, are only tested. A bad tree can't change which versions fit.
- Which fault an elimination cites, and that it cites nothing needless, are only tested. So are its `stage`, which versions share it, the order of the groups and all printing.

## Limits
A document is refused if it isn't UTF-8, repeats a key, has half a surrogate pair such as `"\ud800"`, is more than 10,000 levels deep, or is 1 GiB or more. A record of about four billion fields causes a panic.

A JSON Schema is refused, within seconds and about 0.7 GB, if it unfolds to more than 10,000,000 parts. An ordinary field takes 10 to 50, so a schema of 100,000 such fields is read. No schema can be much over 3,000 levels deep. Seven definitions that all refer to each other can be too large. A smaller `recursive_refs` may help, but with ten definitions even 0 may not.

Most work is quick. For 50 releases of up to 250 fields, building and comparing each take well under a second, and for 200 releases of up to 800 fields, comparing takes up to 7 s. A 42 MB document takes about a second. A document can need 45 times its size in memory, and a detector holds two or three copies of each schema.

These cases are slower:
- **A deeply hidden tag.** A *tag* is a field that tells a union's records apart at a glance: a constant, a required enum, or a required record or union with tags inside it. Tags are looked at first, so the order of keys seldom matters. But one is only looked for inside two further unions, and a nullable record or a JSON Schema without a `type` counts as a union. With a tag inside three, a 1.3 MB document among 20 recursive alternatives took 60 s with its keys sorted, and 0.5 s with the tag first.
- **Comparing records without tags.** Unless required tags under the same few keys tell a union's records apart, `indistinguishable` and `overlaps` can take exponential time, and they never give up. That happens when a record is only covered by several of another release's together. Beside 18 records whose fields were all optional it took 10 s, and each further record doubled that. Building and detecting aren't affected.
- **Large enums.** Building is quadratic in an enum's size, and takes 0.5 s for 8,000 constants and 12 s for 40,000. Each such field in each release adds to that, and slows comparing too. Detecting 200,000 values from an enum of 8,000 took 5 s among three versions.
- **Depth.** Building is quadratic in a schema's depth, and takes 1 s for 1,000 levels. Explaining a fault takes time by its depth times the document's size, which is 3 s for 1 MB at 1,000 levels. The observations can take memory by the square of the depth.
- **Many alternatives with keys of their own.** Building took 21 s for 1,000 records that each had 100. Explaining a record that lacks a different field for each alternative is cubic in their number, and takes up to a second a version for 1,000.

## Changing the package
Start at vintage.stet, whose calls are in detector/. explaining/ says why a version is eliminated, searching/ finds the documents that compare versions, and reading/ reads JSON Schema. NOTES.md has the finer rules.

Tests of time and size are filed by the job that they time, such as detecting or comparing. One goes in speed/ if the test runner's time limit is check enough, and in a script in test/ if it's timed by the clock at full size.

Run `stet prove --thorough` and `stet test --thorough --scripts`, which also runs the two examples above. A program that imports the package proves some of its claims again, which takes about a minute the first time. So after changing a proof, run slow/imported.sh too.
