# vintage
Tells which of several schemas an unlabeled document follows, and names the versions that can't be told apart.

Give it the schema of each release of a format, handwritten or as JSON Schema. It finds the evidence that separates them, such as a key's presence, a value's type or a constant, and arranges those probes into a short decision tree. A document is walked down the tree, and the candidates that remain are validated in full. You get every version that fits, and the observations that eliminated the others.

## Using it
Add this folder to your program with `stet add DIR formats/vintage`, and then:

```stet
import formats/vintage { Detector }
import formats/vintage/schema { list_of, optional, record, required }

fn main() {
  title = required("title", :text)
  tags = optional("tags", list_of(:text))
  detector = Detector([
    ("1.0", record([title, required("author", :text)])),
    ("1.1", record([title, required("author", :text), tags])),
    ("2.0", record([title, required("author", record([required("name", :text)])), tags])),
  ])

  detection = detector.detect_json(`{"title": "Seeds", "author": "Ada"}`)
  Console.print("{detection}")  // detection.fits is ["1.0", "1.1"].
  for overlap in detector.overlaps() { Console.print("{overlap}") }
}
```
```
fits 1.0, 1.1
  not 2.0: $.author is "Ada"
every document of 1.0 fits 1.1 too
```
demo/main.stet is a longer example, which also prints the tree.

| Call | What it gives |
|-|-|
| `Detector(releases)` | A detector, to build once and reuse. It fails if two releases share a name, or if no document can satisfy one. |
| `Detector.of_releases(releases)` | The same for releases that were read from JSON Schema, along with any `Release.handwritten(schema)`. |
| `detect_json(source)` | The `fits`, which may be none or several, the versions that `may_fit`, and the `eliminations`. Each of those has `versions`, the `observations` that rule them out, and the `stage` that made them. It fails only on JSON that it can't read, which includes a repeated key and half a surrogate pair such as `"\ud800"`. |
| `detect(value)` | The same for a `document.Value`. Make one from parsed JSON with `document.from_json`, or build it from another format. |
| `indistinguishable()` | The groups of versions that have exactly the same documents. |
| `overlaps()` | Each pair of versions that one document can fit, with an example of that, and of a document that fits only one of them where there is any. |
| `tree` | The decision tree, to print or inspect. It has at most 8 probes for each version, unless you pass `probes_per_version`. |

## Long texts
An observation cites a text of more than 40 characters by its first 40, as in `$.image starts with "0123456789012345678901234567890123456789"`. A character is a Unicode code point, however the document escaped it. The observation's `found` is then `:text_start(start)`, which holds just those characters, and means that the text has more. A whole text is `:scalar(:text(text))`, and prints with `is`.

A text is still cited whole, however long it is, where its first 40 characters wouldn't rule the version out. That only happens if the version has a constant of more than 40 characters with the same start, such as a long URL that only differs at its end. Keys, numbers, the printed tree and the overlaps' examples are always whole.

## Schemas
| Write | For |
|-|-|
| `:bool`, `:integer`, `:number`, `:text`, `null` | A value of that type. `:number` includes the integers. |
| `exact_text("a")`, `exact_int(3)`, `one_of_texts(["a", "b"])`, `:constant(scalar)` | Constants |
| `list_of(schema)` | A list whose items all satisfy the schema |
| `record([required("a", schema), optional("b", schema)])` | A record with no other keys |
| `record(fields, others: schema)` | One whose other keys hold that schema, which may be `:anything` |
| `:one_of([a, b])`, `nullable(schema)` | A value that satisfies at least one alternative |
| `:anything`, `nothing` | Every value, and none |

A handwritten schema has no ranges or patterns, and can't refer to itself. Use `:anything` below the depth that you care about.

## Reading JSON Schema
```stet
import formats/vintage { Detector }
import formats/vintage/json_schema { read_release }
import formats/vintage/release { Release }
import formats/vintage/schema { optional, record }

fn main() {
  first = Release.handwritten(record([optional("id", :text)]))
  second = read_release(`{"properties": {"id": {"type": "string", "pattern": "^a"}}}`)
  for gap in second.gaps { Console.print("gap at {gap}") }

  detector = Detector.of_releases([("1", first), ("2", second)])
  for document in [`{"id": "b"}`, `{"x": 1}`] { Console.print("{detector.detect_json(document)}") }
  for overlap in detector.overlaps(waive_gaps: true) { Console.print("{overlap}") }
}
```
```
gap at /properties/id/pattern
fits 1; may fit 2
fits 2
  not 1: $.x is 1
every document of 1 fits 2 too
```
`$schema` chooses draft 4, 6, 7, 2019-09 or 2020-12, which is the default. Each keyword means what that draft says, except that 1.0 is always an integer. Annotations, `format` and unknown keywords are ignored. These are understood exactly:
- `true`, `false`, `type`, and `enum` and `const` of scalars
- `properties`, `required`, `additionalProperties`, and `items` with one schema
- `allOf` and `anyOf`
- `oneOf`, if with gaps waived no document that its neighbouring keywords allow fits two alternatives
- `$ref` to a JSON Pointer in the same text. On any one way down, two references to a schema that's already being read are followed, unless you pass `recursive_refs`. The next is a gap there.

Anything else that limits documents is a *gap*. A release's `gaps` has each one's JSON Pointer, in the order of the text. To *waive* a gap is to drop it, with whatever depends on it, and a waived `oneOf` acts as `anyOf`.

| A version | When the document |
|-|-|
| is eliminated | fails it with its gaps waived |
| fits | satisfies it even if every subschema with a gap among its own keywords allows nothing |
| may fit | does neither |

A gap counts for every value at its place, even one that it can't limit. So `null` only may fit `{"type": ["string", "null"], "maxLength": 5}`. A `oneOf` above a cut-off recursion can be a gap too, and leave even a shallow document at "may fit".

`indistinguishable` and `overlaps` leave out the versions with gaps, unless you pass `waive_gaps: true`.

`read_release` fails with an `InvalidSchema`, which says where and why: `:unreadable` JSON, an `:unknown_draft`, a `:malformed` keyword, a pointer that `:leads_nowhere`, or a schema that's `:too_large`.

**The limit on size is 10,000,000 parts.** An ordinary field takes about 10 to 50 of them. The parts are:
- each comma and opening bracket in the text, and each 16 bytes of it
- each subschema, keyword, type, key and constant, every time that it's reached, copied or compared, and each gap's pointer. A long key, constant, reference or pointer counts once more for each 16 bytes. An unknown keyword's length only counts as part of the text. The keywords beside an `anyOf` or a `oneOf` are copied for each alternative. A `oneOf`'s alternatives are compared in pairs, unless they're constants or a constant under one required key tells them apart.
- the square of the depth, in subschemas and through references. So no schema is much over 3,000 levels deep.

A small schema whose definitions all refer to each other can be too large, since every way through them is unfolded. Seven such definitions, in 2 KB, can be enough. A smaller `recursive_refs` may help, but with ten, even 0 may not.

## What's proved
These hold for every schema and every document, whenever the call returns.

Reading a JSON Schema first *unfolds* it: it picks out the keywords of its draft, and follows its references. That step is only tested. From there on, these are proved, whatever the gaps allow:
- A version is eliminated exactly when the document fails its unfolded schema with gaps waived. So it's never eliminated if the document satisfies the whole of that schema.
- When a version fits, the document satisfies its whole unfolded schema, with exactly one alternative of each `oneOf`.
- A version with no `gaps` either fits or is eliminated. It's never in `may_fit`.

The rest hold for handwritten versions too. Here, a document *satisfies* a version if it does so with any gaps waived.
- `fits` and `may_fit` together have exactly the versions that the document satisfies, each in the order that you gave them. None of those is ever eliminated, and every other version is. Each version is named once: in `fits`, in `may_fit` or in one elimination.
- An elimination's observations are true of the document. Together they rule out each version that it names, whatever else the document holds.
- A field is only cited as missing if its absence makes the difference. The version marks it required, in at least one alternative, and has a document that has the field and matches all of the other observations.
- What's cited as a text's start is its first 40 characters, and never ends inside one. The text has more.
- A text of more than 40 characters is only cited whole if its start wouldn't do. The version has a document that matches that start and all of the other observations.
- `indistinguishable` and `overlaps` leave a version out exactly when it has gaps and you don't waive them. So a version without gaps is never left out, and none is with `waive_gaps: true`.
- Of the versions that aren't left out, `indistinguishable` puts two in one group exactly when the same documents satisfy them. It names no version twice.
- Of those versions, `overlaps` lists exactly the pairs that one document can satisfy, once each and in order. `fits_both` satisfies both. `only_first` and `only_second` each satisfy just that version, and are none only if there's no such document. An example may break a rule that you waived.
- `Detector` refuses releases exactly when two share a name or no document satisfies one, and names one that's at fault.
- `record` keeps the fields that it's given, and fails exactly when two share a name. `required` and `optional` mark a field as they say. `list_of`, `nullable`, `exact_text` and `one_of_texts` allow just the values that they say.
- `detect_json` gives the answer of `detect` for the document that was read, and fails exactly when reading does. It refuses any source in which the JSON library finds half a surrogate pair.
- No way down the tree has more probes than there are versions, less one. With no versions, it has none.

## Where the proofs stop
- The proofs start from a `Value`. Reading JSON into one, and deciding which numbers are equal or are integers, are only tested, against the JSON library and against many spellings of each number.
- Unfolding a JSON Schema is only tested, and a slip there could eliminate a version wrongly, or say that it fits. It covers the drafts, which keywords are gaps and what depends on them, references, and the refusals. reading/model.tests compares detection with a plain validator on random schemas.
- It's only tested that `gaps` lists every gap, with the right pointer and in order.
- The proofs would allow a reader that refused every text, called a `oneOf` a gap needlessly, or said "may fit" of a version with gaps where it should say "fits". Only tests rule those out. test/reading.stet tries the limit on size from both sides.
- The proofs don't show that a call returns. That, and how soon, are only tested: on random schemas, and by the tests in speed/ and the scripts in test/ on large, deep and awkward inputs. A record of about four billion fields is refused by a panic, since the proofs need room to build a document for it.
- They don't say that the tree is any good. Its choice of probes, the limit on their number, and that each drops the versions it should are only tested. A bad tree can't change `fits`.
- It's only tested that an elimination cites no value that it could do without, and that it blames a wrong tag first, and what's present before what's missing.
- These are only tested too: that versions with the same observations share an elimination, its `stage`, the order of the groups and of their versions, `exact_int`, and all printing.

A program that imports the package proves some of these claims again, which takes about a minute the first time. After changing a proof, run slow/imported.sh to see that this still passes. test/imported.sh runs both examples above, and checks what they print.

## Speed
A detector holds each schema twice, as given and without the records that no document can satisfy, and a third time if it has gaps. The tree is built greedily, so it's short but not always the shortest. For 50 releases of 100 to 250 fields, building a detector took 0.03 s, and `indistinguishable` and `overlaps` took under 0.2 s each. For 200 releases of up to 800 fields, building took 0.3 s, and those two took 2 to 7 s. A 42 MB document took 1 s to read, and 0.3 s to detect among three versions. A document can take about 45 times its size in memory, as a long list of zeros does.

A *tag* is a constant or an enum under a required key, which may be inside other required records. A union's records are told apart by their tags before the rest is looked at, so the order of a document's keys, or of a schema's properties, makes little difference. The exception is a tag that's inside more than two further unions. A nullable record counts as one, and so does a JSON Schema without a `type`.

`indistinguishable` and `overlaps` compare every pair of versions. They're quick where tags under the same few keys tell all of a union's records apart. Comparing two enums with their 200 pairs took under 0.01 s, and with their 10,000 pairs, 2.5 s.

They can take exponential time where no such tags tell the records apart, as when one document can fit many of them, or each is told by different keys. Even then they stay quick where a release keeps such records, reorders them, or adds or relaxes their fields. It's slow when one release's record is only covered by several of the other's together. Where one was split in four by two of its keys, beside 18 records whose fields were all optional, each call took 10 s, and every further record about doubled that. Building a detector and detecting never do that search.

Large enums slow down building, detecting and comparing, for each field that has one. Building takes time that's quadratic in the number of constants at one place: 0.5 s for 8,000 of them, and 12 s for 40,000. For 20 releases that each had 10 enums of 8,000, building took about 40 s, and `overlaps` 7 s. Detecting 200,000 such values among three versions took 5 s.

Building is quadratic in a schema's depth too, and took 1 s for 1,000 levels. Explaining a fault takes time by its depth times the document's size. At 1,000 levels, that was under 1 s and 60 MB for a document of 25 KB, and 3 s for one of 1 MB. Each observation holds its whole path, so citing a tag at every level takes memory by the square of the depth. Explaining a record that lacks a different field for each of many alternatives is cubic in their number: 0.1 s a version for 400 of them, and 1 s for 1,000.

Reading a JSON Schema that expands to 100,000 fields took 0.1 to 0.6 s, and building a detector from two of them mostly took 0.1 to 4 s. But building goes by the number of alternatives times the number of different keys in them, and took 21 s for a `oneOf` of 1,000 records that each had 100 keys of their own. Refusing a schema as too large mostly took under 1 s, and at worst 4 s or 0.7 GB.
