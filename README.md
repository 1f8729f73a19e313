# vintage
Tells which of several schemas an unlabeled document follows, and names the versions that can't be told apart.

Give it the schema of each release of a format. It finds the evidence that separates them, such as a key's presence, a value's type or a constant, and arranges those probes into a short decision tree. A document is walked down the tree, and the candidates that remain are validated in full. You get every version that fits, and the observations that eliminated the others.

## Using it
Add this folder to your program with `stet add DIR formats/vintage`, and then:

```stet
import formats/vintage { Detector }
import formats/vintage/schema { list_of, optional, record, required }

fn main() {
  title = required("title", :text)
  tags = optional("tags", list_of(:text))
  detector = Detector([
    ("1.0", record([title, required("author", :text)])),
    ("1.1", record([title, required("author", :text), tags])),
    ("2.0", record([title, required("author", record([required("name", :text)])), tags])),
  ])

  detection = detector.detect_json(`{"title": "Seeds", "author": "Ada"}`)
  Console.print("{detection}")  // detection.fits is ["1.0", "1.1"].
  for overlap in detector.overlaps() { Console.print("{overlap}") }
}
```
```
fits 1.0, 1.1
  not 2.0: $.author is "Ada"
every document of 1.0 fits 1.1 too
```
demo/main.stet is a longer example, which also prints the tree.

| Call | What it gives |
|-|-|
| `Detector(releases)` | A detector, to build once and reuse. It fails if two releases share a name, or if no document can satisfy one. |
| `detect_json(source)` | The `fits`, which may be none or several, and the `eliminations`. Each of those has `versions`, the `observations` that rule them out, and the `stage` that made them. It fails only on JSON that it can't read, which includes a repeated key and half a surrogate pair such as `"\ud800"`. |
| `detect(value)` | The same for a `document.Value`. Make one from parsed JSON with `document.from_json`, or build it from another format. |
| `indistinguishable()` | The groups of versions that have exactly the same documents. |
| `overlaps()` | Each pair of versions that one document can fit, with an example of that, and of a document that fits only one of them where there is any. |
| `tree` | The decision tree, to print or inspect. It has at most 8 probes for each version, unless you pass `probes_per_version`. |

## Schemas
| Write | For |
|-|-|
| `:bool`, `:integer`, `:number`, `:text`, `null` | A value of that type. `:number` includes the integers. |
| `exact_text("a")`, `exact_int(3)`, `one_of_texts(["a", "b"])`, `:constant(scalar)` | Constants |
| `list_of(schema)` | A list whose items all satisfy the schema |
| `record([required("a", schema), optional("b", schema)])` | A record with no other keys |
| `record(fields, others: schema)` | One whose other keys hold that schema, which may be `:anything` |
| `:one_of([a, b])`, `nullable(schema)` | A value that satisfies at least one alternative |
| `:anything`, `nothing` | Every value, and none |

A schema has no ranges or patterns, and can't refer to itself. Use `:anything` below the depth that you care about.

## What's proved
These hold for every schema and every document, whenever the call returns.
- `fits` has exactly the versions that the document satisfies, in the order that you gave them. None of those is ever eliminated, and every other version is. Each version is named once, in `fits` or in one elimination.
- An elimination's observations are true of the document, and no document of which they're all true satisfies the versions that it names.
- A field is only cited as missing if its absence makes the difference. The version marks it required, in at least one alternative, and has a document that has the field and matches all of the other observations.
- `indistinguishable` puts two versions in one group exactly when no document tells them apart, and names no version twice.
- `overlaps` lists exactly the pairs that one document can fit, once each and in order. Its examples are right, and `only_first` or `only_second` is none only if there's no such document.
- `Detector` refuses releases exactly when two share a name or no document satisfies one, and names one that's at fault.
- `record` keeps the fields that it's given, and fails exactly when two share a name. `required` and `optional` mark a field as they say. `list_of`, `nullable`, `exact_text` and `one_of_texts` allow just the values that they say.
- `detect_json` gives the answer of `detect` for the document that was read, and fails exactly when reading does. It refuses any source in which the JSON library finds half a surrogate pair.
- No way down the tree has more probes than there are versions, less one. With no versions, it has none.

## Where the proofs stop
- They start from a `Value`. Reading JSON into one, and deciding which numbers are equal or are integers, are only tested, against the JSON library and against many spellings of each number.
- They don't show that a call returns. That, and how soon, are only tested: on random schemas, and by growth.tests and test/real_size.stet on large, deep and awkward inputs. A record of about four billion fields is refused by a panic, since the proofs need room to build a document for it.
- They don't say that the tree is any good. Its choice of probes, the limit on their number, and that each drops the versions it should are only tested. A bad tree can't change `fits`.
- It's only tested that an explanation needs each thing that it cites as present, and that it blames what's present before what's missing.
- The order of the groups and of their versions, `exact_int`, and all printing are only tested.

A program that imports the package proves some of these claims again, which takes about a minute the first time. After changing a proof, run slow/imported.sh to see that this still passes.

## Speed
A detector holds each schema twice, as given and without the records that no document can satisfy. The tree is built greedily, so it's short but not always the shortest. For 50 releases of 100 to 250 fields, building a detector took 0.03 s, and `indistinguishable` and `overlaps` took under 0.2 s each. For 200 releases of up to 800 fields, building took 0.3 s, and those two took 2 to 7 s. A 42 MB document took 1 s to read, and 0.3 s to detect among three versions.

`indistinguishable` and `overlaps` compare every pair of versions. They can take exponential time if one document can fit many of a schema's alternative records, as when no required key or constant tells them apart. They stay quick where a release keeps such records, reorders them, or adds or relaxes their fields. But where one was split in two, beside 18 such records, each call took 12 s, and every further record doubled that. Building a detector and detecting never do that search.

Building takes time that's quadratic in a schema's depth, and in the number of constants at one place: 1 s for 1,000 levels, and 0.4 s for 8,000 constants. Explaining a record that lacks a different field for each of many alternatives is cubic in their number: 0.3 s a version for 400 of them, and 4 s for 1,000.
