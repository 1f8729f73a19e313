# vintage
Tells which of several schemas an unlabeled document follows, and names the versions that can't be told apart.

Give it the schema of each release of a format. It finds the evidence that separates them, such as a key's presence, a value's type or a constant, and arranges those probes into a short decision tree. A document is walked down the tree, and the candidates that remain are validated in full. You get every version that fits, and the observations that eliminated the others.

## Using it
Add this folder to your program with `stet add DIR formats/vintage`, and then:

```stet
import formats/vintage { Detector }
import formats/vintage/schema { list_of, optional, record, required }

fn main() {
  title = required("title", :text)
  tags = optional("tags", list_of(:text))
  detector = Detector([
    ("1.0", record([title, required("author", :text)])),
    ("1.1", record([title, required("author", :text), tags])),
    ("2.0", record([title, required("author", record([required("name", :text)])), tags])),
  ])

  detection = detector.detect_json(`{"title": "Seeds", "author": "Ada"}`)
  Console.print("{detection}")  // detection.fits is ["1.0", "1.1"].
  for overlap in detector.overlaps() { Console.print("{overlap}") }
}
```
```
fits 1.0, 1.1
  not 2.0: $.author is "Ada"
every document of 1.0 fits 1.1 too
```
demo/main.stet is a longer example, which also prints the tree.

| Call | What it gives |
|-|-|
| `Detector(releases)` | A detector, to build once and reuse. It fails if two releases share a name, or if no document can satisfy one. |
| `detect_json(source)` | The `fits`, which may be none or several, and the `eliminations`. Each of those has `versions`, the `observations` that rule them out, and the `stage` that made them. It fails only on JSON that it can't read. |
| `detect(value)` | The same for a `document.Value`. Make one from parsed JSON with `document.from_json`, or build it from another format. |
| `indistinguishable()` | The groups of versions that have exactly the same documents. |
| `overlaps()` | Each pair of versions that one document can fit, with an example of that, and of a document that fits only one of them where there is any. |
| `tree` | The decision tree, to print or inspect. It has at most 8 probes for each version, unless you pass `probes_per_version`. |

## Schemas
| Write | For |
|-|-|
| `:bool`, `:integer`, `:number`, `:text`, `null` | A value of that type. `:number` includes the integers. |
| `exact_text("a")`, `exact_int(3)`, `one_of_texts(["a", "b"])`, `:constant(scalar)` | Constants |
| `list_of(schema)` | A list whose items all satisfy the schema |
| `record([required("a", schema), optional("b", schema)])` | A record with no other keys |
| `record(fields, others: schema)` | One whose other keys hold that schema, which may be `:anything` |
| `:one_of([a, b])`, `nullable(schema)` | A value that satisfies at least one alternative |
| `:anything`, `nothing` | Every value, and none |

A schema has no ranges or patterns, and can't refer to itself. Use `:anything` below the depth that you care about.

## What's proved
These hold for every schema and every document, whenever the call returns.
- `fits` has exactly the versions that the document satisfies. None of those is ever eliminated, and every other version is.
- An elimination's observations are true of the document, and no document of which they're all true satisfies the versions that it names.
- A field is only cited as missing against a version that marks it required. Where the version has alternatives, at least one of them does.
- A document meets fewer probes than there are versions.

## What's checked or tested
- Each example in an overlap is checked against both schemas on every call.
- That the search never misses an example is only tested, against random documents and against every document of a small world. `indistinguishable`, and the lack of an overlap or an example, rest on that.
- With alternatives, it's only tested that a missing field isn't cited when the other observations are enough without it.
- Reading JSON, deciding which numbers are integers, the functions that build schemas, the order of `fits`, the choice of probes, the limit on their number and all printing are only tested.

## Speed
The tree is built greedily, so it's short but not always the shortest. For 50 releases of 100 to 250 fields, building a detector took 0.03 s, and `indistinguishable` and `overlaps` took under 0.2 s each. For 200 releases of up to 800 fields, building took 0.3 s, and those two took 2 to 7 s. A 42 MB document took 1 s to read, and 0.3 s to detect among three versions.

`indistinguishable` and `overlaps` compare every pair of versions, and can take exponential time if a schema has many alternative records with no constant to tell them apart. Detection never does that search.
