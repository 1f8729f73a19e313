# Notes

## Rules that must always hold
1. A version that my document satisfies is never eliminated, whatever its gaps, and when several fit, I get them all.
2. Every version that I'm told fits really does, down to the last field of its whole JSON Schema. A version without gaps never merely may fit.
3. Every version is named exactly once: it fits, may fit or is eliminated. An elimination has observations that are true of my document, and that are enough to rule the version out.
4. Leaving out an optional field is never held against a version that allows it. A field is only called missing if the version has a document with that field which matches all the other observations.
5. Versions are called indistinguishable exactly when no document tells them apart. So versions with gaps aren't compared, unless I ask for their gaps to be waived. A version without gaps is never left out of the groups or the overlaps, and none is when I waive gaps.
6. The tree stays short: a document never meets more probes than there are versions, less one.
7. A JSON Schema that's beyond the one limit on size is refused within seconds, without a crash, whatever in it is long. An ordinary one that expands to 100,000 fields is inside it.
8. What's cited as a text's start really is its start, and never ends inside a character. Citing a start never changes which versions fit, may fit or are eliminated.
9. Where required constants tell a schema's records apart, the order of a document's keys or a schema's properties never turns seconds into minutes. A tag is looked for inside at most two further unions, so this doesn't cover one that's hidden deeper.

## Other rules
### Documents
- Numbers are compared by their exact values, so 1e2 is an integer, and 3.0 matches the constant 3.
- An optional field may be null only if its schema says so.
- Half a surrogate pair counts even in a string that no schema looks at. A caller who prefers U+FFFD can pass the source through `json.make_strict` first.
- `from_json` refuses a repeated key, half a surrogate pair and too much depth even if my parser allowed them. A `json.Tree` has already lost the first two, so it can't see them there.

### Eliminations
- A version is eliminated for one reason, and not for all that's wrong with the document. Validation blames a wrong tag first, wherever it comes among the keys. It only cites a missing field if the version would take everything that's present, in at least one of its alternatives. That field may be one that another alternative makes optional.
- A record that no document can satisfy is faulted for being there, and not for what it lacks.
- Versions with the same observations, in the same order and at the same stage, share an entry.
- A probe looks at the first item of a list. It looks for the fields of a record's `others` under one key, the first that's named elsewhere. Validation looks at them all.
- A text's characters are Unicode code points, however the document escaped them. A start says that the text goes on, so it rules out a constant of just those 40. Keys, numbers, the printed tree and the overlaps' examples are never shortened.
- The reason is chosen first, and its texts are then shortened in order. So a text may stay whole, however long it is, although a longer start would do or another fault is shorter to cite.

### JSON Schema
- A keyword that the chosen draft doesn't have is unknown, such as `const` in draft 4 or `dependencies` in 2020-12.
- A keyword that its draft says has no effect isn't a gap, such as `"minItems": 0`, `"uniqueItems": false` or an `if` by itself.
- `gaps` is in the order of the text. What's inside a gap, or depends on one, isn't a gap of its own. So `if` is reported, and `then` and `else` aren't.
- A `oneOf` is a gap wherever, with gaps waived, a document that its neighbouring keywords allow fits two alternatives. Once waived, it acts as `anyOf`. So if its alternatives only overlap where a recursion is cut off, a shallow document still fits.
- What a draft forbids is malformed, even if its meaning is plain. That covers a name that's repeated in `type` or `required`, and in draft 4 an empty `required` or `enum`, a repeated scalar in `enum`, and `true` or `false` as any schema but `additionalProperties`. An unused definition isn't checked, and nor is a gap's value or what depends on it.
- `$schema` may start with http or https, and may end with `#`. In a subschema it chooses the draft for that part, and an `$id` there makes pointers start from that subschema. Both are ignored, with no gap, under an unknown keyword, even if a `$ref` leads there, and beside a `$ref` in draft 4, 6 or 7.
- A `$ref` whose address is an `$id` in the same text is followed. One to an anchor, such as `#name`, is a gap. One to something that isn't a schema is refused like one that leads nowhere.
- These are the parts that the limit on size counts:
  - each comma and opening bracket in the text, and each 16 bytes of it
  - each subschema, keyword, type, key and constant, every time that it's reached, copied or compared, and each gap's pointer. A long key, constant, reference or pointer counts once more for each 16 bytes. An unknown keyword's length only counts as part of the text. The keywords beside an `anyOf` or a `oneOf` are copied for each alternative. A `oneOf`'s alternatives are compared in pairs, unless they're constants or a constant under one required key tells them apart.
  - the square of the depth, in subschemas and through references
