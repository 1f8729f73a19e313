# Notes

## Rules that must always hold
1. A version that my document satisfies is never eliminated, whatever its gaps, and when several fit, I get them all.
2. Every version that I'm told fits really does, down to the last field of its whole JSON Schema. A version without gaps never merely may fit.
3. Every version is named exactly once: it fits, may fit or is eliminated. An elimination has observations that are true of my document, and that are enough to rule the version out.
4. Leaving out an optional field is never held against a version that allows it. A field is only called missing if the version has a document with that field which matches all the other observations.
5. Versions are called indistinguishable exactly when no document tells them apart. So versions with gaps aren't compared, unless I ask for their gaps to be waived. A version without gaps is never left out of the groups or the overlaps, and none is when I waive gaps.
6. The tree stays short: a document never meets more probes than there are versions, less one.
7. A JSON Schema that's beyond the one limit on size is refused within seconds, without a crash, whatever in it is long. An ordinary one that expands to 100,000 fields is inside it.
8. What's cited as a text's start really is its start, and never ends inside a character. Citing a start never changes which versions fit, may fit or are eliminated.
9. Where required constants tell a schema's records apart, the order of a document's keys or a schema's properties never turns seconds into minutes. A tag is looked for inside at most two further unions, so this doesn't cover one that's hidden deeper.

## Other rules
- A document is JSON, or anything that the caller turns into the same kinds of value.
- Numbers are compared by their exact values. So 1.0 and 1e2 are integers, and 3.0 matches the constant 3.
- An optional field may be left out, but may be null only if its schema says so.
- A JSON object that repeats a key is refused, and so is JSON that's nested more than 10,000 levels deep, is 1 GiB or more, or isn't UTF-8.
- Half a surrogate pair, such as `"\ud800"`, refuses the whole document, even if no schema looks at that string. A caller who prefers U+FFFD can pass the source through `json.make_strict` first.
- `from_json` refuses a repeated key, half a surrogate pair and that depth too, even if my parser allowed them. A `json.Tree` has already lost the first two, so it can't see them there.
- A record that no document can satisfy is faulted for being there, and not for what it lacks.
- A record can't list a field twice.
- `fits`, the groups and the overlaps keep the order in which the releases were given.
- A version is eliminated for one reason, and not for all that's wrong with the document. Versions with the same observations, in the same order and at the same stage, share an entry.
- A record with a wrong tag is faulted for that, wherever it comes among the record's keys.
- A text of more than 40 code points is cited by its first 40, unless rule 3 needs it whole. Then it's cited whole however long it is, even if a longer start would do. A start says that the text goes on, so it rules out a constant of just those 40.
- A version's reason is chosen first, and its texts are then shortened in order. So a text may stay whole although the document has another fault that's shorter to cite.
- A probe looks at the first item of a list. It looks for the fields of a record's `others` under one key, the first that's named elsewhere. Validation looks at them all.
- Validation cites a missing field only if the version would take everything that's present, in at least one of its alternatives.
- A field that one alternative requires may be cited as missing, even if another makes it optional.
- Comparing versions never gives up, however long it takes.
- A keyword that the chosen draft doesn't have is unknown, and so is ignored, such as `const` in draft 4 or `dependencies` in 2020-12.
- What's inside a gap, or depends on one, isn't read, and isn't a gap of its own. So `if` is reported, and `then` and `else` aren't.
- A keyword that its draft says has no effect isn't a gap, such as `"minItems": 0`, `"uniqueItems": false` or an `if` by itself.
- What a draft forbids is malformed, even if its meaning is plain. That covers a name that's repeated in `type` or `required`, and in draft 4 an empty `required` or `enum`, a repeated scalar in `enum`, and `true` or `false` as any schema but `additionalProperties`.
- Only what's read can be refused as malformed. An unused definition isn't checked, and nor is a gap's value.
- `$schema` may start with http or https, and may end with `#`. In a subschema, it chooses the draft for that part.
- Inside a subschema that has its own `$id`, a pointer starts from that subschema. A `$ref` whose address is an `$id` in the same text is followed. One to an anchor, such as `#name`, is a gap.
- Under an unknown keyword, a subschema's `$id` and `$schema` are ignored, even if a `$ref` leads there. So are those beside a `$ref`, inside a schema of draft 4, 6 or 7. Neither is reported as a gap.
- A `$ref` to something that isn't a schema is refused like one that leads nowhere.
- Recursive references are counted in all on one way down. So if A and B refer to each other, reading goes A, B, A, B, and the next reference is a gap.
- A cut-off recursion allows anything once it's waived, so it can make a `oneOf`'s alternatives overlap. That `oneOf` is reported, and is a gap at each depth where they do. If that's only at the cut, a shallow document still fits. If it's at the top too, as when only the recursion's end tells the alternatives apart, even a shallow document only may fit.
