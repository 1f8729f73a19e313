# Reviews

## 2027-01-07, at c6dfca1
Two bugs, both of which take minutes where seconds would do. Their answers are right.

### Tried
All of it went through a built program that imports the package.
- About 51,000 random JSON Schemas of all five drafts, with gaps, references and long constants, each on 40 documents, against Python's `jsonschema`. No version was wrongly eliminated or said to fit, every observation was true, and so were the examples of 12,000 overlaps.
- The meta-schemas of drafts 4, 6 and 7 as releases and as each other's documents, and Swagger's schema.
- Keys that look like keywords, escaped pointers, one schema or draft inside another, odd numbers and surrogates, texts of 40 and 41 characters, documents of 10,000 and 10,001 levels, and no releases at all.
- For time: 200 releases, 1,500 levels, large enums, recursive unions, and the same input in another order.

### Bugs
**1. Detecting a 1.2 MB document takes one to two minutes if its keys are sorted.**

The format is rich text, with three releases, for n = 40, 41 and 42. Each is `{"oneOf": […]}`, with the first of these for each of `t0` to `t(n-1)`, and then the second:
```json
{"type":"object","properties":{"type":{"const":"t0"},"children":{"type":"array","items":{"$ref":"#"}}},"required":["type"]}
{"type":"object","properties":{"type":{"const":"text"},"value":{"type":"string"}},"required":["type","value"]}
```
The document is a `t39` with 3,000 children. Child i is a `t(i mod 40)` with 10 children, each `{"type":"text","value":"hello"}`.

The right answer is that all three fit, in about the same time whichever key comes first. The order of keys means nothing in JSON, and many writers sort them. README.md gives 0.3 s to detect a 42 MB document. `detect_json` took:

| | `type` first | `children` first, as when sorted |
|-|-|-|
| As above | 0.12 s | **77 s** |
| With `{"type":"t41"}` added to the last child's children, so that only the third fits | 0.21 s | **130 s** |
| With 20 in place of 40 throughout, and a `t19` at the top | 0.08 s | 11 s |

**2. Comparing takes minutes when alternatives are told apart by two tags.**

There are 20 entities, `e0` to `e19`, and 10 actions, `a0` to `a9`. Release 1 is the first of these. Release 2 is a `oneOf` that has the second for each of the 200 pairs, by entity and then by action. Neither has gaps.
```json
{"type":"object","properties":{"entity":{"enum":["e0",…]},"action":{"enum":["a0",…]}},"required":["entity","action"]}
{"type":"object","properties":{"entity":{"const":"e0"},"action":{"const":"a0"}},"required":["entity","action"]}
```
The right answer is one group of both, within seconds. README.md warns of exponential time "if one document can fit many of a schema's alternative records, as when no required key or constant tells them apart". Here required constants tell them all apart, and no document fits two.

`indistinguishable` took **233 s**, and I stopped `overlaps` after more than two minutes. With 8 actions each call took about 21 s, and with 6 it took 1.4 s. With one tag of 200 values, each took 0.01 s.

### For the owner to decide
Each of these is documented or could be meant, but could hurt a user.
1. **Should a small schema whose definitions all refer to each other be readable?** Take 7 node types like bug 1's, in `$defs`, where each one's `items` is an `anyOf` of references to all 7. That's 2 KB, and is refused as too large. With 10 types it's refused even with `recursive_refs: 0`, so no setting reads it.
2. **May a megabyte still be cited whole?** This is NOTES.md's first question, and it reaches the ticket's own case of embedded images. Every PNG's data URL starts with the same 46 characters, `data:image/png;base64,iVBORw0KGgoAAAANSUhEUgAA`. Against a release whose `image` is one constant PNG, a document with another of 1 MB printed all of it.
3. **Should a subschema's `$id` and `$schema` always count?** NOTES.md says that they do. In two places they're ignored, with no gap reported. The drafts allow that, so it may be NOTES.md that should change.
   - Under an unknown keyword. `{"$ref":"#/components/a","$defs":{"x":{"type":"string"}},"components":{"a":{"$id":"http://x/inner","properties":{"p":{"$ref":"#/$defs/x"}},"$defs":{"x":{"type":"integer"}}}}}` eliminates `{"p":1}`, and `{"p":"a"}` fits.
   - Beside a `$ref`, inside a draft 7 schema. There, `{"$schema":"https://json-schema.org/draft/2020-12/schema","$ref":"#/definitions/n","type":"integer"}` lets 1.5 fit if `n` is any number.
4. **Should a shallow document fit a `oneOf` that's above the recursion?** NOTES.md says that it does if the `oneOf` only overlaps where a recursion is cut off. Let A be a record whose required `next` is `"a"` or another A, and B the same with `"b"`. For a `oneOf` of A and B, `{"next":"a"}` only may fit. That does follow README.md's rule for `oneOf`.
5. **Should a large enum slow down detecting and comparing?** README.md only warns of building. Among three releases, detecting 200,000 records that each hold one of 8,000 codes took 10 s. With 40,000 codes, building and each comparing call took about 10 s.
6. **Should a gap matter to a value that it can't limit?** `null` only may fit `{"type":["string","null"],"maxLength":5}`, though it fits the same rule written with `anyOf`.
