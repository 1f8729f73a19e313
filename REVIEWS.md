# Reviews

## 2027-01-07, at c6dfca1
Two bugs, both of which take minutes where seconds would do. Their answers are right.

### Tried
All of it went through a built program that imports the package.
- About 51,000 random JSON Schemas of all five drafts, with gaps, references and long constants, each on 40 documents, against Python's `jsonschema`. No version was wrongly eliminated or said to fit, every observation was true, and so were the examples of 12,000 overlaps.
- The meta-schemas of drafts 4, 6 and 7 as releases and as each other's documents, and Swagger's schema.
- Keys that look like keywords, escaped pointers, one schema or draft inside another, odd numbers and surrogates, texts of 40 and 41 characters, documents of 10,000 and 10,001 levels, and no releases at all.
- For time: 200 releases, 1,500 levels, large enums, recursive unions, and the same input in another order.

### Bugs
**1. Detecting a 1.2 MB document takes one to two minutes if its keys are sorted.**

The format is rich text, with three releases, for n = 40, 41 and 42. Each is `{"oneOf": […]}`, with the first of these for each of `t0` to `t(n-1)`, and then the second:
```json
{"type":"object","properties":{"type":{"const":"t0"},"children":{"type":"array","items":{"$ref":"#"}}},"required":["type"]}
{"type":"object","properties":{"type":{"const":"text"},"value":{"type":"string"}},"required":["type","value"]}
```
The document is a `t39` with 3,000 children. Child i is a `t(i mod 40)` with 10 children, each `{"type":"text","value":"hello"}`.

The right answer is that all three fit, in about the same time whichever key comes first. The order of keys means nothing in JSON, and many writers sort them. README.md gives 0.3 s to detect a 42 MB document. `detect_json` took:

| | `type` first | `children` first, as when sorted |
|-|-|-|
| As above | 0.12 s | **77 s** |
| With `{"type":"t41"}` added to the last child's children, so that only the third fits | 0.21 s | **130 s** |
| With 20 in place of 40 throughout, and a `t19` at the top | 0.08 s | 11 s |

**2. Comparing takes minutes when alternatives are told apart by two tags.**

There are 20 entities, `e0` to `e19`, and 10 actions, `a0` to `a9`. Release 1 is the first of these. Release 2 is a `oneOf` that has the second for each of the 200 pairs, by entity and then by action. Neither has gaps.
```json
{"type":"object","properties":{"entity":{"enum":["e0",…]},"action":{"enum":["a0",…]}},"required":["entity","action"]}
{"type":"object","properties":{"entity":{"const":"e0"},"action":{"const":"a0"}},"required":["entity","action"]}
```
The right answer is one group of both, within seconds. README.md warns of exponential time "if one document can fit many of a schema's alternative records, as when no required key or constant tells them apart". Here required constants tell them all apart, and no document fits two.

`indistinguishable` took **233 s**, and I stopped `overlaps` after more than two minutes. With 8 actions each call took about 21 s, and with 6 it took 1.4 s. With one tag of 200 values, each took 0.01 s.

### For the owner to decide
Each of these is documented or could be meant, but could hurt a user.
1. **Should a small schema whose definitions all refer to each other be readable?** Take 7 node types like bug 1's, in `$defs`, where each one's `items` is an `anyOf` of references to all 7. That's 2 KB, and is refused as too large. With 10 types it's refused even with `recursive_refs: 0`, so no setting reads it.
2. **May a megabyte still be cited whole?** This is NOTES.md's first question, and it reaches the ticket's own case of embedded images. Every PNG's data URL starts with the same 46 characters, `data:image/png;base64,iVBORw0KGgoAAAANSUhEUgAA`. Against a release whose `image` is one constant PNG, a document with another of 1 MB printed all of it.
3. **Should a subschema's `$id` and `$schema` always count?** NOTES.md says that they do. In two places they're ignored, with no gap reported. The drafts allow that, so it may be NOTES.md that should change.
   - Under an unknown keyword. `{"$ref":"#/components/a","$defs":{"x":{"type":"string"}},"components":{"a":{"$id":"http://x/inner","properties":{"p":{"$ref":"#/$defs/x"}},"$defs":{"x":{"type":"integer"}}}}}` eliminates `{"p":1}`, and `{"p":"a"}` fits.
   - Beside a `$ref`, inside a draft 7 schema. There, `{"$schema":"https://json-schema.org/draft/2020-12/schema","$ref":"#/definitions/n","type":"integer"}` lets 1.5 fit if `n` is any number.
4. **Should a shallow document fit a `oneOf` that's above the recursion?** NOTES.md says that it does if the `oneOf` only overlaps where a recursion is cut off. Let A be a record whose required `next` is `"a"` or another A, and B the same with `"b"`. For a `oneOf` of A and B, `{"next":"a"}` only may fit. That does follow README.md's rule for `oneOf`.
5. **Should a large enum slow down detecting and comparing?** README.md only warns of building. Among three releases, detecting 200,000 records that each hold one of 8,000 codes took 10 s. With 40,000 codes, building and each comparing call took about 10 s.
6. **Should a gap matter to a value that it can't limit?** `null` only may fit `{"type":["string","null"],"maxLength":5}`, though it fits the same rule written with `anyOf`.

## 2027-01-07, at 8e7d8bc
Three more bugs, each of which takes minutes where seconds would do. I saw no wrong answer. The code is the same as above, so those two bugs are still open.

### Tried
All of it went through built programs that import the package.
- About 75,000 random sets of 2 to 8 related releases, each on 25 documents, with 0 to 1,000 probes per version. I walked `tree` myself, and its leaf always had every version that fits. `stage`, the sharing of eliminations and the order of the groups were right. In 213,000 tries on paths of keys, no observation could be left out.
- About 9,000 random JSON Schemas of draft 2020-12 with planted gaps, references and odd keys, but no `oneOf`. `gaps` had exactly the right pointers, in order, and 113,000 documents fit, may fit or were eliminated just as README.md's table says.
- 20,000 pairs of numbers in odd spellings, around 2^63 and with exponents of up to 30 digits. `from_json` on a parsed text and on a `json.Tree`. One detector shared by 400 tasks.
- For time and memory: releases that share no document, nested unions, a fault at the bottom of a deep document, a large `recursive_refs`, 3,000 levels, 20,000 fields, many large enums, a 10 MB text among 200 alternatives, and a 100 MB document.

### Bugs
**1. `overlaps` takes minutes on tagged records that share no document, unless the tag is listed first.**

There are 20 releases of an event log, of 32 KB each. Each is a `oneOf` that has this for each of `t0` to `t199`:
```json
{"type":"object","properties":{"actor":{"$ref":"#/$defs/a"},"type":{"const":"t0"},"when":{"type":"integer"}},"required":["actor","type","when"]}
```
`a` is an object with 100 required strings, `f0` to `f99`. In the last ten releases, `when` is a string.

The right answer is the pairs within each ten, in about the same time however the properties are listed. Their order means nothing, and here they're just sorted. A required constant tells all the records apart, so README.md's warning doesn't cover this.

It's worse where unions nest, and two releases are then enough. Each level is a `oneOf` of objects with a required `data`, which is a `$ref` to the next level, and a required constant `type`. Under the last level is an object whose required `id` is an integer in one release, and a string in the other. The right answer is no overlaps. `overlaps` took:

| | `type` listed first | Sorted |
|-|-|-|
| The event log | 3.4 s | **130 s** |
| 2 levels of 100 types, 23 KB | 0.5 s | **81 s** |
| 3 levels of 20 types, 7 KB | 0.1 s | **53 s** |

`indistinguishable` took under 0.1 s on each. Unlike the first bug above, this needs no document.

**2. One fault at the bottom of a deep document takes minutes, or gigabytes, to explain.**

Read this with `recursive_refs: 400`, so that deep documents can fit. Release 2 is the same with `"number"` for `"integer"`.
```json
{"oneOf":[
  {"type":"object","properties":{"type":{"const":"wrap"},"inner":{"$ref":"#"}},"required":["type","inner"]},
  {"type":"object","properties":{"type":{"const":"leaf"},"value":{"type":"integer"}},"required":["type","value"]}]}
```
The document is `{"type":"leaf","value":1.5}` inside 400 of `{"type":"wrap","inner":…}`, which is 10 KB. The right answer is that release 2 fits and release 1 is eliminated, within seconds. `detect_json` took **171 s**, and 11 s with 200 for 400. With 1 for 1.5, it took under 1 ms.

It needs no `oneOf`. Each of these has `1.5` at the bottom of a document of 11 KB or less, where an integer belongs:

| Schema | Levels | `detect_json` |
|-|-|-|
| Handwritten, with `nullable(record([required("a", …)]))` at each level | 800 | 12 s, **3.6 GB** |
| `{"type":["object","null"],"properties":{"code":{"type":"integer"},"cause":{"$ref":"#"}}}`, with `recursive_refs: 1000` | 1,000 | 20 s, **6.5 GB** |
| `{"additionalProperties":…}` at each level | 1,500 | 76 s, and the run reached **21 GB** |

The first row's elimination has just one observation. These depths are all inside the limit on size, and README.md only warns that building is slow for them.

**3. A schema with a very long unknown keyword takes minutes to refuse.**

Only someone who meant harm would write this, but NOTES.md's rule 7 rules it out. The schema is a `$ref` to `d0` in its `$defs`. Each of `d0` to `d29` has the properties `a` and `b`, and both are a `$ref` to the next. `d30` has the unknown keywords `x0` to `x19`, and one of 4,000,000 `x`s, each with the value 1.

The right answer is `:too_large` within seconds. README.md says that a long keyword counts once more for each 16 bytes, every time that it's reached, and that refusing took 4 s at worst. `read_release` refused it after **116 s**. With 1,000,000 `x`s it took 33 s, and with one it took 0.3 s.

### For the owner to decide
1. **Should README.md say how much memory a document takes?** A list of 50 million zeros is 100 MB, and detecting it took 4.5 GB. NOTES.md allows up to 1 GiB, which at that rate would need 48 GB.
2. **Should large enums multiply?** This adds to question 5 above. README.md gives 0.4 s to build with 8,000 constants at one place. With 20 releases that each had 10 such fields, and gained a few codes along the way, building took 31 s.
