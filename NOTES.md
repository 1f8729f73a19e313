# Notes

## Open questions about the spec
- **Is a field optional if one alternative requires it and another doesn't?** Here it may be cited as missing, against the alternative that requires it. If a circle needs `radius` and `kind`, and a square needs `side` and `kind` and may have a `radius`, then `{}` can be told "$.radius is missing and $.side is missing". Preferring a field that every alternative requires, here `kind`, would be closer to SPEC.md's words, but there isn't always one.
- **Should comparing versions give up after a while?** Here `indistinguishable` and `overlaps` are always exact, and so can take exponential time, as README.md says. With a limit they'd have to answer "unknown" for some pairs.
- **What is a document?** SPEC.md names no format. Here it's JSON, or anything that the caller turns into the same kinds of value.
- **What is a record schema?** Here it's what the spec's three kinds of evidence can see: required and optional fields, types, constants, lists and alternatives. It has no ranges or patterns, and can't refer to itself.
- **May a record have keys that its schema doesn't list?** Here it may not, unless the schema says so. Otherwise a key's presence could never count against the releases from before it was added.
- **When can't versions be told apart?** It could mean that no document separates them, or that some document fits both. Both are reported, separately.
- **What is half a surrogate pair, such as `"\ud800"`?** Text can't hold one, and as U+FFFD it would match constants and keys that it doesn't equal. So here the document is refused, even if no schema looks at that string. A caller who prefers U+FFFD can pass the source through `json.make_strict` first.

## Rules that must always hold
1. A version that my document satisfies is never eliminated, and when several fit, I get them all.
2. Every version that I'm told fits really does, down to the last field.
3. Every other version is named once, with observations that are true of my document, and that are enough to rule it out.
4. Leaving out an optional field is never held against a version that allows it. A field is only called missing if the version has a document with that field which matches all the other observations.
5. Versions are called indistinguishable exactly when no document tells them apart.
6. The tree stays short: a document never meets more probes than there are versions, less one.

## Other rules
- Numbers are compared by their exact values. So 1.0 and 1e2 are integers, and 3.0 matches the constant 3.
- An optional field may be left out, but may be null only if its schema says so.
- A JSON object that repeats a key is refused, and so is JSON that's nested more than 10,000 levels deep, is 1 GiB or more, or isn't UTF-8.
- `from_json` refuses a repeated key, half a surrogate pair and that depth too, even if my parser allowed them. A `json.Tree` has already lost the first two, so it can't see them there.
- A record that no document can satisfy is faulted for being there, and not for what it lacks.
- A record can't list a field twice.
- `fits`, the groups and the overlaps keep the order in which the releases were given.
- A version is eliminated for one reason, and not for all that's wrong with the document. Versions with the same observations, in the same order and at the same stage, share an entry.
- A probe looks at the first item of a list. It looks for the fields of a record's `others` under one key, the first that's named elsewhere. Validation looks at them all.
- Validation cites a missing field only if the version would take everything that's present, in at least one of its alternatives.
