// Searches for a record. It has to suit the fits at every key, and to break each miss at some key,
// so the search is for which key breaks which miss.

part of search

spec fn is_record_example(value: Value, fits: [Record], misses: [Record]) -> Bool {
  value is :record(members)
    and (every fit in fits { satisfies_record(members, fit) })
    and every miss in misses { not satisfies_record(members, miss) }
}

// For each key, the positions of some of the misses.
type MissesByKey = Map<Text, List<Size>>

// A record that satisfies all the fits. `broken` has the misses that each key has been chosen to
// break, and has to go on breaking. `kept` has those that it has to suit, because breaking them
// there has been tried. Without that, a record with several tags would be reached once for each
// order in which they can be changed.
data Draft {
  members: Map<Text, Value> = Map(),
  broken: MissesByKey = Map(),
  kept: MissesByKey = Map(),
}

// Returns the misses that are listed for the key.
fn misses_at(key: Text, listed: MissesByKey, misses: [read Record]) -> List<read Record> {
  from misses

  (listed.get(key) else []).map(position => misses[position])
}

// Starts with just the required keys, and then breaks the misses one at a time.
fn find_record(fits: [read Record], misses: [read Record]) -> Value? {
  claim if result is some(value) { is_record_example(value, fits, misses) }
  claim if result is none {
    every value: Value { not is_record_example(value, fits, misses) }
  }

  keys = Set.of((fits + misses).flat_map(record => record.fields.keys()))
  var draft = Draft { broken: forced_breaks(fits, misses) }
  spec forced = draft.broken
  for key in keys {
    invariant identical(draft.broken, forced) and draft.kept.is_empty()
    invariant every other, _ in draft.members { not _rest.has(other) }
    invariant every fit in fits {
      every other: Text { _rest.has(other) or is_right_at(other, draft.members, fit) }
    }

    if not fits.any(fit => fit.requires(key)) { continue }
    targets = misses_at(key, draft.broken, misses)
    prove every members: Map<Text, Value> {
      if is_record_example(:record(members), fits, misses) {
        members.has(key) and is_example_at(key, members, fits, targets)
      }
    }

    draft.members[key] = try find_member(key, fits, targets)
  }

  break_misses(draft, keys, fits, misses)
}

// Finds the misses that only one required key could break. Breaking those together takes one search
// of what the key holds. Taking them in turn would multiply the searches at each level.
fn forced_breaks(fits: [read Record], misses: [read Record]) -> MissesByKey {
  claim every members: Map<Text, Value> {
    if is_record_example(:record(members), fits, misses) { breaks(members, result, misses) }
  }

  var forced = MissesByKey()
  if fits.is_empty() or not is_worth_sifting(misses.size) { return forced }
  for position, miss in misses {
    if only_difference(fits[0], miss) is some(key) and fits[0].requires(key) {
      forced.get_or_insert(key, []).push(position)
    }
  }

  forced
}

// Returns a value for the key that suits each of the fits and breaks each of the misses.
fn find_member(key: Text, fits: [read Record], misses: [read Record]) -> Value? {
  claim if result is some(value) {
    every fit in fits { satisfies(value, fit.schema_of(key)) }
  }

  claim if result is none {
    every members: Map<Text, Value> {
      not (members.has(key) and is_example_at(key, members, fits, misses))
    }
  }

  example(fits.map(fit => fit.schema_of(key)), misses.map(miss => miss.schema_of(key)))
}

// The same for a value that also suits each of `kept`. Those are only added to the fits as they're
// needed, since the fits' alternatives multiply.
fn find_member_keeping(
  key: Text,
  fits: [read Record],
  kept: [read Record],
  misses: [read Record],
) -> Value? {
  claim if result is some(value) {
    every fit in fits { satisfies(value, fit.schema_of(key)) }
  }

  claim if result is none {
    every members: Map<Text, Value> {
      not (members.has(key)
        and is_example_at(key, members, fits, misses)
        and is_example_at(key, members, kept, []))
    }
  }

  value = try find_member(key, fits, misses)
  unsuited = kept.find_where(record => not record.schema_of(key).accepts(value)) else return value
  find_member_keeping(key, fits + [kept[unsuited]], kept, misses)
}

spec fn is_example_at(
  key: Text,
  members: Map<Text, Value>,
  fits: [Record],
  misses: [Record],
) -> Bool {
  (every fit in fits { is_right_at(key, members, fit) })
    and every miss in misses { not is_right_at(key, members, miss) }
}

// Takes the first miss that the draft still satisfies, and tries each key that could break it.
fn break_misses(
  take draft: Draft,
  keys: Set<Text>,
  fits: [read Record],
  misses: [read Record],
) -> Value? {
  proved require every record in fits + misses {
    every key, _ in record.fields { keys.has(key) }
  }

  proved require every fit in fits { satisfies_record(draft.members, fit) }
  claim if result is some(value) { is_record_example(value, fits, misses) }
  claim if result is none {
    every members: Map<Text, Value> { not is_solution(members, draft, fits, misses) }
  }

  position =
    misses.find_where(miss => is_unbroken(miss, draft.members)) else return :record(draft.members)

  // A key that nobody lists can't get in the way of a later choice, so it needs no second thoughts.
  if example(fits.map(fit => fit.others), [misses[position].others]) is some(value) {
    var next = draft
    next.members[unused_key(keys, draft.members)] = value
    return break_misses(next, keys, fits, misses)
  }

  prove every members: Map<Text, Value> {
    every key: Text {
      if is_solution(members, draft, fits, misses) and not keys.has(key) {
        is_right_at(key, members, misses[position])
      }
    }
  }

  for key in keys {
    invariant every members: Map<Text, Value> {
      if is_solution(members, old draft, fits, misses) { is_solution(members, draft, fits, misses) }
    }

    // A solution would have to break the miss at one of the keys that are left.
    invariant every members: Map<Text, Value> {
      if is_solution(members, old draft, fits, misses) {
        every other: Text {
          _rest.has(other) or is_right_at(other, members, misses[position])
        }
      }
    }

    next = draft.breaking(position, key, fits, misses) else continue
    if break_misses(next, keys, fits, misses) is some(found) { return found }
    draft.kept.get_or_insert(key, []).push(position)
  }

  none
}

// Returns a draft that also breaks the miss at `position`, by a change to just this key.
fn Draft.breaking(
  self,
  position: Size,
  key: Text,
  fits: [read Record],
  misses: [read Record],
) -> Draft? {
  proved require position < misses.size
  proved require every fit in fits { satisfies_record(@members, fit) }
  claim if result is some(next) {
    every fit in fits { satisfies_record(next.members, fit) }
  }

  // No solution that breaks the miss at this key is lost.
  claim every members: Map<Text, Value> {
    if is_solution(members, self, fits, misses)
        and not is_right_at(key, members, misses[position]) {
      result is some(next) and is_solution(members, next, fits, misses)
    }
  }

  var broken = misses_at(key, @broken, misses)
  broken.push(misses[position])
  kept = misses_at(key, @kept, misses)
  prove every members: Map<Text, Value> {
    if is_solution(members, self, fits, misses)
        and not is_right_at(key, members, misses[position]) {
      is_example_at(key, members, fits, broken) and is_example_at(key, members, kept, [])
    }
  }

  member: Value? = if can_leave_out(key, fits, kept, broken) {
    none
  } else {
    try find_member_keeping(key, fits, kept, broken)
  }

  var next = self
  next.broken.get_or_insert(key, []).push(position)
  if member is some(value) { next.members[key] = value } else { next.members.swap_remove(key) }
  next
}

// Leaving a key out breaks exactly the records that require it. So it will do if each of `broken`
// requires the key, and none of those that have to be suited does. It's preferred to any value,
// since it takes no search.
fn can_leave_out(
  key: Text,
  fits: [read Record],
  kept: [read Record],
  broken: [read Record],
) -> Bool {
  broken.all(miss => miss.requires(key))
    and not fits.any(fit => fit.requires(key))
    and not kept.any(miss => miss.requires(key))
}

// The misses are alternatives of a union, so each one's tags are looked at before its members.
fn is_unbroken(miss: Record, members: Map<Text, Value>) -> Bool {
  claim result == satisfies_record(members, miss)

  miss.first_missing(members) is none
    and wrong_tag(miss, members) is none
    and miss.accepts_members(members)
}

// The record is an example, and breaks and keeps each miss at the keys that the draft chose.
spec fn is_solution(
  members: Map<Text, Value>,
  draft: Draft,
  fits: [Record],
  misses: [Record],
) -> Bool {
  is_record_example(:record(members), fits, misses)
    and keeps(members, draft.kept, misses)
    and breaks(members, draft.broken, misses)
}

spec fn breaks(members: Map<Text, Value>, broken: MissesByKey, misses: [Record]) -> Bool {
  every key, positions in broken {
    every position in positions {
      misses.get(position) is some(miss) and not is_right_at(key, members, miss)
    }
  }
}

spec fn keeps(members: Map<Text, Value>, kept: MissesByKey, misses: [Record]) -> Bool {
  every key, positions in kept {
    every position in positions {
      misses.get(position) is some(miss) and is_right_at(key, members, miss)
    }
  }
}

fn unused_key(keys: Set<Text>, members: Map<Text, Value>) -> Text {
  claim not keys.has(result) and not members.has(result)

  var key = "other"
  while keys.has(key) or members.has(key) { key.add("_") }
  key
}
