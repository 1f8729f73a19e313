// Names the versions that no document tells apart, and those that some documents don't.

part of vintage

// Nothing exact can be said of a version with gaps, so it's left out unless they're waived.
pub fn Detector.is_compared(self, name: Text, waive_gaps: Bool) -> Bool {
  // The claims on the groups and the overlaps call this too, so only these say who's left out.
  claim if @versions.has(name) and not @certain.has(name) { result }
  claim if @versions.has(name) and @certain.has(name) { result == waive_gaps }
  claim if result { @versions.has(name) }

  @versions.has(name) and (waive_gaps or not @certain.has(name))
}

// Returns each group of versions that have exactly the same documents. No document can ever tell
// the versions in a group apart, except by a gap that was waived.
pub fn Detector.indistinguishable(self, waive_gaps: Bool = false) -> List<List<Text>> {
  // Two versions share a group exactly when both are compared, and no document tells them apart.
  claim every a, first in @versions {
    every b, second in @versions {
      a == b
        or are_grouped(a, b, result)
          == (@is_compared(a, waive_gaps)
            and @is_compared(b, waive_gaps)
            and have_same_documents(first, second))
    }
  }

  // No version is named twice, or stands alone, and nothing else is named.
  claim every name: Text {
    times_grouped(name, result) <= Int(@is_compared(name, waive_gaps))
  }

  claim every group in result { group.size > 1 }

  var groups = List<List<Text>>()
  for name, schema in @versions {
    invariant every other: Text {
      times_grouped(other, groups) == Int(@is_compared(other, waive_gaps) and not _rest.has(other))
    }

    invariant every other, _ in @versions {
      _rest.has(other)
        or not @is_compared(other, waive_gaps)
        or any group in groups { group.has(other) }
    }

    invariant every group in groups {
      not group.is_empty() and every member in group { are_alike(group[0], member, @versions) }
    }

    invariant every i in 0..groups.size {
      every j in 0..i { not are_alike(groups[i][0], groups[j][0], @versions) }
    }

    if not @is_compared(name, waive_gaps) { continue }
    match groups.find_where(group => are_equivalent(@versions[group[0]], schema)) {
      some(index) => groups[index].push(name)
      none => groups.push([name])
    }
  }

  prove every group in groups {
    every a in group {
      every b in group { are_alike(a, b, @versions) }
    }
  }

  prove every group in groups {
    every a in group { @is_compared(a, waive_gaps) }
  }

  prove every a, _ in @versions {
    every b, _ in @versions {
      are_grouped(a, b, groups)
        == (@is_compared(a, waive_gaps)
          and @is_compared(b, waive_gaps)
          and are_alike(a, b, @versions))
    }
  }

  groups.filter(group => group.size > 1)
}

fn are_equivalent(a: Schema, b: Schema) -> Bool {
  claim result == have_same_documents(a, b)

  example([a], [b]) is none and example([b], [a]) is none
}

// Returns each pair of versions that one document can fit. If there are none with gaps waived,
// `detect` never leaves more than one version.
pub fn Detector.overlaps(self, waive_gaps: Bool = false) -> List<Overlap> {
  claim every each in result { has_true_examples(each, @versions) }
  claim every each in result {
    @is_compared(each.first, waive_gaps) and @is_compared(each.second, waive_gaps)
  }

  // Each pair that shares a document is listed once, in the order of the versions.
  claim every i in 0..@versions.size { are_listed(result, self, waive_gaps, i, @versions.size) }
  claim every each in result { pair_of(each, @versions).0 < pair_of(each, @versions).1 }

  claim every later in 1..result.size {
    comes_before(pair_of(result[later - 1], @versions), pair_of(result[later], @versions))
  }

  var overlaps = List<Overlap>()
  for i in 0..@versions.size {
    invariant every done in 0..i { are_listed(overlaps, self, waive_gaps, done, @versions.size) }

    if not @is_compared(@versions.key_at(i), waive_gaps) { continue }
    for j in i + 1..@versions.size {
      invariant are_listed(overlaps, self, waive_gaps, i, j)
      invariant every done in 0..i { are_listed(overlaps, self, waive_gaps, done, @versions.size) }
      invariant every each in overlaps { comes_before(pair_of(each, @versions), (i, j)) }

      if not @is_compared(@versions.key_at(j), waive_gaps) { continue }
      a = @versions.value_at(i)
      b = @versions.value_at(j)
      fits_both = example([a, b], []) else continue
      overlap = Overlap {
        first: @versions.key_at(i),
        second: @versions.key_at(j),
        fits_both,
        only_first: example([a], [b]),
        only_second: example([b], [a]),
      }

      // This keeps the proof quick.
      prove has_true_examples(overlap, @versions)
      overlaps.push(overlap)
    }
  }

  overlaps
}
