// The terms that the claims on a detector's answers are stated in. None of this is ever run.

part of vintage

pub spec fn is_eliminated(name: Text, eliminations: [Elimination]) -> Bool {
  any each in eliminations { each.versions.has(name) }
}

pub spec fn times_eliminated(name: Text, eliminations: [Elimination]) -> Int {
  eliminations.sum(each => each.versions.count_of(name))
}

spec fn are_justified(
  eliminations: [Elimination],
  versions: Map<Text, Schema>,
  document: Value,
) -> Bool {
  every each in eliminations { is_justified(each, versions, document) }
}

// The observations are true of the document, they're enough to rule out each version that's named,
// and they call a field missing only if that version requires it, and its absence makes the
// difference. They cite a long text by its start, unless that wouldn't be enough.
pub spec fn is_justified(
  elimination: Elimination,
  versions: Map<Text, Schema>,
  document: Value,
) -> Bool {
  opaque
  observations = elimination.observations
  not elimination.versions.is_empty()
    and not observations.is_empty()
    and are_true_of(observations, document)
    and every name in elimination.versions {
      versions.get(name) is some(schema)
        and are_conclusive(observations, schema)
        and are_fair_to(observations, schema)
        and are_absences_decisive(observations, schema)
        and are_brief(observations, schema)
    }
}

pub spec fn are_grouped(a: Text, b: Text, groups: [List<Text>]) -> Bool {
  any group in groups { group.has(a) and group.has(b) }
}

pub spec fn times_grouped(name: Text, groups: [List<Text>]) -> Int {
  groups.sum(group => group.count_of(name))
}

spec fn are_alike(a: Text, b: Text, versions: Map<Text, Schema>) -> Bool {
  versions.get(a) is some(first)
    and versions.get(b) is some(second)
    and have_same_documents(first, second)
}

pub spec fn has_true_examples(overlap: Overlap, versions: Map<Text, Schema>) -> Bool {
  first = versions.get(overlap.first) else return false
  second = versions.get(overlap.second) else return false
  satisfies(overlap.fits_both, first)
    and satisfies(overlap.fits_both, second)
    and fits_only(overlap.only_first, first, second)
    and fits_only(overlap.only_second, second, first)
}

// The document fits one schema and not the other. If there's none, no document does.
spec fn fits_only(document: Value?, fit: Schema, miss: Schema) -> Bool {
  match document {
    some(value) => satisfies(value, fit) and not satisfies(value, miss)
    none => every value: Value { satisfies(value, miss) or not satisfies(value, fit) }
  }
}

pub spec fn share_a_document(a: Schema, b: Schema) -> Bool {
  any value: Value { satisfies(value, a) and satisfies(value, b) }
}

// The version at `first` is listed with each later one, up to `end`, that shares a document with
// it, if both are compared.
pub spec fn are_listed(
  overlaps: [Overlap],
  detector: Detector,
  waive_gaps: Bool,
  first: Int,
  end: Int,
) -> Bool {
  entries = detector.versions.entry_list()
  every second in first + 1..end {
    if 0 <= first
        and second < entries.size
        and detector.is_compared(entries[first].key, waive_gaps)
        and detector.is_compared(entries[second].key, waive_gaps)
        and share_a_document(entries[first].value, entries[second].value) {
      any overlap in overlaps {
        overlap.first == entries[first].key and overlap.second == entries[second].key
      }
    }
  }
}

// The positions of the two versions.
pub spec fn pair_of(overlap: Overlap, versions: Map<Text, Schema>) -> (Int, Int) {
  (versions.position(overlap.first) else -1, versions.position(overlap.second) else -1)
}

pub spec fn comes_before(a: (Int, Int), b: (Int, Int)) -> Bool {
  a.0 < b.0 or (a.0 == b.0 and a.1 < b.1)
}
