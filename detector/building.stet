// Builds a detector from the releases.

part of vintage

// Takes each release's name and schema. The tree has at most `probes_per_version` probes for each
// release. Fewer leave more to validation, and never change which versions fit.
pub fn Detector.new(releases: [(Str, Schema)], probes_per_version: u16 = 8) -> Detector
    fails InvalidVersion {
  claim if succeeds {
    result.versions.size == releases.size
      and every (name, schema) in releases { identical(result.versions.get(name), some(schema)) }
  }

  claim if succeeds {
    every index, (name, schema) in releases {
      result.versions.position(name) == index and has_a_document(schema)
    }
  }

  claim if succeeds { result.certain.is_empty() }

  // The groups and the overlaps cover every handwritten version.
  claim if succeeds {
    every (name, _) in releases {
      result.is_compared(name, true) and result.is_compared(name, false)
    }
  }

  // It only refuses releases for a reason that's true of them.
  claim if fails :duplicate_name(name) {
    any j in 0..releases.size {
      releases[j].0 == name and any i in 0..j { releases[i].0 == name }
    }
  }

  claim if fails :impossible(name) {
    any release in releases { release.0 == name and not has_a_document(release.1) }
  }

  Detector.of_releases(
    releases.map(((name, schema)) => (name, Release.handwritten(schema))),
    probes_per_version,
  )
}

// The same for releases that may have gaps. One is only impossible if it's so with those waived.
pub fn Detector.of_releases(releases: [(Str, Release)], probes_per_version: u16 = 8) -> Detector
    fails InvalidVersion {
  claim if succeeds {
    result.versions.size == releases.size and every (name, release) in releases {
      identical(result.versions.get(name), some(release.waived))
        and identical(result.certain.get(name), release.certain)
    }
  }

  claim if succeeds {
    every index, (name, release) in releases {
      result.versions.position(name) == index and has_a_document(release.waived)
    }
  }

  claim if succeeds {
    result.certain.is_empty() == every (_, release) in releases { release.gaps.is_empty() }
  }

  // A version without gaps is never left out of comparing, and none is when gaps are waived.
  claim if succeeds {
    every (name, release) in releases {
      result.is_compared(name, true) and result.is_compared(name, false) == release.gaps.is_empty()
    }
  }

  claim if fails :duplicate_name(name) {
    any j in 0..releases.size {
      releases[j].0 == name and any i in 0..j { releases[i].0 == name }
    }
  }

  claim if fails :impossible(name) {
    any release in releases { release.0 == name and not has_a_document(release.1.waived) }
  }

  var versions = Map<Text, Schema>(), certain = Map<Text, Schema>(), pruned = Map<Text, Schema>()
  for index, (name, release) in releases {
    invariant every known, _ in versions {
      any i in 0..index { releases[i].0 == known }
    }

    invariant every known, _ in certain { versions.has(known) }
    invariant pruned.size == versions.size
      and every other: Text { pruned.has(other) == versions.has(other) }

    if versions.has(name) { fail :duplicate_name(name) }
    if example([release.waived], []) is none { fail :impossible(name) }
    versions[name] = release.waived
    pruned[name] = prune(release.waived)
    if release.certain is some(schema) { certain[name] = schema }
  }

  Detector { versions, certain, tree: plan(pruned, probes_per_version), pruned }
}
