// Arranges probes into a decision tree. Finding the shortest tree is NP-hard, so each node takes
// the probe that looks best there.

import ./outcome { Outcome, kind_of }
import ./probes { Probe, Split, find_probes }
import ./schema { Schema }
import ./tree { Branch, Tree, is_within }

// A version can survive several outcomes of one probe, so a tree that asked all that it could would
// grow exponentially. These stop it, and what they cut short is left to validation.
data Allowance { depth: Int, probes: Int }

pub fn plan(versions: Map<Text, Schema>, probes_per_version: u16) -> Tree {
  claim is_within(result, max(versions.size - 1, 0))

  everyone = List.filled_by(versions.size, index => Size(index))
  allowance = Allowance { depth: versions.size - 1, probes: versions.size * probes_per_version }
  grow(versions.keys(), everyone, find_probes(versions.values()), allowance)
}

fn grow(names: [Text], survivors: [Size], probes: [Probe], allowance: Allowance) -> Tree {
  decreases max(allowance.depth, 0)
  claim every depth: Size { depth < allowance.depth or is_within(result, depth) }

  candidates = survivors.map(version => names[version])
  if allowance.depth < 1 or allowance.probes < 1 { return Tree { candidates } }
  best = probes.min_by(probe => cost(probe)) else return Tree { candidates }

  // The branches share the remaining probes by how many versions each has yet to eliminate.
  total = max(best.splits.sum(split => split.survivors.size - 1), 1)
  var branches = List<Branch>()
  for split in best.splits {
    spare = split.survivors.size - 1
    share = Allowance {
      depth: min(allowance.depth - 1, spare),
      probes: (allowance.probes - 1) * spare / total,
    }

    rest = if spare > 0 { probes_after(probes, best, split, names.size) } else { [] }

    // allow(deep-input): the tree has fewer levels than there are versions.
    tree = grow(names, split.survivors, rest, share)
    branches.push(Branch { outcomes: without_redundant_constants(split.outcomes), tree })
  }

  Tree { candidates, path: best.path, branches }
}

// The best probe leaves the fewest versions at worst, then the fewest on average, and then is
// nearest to the top of the document.
fn cost(probe: Probe) -> (Int, F64, Int) {
  var most = 0, total = 0
  for split in probe.splits {
    most = max(most, split.survivors.size)
    total += split.survivors.size
  }

  (most, F64(total) / F64(probe.splits.size), probe.path.size)
}

fn probes_after(probes: [Probe], asked: Probe, split: Split, version_count: Size) -> List<Probe> {
  var survives = List.filled(version_count, false)
  for version in split.survivors { survives[version] = true }
  probes.filter_map(probe => probe.after(asked.path, split, survives))
}

// A constant needn't be listed in the branch that takes the rest of its kind.
fn without_redundant_constants(outcomes: [Outcome]) -> List<Outcome> {
  outcomes.filter(
    outcome => not (outcome is :constant(scalar)
      and kind_of(:scalar(scalar)) is some(kind)
      and outcomes.has(:kind(kind)))
  )
}
