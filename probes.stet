// Finds the places in a document where versions differ, and who survives each outcome there.

import ./observation { Found, Step, contradicts }
import ./outcome { Kind, Outcome, kind_of, named_scalars, unnamed_scalars }
import ./schema { Schema, constants_in }

// A probe has at least two splits, and no two have the same survivors. An outcome that no version
// allows is in none of them.
pub data Probe { path: List<Step>, splits: List<Split> }

// The survivors are positions in the list of versions, in ascending order.
pub data Split { outcomes: List<Outcome>, survivors: List<Size> }

// Returns a probe for each place that tells some versions apart. A list is probed by its first
// item. What a record's `others` holds is likewise only looked into under one key, or the places
// would multiply with each level.
pub fn find_probes(versions: [Schema]) -> List<Probe> {
  var probes = List<Probe>(), options = List<read Schema>()
  for version in versions { version.add_options(edit options) }
  visit(edit probes, versions, [], options, options, List.filled(versions.size, false))
  probes
}

// `options` has all that any version may hold at the path, and `leads` has those of them whose
// fields and items are to be visited. `may_not_reach` says which versions allow a document where
// the path is unreachable.
fn visit(
  edit probes: List<Probe>,
  versions: [Schema],
  path: [Step],
  options: [read Schema],
  leads: [read Schema],
  may_not_reach: [Bool],
) {
  var splits: List<Split> = [
    Split { outcomes: [:unreachable], survivors: positions(may_not_reach) },
  ]
  for (outcome, found) in outcomes(options) {
    if path.is_empty() and outcome is :missing { continue }
    allows = versions.map(version => not contradicts(version, path, found))
    splits.push(Split { outcomes: [outcome], survivors: positions(allows) })
  }

  if Probe.of(path, splits) is some(probe) { probes.push(probe) }

  var has_entered_others = List.filled(leads.size, false)
  for step in steps_into(leads) {
    var inner = List<read Schema>(), inner_leads = List<read Schema>()
    for option in options { add_options_at(step, option, edit inner) }
    for index, lead in leads {
      if lead is :record(record) and step is :key(key) and not record.fields.has(key) {
        if has_entered_others[index] { continue }
        has_entered_others[index] = true
      }

      add_options_at(step, lead, edit inner_leads)
    }

    var may_stop_here = List.filled(versions.size, false)
    for split in splits {
      if split.outcomes == [holder_of(step)] { continue }
      for version in split.survivors { may_stop_here[version] = true }
    }

    // allow(may-not-terminate): each call's options are parts of its caller's.
    visit(edit probes, versions, path + [step], inner, inner_leads, may_stop_here)
  }
}

fn add_options_at(step: Step, holder: Schema, edit options: List<read Schema>) {
  from holder

  match (holder, step) {
    (:list(each), :item(_)) => each.add_options(edit options)
    (:record(record), :key(key)) => record.schema_of(key).add_options(edit options)
    else => {}
  }
}

fn positions(flags: [Bool]) -> List<Size> {
  var set = List<Size>()
  for index, flag in flags {
    if flag { set.push(index) }
  }

  set
}

// Returns each outcome at a place that can be reached, with an example of it.
fn outcomes(options: [read Schema]) -> List<(Outcome, Found)> {
  constants = constants_in(options)
  var all: List<(Outcome, Found)> = [(:missing, :missing)]
  for scalar in named_scalars(constants) { all.push((:constant(scalar), :scalar(scalar))) }
  for found in unnamed_scalars(constants).map(scalar => Found.scalar(scalar)) + [:list, :record] {
    all.push((:kind(kind_of(found) else panic("each of these has a kind")), found))
  }

  all
}

fn steps_into(options: [read Schema]) -> List<Step> {
  var steps = Set<Step>()
  for option in options {
    if option is :list(_) { steps.add(:item(0)) }
    if option is :record(record) {
      for key, _ in record.fields { steps.add(:key(key)) }
    }
  }

  steps.keys()
}

// What a place has to hold for the step to lead anywhere from it.
fn holder_of(step: Step) -> Outcome {
  :kind(if step is :key(_) { :record } else { :list })
}

// Merges the splits that have the same survivors. Returns none if that leaves nothing to learn.
fn Probe.of(path: [Step], splits: [Split]) -> Probe? {
  var merged = Map<List<Size>, List<Outcome>>()
  for split in splits {
    if split.survivors.is_empty() or split.outcomes.is_empty() { continue }
    merged.get_or_insert(split.survivors, []).extend(split.outcomes)
  }

  if merged.size < 2 { return none }
  Probe { path, splits: merged.map((survivors, outcomes) => Split { outcomes, survivors }) }
}

// Returns what the probe can still tell about `split`'s survivors, in a document where `asked` had
// one of that split's outcomes. `survives` has a flag for each version.
pub fn Probe.after(self, asked: [Step], split: Split, survives: [Bool]) -> Probe? {
  if @path == asked { return none }

  Probe.of(@path, @splits.map(own => Split {
    outcomes: own.outcomes.filter(outcome => split.outcomes.any(seen => {
      not prevents(asked, seen, @path, outcome) and not prevents(@path, outcome, asked, seen)
    })),
    survivors: own.survivors.filter(version => survives[version]),
  }))
}

// Whether one outcome shows that the other can't occur in the same document. Only a place that
// holds another, or shares its holder, says anything about it.
fn prevents(path: [Step], outcome: Outcome, other_path: [Step], other: Outcome) -> Bool {
  if other is :unreachable {
    // It's prevented by any sign that the holder is there.
    depth = other_path.size - 1
    holder = holder_of(other_path[depth])
    if path.size < depth or path[..depth] != other_path[..depth] { return false }
    if path.size == depth { return outcome == holder }
    return outcome is not :unreachable and holder_of(path[depth]) == holder
  }

  path.size < other_path.size
    and path == other_path[..path.size]
    and outcome != holder_of(other_path[path.size])
}
