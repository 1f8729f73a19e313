// The decision tree, which narrows the versions down before any of them is validated.

pub module

import ./document { Value }
import ./observation { Found, Step, look, path_text }
import ./outcome { Outcome, kind_of }

// With no branches, it's a leaf, whose candidates are validated in full. Otherwise it probes the
// document at `path`. An outcome that has no branch eliminates all of the candidates.
pub data Tree { candidates: List<Text>, path: List<Step> = [], branches: List<Branch> = [] }
pub data Branch { outcomes: List<Outcome>, tree: Tree }

// The most probes that one document can meet.
pub fn Tree.depth(self) -> Int {
  claim result >= 0 and every limit: Size { is_within(self, limit) == (result <= limit) }

  var deepest = 0
  for branch in @branches { deepest = max(deepest, 1 + branch.tree.depth()) }
  deepest
}

// No way down the tree has more than this many probes.
pub spec fn is_within(tree: Tree, depth: Int) -> Bool {
  every branch in tree.branches { depth > 0 and is_within(branch.tree, depth - 1) }
}

pub fn Tree.probe_count(self) -> Int {
  if @branches.is_empty() { 0 } else { 1 + @branches.sum(branch => branch.tree.probe_count()) }
}

// A probe that a document met, and the candidates that its outcome left behind.
internal data Turn { path: List<Step>, dropped: List<Text> }

// Follows the document down the tree.
internal fn Tree.walk(self, document: Value, edit turns: List<Turn>) {
  claim every depth: Size {
    not is_within(self, depth) or turns.size <= old turns.size + depth
  }

  if @branches.is_empty() { return }
  branch = @branch_for(look(document, @path)) else {
    turns.push(Turn { path: @path, dropped: @candidates })
    return
  }

  turns.push(Turn { path: @path, dropped: @candidates_not_in(branch.tree) })

  // allow(may-not-terminate): each call is on a subtree.
  branch.tree.walk(document, edit turns)
}

fn Tree.branch_for(self, seen: Found?) -> read Branch? {
  from self

  found = seen else return @branch_with(:unreachable)
  if found is :missing { return @branch_with(:missing) }
  if found is :scalar(scalar) and @branch_with(:constant(scalar)) is some(branch) { return branch }
  @branch_with(:kind(try kind_of(found)))
}

fn Tree.branch_with(self, outcome: Outcome) -> read Branch? {
  from self

  @branches.first_where(branch => branch.outcomes.has(outcome))
}

// A subtree has some of its parent's candidates, in the same order.
fn Tree.candidates_not_in(self, subtree: Tree) -> List<Text> {
  var dropped = List<Text>(), kept = 0
  if subtree.candidates.size == @candidates.size { return dropped }
  for name in @candidates {
    if subtree.candidates.get(kept) == name { kept += 1 } else { dropped.push(name) }
  }

  dropped
}

Tree is Shown {
  fn text(self) -> Text {
    var text = ""
    @write(edit text, "\n  ")
    text
  }
}

fn Tree.write(self, edit text: Text, line_start: Str) {
  if @branches.is_empty() {
    text.add("validate {if @candidates.is_empty() { "nothing" } else { @candidates.join(", ") }}")
    return
  }

  text.add("probe {path_text(@path)}")
  for branch in @branches {
    text.add("{line_start}{branch.outcomes.map(outcome => @label(outcome)).join(" or ")}: ")
    branch.tree.write(edit text, "{line_start}  ")
  }
}

fn Tree.label(self, outcome: Outcome) -> Text {
  match outcome {
    :unreachable => "unreachable"
    :missing => "missing"
    :constant(scalar) => "{scalar}"
    :kind(kind) => {
      has_constant = @branches.any(branch => branch.outcomes.any(other => {
        other is :constant(scalar) and kind_of(:scalar(scalar)) == kind
      }))

      if has_constant { kind.another } else { kind.one }
    }
  }
}
