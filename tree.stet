// The decision tree, which narrows the versions down before any of them is validated.

pub module

import ./observation { Step, path_text }
import ./outcome { Outcome, kind_of }

// With no branches, it's a leaf, whose candidates are validated in full. Otherwise it probes the
// document at `path`. An outcome that has no branch eliminates all of the candidates.
pub data Tree { candidates: List<Text>, path: List<Step> = [], branches: List<Branch> = [] }
pub data Branch { outcomes: List<Outcome>, tree: Tree }

// The most probes that one document can meet.
pub fn Tree.depth(self) -> Int {
  @branches.map(branch => 1 + branch.tree.depth()).max() else 0
}

pub fn Tree.probe_count(self) -> Int {
  if @branches.is_empty() { 0 } else { 1 + @branches.sum(branch => branch.tree.probe_count()) }
}

Tree is Shown {
  fn text(self) -> Text {
    var text = ""
    @write(edit text, "\n  ")
    text
  }
}

fn Tree.write(self, edit text: Text, line_start: Str) {
  if @branches.is_empty() {
    text.add("validate {if @candidates.is_empty() { "nothing" } else { @candidates.join(", ") }}")
    return
  }

  text.add("probe {path_text(@path)}")
  for branch in @branches {
    text.add("{line_start}{branch.outcomes.map(outcome => @label(outcome)).join(" or ")}: ")
    branch.tree.write(edit text, "{line_start}  ")
  }
}

fn Tree.label(self, outcome: Outcome) -> Text {
  match outcome {
    :unreachable => "unreachable"
    :missing => "missing"
    :constant(scalar) => "{scalar}"
    :kind(kind) => {
      has_constant = @branches.any(branch => branch.outcomes.any(other => {
        other is :constant(scalar) and kind_of(:scalar(scalar)) == kind
      }))

      if has_constant { kind.another } else { kind.one }
    }
  }
}
