// Reads a release from the text of a JSON Schema.

pub module

import ./document { Value }
import ./reading/bounds { bounds_of }
import ./reading/outline { Outline }
import ./reading/refusal { Budget }
import ./reading/rule { Pass, Place, Rule, conforms, conforms_waived, waiving_only_allows_more }
import ./reading/text { parse_text }
import ./reading/unfolding { unfold }
import ./release { Release, is_certain }
import ./schema { satisfies }

pub type InvalidSchema = refusal.InvalidSchema

// Whatever a Schema can't express is listed in the result's `gaps`. On any one way down,
// `recursive_refs` references to a schema that's already being read are followed. The next is a
// gap.
pub fn read_release(source: [u8], recursive_refs: Size = 2) -> Release fails InvalidSchema {
  var budget = Budget()
  root = parse_text(source, edit budget)
  outline = Outline.of(root, edit budget)
  rule = unfold(outline, recursive_refs, edit budget)
  release_of(rule, outline, edit budget)
}

fn release_of(rule: Rule, outline: Outline, edit budget: Budget) -> Release fails InvalidSchema {
  // Whatever the gaps allow, a document that satisfies the whole rule is never eliminated, and one
  // that doesn't never fits.
  claim if succeeds {
    every document: Value {
      every passes: List<Pass> {
        if conforms(document, rule, passes) {
          satisfies(document, result.waived)
        } else {
          not is_certain(document, result.waived, result.certain)
        }
      }
    }
  }

  // A document is eliminated exactly when it fails the rule with its gaps waived.
  claim if succeeds {
    every document: Value {
      satisfies(document, result.waived) == conforms_waived(document, rule)
    }
  }

  var places = Set<Place>(), gaps = List<Text>()
  bounds = bounds_of(rule, edit places, edit budget)
  for place in places.keys().sorted() {
    pointer = outline.pointer(place)
    budget.spend_on_text(pointer.size)
    gaps.push(pointer)
  }

  prove every document: Value {
    every passes: List<Pass> {
      conforms_waived(document, rule) or not conforms(document, rule, passes)
    }
  } by {
    waiving_only_allows_more(document, rule, passes)
  }

  Release.between(bounds.waived, bounds.certain, gaps)
}
