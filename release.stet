// One release of a format, which may have rules that a Schema can't express. Those are its gaps.

pub module

import ./document { Value }
import ./schema { Schema, satisfies }

pub type Release {
  // What the release allows with its gaps waived. A document that fails this is eliminated.
  pub readonly waived: Schema,
  // What it allows whatever its gaps say. This is none if it has no gaps.
  pub readonly certain: Schema?,
  // The JSON Pointer of each gap's keyword, in the order of the text.
  pub readonly gaps: List<Text>,
}
  claim (@certain is none) == @gaps.is_empty()

pub Release is Equal

pub fn Release.handwritten(take schema: Schema) -> Release {
  claim identical(result.waived, schema) and result.gaps.is_empty()

  Release { waived: schema, certain: none, gaps: [] }
}

internal fn Release.between(
  take waived: Schema,
  take certain: Schema,
  take gaps: List<Text>,
) -> Release {
  Release { waived, certain: if gaps.is_empty() { none } else { certain }, gaps }
}

// What it takes for a detector to say that a release fits.
pub spec fn is_certain(document: Value, waived: Schema, certain: Schema?) -> Bool {
  satisfies(document, waived) and satisfies(document, certain else waived)
}
