// Why a JSON Schema can't be read, and the limit on its size.

import json
import ../document { Scalar }

// The most parts that reading one schema may write out or compare. README.md says what counts.
pub const size_limit = 10_000_000

// Each pointer is the JSON Pointer of the value that's at fault.
pub type InvalidSchema =
  | unreadable(json.Error)
  | unknown_draft(pointer: Text)
  | malformed(pointer: Text, expected: Text)
  | leads_nowhere(pointer: Text)
  | too_large

InvalidSchema is Shown {
  fn text(self) -> Text {
    match self {
      :unreadable(error) => "the schema's JSON is refused: {error.public_message()}"
      :unknown_draft(pointer) => "{pointer} isn't draft 4, 6, 7, 2019-09 or 2020-12"
      :malformed("", expected) => "the whole text must be {expected}"
      :malformed(pointer, expected) => "{pointer} must be {expected}"
      :leads_nowhere(pointer) => "{pointer} leads to no schema"
      :too_large =>
        "the schema is too large: it expands to more than {size_limit.with_commas()} parts"
    }
  }
}

// Whatever takes time or memory in reading is paid for from this, so the one limit bounds both.
pub type Budget { left: Int }

pub fn Budget.new(parts: Int = size_limit) -> Budget { Budget { left: parts } }

pub fn Budget.spend(edit self, parts: Size) fails InvalidSchema {
  if parts > @left { fail :too_large }
  @left -= parts
}

// Pays for one part that holds this much text.
pub fn Budget.spend_on_text(edit self, bytes: Size) fails InvalidSchema { @spend(1 + bytes / 16) }

pub fn Budget.spend_on_scalar(edit self, scalar: Scalar) fails InvalidSchema {
  @spend_on_text(match scalar {
    :null | :bool(_) => 0
    :number(number) => number.spelling.size
    :text(text) => text.size
  })
}
