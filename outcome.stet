// The answers that a probe can get. Together they cover all that a schema can tell apart at one
// place in a document.

pub module

import ./document { Number, Scalar }
import ./observation { Found }

pub type Outcome =
  | unreachable  // The record or list that would hold the place isn't there.
  | missing
  | constant(Scalar)
  | kind(Kind)  // Any value of this kind, apart from the constants that the probe lists.

// Null, true and false have no kind, since a probe treats them as constants.
pub table Kind | one: Str     | another: Str {
  integer      | "an integer" | "another integer"
  fraction     | "a fraction" | "another fraction"
  text         | "text"       | "other text"
  list         | "a list"     | "another list"
  record       | "a record"   | "another record"
}

internal fn kind_of(found: Found) -> Kind? {
  match found {
    :missing | :scalar(:null | :bool(_)) => none
    :scalar(:number(number)) => if number.is_integer { :integer } else { :fraction }
    :scalar(:text(_)) | :text_start(_) => :text
    :list => :list
    :record => :record
  }
}

// Returns the constants, and null, true and false.
internal fn named_scalars(constants: Set<Scalar>) -> List<Scalar> {
  claim every scalar: Scalar {
    result.has(scalar) == (constants.has(scalar) or scalar is :null | :bool(_))
  }

  constants.union(Set.of<Scalar>([:null, :bool(true), :bool(false)])).keys()
}

// Returns an integer, a fraction and a text that aren't among the constants. To a schema that names
// no other constants, each is as good as any other value of its kind.
internal fn unnamed_scalars(constants: Set<Scalar>) -> List<Scalar> {
  claim result is [:number(integer), :number(fraction), :text(_)]
    and integer.is_integer
    and not fraction.is_integer

  claim every scalar in result { not constants.has(scalar) }

  [
    first_outside(constants, n => :number(Number.from_int(n))),
    first_outside(constants, n => :number(Number.half_past(n))),
    first_outside(constants, n => :text(if n == 0 { "" } else { "{n}" })),
  ]
}

fn first_outside(constants: Set<Scalar>, nth: fn(Size) -> Scalar) -> Scalar {
  for n in 0..constants.size + 1 {
    scalar = nth(n)
    if not constants.has(scalar) { return scalar }
  }

  panic("more scalars were tried than there are constants")
}
