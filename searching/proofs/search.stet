// Proves that a few scalars can stand in for all the others.

part of search

spec fn are_treated_alike(a: Scalar, b: Scalar, schemas: [Schema]) -> Bool {
  every schema in schemas {
    satisfies(:scalar(a), schema) == satisfies(:scalar(b), schema)
  }
}

proof fn a_candidate_stands_in(
  scalar: Scalar,
  candidates: [Scalar],
  constants: Set<Scalar>,
  schemas: [Schema],
) {
  require every schema in schemas {
    every option in alternatives(schema) {
      if option is :constant(constant) { constants.has(constant) }
    }
  }

  require candidates is [:number(integer), :number(fraction), :text(_), ..]
    and integer.is_integer
    and not fraction.is_integer
  require every unnamed in candidates[..3] { not constants.has(unnamed) }
  require if constants.has(scalar) or scalar is :null | :bool(_) { candidates.has(scalar) }
  claim any candidate in candidates { are_treated_alike(scalar, candidate, schemas) }

  // A scalar that no schema names is treated like any other of its kind.
  if not candidates.has(scalar) {
    stand_in = candidates[if scalar is :number(number) { Int(not number.is_integer) } else { 2 }]
    prove every schema in schemas {
      satisfies(:scalar(scalar), schema) == satisfies(:scalar(stand_in), schema)
    }
  }
}

proof fn alike_as_examples(a: Scalar, b: Scalar, fits: [Schema], misses: [Schema]) {
  require are_treated_alike(a, b, fits + misses)
  claim is_example(:scalar(a), fits, misses) == is_example(:scalar(b), fits, misses)
}
