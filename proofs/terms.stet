// Lemmas about terms.

part of giant

spec fn coefficient_between(bit_below: Int, runs: [Run], bit_above: Int) -> Int {
  with_runs(0, runs) + bit_below - bit_above * pow2(width(runs))
}

proof fn term_stands_for_its_runs(high: Int, bit_below: Bit, runs: [Run], above: Run) {
  spec number = with_runs(with_run(high, above.bit, above.length.value()), runs)
  spec coefficient = coefficient_between(bit_below, runs, above.bit)

  require high >= 0, above.bit == 0 or above.length.value() > 0

  claim number + bit_below >= max(high + above.bit, max(coefficient, -coefficient))
  claim number + bit_below
    == (high + above.bit) * pow2(above.length.value()) * pow2(width(runs)) + coefficient

  runs_shift_what_is_above(with_run(high, above.bit, above.length.value()), runs)
}

spec fn with_scaled_term(high: Int, term: Term, magnitude: Int) -> Int {
  shifted = high * pow2(term.long_bits.value()) * pow2(term.short_bits)
  if term.coefficient.negative { shifted - magnitude } else { shifted + magnitude }
}

proof fn scaling_a_term(scale: Int, high: Int, term: Term, whole: Int) {
  spec magnitude = term.coefficient.magnitude.value()
  spec total = scale * with_term(high, term)

  require scale >= 0, whole >= with_term(high, term) >= max(high, magnitude)

  claim with_scaled_term(scale * high, term, scale * magnitude) == total
  claim scale * whole >= total >= scale * magnitude >= 0
}
