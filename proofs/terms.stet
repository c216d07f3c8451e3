// Lemmas about terms.

part of giant

spec fn coefficient_between(carried: Int, runs: [Run], bit_above: Int) -> Int {
  with_runs(0, runs) + carried - bit_above * pow2(width(runs))
}

proof fn term_stands_for_its_runs(high: Int, carried: Size, runs: [Run], above: Run) {
  spec number = with_runs(with_run(high, above.bit, above.length.value()), runs)
  spec coefficient = coefficient_between(carried, runs, above.bit)

  require high >= 0, above.bit == 0 or above.length.value() > 0

  claim number + carried >= max(high + above.bit, max(coefficient, -coefficient))
  claim number + carried
    == (high + above.bit) * pow2(above.length.value()) * pow2(width(runs)) + coefficient

  runs_shift_what_is_above(with_run(high, above.bit, above.length.value()), runs)
}

spec fn with_scaled_term(high: Int, term: Term, magnitude: Int) -> Int {
  shifted = high * pow2(term.long_bits.value()) * pow2(term.short_bits)
  if term.coefficient.negative { shifted - magnitude } else { shifted + magnitude }
}

proof fn scaling_a_term(scale: Int, high: Int, term: Term, whole: Int) {
  spec magnitude = term.coefficient.magnitude.value()
  spec total = scale * with_term(high, term)

  require scale >= 0, whole >= with_term(high, term) >= max(high, magnitude)

  claim with_scaled_term(scale * high, term, scale * magnitude) == total
  claim scale * whole >= total >= scale * magnitude >= 0
}

proof fn low_zeros_add_up(a: Int, a_zeros: Int, b: Int, b_zeros: Int) {
  spec product = with_run(a, 0, a_zeros) * with_run(b, 0, b_zeros)

  require a > 0, b > 0, a_zeros >= 0, b_zeros >= 0

  claim product == a * b * pow2(a_zeros + b_zeros)
  claim max(a * b, a_zeros + b_zeros) <= product

  pow2_of_sum(a_zeros, b_zeros)
  exponent_is_below_its_power(a_zeros + b_zeros)
}

spec fn exponent_above(terms: [Term]) -> Int {
  claim result >= 0

  top = terms.last() else return 0
  exponent_above(terms[..terms.size - 1]) + top.short_bits + top.long_bits.value()
}

spec fn flat_sum(terms: [Term]) -> Int {
  top = terms.last() else return 0
  lower = terms[..terms.size - 1]
  top.coefficient.value() * pow2(exponent_above(lower)) + flat_sum(lower)
}

proof fn terms_add_up_flat(high: Int, terms: [Term], total: Int) {
  require add_up_to(high, terms, total)
  decreases terms.size
  claim high * pow2(exponent_above(terms)) + flat_sum(terms) == total

  if terms.last() is some(top) {
    lower = terms[..terms.size - 1]
    terms_add_up_flat(with_term(high, top), lower, total)
    pow2_of_sum(exponent_above(lower), top.short_bits)
    pow2_of_sum(exponent_above(lower) + top.short_bits, top.long_bits.value())
  }
}
