// Lemmas for long division.

part of giant

proof fn bringing_down(quotient: Int, remainder: Int, runs: [Run], divisor: Int) {
  spec shifted = quotient * pow2(width(runs))

  require quotient >= 0, 0 <= remainder < divisor

  claim with_runs(quotient * divisor + remainder, runs)
    == shifted * divisor + with_runs(remainder, runs)
  claim 0 <= shifted <= shifted * divisor
  claim with_runs(remainder, runs) < divisor * pow2(width(runs))

  runs_shift_what_is_above(quotient * divisor + remainder, runs)
  runs_shift_what_is_above(remainder, runs)
}

// The remainder stays below the divisor while `count` bits are brought down, starting with `next`.
spec fn has_room_for(count: Int, remainder: Int, next: Run, divisor: Int) -> Bool {
  (remainder + 1) * pow2(count) <= divisor
    or (remainder == 0 and next.bit == 0 and count <= next.length.value())
}

// The quotient does go on as the step says.
spec fn is_ahead(step: Step, remainder: Int, next: Run, divisor: Int) -> Bool {
  match step {
    :zeros(length) => has_room_for(length.value(), remainder, next, divisor)
    :ones(length) => has_room_for(length.value(), divisor - 1 - remainder, next.inverse(), divisor)
    :digit(_) => true
  }
}

proof fn shorter_number_has_room(number: Int, bits: Int, divisor: Int, divisor_bits: Int) {
  require 0 <= number < divisor, bits >= 0, divisor_bits >= 0
  require has_bit_length(number, bits), has_bit_length(divisor, divisor_bits)
  claim bits <= divisor_bits
  claim if bits < divisor_bits { (number + 1) * pow2(divisor_bits - bits - 1) <= divisor }

  if bits > divisor_bits { pow2_grows(divisor_bits, bits - 1) }
  if bits < divisor_bits { pow2_of_sum(bits, divisor_bits - bits - 1) }
}

proof fn step_suits_its_piece(
  step: Step,
  remainder: Int,
  whole: [Run],
  upper: [Run],
  lower: [Run],
  divisor: Int,
) {
  spec number = with_runs(remainder, upper)

  require is_made_of(whole, upper, lower), whole.size > 0, width(upper) <= step.width().value()
  require 0 <= remainder < divisor, is_ahead(step, remainder, whole[whole.size - 1], divisor)

  claim if step is :zeros(_) { number < divisor }
  claim if step is :ones(_) { number >= (pow2(width(upper)) - 1) * divisor }

  upper_part_within_the_top_run(whole, upper, lower)
  runs_shift_what_is_above(remainder, upper)
  pow2_grows(width(upper), step.width().value())
}

proof fn mirroring_a_step(remainder: Int, runs: [Run], inverse: [Run], divisor: Int) {
  require identical(inverse, runs.map(run => run.inverse()))
  claim with_runs(divisor - 1 - remainder, inverse)
    == divisor * pow2(width(runs)) - 1 - with_runs(remainder, runs)

  inverting_negates(divisor - 1 - remainder, runs, inverse)
  runs_shift_what_is_above(remainder - divisor, runs)
  runs_shift_what_is_above(remainder, runs)
}

proof fn digit_adds_its_width(number: Int, divisor: Int, bits: Int, digit_bits: Int) {
  require bits >= 0, digit_bits >= 0, divisor < pow2(bits), number < divisor * pow2(digit_bits)
  claim number < pow2(bits + digit_bits)

  pow2_of_sum(bits, digit_bits)
}

proof fn top_bits_are_few(number: Int, dropped: Int, kept: Int) {
  require dropped >= 0, kept >= 0, 0 <= number < pow2(dropped + kept)
  claim number / pow2(dropped) < pow2(kept)
}

proof fn estimate_is_not_too_high(number: Int, divisor: Int, unit: Int, half: Int) {
  require number >= 0, divisor > 0, unit > 0, half == number / unit / (2 * (divisor / unit + 1))
  claim 2 * divisor * half <= number and half <= number

  rounded_up = divisor / unit + 1

  // The divisor was rounded up.
  prove divisor <= rounded_up * unit

  // The number was rounded down.
  prove 2 * rounded_up * half * unit <= number
}
