// Powers, by repeated squaring. A power of a power of two only needs the exponents multiplied.

part of giant

// Above this, a power is taken to be hopeless. See `Giant.pow`.
const max_exponent = 200_000

// Each squaring doubles an estimate's error, so this leaves 60 good bits for any Int exponent.
const estimate_bits = 128

// Returns this number to the power `exponent`. Any number to the power 0 is 1, even 0.
//
// An exponent above 200,000 is too large, unless this number is 0, 1 or a power of two, or the
// budget has a run for each bit of the answer.
pub fn Giant.pow(self, exponent: Giant, budget: Budget = Budget {}) -> Giant fails TooLarge {
  spec power = @value().power(exponent.value())
  claim if succeeds { result.value() == power and result.fits(budget) }
  claim if budget.has_run_for_each_bit(power) or power <= Int.max_value() { succeeds }
  claim if exponent.value() == 1 or @value() == 2 { succeeds == budget.holds(power) }
  claim every zeros: Giant {
    if @value() == pow2(zeros.value()) and zeros.mul(exponent, budget) succeeds {
      succeeds == budget.holds(power)
    }
  }

  claim if exponent.value() > 200_000 and @value() > 0 and not is_power_of_two(@value()) {
    succeeds == budget.has_run_for_each_bit(power)
  }

  proof powers_of_small_bases(exponent.value())
  if exponent.is_zero() { return Giant.of(1) }
  if exponent.to_int() == 1 or @is_zero() or @to_int() == 1 { return budget.admit(self) }

  // Multiplying the exponent by 1 could be refused, where the power itself fits.
  if @to_int() == 2 { return Giant.power_of_two(exponent, budget) }

  if @exact_log2() is some(zeros) {
    proof zeros_multiply(zeros.value(), exponent.value())
    return Giant.power_of_two(zeros.mul(exponent, budget), budget)
  }

  proof giant_exponent_gives_too_many_bits(@value(), exponent.value(), budget)
  proof a_run_for_each_bit_leaves_room(budget)
  count = exponent.to_int() else fail :runs(budget.max_runs)
  if count <= max_exponent { return power_by_squaring(self, count, budget) }

  // No call refuses an answer if the budget has a run for each of its bits. The estimate refuses
  // the others without the wait, except for one that's only just over 2^max_runs.
  _ = underestimate_power(self, count, budget)
  exact = power_by_squaring(self, count, budget)
  _ = bits_within_max_runs(exact, budget)
  exact
}

// The number has at most `max_runs` bits, and the budget is deep enough to store runs at all.
pub spec fn Budget.has_run_for_each_bit(self, number: Int) -> Bool {
  @max_depth > 0 and number < pow2(@max_runs)
}

pub spec fn is_power_of_two(number: Int) -> Bool {
  decreases number

  if number <= 1 { number == 1 } else { number % 2 == 0 and is_power_of_two(number / 2) }
}

// This works out no power that's higher than the one that's asked for.
fn power_by_squaring(base: Giant, count: Word, budget: Budget) -> Giant fails TooLarge {
  spec power = base.value().power(count)
  proved require base.value() > 0, count > 0
  claim if succeeds { result.value() == power and result.fits(budget) }
  claim if budget.covers(2 * power) or power <= Int.max_value() { succeeds }
  decreases count

  if count == 1 { return budget.admit(base) }

  proof squaring_doubles_the_exponent(base.value(), count)
  root = power_by_squaring(base, count / 2, budget)
  square = root.mul(root, budget)
  if count % 2 == 1 { square.mul(base, budget) } else { square }
}

// Returns the power or a little less, from just the leading bits of each factor. Fails if even that
// has more bits than the budget has runs.
fn underestimate_power(base: Giant, count: Word, budget: Budget) -> Giant fails TooLarge {
  spec power = base.value().power(count)
  proved require base.value() > 0, count > 0
  claim if succeeds { 0 < result.value() <= power }
  claim if budget.has_run_for_each_bit(power) { succeeds }
  decreases count

  proof squaring_doubles_the_exponent(base.value(), count)
  factor = keep_leading_bits(base, budget)
  if count == 1 { return factor }

  proof power_grows_with_base(factor.value(), base.value(), count / 2)
  root = underestimate_power(factor, count / 2, budget)
  proof smaller_factors_give_less(base.value(), count, factor.value(), root.value())
  proof a_run_for_each_bit_leaves_room(budget)
  square = root.mul(root, budget)
  keep_leading_bits(if count % 2 == 1 { square.mul(factor, budget) } else { square }, budget)
}

// Clears all but the highest `estimate_bits` of a number's bits.
fn keep_leading_bits(number: Giant, budget: Budget) -> Giant fails TooLarge {
  proved require number.value() > 0
  claim if succeeds { 0 < result.value() <= number.value() }
  claim if budget.has_run_for_each_bit(number.value()) { succeeds }

  bits = bits_within_max_runs(number, budget)
  cleared = Giant.of(max(bits - estimate_bits, 0))
  proof pow2_grows(cleared.value(), bits - 1)
  proof a_run_for_each_bit_leaves_room(budget)
  number.shr(cleared, budget).shl(cleared, budget)
}

// Returns how many bits a number has. Fails if that's more than the budget has runs.
fn bits_within_max_runs(number: Giant, budget: Budget) -> Word fails TooLarge {
  claim succeeds == (number.value() < pow2(budget.max_runs))
  claim if succeeds { has_bit_length(number.value(), result) }

  runs = number.runs()
  proof width_is_bit_length(runs)
  if not has_width_within(runs, budget.max_runs) { fail :runs(budget.max_runs) }
  total_length(runs, budget).to_int() else never
}
