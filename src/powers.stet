// Powers, by repeated squaring. A power of a power of two only needs the exponents multiplied.

part of giant

// Above this, a power is taken to be hopeless. See `Giant.pow`.
const max_exponent = 200_000

// Each squaring doubles an estimate's error, so this leaves 60 good bits for any Int exponent.
const estimate_bits = 128

// Returns this number to the power `exponent`. Any number to the power 0 is 1, even 0.
//
// An exponent above 200,000 is too large, unless this number is 0, 1 or a power of two, or the
// budget has a run for each bit of the answer.
pub fn Giant.pow(self, exponent: Giant, budget: Budget = Budget {}) -> Giant fails TooLarge {
  spec power = @value().power(exponent.value())
  claim if succeeds { result.value() == power and result.fits(budget) }
  claim if budget.covers(2 * power) or power <= Int.max_value() { succeeds }
  claim if exponent.value() == 1 or @value() == 2 { succeeds == budget.holds(power) }
  claim if exponent.value() > 200_000 and @value() > 0 and not is_power_of_two(@value()) {
    succeeds == (power < pow2(budget.max_runs) and budget.max_depth > 0)
  }

  if exponent.is_zero() { return Giant.of(1) }
  if exponent.to_int() == 1 or @is_zero() or @to_int() == 1 { return budget.admit(self) }

  // Multiplying the exponent by 1 could be refused, where the power itself fits.
  if @to_int() == 2 { return Giant.power_of_two(exponent, budget) }

  zeros = @split_low_zeros()
  if zeros.high.to_int() == 1 {
    return Giant.power_of_two(zeros.length.mul(exponent, budget), budget)
  }

  count = exponent.to_int() else fail :runs(budget.max_runs)
  if count <= max_exponent { return power_by_squaring(self, count, budget) }

  // No call refuses an answer if the budget has a run for each of its bits. The estimate refuses
  // the others without the wait, except for one that's only just over 2^max_runs.
  _ = underestimate_power(self, count, budget)
  exact = power_by_squaring(self, count, budget)
  _ = bits_within_max_runs(exact, budget)
  exact
}

pub spec fn is_power_of_two(number: Int) -> Bool {
  any exponent: Int { number == pow2(exponent) }
}

// This works out no power that's higher than the one that's asked for.
fn power_by_squaring(base: Giant, count: Word, budget: Budget) -> Giant fails TooLarge {
  spec power = base.value().power(count)
  proved require base.value() > 0, count > 0
  claim if succeeds { result.value() == power and result.fits(budget) }
  claim if budget.covers(2 * power) or power <= Int.max_value() { succeeds }
  decreases count

  if count == 1 { return budget.admit(base) }

  root = power_by_squaring(base, count / 2, budget)
  square = root.mul(root, budget)
  if count % 2 == 1 { square.mul(base, budget) } else { square }
}

// Returns the power or a little less, from just the leading bits of each factor. Fails if even that
// has more bits than the budget has runs.
fn underestimate_power(base: Giant, count: Word, budget: Budget) -> Giant fails TooLarge {
  spec power = base.value().power(count)
  proved require base.value() > 0, count > 0
  claim if succeeds { result.value() <= power }
  claim if power < pow2(budget.max_runs) and budget.max_depth > 0 { succeeds }
  decreases count

  factor = keep_leading_bits(base, budget)
  if count == 1 { return factor }

  root = underestimate_power(factor, count / 2, budget)
  square = root.mul(root, budget)
  keep_leading_bits(if count % 2 == 1 { square.mul(factor, budget) } else { square }, budget)
}

// Clears all but the highest `estimate_bits` of a number's bits.
fn keep_leading_bits(number: Giant, budget: Budget) -> Giant fails TooLarge {
  claim if succeeds { result.value() <= number.value() }
  claim if number.value() < pow2(budget.max_runs) and budget.max_depth > 0 { succeeds }

  cleared = Giant.of(max(bits_within_max_runs(number, budget) - estimate_bits, 0))
  number.shr(cleared, budget).shl(cleared, budget)
}

// Returns how many bits a number has. Fails if that's more than the budget has runs.
fn bits_within_max_runs(number: Giant, budget: Budget) -> Word fails TooLarge {
  claim succeeds == (number.value() < pow2(budget.max_runs))

  if not has_width_within(number.runs(), budget.max_runs) { fail :runs(budget.max_runs) }
  number.bit_length(budget).to_int() else never
}
