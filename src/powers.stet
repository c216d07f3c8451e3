// Powers, by repeated squaring. A power of a power of two only needs the exponents multiplied.

part of giant

// Returns this number to the power `exponent`. Any number to the power 0 is 1, even 0.
pub fn Giant.pow(self, exponent: Giant, budget: Budget = Budget {}) -> Giant fails TooLarge {
  spec power = @value().power(exponent.value())
  claim if succeeds { result.value() == power and result.fits(budget) }
  claim if budget.covers(2 * power) or power <= Int.max_value() { succeeds }
  claim if exponent.value() == 1 or @value() == 2 { succeeds == budget.holds(power) }

  if exponent.is_zero() { return Giant.of(1) }
  if exponent.to_int() == 1 or @is_zero() or @to_int() == 1 { return budget.admit(self) }

  // Multiplying the exponent by 1 could be refused, where the power itself fits.
  if @to_int() == 2 { return Giant.power_of_two(exponent, budget) }

  zeros = @split_low_zeros()
  if zeros.high.to_int() == 1 {
    return Giant.power_of_two(zeros.length.mul(exponent, budget), budget)
  }

  count = exponent.to_int() else fail :runs(budget.max_runs)
  power_by_squaring(self, count, budget)
}

// This works out no power that's higher than the one that's asked for.
fn power_by_squaring(base: Giant, count: Word, budget: Budget) -> Giant fails TooLarge {
  spec power = base.value().power(count)
  proved require base.value() > 0, count > 0
  claim if succeeds { result.value() == power and result.fits(budget) }
  claim if budget.covers(2 * power) or power <= Int.max_value() { succeeds }
  decreases count

  if count == 1 { return budget.admit(base) }

  root = power_by_squaring(base, count / 2, budget)
  square = root.mul(root, budget)
  if count % 2 == 1 { square.mul(base, budget) } else { square }
}
