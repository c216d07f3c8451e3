// Adding and subtracting one. These touch only a number's lowest three runs, and share the others.

part of giant

// The result would have been less than zero.
pub data BelowZero {}

BelowZero is Shown {
  fn text(self) -> LogLine { "the result would be below zero" }
}

// Returns the number plus one.
pub fn Giant.increment(self, budget: Budget = Budget {}) -> Giant fails TooLarge {
  claim if succeeds { result.value() == @value() + 1 and result.fits(budget) }
  claim succeeds == budget.holds(@value() + 1)
  decreases (@depth(), 2)

  if @to_int() is some(word) and word < Int.max_value() { return Giant.of(word + 1) }

  // allow(deep-input): each round moves to a run length, so the depth of the number bounds it.
  @ripple_through(1, budget)
}

// Returns the number minus one.
pub fn Giant.decrement(self, budget: Budget = Budget {}) -> Giant fails TooLarge | BelowZero {
  claim if succeeds { result.value() == @value() - 1 and result.fits(budget) }
  claim (fails BelowZero) == (@value() == 0)
  claim succeeds == (@value() > 0 and budget.holds(@value() - 1))

  if @is_zero() { fail BelowZero {} }
  @predecessor(budget)
}

fn Giant.predecessor(self, budget: Budget) -> Giant fails TooLarge {
  proved require @value() > 0
  claim if succeeds { result.value() == @value() - 1 and result.fits(budget) }
  claim succeeds == budget.holds(@value() - 1)
  decreases (@depth(), 2)

  if @to_int() is some(word) { return Giant.of(word - 1) }
  @ripple_through(0, budget)
}

// Flips the copies of `bit` that the number ends with, and the bit above them. A carry ripples
// through ones, and a borrow through zeros.
fn Giant.ripple_through(self, bit: Bit, budget: Budget) -> Giant fails TooLarge {
  spec answer = @value() + 2 * bit - 1
  proved require @value() > 0
  claim if succeeds { result.value() == answer and result.fits(budget) }
  claim succeeds == budget.holds(answer)
  decreases (@depth(), 1)

  if @lowest_bit() != bit { return @flip_lowest_bit(budget) }
  low = @split()
  spec flipped = low.high.value() + 2 * bit - 1
  proof room_for_a_run(flipped, 1 - bit, low.length.value())
  join(low.high.flip_lowest_bit(budget), 1 - bit, low.length, budget)
}

fn Giant.flip_lowest_bit(self, budget: Budget) -> Giant fails TooLarge {
  spec answer = @value() + 1 - 2 * (@value() % 2)
  claim if succeeds { result.value() == answer and result.fits(budget) }
  claim succeeds == budget.holds(answer)
  decreases (@depth(), 0)

  if @to_int() is some(word) { return Giant.of(word ^ 1) }

  Split { high, bit, length } = @split()
  proof run_ends_with_its_bit(high.value(), bit, length.value())
  if length.to_int() == 1 {
    // The bit was a run by itself, so it becomes part of the run above.
    above = high.split()
    prove with_run(above.high.value(), above.bit, above.length.value() + 1) == answer
    proof room_for_a_run(above.high.value(), above.bit, above.length.value() + 1)
    return join(above.high, above.bit, above.length.increment(budget), budget)
  }

  proof {
    upper = with_run(high.value(), bit, length.value() - 1)
    prove with_run(upper, 1 - bit, 1) == answer
    room_for_a_run(upper, 1 - bit, 1)
    room_for_a_run(high.value(), bit, length.value() - 1)
  }

  join(join(high, bit, length.predecessor(budget), budget), 1 - bit, Giant.of(1), budget)
}
