// Shifts, whose counts are Giants too.

part of giant

// Returns this number times 2^count.
pub fn Giant.shl(self, count: Giant, budget: Budget = Budget {}) -> Giant fails TooLarge {
  spec product = @value() * pow2(count.value())
  claim if succeeds { result.value() == product and result.fits(budget) }
  claim if budget.covers(product) { succeeds }
  claim if @value() % 2 == 1 { succeeds == budget.holds(product) }

  append_run(self, 0, count, budget)
}

// Returns this number divided by 2^count, rounded down.
pub fn Giant.shr(self, count: Giant, budget: Budget = Budget {}) -> Giant fails TooLarge {
  spec quotient = @value() / pow2(count.value())
  claim if succeeds { result.value() == quotient and result.fits(budget) }
  claim if budget.covers(@value()) { succeeds }

  // A shift that drops every bit isn't refused, if the budget is enough to tell that it does.
  claim if @bit_length(budget) returns size and size.compare(count, budget) returns sign {
    sign > 0 or succeeds
  }

  claim if @value() <= count.value() and @compare(count, budget) succeeds { succeeds }
  claim if @depth() < count.depth() { succeeds }

  if @depth() < count.depth() {
    proof deeper_count_is_over_the_bit_length(self, count)
    return Giant.of(0)
  }

  if is_shifted_out_by_peaks(self, count, budget) { return Giant.of(0) }

  proof exponent_is_below_its_power(count.value())
  cut = @cut_low_bits(count, :dropped, budget) catch refusal {
    // What's left of the count can be far larger to store than either number, and isn't needed if
    // every bit is dropped. This isn't tested first, since it visits all the runs.
    if @is_shifted_out_by(count, budget) { return Giant.of(0) }
    fail refusal
  }

  proof if cut.high.value() > 0 { some_bits_are_left(@value(), count.value()) }
  cut.high.number(budget)
}

// Returns whether a shift right drops every bit, or false if the budget isn't enough to tell.
fn Giant.is_shifted_out_by(self, count: Giant, budget: Budget) -> Bool {
  claim if result { @value() < pow2(count.value()) }
  claim if budget.covers(@value()) and @value() < pow2(count.value()) { result }

  // No number has more bits than its value, and this needs no room for its bit length.
  proof exponent_is_below_its_power(count.value())
  if order_if_known(self, count, budget) is some(-1 | 0) { return true }

  bits = @bit_length(budget) catch _ { return false }
  proof covered_bit_length_is_short(@value(), bits.value(), budget)
  proof if bits.value() > count.value() { pow2_grows(count.value(), bits.value() - 1) }

  order_if_known(bits, count, budget) is some(-1 | 0)
}
