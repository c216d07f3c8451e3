// Shifts, whose counts are Giants too.

part of giant

// Returns this number times 2^count.
pub fn Giant.shl(self, count: Giant, budget: Budget = Budget {}) -> Giant fails TooLarge {
  spec product = @value() * pow2(count.value())
  claim if succeeds { result.value() == product and result.fits(budget) }
  claim if budget.covers(product) { succeeds }
  claim if @value() % 2 == 1 { succeeds == budget.holds(product) }

  append_run(self, 0, count, budget)
}

// Returns this number divided by 2^count, rounded down.
pub fn Giant.shr(self, count: Giant, budget: Budget = Budget {}) -> Giant fails TooLarge {
  spec quotient = @value() / pow2(count.value())
  claim if succeeds { result.value() == quotient and result.fits(budget) }
  claim if budget.covers(@value()) { succeeds }

  // A shift that drops every bit isn't refused, if the budget is enough to tell that it does.
  claim if @bit_length(budget) returns size and size.compare(count, budget) returns sign {
    sign > 0 or succeeds
  }

  claim if @value() <= count.value() and @compare(count, budget) succeeds { succeeds }
  claim if @depth() < count.depth() { succeeds }

  if @depth() < count.depth() {
    proof deeper_count_is_over_the_bit_length(self, count)
    return Giant.of(0)
  }

  if order_by_peaks(self, count, 1, budget) == -1 { return Giant.of(0) }

  proof exponent_is_below_its_power(count.value())
  var rest = self, to_drop = count
  while not rest.is_zero() {
    invariant rest.value() / pow2(to_drop.value()) == quotient
    invariant rest.value() <= @value() and to_drop.value() <= count.value()
    decreases rest.value()

    Split { high, bit, length } = rest.split()
    proof covered_run_is_short(rest.split(), budget)
    left = difference(to_drop, length, budget) catch refusal {
      // What's left of the count can be far larger to store than either number, and isn't needed if
      // every bit is dropped. This isn't tested first, since it visits all the runs.
      if @is_shifted_out_by(count, budget) { return Giant.of(0) }
      fail refusal
    }

    proof shifting_a_run_out(high.value(), bit, length.value(), to_drop.value())
    if left.is_negative {
      proof some_bits_are_left(@value(), count.value())
      return join(high, bit, left.magnitude, budget)
    }

    (rest, to_drop) = (high, left.magnitude)
  }

  rest
}

// Returns whether a shift right drops every bit, or false if the budget isn't enough to tell.
fn Giant.is_shifted_out_by(self, count: Giant, budget: Budget) -> Bool {
  claim if result { @value() < pow2(count.value()) }
  claim if budget.covers(@value()) and @value() < pow2(count.value()) { result }

  // No number has more bits than its value, and this needs no room for its bit length.
  proof exponent_is_below_its_power(count.value())
  if is_known_at_most(self, count, budget) { return true }

  bits = @bit_length(budget) catch _ { return false }
  proof covered_bit_length_is_short(@value(), bits.value(), budget)
  proof if bits.value() > count.value() { pow2_grows(count.value(), bits.value() - 1) }

  is_known_at_most(bits, count, budget)
}

fn is_known_at_most(a: Giant, b: Giant, budget: Budget) -> Bool {
  (a.compare(b, budget) <= 0) catch _ { false }
}

// A number, as its lowest runs and the bits above them.
type Cut { high: Split, low: List<Run> }

// Cuts off the lowest `count` bits, or all of them if there are no more than that. Returns none if
// the budget isn't enough to find the place.
fn Giant.cut(self, count: Giant, budget: Budget) -> Cut? {
  claim if result is some(cut) {
    cut.high.value() * pow2(count.value()) + with_runs(0, cut.low) == @value()
  }

  claim if result is some(cut) { with_runs(0, cut.low) < pow2(count.value()) }

  var rest = self, to_take = count, low = List<Run>()
  while not rest.is_zero() and not to_take.is_zero() {
    invariant with_runs(rest.value(), low) == @value()
    invariant width(low) + to_take.value() == count.value()
    decreases rest.value()

    Split { high, bit, length } = rest.split()
    left = difference(to_take, length, budget) catch _ { return none }
    if left.is_negative {
      proof equal_runs_merge(high.value(), bit, left.magnitude.value(), to_take.value())
      low.push(Run { bit, length: to_take })
      proof runs_shift_what_is_above(with_run(high.value(), bit, left.magnitude.value()), low)
      return Cut { high: Split { high, bit, length: left.magnitude }, low }
    }

    low.push(Run { bit, length })
    (rest, to_take) = (high, left.magnitude)
  }

  proof runs_shift_what_is_above(rest.value(), low)
  proof pow2_grows(width(low), count.value())
  Cut { high: Split.before(rest), low }
}
