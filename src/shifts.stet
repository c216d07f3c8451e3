// Shifts, whose counts are Giants too.

part of giant

// Returns this number times 2^count.
pub fn Giant.shl(self, count: Giant, budget: Budget = Budget {}) -> Giant fails TooLarge {
  claim if succeeds {
    result.value() == @value() * pow2(count.value()) and result.fits(budget)
  }

  append_run(self, 0, count, budget)
}

// Returns this number divided by 2^count, rounded down.
pub fn Giant.shr(self, count: Giant, budget: Budget = Budget {}) -> Giant fails TooLarge {
  spec quotient = @value() / pow2(count.value())
  claim if succeeds { result.value() == quotient and result.fits(budget) }

  var rest = self, to_drop = count
  while not rest.is_zero() {
    invariant rest.value() / pow2(to_drop.value()) == quotient
    decreases rest.value()

    Split { high, bit, length } = rest.split()
    left = difference(to_drop, length, budget) catch refusal {
      // What's left of the count can be far larger to store than either number, and isn't needed if
      // every bit is dropped. This isn't tested first, since it visits all the runs.
      bits = @bit_length(budget)
      if bits.compare(count, budget) > 0 { fail refusal }
      proof pow2_grows(bits.value(), count.value())
      return Giant.of(0)
    }

    proof shifting_a_run_out(high.value(), bit, length.value(), to_drop.value())
    if left.is_negative { return join(high, bit, left.magnitude, budget) }
    (rest, to_drop) = (high, left.magnitude)
  }

  rest
}
