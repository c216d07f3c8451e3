// A number as a list of runs. Such a list always has the lowest run first.

part of giant

// `length` copies of `bit`.
pub data Run { bit: Bit, length: Giant }

fn Run.inverse(self) -> Run { Run { bit: 1 - @bit, length: @length } }

// Returns the number's runs, lowest first. They alternate, and the last is of ones. Zero has none.
pub fn Giant.runs(self) -> List<Run> {
  claim with_runs(0, result) == @value() and are_whole_runs(0, result)

  var runs = List<Run>(), rest = self
  while not rest.is_zero() {
    invariant with_runs(rest.value(), runs) == @value() and are_whole_runs(rest.value(), runs)
    decreases rest.value()

    Split { high, bit, length } = rest.split()
    runs.push(Run { bit, length })
    rest = high
  }

  runs
}

// Returns the number that has these runs, lowest first. They may be empty, and needn't alternate.
pub fn Giant.from_runs(runs: [Run], budget: Budget = Budget {}) -> Giant fails TooLarge {
  claim if succeeds { result.value() == with_runs(0, runs) and result.fits(budget) }
  claim if budget.covers(with_runs(0, runs)) { succeeds }

  append_runs(Giant.of(0), runs, budget)
}

fn append_runs(take high: Giant, runs: [Run], budget: Budget) -> Giant fails TooLarge {
  claim if succeeds {
    result.value() == with_runs(high.value(), runs) and result.fits(budget)
  }

  claim if budget.covers(with_runs(high.value(), runs)) { succeeds }
  decreases (with_runs(high.value(), runs), 1)

  spec whole = with_runs(high.value(), runs)
  var number = budget.admit(high)
  for at, run in reverse runs {
    invariant with_runs(number.value(), runs[..at]) == whole and number.fits(budget)

    number = append_run(number, run.bit, run.length, budget)
  }

  number
}

// Puts `length` copies of `bit` below the bits of `high`. Unlike `join`, it takes any run.
fn append_run(take high: Giant, bit: Bit, length: Giant, budget: Budget) -> Giant fails TooLarge {
  claim if succeeds {
    result.value() == with_run(high.value(), bit, length.value()) and result.fits(budget)
  }

  claim if budget.covers(with_run(high.value(), bit, length.value())) { succeeds }
  claim if high.value() % 2 != bit {
    succeeds == budget.holds(with_run(high.value(), bit, length.value()))
  }

  decreases (with_run(high.value(), bit, length.value()), 0)

  if length.is_zero() or (high.is_zero() and bit == 0) { return budget.admit(high) }
  if high.lowest_bit() != bit { return join(high, bit, length, budget) }

  above = high.split()
  proof run_ends_with_its_bit(above.high.value(), above.bit, above.length.value())
  proof equal_runs_merge(above.high.value(), bit, above.length.value(), length.value())
  proof parts_are_smaller(above.high.value(), bit, above.length.value() + length.value())
  join(above.high, bit, above.length.add(length, budget), budget)
}

// The number whose bits are those of `high`, followed by those of the runs.
pub spec fn with_runs(high: Int, runs: [Run]) -> Int {
  claim if high >= 0 { result >= high }

  top = runs.last() else return high
  with_runs(with_run(high, top.bit, top.length.value()), runs[..runs.size - 1])
}

// No run is empty, or has the same bit as what's above it.
pub spec fn are_whole_runs(high: Int, runs: [Run]) -> Bool {
  top = runs.last() else return true
  is_whole_run(high, top.bit, top.length.value())
    and are_whole_runs(with_run(high, top.bit, top.length.value()), runs[..runs.size - 1])
}

// It takes exactly `count` bits to write the number.
pub spec fn has_bit_length(number: Int, count: Int) -> Bool {
  number < pow2(count) and (count == 0 or pow2(count - 1) <= number)
}
