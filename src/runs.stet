// A number as a list of runs. Such a list always has the lowest run first.

part of giant

// `length` copies of `bit`.
pub data Run { bit: Bit, length: Giant }

// Returns the number's runs, lowest first. They alternate, and the last is of ones. Zero has none.
pub fn Giant.runs(self) -> List<Run> {
  claim with_runs(0, result) == @value() and are_whole_runs(0, result)

  var runs = List<Run>(), rest = self
  while not rest.is_zero() {
    invariant with_runs(rest.value(), runs) == @value() and are_whole_runs(rest.value(), runs)
    decreases rest.value()

    Split { high, bit, length } = rest.split()
    runs.push(Run { bit, length })
    rest = high
  }

  runs
}

// The number whose bits are those of `high`, followed by those of the runs.
pub spec fn with_runs(high: Int, runs: [Run]) -> Int {
  top = runs.last() else return high
  with_runs(with_run(high, top.bit, top.length.value()), runs[..runs.size - 1])
}

// No run is empty, or has the same bit as what's above it.
pub spec fn are_whole_runs(high: Int, runs: [Run]) -> Bool {
  top = runs.last() else return true
  is_whole_run(high, top.bit, top.length.value())
    and are_whole_runs(with_run(high, top.bit, top.length.value()), runs[..runs.size - 1])
}

// It takes exactly `count` bits to write the number.
pub spec fn has_bit_length(number: Int, count: Int) -> Bool {
  number < pow2(count) and (count == 0 or pow2(count - 1) <= number)
}
