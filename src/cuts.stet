// Cutting a number's bits, at a count from the bottom or from the top. A cut takes each run's
// length off the count, and what's left has to fit the budget. So neither kind can stand in for the
// other: a count from the far end leaves different numbers on the way.

part of giant

// A number, as its lowest runs and the bits above them.
type Cut { high: Split, low: List<Run> }

// What becomes of the runs below a cut. A shift has no use for them, and listing them takes time.
type LowRuns = listed | dropped

// Cuts off the lowest `count` bits, or all of them if there are no more than that. It's inline so
// that a shift doesn't pay for the tests of `low_runs`.
inline fn Giant.cut_low_bits(self, count: Giant, low_runs: LowRuns, budget: Budget) -> Cut
    fails TooLarge {
  spec quotient = @value() / pow2(count.value())
  claim if succeeds { result.high.value() == quotient }
  claim if succeeds and low_runs is :listed {
    with_runs(0, result.low) == @value() % pow2(count.value())
  }

  claim if budget.covers(max(@value(), count.value())) { succeeds }

  var rest = self, wanted = count, low = List<Run>()
  while not rest.is_zero() {
    invariant rest.value() / pow2(wanted.value()) == quotient
    invariant rest.value() <= @value() and wanted.value() <= count.value()
    invariant if low_runs is :listed {
      with_runs(rest.value(), low) == @value() and width(low) + wanted.value() == count.value()
    }

    decreases rest.value()

    // A shift goes on into the next run. Stopping here would change which shifts are refused.
    if low_runs is :listed and wanted.is_zero() { break }

    Split { high, bit, length } = rest.split()
    proof parts_are_smaller(high.value(), bit, length.value())
    left = difference(wanted, length, budget)
    proof shifting_a_run_out(high.value(), bit, length.value(), wanted.value())
    if left.is_negative {
      proof equal_runs_merge(high.value(), bit, left.magnitude.value(), wanted.value())
      if low_runs is :listed { low.push(Run { bit, length: wanted }) }
      proof runs_shift_what_is_above(with_run(high.value(), bit, left.magnitude.value()), low)
      return Cut { high: Split { high, bit, length: left.magnitude }, low }
    }

    if low_runs is :listed { low.push(Run { bit, length }) }
    (rest, wanted) = (high, left.magnitude)
  }

  proof runs_shift_what_is_above(rest.value(), low)
  proof pow2_grows(width(low), count.value())
  Cut { high: Split.before(rest), low }
}

// The bits that were taken off the top of some runs. The width counts any zeros at the top.
type Piece { runs: List<Run>, width: Giant }
  claim @width.value() == width(@runs)

// Takes `count` bits off the top of the runs, or all of them if there are no more than that.
fn take_top_bits(edit runs: List<Run>, count: Giant, budget: Budget) -> Piece fails TooLarge {
  claim if succeeds { is_made_of(old runs, result.runs, runs) }
  claim if succeeds { result.width.value() == min(count.value(), width(old runs)) }
  claim if succeeds and width(old runs) <= count.value() { runs.is_empty() }
  claim if max(count.value(), width(old runs)) <= Int.max_value() { succeeds }

  var wanted = count
  for at in reverse 0..runs.size {
    invariant wanted.value() == count.value() - width(runs[at..])

    proof runs_can_be_cut(0, runs[at..], 1)
    Run { bit, length } = runs[at]
    gap = difference(wanted, length, budget)
    if gap.is_negative {
      var taken = runs.split_off(at)
      taken[0] = Run { bit, length: wanted }
      runs.push(Run { bit, length: gap.magnitude })
      proof cutting_a_run(old runs, at, taken, runs)
      return Piece { runs: taken, width: count }
    }

    wanted = gap.magnitude
  }

  Piece { width: difference(count, wanted, budget).magnitude, runs: replace(edit runs, []) }
}
