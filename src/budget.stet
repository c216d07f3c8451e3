// The limits on a number's size, and the failure for going over them.

part of giant

// Limits the result of an operation, and each number that it works out on the way.
pub data Budget {
  // Limits the memory that each number takes. See `Giant.stored_runs`.
  max_runs: Size = 100_000,
  // Limits the stack, since operations recurse into run lengths. See `Giant.depth`.
  max_depth: DepthLimit = 500,
}

// Each level takes about 500 bytes of stack, so the default suits a stack of 1 MiB. With no upper
// end here, a generous budget would overflow the stack where it should refuse.
pub type DepthLimit = Int where 0 <= it <= 10_000

// An operation would have gone over its budget. Each case holds the limit that it would have
// passed.
pub type TooLarge = runs(Size) | depth(Size)

TooLarge is Shown {
  fn text(self) -> LogLine {
    match self {
      :runs(limit) => "the operation needs more runs than the budget's max_runs of {limit}"
      :depth(limit) => "the operation nests deeper than the budget's max_depth of {limit}"
    }
  }
}

// Returns whether the number is within the budget.
pub fn Giant.fits(self, budget: Budget) -> Bool {
  claim result == budget.holds(@value())

  @stored_runs() <= budget.max_runs and @depth() <= budget.max_depth
}

fn Budget.check(self, runs: Int, depth: Int) fails TooLarge {
  claim succeeds == (runs <= @max_runs and depth <= @max_depth)

  if runs > @max_runs { fail :runs(@max_runs) }
  if depth > @max_depth { fail :depth(@max_depth) }
}

// Checks a number that an operation passes on unchanged, which a larger budget may have made.
fn Budget.admit(self, take number: Giant) -> Giant fails TooLarge {
  claim succeeds == number.fits(self)
  claim if succeeds { identical(result, number) }
  claim if @covers(number.value()) { succeeds }

  @check(number.stored_runs(), number.depth())
  number
}

// The number would be within the budget, if it were stored. Unlike `fits`, this can be asked of an
// answer that was refused.
pub spec fn Budget.holds(self, number: Int) -> Bool {
  runs_to_store(number) <= @max_runs and depth_to_store(number) <= @max_depth
}

// The number has so few bits that the budget holds it and every smaller one, whatever their runs.
pub spec fn Budget.covers(self, number: Int) -> Bool {
  number <= Int.max_value() or (@max_depth > 0 and number < pow2(@max_runs + 63))
}

pub spec fn runs_to_store(number: Int) -> Int {
  opaque

  decreases number
  claim result >= 0 and (result == 0) == (number <= Int.max_value())

  if number <= Int.max_value() { return 0 }
  runs_to_store(above_lowest_run(number)) + runs_to_store(lowest_run(number)) + 1
}

pub spec fn depth_to_store(number: Int) -> Int {
  opaque

  decreases number
  claim result >= 0 and (result == 0) == (number <= Int.max_value())

  if number <= Int.max_value() { return 0 }
  max(depth_to_store(above_lowest_run(number)), depth_to_store(lowest_run(number)) + 1)
}

// How many equal bits a number ends with.
pub spec fn lowest_run(number: Int) -> Int {
  decreases number
  claim 1 <= result <= max(1, number - 1)

  if number > 0 and number / 2 % 2 == number % 2 { lowest_run(number / 2) + 1 } else { 1 }
}

// The number that's left without those bits.
pub spec fn above_lowest_run(number: Int) -> Int {
  decreases number
  claim if number > 0 { 0 <= result < number }

  if number > 0 and number / 2 % 2 == number % 2 {
    above_lowest_run(number / 2)
  } else {
    number / 2
  }
}
