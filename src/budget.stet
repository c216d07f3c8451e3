// The limits on a number's size, and the failure for going over them.

part of giant

// Limits the result of an operation, and each number that it works out on the way.
pub data Budget {
  // Limits memory. See `Giant.stored_runs`.
  max_runs: Size = 100_000,
  // Limits the stack, since operations recurse into run lengths. See `Giant.depth`.
  max_depth: DepthLimit = 500,
}

// Each level takes about 500 bytes of stack, so the default suits a stack of 1 MiB. With no upper
// end here, a generous budget would overflow the stack where it should refuse.
pub type DepthLimit = Int where 0 <= it <= 10_000

// An operation would have gone over its budget. Each case holds the limit that it would have
// passed.
pub type TooLarge = runs(Size) | depth(Size)

TooLarge is Shown {
  fn text(self) -> LogLine {
    match self {
      :runs(limit) => "the operation needs more runs than the budget's max_runs of {limit}"
      :depth(limit) => "the operation nests deeper than the budget's max_depth of {limit}"
    }
  }
}

// Returns whether the number is within the budget.
pub fn Giant.fits(self, budget: Budget) -> Bool {
  @stored_runs() <= budget.max_runs and @depth() <= budget.max_depth
}

fn Budget.check(self, runs: Int, depth: Int) fails TooLarge {
  claim succeeds == (runs <= @max_runs and depth <= @max_depth)

  if runs > @max_runs { fail :runs(@max_runs) }
  if depth > @max_depth { fail :depth(@max_depth) }
}

// Checks a number that an operation passes on unchanged, which a larger budget may have made.
fn Budget.admit(self, take number: Giant) -> Giant fails TooLarge {
  claim succeeds == number.fits(self)
  claim if succeeds { identical(result, number) }

  @check(number.stored_runs(), number.depth())
  number
}
