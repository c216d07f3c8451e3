// Multiplication.

part of giant

// Multiplying by runs takes a step for each pair of them. Ordinary multiplication is faster if both
// factors have at least this many runs, of at most this mean length.
const dense_runs = 32
const dense_run_length = 256

// Returns the product.
pub fn Giant.mul(self, other: Giant, budget: Budget = Budget {}) -> Giant fails TooLarge {
  claim if succeeds {
    result.value() == @value() * other.value() and result.fits(budget)
  }

  if @to_int() is some(a) and other.to_int() is some(b) and a.checked_mul(b) is some(product) {
    return Giant.of(product)
  }

  (own_runs, other_runs) = (@runs(), other.runs())
  if min(own_runs.size, other_runs.size) >= dense_runs
      and @to_nat(own_runs.size * dense_run_length) is some(a)
      and other.to_nat(other_runs.size * dense_run_length) is some(b) {
    return Giant.from_nat(a.mul(b), budget)
  }

  if own_runs.size <= other_runs.size {
    other.times_runs(own_runs, budget)
  } else {
    @times_runs(other_runs, budget)
  }
}

// Horner's rule, a run at a time. A run of n ones is 2^n - 1, so it takes one sum and one
// difference however long it is.
fn Giant.times_runs(self, runs: [Run], budget: Budget) -> Giant fails TooLarge {
  claim if succeeds {
    result.value() == @value() * with_runs(0, runs) and result.fits(budget)
  }

  var product = Giant.of(0)
  spec var high = 0
  for at, run in reverse runs {
    invariant high >= 0 and with_runs(high, runs[..at]) == with_runs(0, runs)
    invariant product.value() == @value() * high and product.fits(budget)

    spec high = with_run(high, run.bit, run.length.value())
    if run.bit == 0 {
      product = product.shl(run.length, budget)
    } else {
      too_much = product.add(self, budget).shl(run.length, budget)
      product = difference(too_much, self, budget).magnitude
    }
  }

  product
}
