// A number's bit length, which is the sum of its runs' lengths.

part of giant

// Returns how many bits it takes to write the number, which is 0 for zero.
pub fn Giant.bit_length(self, budget: Budget = Budget {}) -> Giant fails TooLarge {
  claim if succeeds {
    has_bit_length(@value(), result.value()) and result.fits(budget)
  }

  claim if budget.covers(@value()) { succeeds }

  runs = @runs()
  proof width_is_bit_length(runs)
  proof covered_bit_length_is_short(@value(), width(runs), budget)
  total_length(runs, budget)
}

// A running total suits a sum of towers, where each total is just a tower, though the lengths are
// far larger to store. Otherwise it can gain runs with each length, and each addition would then
// visit them all.
fn total_length(runs: [Run], budget: Budget) -> Giant fails TooLarge {
  claim if succeeds { result.value() == width(runs) and result.fits(budget) }
  claim if budget.covers(width(runs)) { succeeds }

  simple_running_total(runs, budget) else total_by_halves(runs, budget)
}

// Adds up the lengths from the lowest, or returns none once the total stores more than a few runs
// for each level of nesting.
fn simple_running_total(runs: [Run], budget: Budget) -> Giant? {
  claim if result is some(total) { total.value() == width(runs) and total.fits(budget) }

  var total = Giant.of(0)
  for run in runs {
    total = total.add(run.length, budget) catch _ { return none }
    if total.stored_runs() > 4 * total.depth() { return none }
  }

  total
}

fn total_by_halves(runs: [Run], budget: Budget) -> Giant fails TooLarge {
  claim if succeeds { result.value() == width(runs) and result.fits(budget) }
  claim if budget.covers(width(runs)) { succeeds }
  decreases runs.size

  if runs.is_empty() { return Giant.of(0) }
  if runs is [run] { return budget.admit(run.length) }

  middle = runs.size / 2
  total_by_halves(runs[..middle], budget).add(total_by_halves(runs[middle..], budget), budget)
}
