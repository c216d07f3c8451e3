// Ways to tell early that a quotient has more runs than the budget. Long division would find that
// out too, but it visits the whole remainder for each run on the way.

part of giant

// A number's highest runs aren't stored as far as they fit in an Int.
const free_runs = 63

// Returns true only if the quotient gets too many runs from `next`, the dividend's next run.
//
// Along a run of zeros, each bit doubles the remainder. Unless it comes to 0, the quotient then has
// both a 0 and a 1 in every stretch that's as wide as the divisor. Ones mirror zeros.
fn repeats_too_often(remainder: Giant, next: Run, divisor: Divisor, budget: Budget) -> Bool {
  proved require remainder.value() < divisor.number.value()
  claim if result { next.length.value() > budget.max_runs + 63 }

  repeats = budget.max_runs + free_runs + 1
  if not next.length.is_over(repeats) { return false }

  doubled = (if next.bit == 0 { remainder } else { divisor.mirror(remainder, budget) }) catch _ {
    return false
  }

  if doubled.is_zero() { return false }

  // With as many factors of two as the divisor has, no more of them can make it a multiple.
  enough = divisor.width.mul(Giant.of(repeats), budget) catch _ { return false }
  is_known_at_most(enough, next.length, budget)
    and is_known_at_most(
      divisor.number.split_low_zeros().length,
      doubled.split_low_zeros().length,
      budget,
    )
}
