// Ways to tell early that a quotient has more runs than the budget. Long division would find that
// out too, but it visits the whole remainder for each run on the way.

part of giant

// A number's highest runs aren't stored as far as they fit in an Int.
const free_runs = 63

// Looking ahead stops once a step visits this many of the remainder's runs for each run that it
// finds. Such a step gains little on long division, and stopping there keeps the time for a whole
// look in proportion to `max_runs`.
const max_visits_per_run_found = 16

// Watches a long division. It remembers how many runs the remainder stored when it last looked
// ahead.
type Lookout { runs_at_last_look: Size }

fn Lookout.new(divisor: Divisor) -> Lookout {
  Lookout { runs_at_last_look: divisor.number.stored_runs() }
}

// Fails only if the quotient is sure to have too many runs. `runs` is the rest of the dividend.
fn Lookout.refuse_if_hopeless(
  edit self,
  step: Step,
  remainder: Giant,
  runs: [Run],
  divisor: Divisor,
  budget: Budget,
) fails TooLarge {
  proved require remainder.value() < divisor.number.value(), runs.size > 0
  claim if max(width(runs), divisor.width.value()) <= budget.max_runs + free_runs { succeeds }

  if step is :digit(_) and repeats_too_often(remainder, runs[runs.size - 1], divisor, budget) {
    fail :runs(budget.max_runs)
  }

  // Steps get slower as the remainder grows, so each time that it doubles, it pays to look ahead.
  if remainder.stored_runs() > 2 * @runs_at_last_look {
    @runs_at_last_look = remainder.stored_runs()
    if has_too_many_runs_ahead(remainder, runs, divisor, budget) { fail :runs(budget.max_runs) }
  }
}

// Returns true only if the quotient gets too many runs from `next`, the dividend's next run.
//
// Along a run of zeros, each bit doubles the remainder. Unless it comes to 0, the quotient then has
// both a 0 and a 1 in every stretch that's as wide as the divisor. Ones mirror zeros.
fn repeats_too_often(remainder: Giant, next: Run, divisor: Divisor, budget: Budget) -> Bool {
  proved require remainder.value() < divisor.number.value()
  claim if result { next.length.value() > budget.max_runs + free_runs }

  repeats = budget.max_runs + free_runs + 1
  if not next.length.is_over(repeats) { return false }

  doubled = (if next.bit == 0 { remainder } else { divisor.mirror(remainder, budget) }) catch _ {
    return false
  }

  if doubled.is_zero() { return false }

  enough = divisor.width.mul(Giant.of(repeats), budget) catch _ { return false }
  if order_if_known(enough, next.length, budget) is none | some(1) { return false }

  // With as many factors of two as the divisor has, no more of them can make it a multiple.
  (needed, present) = (divisor.number.split_low_zeros().length, doubled.split_low_zeros().length)
  order_if_known(needed, present, budget) is some(-1 | 0)
}

// A divisor, as 2^exponent + offset, where the offset is at most 2^(exponent - gap) either way. A
// sum of towers is that near its tallest.
type NearPower { divisor: Giant, exponent: Giant, gap: Giant, offset: Difference }

fn Divisor.near_power(self, budget: Budget) -> NearPower? fails TooLarge {
  runs = @number.runs()
  top = try runs.last()
  (exponent, gap) = if top.length.to_int() == 1 {
    (@width.predecessor(budget), (try runs.get(runs.size - 2)).length)
  } else {
    (@width, top.length)
  }

  offset = difference(@number, Giant.power_of_two(exponent, budget), budget)
  NearPower { divisor: @number, exponent, gap, offset }
}

// Returns the remainder of high × 2^exponent + low, whose quotient is within 1 of `high`.
fn NearPower.remainder(self, high: Giant, low: Giant, budget: Budget) -> Giant fails TooLarge {
  product = @offset.magnitude.mul(high, budget)
  excess = if @offset.is_negative {
    Difference { is_negative: false, magnitude: low.add(product, budget) }
  } else {
    difference(low, product, budget)
  }

  if excess.is_negative or excess.magnitude.compare(@divisor, budget) >= 0 {
    difference(excess.magnitude, @divisor, budget).magnitude
  } else {
    excess.magnitude
  }
}

// Returns true only if the quotient gets too many runs from `runs`, the rest of the dividend.
fn has_too_many_runs_ahead(
  remainder: Giant,
  runs: [Run],
  divisor: Divisor,
  budget: Budget,
) -> Bool {
  claim if result { divisor.width.value() > budget.max_runs + free_runs }

  // With a narrower divisor, long division's own digits are about as wide.
  if not divisor.width.is_over(budget.max_runs + free_runs) { return false }

  // A number that only the count needs is no reason to refuse the division.
  count = count_runs_ahead(remainder, runs, divisor, budget) catch _ { return false }
  count > budget.max_runs + free_runs
}

// Counts runs that the quotient is sure to get from `runs`, until they're too many or slow to find.
//
// Near a power of two, the quotient's next `gap` bits are within 1 of a shift. So this goes that
// far at each step.
fn count_runs_ahead(remainder: Giant, runs: [Run], divisor: Divisor, budget: Budget) -> Int
    fails TooLarge {
  near = divisor.near_power(budget) else return 0
  limit = budget.max_runs + free_runs
  var left = remainder, rest = copy runs, count = 0
  loop {
    decreases limit - count

    number = append_runs(left, take_top_bits(edit rest, near.gap, budget).runs, budget)
    cut = number.cut_low_bits(near.exponent, :listed, budget)
    estimate = cut.high.number(budget)
    found = sure_runs(estimate)
    count += found
    if count > limit or found <= left.stored_runs() / max_visits_per_run_found { return count }

    left = near.remainder(estimate, Giant.from_runs(cut.low, budget), budget)
  }
}

// Counts what's stored for the runs of a digit's estimate that the quotient is sure to have. An
// error of 1 can change the lowest three, and the highest can merge with the digit above.
fn sure_runs(estimate: Giant) -> Size {
  top = estimate.runs().last() else return 0

  var above = estimate
  for _ in 0..3 {
    if not above.is_zero() { above = above.split().high }
  }

  max(above.stored_runs() - top.length.stored_runs() - 1, 0)
}
