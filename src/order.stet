// Comparison. It subtracts only as a last resort, since the difference of two towers has far more
// runs than either.

part of giant

// Returns how many bits it takes to write the number, which is 0 for zero.
pub fn Giant.bit_length(self, budget: Budget = Budget {}) -> Giant fails TooLarge {
  claim if succeeds {
    has_bit_length(@value(), result.value()) and result.fits(budget)
  }

  claim if budget.covers(@value()) { succeeds }

  runs = @runs()
  proof width_is_bit_length(runs)
  proof covered_bit_length_is_short(@value(), width(runs), budget)
  total_length(runs, budget)
}

// A running total suits a sum of towers, where each total is just a tower, though the lengths are
// far larger to store. Otherwise it can gain runs with each length, and each addition would then
// visit them all.
fn total_length(runs: [Run], budget: Budget) -> Giant fails TooLarge {
  claim if succeeds { result.value() == width(runs) and result.fits(budget) }
  claim if budget.covers(width(runs)) { succeeds }

  simple_running_total(runs, budget) else total_by_halves(runs, budget)
}

// Adds up the lengths from the lowest, or returns none once the total stores more than a few runs
// for each level of nesting.
fn simple_running_total(runs: [Run], budget: Budget) -> Giant? {
  claim if result is some(total) { total.value() == width(runs) and total.fits(budget) }

  var total = Giant.of(0)
  for run in runs {
    total = total.add(run.length, budget) catch _ { return none }
    if total.stored_runs() > 4 * total.depth() { return none }
  }

  total
}

fn total_by_halves(runs: [Run], budget: Budget) -> Giant fails TooLarge {
  claim if succeeds { result.value() == width(runs) and result.fits(budget) }
  claim if budget.covers(width(runs)) { succeeds }
  decreases runs.size

  if runs.is_empty() { return Giant.of(0) }
  if runs is [run] { return budget.admit(run.length) }

  middle = runs.size / 2
  total_by_halves(runs[..middle], budget).add(total_by_halves(runs[middle..], budget), budget)
}

// Returns -1, 0 or 1, as this number is less than, equal to or greater than `other`. It takes a
// budget because it adds up each number's run lengths.
pub fn Giant.compare(self, other: Giant, budget: Budget = Budget {}) -> Int fails TooLarge {
  claim if succeeds { result == order(@value(), other.value()) }
  claim if @value() == other.value() or min(@value(), other.value()) <= Int.max_value() { succeeds }
  claim if budget.covers(max(@value(), other.value())) { succeeds }
  claim if (@depth() - other.depth()).abs() >= 2 { succeeds }

  if order_by_peaks(self, other, 0, budget) is some(sign) { return sign }

  // Each way can be refused a number that the next doesn't need.
  compare_by_size(self, other, :simpler, budget) catch _ {
    compare_by_size(self, other, :lengths, budget) catch _ {
      // Their bit lengths can be over the budget when their difference isn't. That can take more
      // room to find from one side than from the other.
      is_less = difference(self, other, budget).is_negative catch _ {
        not difference(other, self, budget).is_negative
      }

      if is_less { -1 } else { 1 }
    }
  }
}

// How to tell which of two runs is longer, if their tops line up. Their lengths can tell, and so
// can the positions of their lowest bits. In a sum of towers a position is just a tower, but a
// length is a difference of two, and comparing those leads to another such pair at every level.
type Gauge = lengths | simpler

fn compare_by_size(a: Giant, b: Giant, gauge: Gauge, budget: Budget) -> Int fails TooLarge {
  claim if succeeds { result == order(a.value(), b.value()) }
  claim if a.value() == b.value() or min(a.value(), b.value()) <= Int.max_value() { succeeds }
  claim if budget.covers(max(a.value(), b.value())) { succeeds }
  claim if (a.depth() - b.depth()).abs() >= 2 { succeeds }
  decreases (a.value(), 1)

  if a == b { return 0 }
  if (a.depth() - b.depth()).abs() >= 2 {
    proof much_deeper_is_much_greater(a, b)
    proof much_deeper_is_much_greater(b, a)
    return (a.depth() - b.depth()).sign()
  }

  match (a.to_int(), b.to_int()) {
    (some(x), some(y)) => if x < y { -1 } else { 1 }
    (some(_), none) => -1
    (none, some(_)) => 1
    (none, none) => compare_runs(a.runs(), b.runs(), gauge, budget)
  }
}

pub spec fn order(a: Int, b: Int) -> Int {
  if a < b { -1 } else if a == b { 0 } else { 1 }
}

// Compares two different numbers, given their runs.
fn compare_runs(a: [Run], b: [Run], gauge: Gauge, budget: Budget) -> Int fails TooLarge {
  proved require are_whole_runs(0, a), are_whole_runs(0, b), with_runs(0, a) != with_runs(0, b)
  proved require min(with_runs(0, a), with_runs(0, b)) > Int.max_value()
  claim if succeeds { result == order(with_runs(0, a), with_runs(0, b)) }
  claim if budget.covers(max(with_runs(0, a), with_runs(0, b))) { succeeds }
  decreases (with_runs(0, a), 0)

  proof width_is_smaller(b)
  proof width_is_smaller(a)
  (a_width, b_width) = (total_length(a, budget), total_length(b, budget))
  if a_width != b_width {
    proof {
      wider_is_greater(a, b)
      wider_is_greater(b, a)
    }

    return compare_by_size(a_width, b_width, gauge, budget)
  }

  // Their tops line up, so the highest runs that differ decide.
  var i = a.size - 1, j = b.size - 1
  spec var common = 0
  while a[i].length == b[j].length {
    invariant 0 <= i < a.size and 0 <= j < b.size and common >= 0
    invariant width(a[..=i]) == width(b[..=j]) and width(a[..=i]) <= width(a)
    invariant are_whole_runs(common, a[..=i]) and with_runs(common, a[..=i]) == with_runs(0, a)
    invariant are_whole_runs(common, b[..=j]) and with_runs(common, b[..=j]) == with_runs(0, b)

    spec common = with_run(common, a[i].bit, a[i].length.value())
    (i, j) = (i - 1, j - 1)
  }

  proof longer_top_run_decides(common, a[..=i], b[..=j])
  proof longer_top_run_decides(common, b[..=j], a[..=i])
  by_length = if gauge is :simpler and simpler_positions(a[..=i], b[..=j], budget) is some((x, y)) {
    -compare_by_size(x, y, gauge, budget)
  } else {
    compare_by_size(a[i].length, b[j].length, gauge, budget)
  }

  if a[i].bit == 1 { by_length } else { -by_length }
}

// Returns the position of the lowest bit of each list's top run, if those store fewer runs than the
// two lengths do.
fn simpler_positions(a: [Run], b: [Run], budget: Budget) -> (Giant, Giant)? {
  proved require a.size > 0, b.size > 0
  claim if result is some((x, y)) {
    x.value() == width(a[..a.size - 1]) and y.value() == width(b[..b.size - 1])
  }

  (i, j) = (a.size - 1, b.size - 1)
  if a[i].length.to_int() is not none or b[j].length.to_int() is not none { return none }

  (x, y) = (total_length(a[..i], budget), total_length(b[..j], budget)) catch _ { return none }
  in_lengths = a[i].length.stored_runs() + b[j].length.stored_runs()
  if x.stored_runs() + y.stored_runs() < in_lengths { (x, y) } else { none }
}
