// Comparison. It subtracts only as a last resort, since the difference of two towers has far more
// runs than either.
//
// Here and in peaks.stet, a way to compare returns -1, 0 or 1, or none if it can't tell.

part of giant

// Returns -1, 0 or 1, as this number is less than, equal to or greater than `other`. It takes a
// budget because it adds up each number's run lengths.
pub fn Giant.compare(self, other: Giant, budget: Budget = Budget {}) -> Int fails TooLarge {
  claim if succeeds { result == order(@value(), other.value()) }
  claim if @value() == other.value() or min(@value(), other.value()) <= Int.max_value() { succeeds }
  claim if budget.covers(max(@value(), other.value())) { succeeds }
  claim if (@depth() - other.depth()).abs() >= 2 { succeeds }

  // This is only for very deep numbers, where the other ways take a step for each pair of levels.
  if order_by_peaks(self, other, budget) is some(sign) { return sign }

  // Nearly every call ends here.
  if order_by_size(self, other, :positions_if_smaller, budget) is some(sign) { return sign }

  // Comparing the positions of two runs can be refused, where comparing their lengths isn't.
  if order_by_size(self, other, :lengths, budget) is some(sign) { return sign }

  // Their bit lengths can be over the budget when their difference isn't.
  if order_by_difference(self, other, budget) is some(sign) { return sign }

  // That can take more room to find from one side than from the other.
  if difference(other, self, budget).is_negative { 1 } else { -1 }
}

pub spec fn order(a: Int, b: Int) -> Int {
  if a < b { -1 } else if a == b { 0 } else { 1 }
}

// Compares in all the ways that `compare` does, for a caller that can do without the answer.
fn order_if_known(a: Giant, b: Giant, budget: Budget) -> Int? {
  a.compare(b, budget) catch _ { none }
}

fn order_by_difference(a: Giant, b: Giant, budget: Budget) -> Int? {
  proved require a.value() != b.value()

  gap = difference(a, b, budget) catch _ { return none }
  if gap.is_negative { -1 } else { 1 }
}

// How to tell which of two runs is longer, if their tops line up.
type Gauge =
  // Compare their lengths.
  | lengths
  // Compare the positions of their lowest bits instead, if those store fewer runs. In a sum of
  // towers a position is just a tower, but a length is a difference of two, and comparing those
  // leads to another such pair at every level.
  | positions_if_smaller

// Goes by the numbers' depths, then by their bit lengths, and then by their runs from the top.
fn order_by_size(a: Giant, b: Giant, gauge: Gauge, budget: Budget) -> Int? {
  claim if result is some(sign) { sign == order(a.value(), b.value()) }
  claim if a.value() == b.value() or min(a.value(), b.value()) <= Int.max_value() {
    result is not none
  }

  claim if budget.covers(max(a.value(), b.value())) { result is not none }
  claim if (a.depth() - b.depth()).abs() >= 2 { result is not none }
  decreases (a.value(), 1)

  if a == b { return 0 }
  if (a.depth() - b.depth()).abs() >= 2 {
    proof much_deeper_is_much_greater(a, b)
    proof much_deeper_is_much_greater(b, a)
    return (a.depth() - b.depth()).sign()
  }

  match (a.to_int(), b.to_int()) {
    (some(x), some(y)) => if x < y { -1 } else { 1 }
    (some(_), none) => -1
    (none, some(_)) => 1
    (none, none) => order_by_runs(a.runs(), b.runs(), gauge, budget)
  }
}

// Compares two different numbers, given their runs.
fn order_by_runs(a: [Run], b: [Run], gauge: Gauge, budget: Budget) -> Int? {
  proved require are_whole_runs(0, a), are_whole_runs(0, b), with_runs(0, a) != with_runs(0, b)
  proved require min(with_runs(0, a), with_runs(0, b)) > Int.max_value()
  claim if result is some(sign) { sign == order(with_runs(0, a), with_runs(0, b)) }
  claim if budget.covers(max(with_runs(0, a), with_runs(0, b))) { result is not none }
  decreases (with_runs(0, a), 0)

  proof width_is_smaller(b)
  proof width_is_smaller(a)
  (a_width, b_width) = (total_length(a, budget), total_length(b, budget)) catch _ { return none }
  if a_width != b_width {
    proof {
      wider_is_greater(a, b)
      wider_is_greater(b, a)
    }

    return order_by_size(a_width, b_width, gauge, budget)
  }

  // Their tops line up, so the highest runs that differ decide.
  var i = a.size - 1, j = b.size - 1
  spec var common = 0
  while a[i].length == b[j].length {
    invariant 0 <= i < a.size and 0 <= j < b.size and common >= 0
    invariant width(a[..=i]) == width(b[..=j]) and width(a[..=i]) <= width(a)
    invariant are_whole_runs(common, a[..=i]) and with_runs(common, a[..=i]) == with_runs(0, a)
    invariant are_whole_runs(common, b[..=j]) and with_runs(common, b[..=j]) == with_runs(0, b)

    spec common = with_run(common, a[i].bit, a[i].length.value())
    (i, j) = (i - 1, j - 1)
  }

  proof longer_top_run_decides(common, a[..=i], b[..=j])
  proof longer_top_run_decides(common, b[..=j], a[..=i])
  by_length = if gauge is :positions_if_smaller
      and smaller_positions(a[..=i], b[..=j], budget) is some((x, y)) {
    -(try order_by_size(x, y, gauge, budget))
  } else {
    try order_by_size(a[i].length, b[j].length, gauge, budget)
  }

  if a[i].bit == 1 { by_length } else { -by_length }
}

// Returns the position of the lowest bit of each list's top run, if those store fewer runs than the
// two lengths do.
fn smaller_positions(a: [Run], b: [Run], budget: Budget) -> (Giant, Giant)? {
  proved require a.size > 0, b.size > 0
  claim if result is some((x, y)) {
    x.value() == width(a[..a.size - 1]) and y.value() == width(b[..b.size - 1])
  }

  (i, j) = (a.size - 1, b.size - 1)
  if a[i].length.to_int() is not none or b[j].length.to_int() is not none { return none }

  (x, y) = (total_length(a[..i], budget), total_length(b[..j], budget)) catch _ { return none }
  in_lengths = a[i].length.stored_runs() + b[j].length.stored_runs()
  if x.stored_runs() + y.stored_runs() < in_lengths { (x, y) } else { none }
}
