// Addition and subtraction. They work as they do on paper, from the lowest column up, but take each
// stretch of identical columns in one step. Finding those stretches takes the differences of run
// lengths, and merging the result's runs takes their sums, so the two recurse into each other.

part of giant

// Returns the sum.
pub fn Giant.add(self, other: Giant, budget: Budget = Budget {}) -> Giant fails TooLarge {
  claim if succeeds {
    result.value() == @value() + other.value() and result.fits(budget)
  }

  claim if budget.covers(@value() + other.value()) { succeeds }
  decreases (@value() + other.value(), 4)

  match (@to_int(), other.to_int()) {
    (some(a), some(b)) if a <= Int.max_value() - b => Giant.of(a + b)
    // Without these two, the time to add 1 to a tower would double with each level.
    (_, some(1)) => @increment(budget)
    (some(1), _) => other.increment(budget)
    else => {
      low = combine_low_bits(self, :plus, other, budget)
      high = if low.a_high.is_zero() { low.b_high } else { low.a_high }
      append_runs(if low.carry == 1 { high.increment(budget) } else { high }, low.runs, budget)
    }
  }
}

// Returns this number minus `other`.
pub fn Giant.sub(self, other: Giant, budget: Budget = Budget {}) -> Giant
    fails TooLarge | BelowZero {
  claim if succeeds {
    result.value() == @value() - other.value() and result.fits(budget)
  }

  claim if @value() < other.value() { fails } else { never fails BelowZero }
  claim if budget.covers(max(@value(), other.value())) { never fails TooLarge }

  // The budget isn't blamed for a result below zero, if it's enough to tell which is greater.
  claim if @value() < other.value() and @compare(other, budget) succeeds { fails BelowZero }

  // The two orders give the same answer, and differ only in speed.
  left = if may_be_slow_to_subtract(self, other) {
    compare_then_subtract(self, other, budget)
  } else {
    subtract_then_compare(self, other, budget)
  }

  left else fail BelowZero {}
}

// The difference of two unequal numbers can take a step for each run at each level of nesting, and
// only then shows its sign. If that's over a million steps, comparing first costs little beside
// them.
fn may_be_slow_to_subtract(a: Giant, b: Giant) -> Bool {
  levels = min(a.depth(), b.depth()) - 1
  levels > 0 and min(a.stored_runs(), b.stored_runs()) > 1_000_000 / levels and a != b
}

// Returns a - b, or none if that's below zero.
fn compare_then_subtract(a: Giant, b: Giant, budget: Budget) -> Giant? fails TooLarge {
  if a.compare(b, budget) < 0 { none } else { difference(a, b, budget).magnitude }
}

// Returns a - b, or none if that's below zero. It compares only if the difference is refused.
fn subtract_then_compare(a: Giant, b: Giant, budget: Budget) -> Giant? fails TooLarge {
  gap = difference(a, b, budget) catch refusal {
    if a.compare(b, budget) < 0 { return none }
    fail refusal
  }

  if gap.is_negative { none } else { gap.magnitude }
}

type Difference { is_negative: Bool, magnitude: Giant }

spec fn Difference.stands_for(self, number: Int) -> Bool {
  @is_negative == (number < 0) and @magnitude.value() == max(number, -number)
}

fn difference(a: Giant, b: Giant, budget: Budget) -> Difference fails TooLarge {
  claim if succeeds {
    result.stands_for(a.value() - b.value()) and result.magnitude.fits(budget)
  }

  claim if budget.covers(max(a.value(), b.value())) { succeeds }
  decreases (a.value() + b.value(), 4)

  match (a.to_int(), b.to_int()) {
    (some(x), some(y)) => Difference { is_negative: x < y, magnitude: Giant.of((x - y).abs()) }
    (_, some(1)) => Difference { is_negative: false, magnitude: a.predecessor(budget) }
    (some(1), _) => Difference { is_negative: true, magnitude: b.predecessor(budget) }
    else => difference_by_runs(a, b, budget)
  }
}

fn difference_by_runs(a: Giant, b: Giant, budget: Budget) -> Difference fails TooLarge {
  proved require a.value() + b.value() > Int.max_value()
  claim if succeeds {
    result.stands_for(a.value() - b.value()) and result.magnitude.fits(budget)
  }

  claim if budget.covers(max(a.value(), b.value())) { succeeds }
  decreases (a.value() + b.value(), 3)

  Combined { runs, carry, a_high, b_high } = combine_low_bits(a, :minus, b, budget)
  if b_high.is_zero() and (carry == 0 or not a_high.is_zero()) {
    high = if carry == 1 { a_high.predecessor(budget) } else { a_high }
    return Difference { is_negative: false, magnitude: append_runs(high, runs, budget) }
  }

  // The runs are those of a negative number in two's complement, so invert them and add one.
  high = if carry == 0 { b_high.predecessor(budget) } else { b_high }
  inverse = runs.map(run => run.inverse())
  proof inverting_negates(high.value(), runs, inverse)
  Difference { is_negative: true, magnitude: append_runs(high, inverse, budget).increment(budget) }
}

table Operator | sign: Int {
  plus         | 1
  minus        | -1
}

// The result of one column, and its carry to the next. In a subtraction, a carry is a borrow.
fn column(a: Bit, operator: Operator, b: Bit, carry: Bit) -> (Bit, Bit) {
  claim a + operator.sign * (b + carry) == result.0 + 2 * operator.sign * result.1

  total = a + operator.sign * (b + carry)
  (total & 1, Int(not 0 <= total <= 1))
}

// A sum or a difference that's been worked out up to some column. It has the result's runs below
// that column, the carry into it, and the operands' bits from there on.
type Combined { runs: List<Run>, carry: Bit, a_high: Giant, b_high: Giant }

spec fn apply(a: Int, operator: Operator, b: Int) -> Int {
  if operator is :plus { a + b } else { a - b }
}

// Works through the columns until one operand has no bits left.
fn combine_low_bits(a: Giant, operator: Operator, b: Giant, budget: Budget) -> Combined
    fails TooLarge {
  proved require a.value() + b.value() > Int.max_value()
  claim if succeeds {
    result.a_high.value() <= a.value() and result.b_high.value() <= b.value()
  }

  claim if succeeds { result.a_high.value() == 0 or result.b_high.value() == 0 }
  claim if succeeds {
    with_runs(
      apply(result.a_high.value(), operator, result.b_high.value() + result.carry),
      result.runs,
    ) == apply(a.value(), operator, b.value())
  }

  claim if budget.covers(max(a.value(), b.value())) { succeeds }
  decreases (a.value() + b.value(), 2)

  var x = Split.before(a), y = Split.before(b), carry: Bit = 0
  var runs = List<Run>(), stored_runs = 0
  while x.refill() and y.refill() {
    invariant with_runs(apply(x.value(), operator, y.value() + carry), runs)
      == apply(a.value(), operator, b.value())
    invariant x.is_whole_or_empty() and x.value() <= a.value()
    invariant y.is_whole_or_empty() and y.value() <= b.value()
    invariant if budget.covers(max(a.value(), b.value())) { stored_runs == 0 }
    decreases x.value()

    proof covered_run_is_short(x, budget)
    proof covered_run_is_short(y, budget)
    proof parts_are_smaller(x.high.value(), x.bit, x.length.value())
    proof parts_are_smaller(y.high.value(), y.bit, y.length.value())
    spec before = x.value()
    prove x.length.value() + y.length.value() < a.value() + b.value()
    length = take_shorter_run(edit x, edit y, budget)
    proof run_ends_with_its_bit(x.value(), x.bit, length.value())
    prove 0 <= x.value() < before

    // Each length fits the budget, but together they could still fill memory.
    stored_runs += length.stored_runs()
    budget.check(stored_runs, length.depth())

    // The carry settles in the first column, so all the others give the same bit.
    (first_bit, next_carry) = column(x.bit, operator, y.bit, carry)
    (other_bit, _) = column(x.bit, operator, y.bit, next_carry)
    proof stretch_of_columns(x.value(), x.bit, operator, y.value(), y.bit, carry, length.value())
    if first_bit == other_bit {
      runs.push(Run { bit: first_bit, length })
    } else {
      runs.push(Run { bit: first_bit, length: Giant.of(1) })
      runs.push(Run { bit: other_bit, length: length.predecessor(budget) })
    }

    carry = next_carry
  }

  Combined { runs, carry, a_high: x.number(budget), b_high: y.number(budget) }
}

// Takes as many bits off each run as the shorter one has, and returns how many that is.
fn take_shorter_run(edit x: Split, edit y: Split, budget: Budget) -> Giant fails TooLarge {
  claim if succeeds {
    result.value() == min((old x).length.value(), (old y).length.value())
  }

  claim if succeeds {
    with_run(x.value(), x.bit, result.value()) == (old x).value()
  }

  claim if succeeds {
    with_run(y.value(), y.bit, result.value()) == (old y).value()
  }

  claim if (old x).is_whole_or_empty() and (old y).is_whole_or_empty() {
    x.is_whole_or_empty() and y.is_whole_or_empty()
  }

  claim if max((old x).length.value(), (old y).length.value()) <= Int.max_value() { succeeds }
  decreases (x.length.value() + y.length.value(), 5)

  Difference { is_negative, magnitude } = difference(x.length, y.length, budget)
  taken = if is_negative {
    y.length = magnitude
    replace(edit x.length, Giant.of(0))
  } else {
    x.length = magnitude
    replace(edit y.length, Giant.of(0))
  }

  proof equal_runs_merge(x.high.value(), x.bit, x.length.value(), taken.value())
  proof equal_runs_merge(y.high.value(), y.bit, y.length.value(), taken.value())
  taken
}
