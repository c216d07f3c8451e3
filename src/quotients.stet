// Long division. As on paper, it goes from the top down, and keeps a remainder that's less than the
// divisor. Each step brings down many bits, and finds as many of the quotient's. Those are either
// part of one run, however long, or a digit that's short enough to write out.

part of giant

// A quotient, rounded down, and what's left over.
pub data Division { quotient: Giant, remainder: Giant }

pub spec fn Division.is_exact(self, number: Int, divisor: Int) -> Bool {
  @quotient.value() * divisor + @remainder.value() == number and @remainder.value() < divisor
}

pub spec fn Division.fits(self, budget: Budget) -> Bool {
  @quotient.fits(budget) and @remainder.fits(budget)
}

// Returns the quotient and the remainder. Many quotients have too many runs to store, such as a
// third of a tower. `rem` gives the remainder even then.
pub fn Giant.div_rem(self, divisor: Giant, budget: Budget = Budget {}) -> Division
    fails TooLarge | DivisionByZero {
  claim if succeeds {
    result.is_exact(@value(), divisor.value()) and result.fits(budget)
  }

  claim (fails DivisionByZero) == (divisor.value() == 0)
  claim if budget.covers(max(@value(), divisor.value())) { never fails TooLarge }
  claim if @fits(budget) and @value() < divisor.value() and @compare(divisor, budget) succeeds {
    succeeds
  }

  if divisor.is_zero() { fail DivisionByZero {} }
  if @to_int() is some(a) and divisor.to_int() is some(b) {
    return Division { quotient: Giant.of(a / b), remainder: Giant.of(a % b) }
  }

  // These two need no room for the divisor's bit length.
  if self == divisor {
    return Division { quotient: Giant.of(1), remainder: Giant.of(0) }
  }

  if order_if_known(self, divisor, budget) == -1 {
    return Division { quotient: Giant.of(0), remainder: budget.admit(self) }
  }

  if divide_by_power_of_two(self, divisor, budget) is some(division) { return division }
  long_division(self, Divisor { number: divisor, width: divisor.bit_length(budget) }, budget)
}

// Returns none if the divisor isn't a power of two, or the budget isn't enough to find where it
// cuts the number. Long division works from the other end, so it may still answer.
fn divide_by_power_of_two(number: Giant, divisor: Giant, budget: Budget) -> Division?
    fails TooLarge {
  proved require divisor.value() > 0
  claim if succeeds and result is some(division) {
    division.is_exact(number.value(), divisor.value()) and division.fits(budget)
  }

  claim if budget.covers(number.value()) { succeeds }

  cut = number.cut_low_bits(try divisor.exact_log2(), :listed, budget) catch _ { return none }
  Division { quotient: cut.high.number(budget), remainder: Giant.from_runs(cut.low, budget) }
}

// A divisor, with its bit length worked out once.
type Divisor { number: Giant, width: Giant }
  claim @number.value() > 0 and has_bit_length(@number.value(), @width.value())

// Returns how far a remainder is from the greatest one. Ones in the quotient mirror zeros: with
// this in place of the remainder, and the dividend's bits inverted, the quotient's bits are
// inverted too.
fn Divisor.mirror(self, remainder: Giant, budget: Budget) -> Giant fails TooLarge {
  proved require remainder.value() < @number.value()
  claim if succeeds {
    result.value() == @number.value() - 1 - remainder.value() and result.fits(budget)
  }

  claim if budget.covers(@number.value()) { succeeds }

  difference(@number, remainder, budget).magnitude.predecessor(budget)
}

fn long_division(number: Giant, divisor: Divisor, budget: Budget) -> Division fails TooLarge {
  claim if succeeds {
    result.is_exact(number.value(), divisor.number.value()) and result.fits(budget)
  }

  claim if budget.covers(max(number.value(), divisor.number.value())) { succeeds }

  var runs = number.runs(), division = Division { quotient: Giant.of(0), remainder: Giant.of(0) }
  proof width_is_bit_length(runs)
  proof covered_bit_length_is_short(number.value(), width(runs), budget)
  proof covered_bit_length_is_short(divisor.number.value(), divisor.width.value(), budget)
  var lookout = Lookout.new(divisor)
  spec var high = 0
  while not runs.is_empty() {
    invariant division.is_exact(high, divisor.number.value()) and division.fits(budget)
    invariant with_runs(high, runs) == number.value()
    invariant if budget.covers(number.value()) { width(runs) <= budget.max_runs + free_runs }
    decreases (width(runs), runs.size)

    step = choose_step(division.remainder, runs[runs.size - 1], divisor, budget)
    lookout.refuse_if_hopeless(step, division.remainder, runs, divisor, budget)

    spec before = runs
    piece = take_top_bits(edit runs, step.width(), budget)
    proof {
      (quotient, remainder) = (division.quotient.value(), division.remainder.value())
      parts_make_the_same_number(high, before, piece.runs, runs)
      bringing_down(quotient, remainder, piece.runs, divisor.number.value())
      step_suits_its_piece(step, remainder, before, piece.runs, runs, divisor.number.value())
    }

    division = match step {
      :zeros(_) => division.with_zeros(piece, budget)
      :ones(_) => division.with_ones(piece, divisor, budget)
      :digit(digit_bits) => division.with_digit(piece, digit_bits, divisor, budget)
    }

    spec high = with_runs(high, piece.runs)
  }

  division
}

// What the quotient goes on with, and for how many bits, as far as the dividend lasts.
type Step = zeros(Giant) | ones(Giant) | digit(DigitWidth)

fn Step.width(self) -> Giant {
  match self {
    :zeros(length) | :ones(length) => length
    :digit(digit_bits) => Giant.of(digit_bits)
  }
}

// Chooses a run if the quotient is sure to go on with one that's longer than a digit. `next` is the
// dividend's next run.
fn choose_step(remainder: Giant, next: Run, divisor: Divisor, budget: Budget) -> Step
    fails TooLarge {
  proved require remainder.value() < divisor.number.value()
  claim if succeeds {
    is_ahead(result, remainder.value(), next, divisor.number.value()) and result.width().value() > 0
  }

  claim if succeeds and result is not :digit(_) {
    result.width().value() <= max(next.length.value(), divisor.width.value())
  }

  claim if budget.covers(divisor.number.value()) { succeeds }

  digit_bits = digit_width(divisor.number, remainder)
  zeros = zeros_ahead(remainder, next, divisor, budget)
  if zeros.is_over(digit_bits) { return :zeros(zeros) }

  ones = zeros_ahead(divisor.mirror(remainder, budget), next.inverse(), divisor, budget)
  if ones.is_over(digit_bits) { :ones(ones) } else { :digit(digit_bits) }
}

// Returns how many bits can be brought down before the remainder might reach the divisor.
fn zeros_ahead(remainder: Giant, next: Run, divisor: Divisor, budget: Budget) -> Giant
    fails TooLarge {
  proved require remainder.value() < divisor.number.value()
  claim if succeeds {
    has_room_for(result.value(), remainder.value(), next, divisor.number.value())
  }

  claim if succeeds {
    result.value() <= max(next.length.value(), divisor.width.value())
  }

  claim if budget.covers(divisor.number.value()) { succeeds }

  if remainder.is_zero() and next.bit == 0 { return next.length }

  used = remainder.bit_length(budget)
  proof shorter_number_has_room(
    remainder.value(),
    used.value(),
    divisor.number.value(),
    divisor.width.value(),
  )
  proof covered_bit_length_is_short(divisor.number.value(), divisor.width.value(), budget)
  room = difference(divisor.width, used, budget).magnitude
  if room.is_zero() { room } else { room.predecessor(budget) }
}

fn Giant.is_over(self, limit: Word) -> Bool {
  if @to_int() is some(word) { word > limit } else { true }
}

// Brings down a piece where the quotient is all zeros.
fn Division.with_zeros(self, piece: Piece, budget: Budget) -> Division fails TooLarge {
  spec quotient = @quotient.value() * pow2(piece.width.value())
  spec remainder = with_runs(@remainder.value(), piece.runs)
  claim if succeeds {
    result.quotient.value() == quotient
      and result.remainder.value() == remainder
      and result.fits(budget)
  }

  claim if budget.covers(max(quotient, remainder)) { succeeds }

  Division {
    quotient: @quotient.shl(piece.width, budget),
    remainder: append_runs(@remainder, piece.runs, budget),
  }
}

// Brings down a piece where the quotient is all ones.
fn Division.with_ones(self, piece: Piece, divisor: Divisor, budget: Budget) -> Division
    fails TooLarge {
  spec number = with_runs(@remainder.value(), piece.runs)
  spec whole =
    with_runs(@quotient.value() * divisor.number.value() + @remainder.value(), piece.runs)
  proved require @remainder.value() < divisor.number.value()
  proved require number >= (pow2(piece.width.value()) - 1) * divisor.number.value()
  claim if succeeds {
    result.is_exact(whole, divisor.number.value()) and result.fits(budget)
  }

  claim if budget.covers(max(whole, divisor.number.value())) { succeeds }

  proof bringing_down(@quotient.value(), @remainder.value(), piece.runs, divisor.number.value())

  inverse = piece.runs.map(run => run.inverse())
  proof mirroring_a_step(@remainder.value(), piece.runs, inverse, divisor.number.value())
  mirrored = append_runs(divisor.mirror(@remainder, budget), inverse, budget)
  Division {
    quotient: append_run(@quotient, 1, piece.width, budget),
    remainder: divisor.mirror(mirrored, budget),
  }
}

// Brings down a piece of at most `digit_bits` bits, whatever the quotient's bits there may be.
fn Division.with_digit(
  self,
  piece: Piece,
  digit_bits: DigitWidth,
  divisor: Divisor,
  budget: Budget,
) -> Division fails TooLarge {
  spec whole =
    with_runs(@quotient.value() * divisor.number.value() + @remainder.value(), piece.runs)
  proved require @remainder.value() < divisor.number.value(), piece.width.value() <= digit_bits
  claim if succeeds {
    result.is_exact(whole, divisor.number.value()) and result.fits(budget)
  }

  claim if budget.covers(max(whole, divisor.number.value())) { succeeds }

  proof bringing_down(@quotient.value(), @remainder.value(), piece.runs, divisor.number.value())
  proof pow2_grows(piece.width.value(), digit_bits)

  digit = divide_for_digit(append_runs(@remainder, piece.runs, budget), divisor, digit_bits, budget)
  Division { ..digit, quotient: @quotient.shl(piece.width, budget).add(digit.quotient, budget) }
}
