// Long division. As on paper, it goes from the top down, and keeps a remainder that's less than the
// divisor. Each step brings down many bits, and finds as many of the quotient's.

part of giant

// A quotient, rounded down, and what's left over.
pub data Division { quotient: Giant, remainder: Giant }

pub spec fn Division.is_exact(self, number: Int, divisor: Int) -> Bool {
  @quotient.value() * divisor + @remainder.value() == number and @remainder.value() < divisor
}

pub spec fn Division.fits(self, budget: Budget) -> Bool {
  @quotient.fits(budget) and @remainder.fits(budget)
}

// Returns the quotient and the remainder. Many quotients have too many runs to store, such as a
// third of a tower. `rem` gives the remainder even then.
pub fn Giant.div_rem(self, divisor: Giant, budget: Budget = Budget {}) -> Division
    fails TooLarge | DivisionByZero {
  claim if succeeds {
    result.is_exact(@value(), divisor.value()) and result.fits(budget)
  }

  claim (fails DivisionByZero) == (divisor.value() == 0)
  claim if budget.covers(max(@value(), divisor.value())) { never fails TooLarge }
  claim if @fits(budget) and @value() < divisor.value() and @compare(divisor, budget) succeeds {
    succeeds
  }

  if divisor.is_zero() { fail DivisionByZero {} }
  if @to_int() is some(a) and divisor.to_int() is some(b) {
    return Division { quotient: Giant.of(a / b), remainder: Giant.of(a % b) }
  }

  // These two need no room for the divisor's bit length.
  if self == divisor {
    return Division { quotient: Giant.of(1), remainder: Giant.of(0) }
  }

  if is_known_at_most(self, divisor, budget) {
    return Division { quotient: Giant.of(0), remainder: budget.admit(self) }
  }

  long_division(self, Divisor { number: divisor, width: divisor.bit_length(budget) }, budget)
}

// A divisor, with its bit length worked out once.
type Divisor { number: Giant, width: Giant }
  claim @number.value() > 0 and has_bit_length(@number.value(), @width.value())

fn long_division(number: Giant, divisor: Divisor, budget: Budget) -> Division fails TooLarge {
  claim if succeeds {
    result.is_exact(number.value(), divisor.number.value()) and result.fits(budget)
  }

  claim if budget.covers(max(number.value(), divisor.number.value())) { succeeds }

  var runs = number.runs(), division = Division { quotient: Giant.of(0), remainder: Giant.of(0) }
  spec var high = 0
  while not runs.is_empty() {
    invariant division.is_exact(high, divisor.number.value()) and division.fits(budget)
    invariant with_runs(high, runs) == number.value()
    decreases (width(runs), runs.size)

    digit_bits = digit_width(divisor.number, division.remainder)
    piece = take_top_bits(edit runs, Giant.of(digit_bits), budget)
    division = division.with_digit(piece, digit_bits, divisor, budget)
    spec high = with_runs(high, piece.runs)
  }

  division
}

// Some of the dividend's bits. The width counts any zeros at the top.
type Piece { runs: List<Run>, width: Giant }
  claim @width.value() == width(@runs)

// Takes `count` bits off the top of the runs, or all of them if there are no more than that.
fn take_top_bits(edit runs: List<Run>, count: Giant, budget: Budget) -> Piece fails TooLarge {
  var wanted = count
  for at in reverse 0..runs.size {
    Run { bit, length } = runs[at]
    gap = difference(wanted, length, budget)
    if gap.is_negative {
      var taken = runs.split_off(at)
      taken[0] = Run { bit, length: wanted }
      runs.push(Run { bit, length: gap.magnitude })
      return Piece { runs: taken, width: count }
    }

    wanted = gap.magnitude
  }

  Piece { width: difference(count, wanted, budget).magnitude, runs: replace(edit runs, []) }
}

// Brings down a piece of at most `digit_bits` bits, whatever the quotient's bits there may be.
fn Division.with_digit(
  self,
  piece: Piece,
  digit_bits: DigitWidth,
  divisor: Divisor,
  budget: Budget,
) -> Division fails TooLarge {
  digit = divide_for_digit(append_runs(@remainder, piece.runs, budget), divisor, digit_bits, budget)
  Division { ..digit, quotient: @quotient.shl(piece.width, budget).add(digit.quotient, budget) }
}
