// One digit of a long division, which is a stretch of the quotient that's short enough to write
// out.

part of giant

type DigitWidth = Int where 64 <= it <= 1 << 40

// A step visits each run of the divisor and the remainder. It finds a few bits for each of those,
// so that the time for one bit doesn't grow with their size.
fn digit_width(divisor: Giant, remainder: Giant) -> DigitWidth {
  min(64 + 4 * (divisor.stored_runs() + remainder.stored_runs()), 1 << 40)
}

// A divisor of up to this many digits takes about as long to write out as its runs take to visit.
const written_digits = 64

// Divides a number whose quotient has at most `digit_bits` bits.
fn divide_for_digit(
  number: Giant,
  divisor: Divisor,
  digit_bits: DigitWidth,
  budget: Budget,
) -> Division fails TooLarge {
  proved require number.value() < divisor.number.value() * pow2(digit_bits)
  claim if succeeds {
    result.is_exact(number.value(), divisor.number.value()) and result.fits(budget)
  }

  claim if budget.covers(max(number.value(), divisor.number.value())) { succeeds }

  if divisor.width.to_int() is some(bits) and bits <= written_digits * digit_bits {
    proof digit_adds_its_width(number.value(), divisor.number.value(), bits, digit_bits)
    found =
      written_out(number, bits + digit_bits).div_rem(written_out(divisor.number, bits)) else never
    return Division {
      quotient: Giant.from_nat(found.quotient, budget),
      remainder: Giant.from_nat(found.remainder, budget),
    }
  }

  // The product is doubled afterward, since `mul` may need room for one more bit than it gives.
  half = estimate_half_digit(number, divisor, digit_bits, budget)
  product = divisor.number.mul(half, budget).shl(Giant.of(1), budget)
  var quotient = half.shl(Giant.of(1), budget)
  var remainder = difference(number, product, budget).magnitude
  while remainder.compare(divisor.number, budget) >= 0 {
    invariant quotient.value() * divisor.number.value() + remainder.value() == number.value()
    invariant quotient.fits(budget) and remainder.fits(budget)
    decreases remainder.value()

    remainder = difference(remainder, divisor.number, budget).magnitude
    quotient = quotient.increment(budget)
  }

  Division { quotient, remainder }
}

// Returns half of the quotient, rounded down, or one less. Only the numbers' top bits are written
// out.
fn estimate_half_digit(
  number: Giant,
  divisor: Divisor,
  digit_bits: DigitWidth,
  budget: Budget,
) -> Giant fails TooLarge {
  proved require number.value() < divisor.number.value() * pow2(digit_bits)
  proved require divisor.width.value() > digit_bits
  claim if succeeds {
    2 * divisor.number.value() * result.value() <= number.value()
  }

  claim if budget.covers(max(number.value(), divisor.number.value())) { succeeds }

  proof covered_bit_length_is_short(divisor.number.value(), divisor.width.value(), budget)

  kept = digit_bits + 1
  dropped = difference(divisor.width, Giant.of(kept), budget).magnitude
  proof {
    digit_adds_its_width(number.value(), divisor.number.value(), divisor.width.value(), digit_bits)
    top_bits_are_few(number.value(), dropped.value(), kept + digit_bits)
    top_bits_are_few(divisor.number.value(), dropped.value(), kept)
  }

  top = written_out(number.shr(dropped, budget), kept + digit_bits)
  rounded_up = written_out(divisor.number.shr(dropped, budget), kept).add(Nat.from_u64(1))
  found = top.div_rem(rounded_up.add(rounded_up)) else never
  proof estimate_is_not_too_high(
    number.value(),
    divisor.number.value(),
    pow2(dropped.value()),
    found.quotient.value(),
  )
  Giant.from_nat(found.quotient, budget)
}

fn written_out(number: Giant, max_bits: Size) -> Nat {
  proved require number.value() < pow2(max_bits)
  claim result.value() == number.value()

  number.to_nat(max_bits) else never
}
