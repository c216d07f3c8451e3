// Natural numbers with more digits than any memory holds, but with few runs of equal bits.
//
// A Giant is stored as its alternating runs of ones and zeros, and each run's length is a Giant
// too. Every operation is exact, or else fails with TooLarge.

pub module

// Every index, sum and `never` has to be proved safe, and every loop and recursion to end. Running
// out of stack isn't covered.
must only panic explicitly
must terminate

import big { Integer, Nat }

part src/budget
part src/form
part src/splits
part src/runs
part src/nat
part src/counting
part src/sums
part src/cuts
part src/shifts
part src/widths
part src/order
part src/peaks
part src/terms
part src/products
part src/powers
part src/primes
part src/periods
part src/remainders
part src/digits
part src/quotients
part src/refusals
part src/notation
part src/printing
part proofs/form
part proofs/budget
part proofs/runs
part proofs/sums
part proofs/cuts
part proofs/order
part proofs/peaks
part proofs/terms
part proofs/powers
part proofs/remainders
part proofs/quotients
part proofs/notation

// A natural number. It never changes, and a copy shares its memory.
pub type Giant { form: Form }

// The number that a Giant stands for, which all of the package's claims are about.
pub spec fn Giant.value(self) -> Int {
  claim result >= 0

  match @form {
    :word(word) => word
    :node(node) => with_run(node.high.value(), node.bit, node.length.value())
  }
}

// The number whose bits are those of `high`, followed by `length` copies of `bit`.
pub spec fn with_run(high: Int, bit: Int, length: Int) -> Int {
  claim if high >= 0 and bit >= 0 { result >= high }

  (high + bit) * pow2(length) - bit
}

// Two Giants that stand for the same number are stored in the same way, down to the last field.
pub proof fn representation_is_unique(a: Giant, b: Giant) {
  require a.value() == b.value()
  claim identical(a, b)

  if a.form is :node(x) and b.form is :node(y) {
    equal_nodes_have_equal_parts(x, y)
    representation_is_unique(x.high, y.high)
    representation_is_unique(x.length, y.length)
  }
}

// Adding one always changes a number, and subtracting one brings back the very same representation.
pub proof fn counting_never_sticks(number: Giant, budget: Budget) {
  claim if number.increment(budget) returns next { next != number and not identical(next, number) }
  claim if number.increment(budget) returns next and next.decrement(budget) returns back {
    identical(back, number)
  }

  claim if number.fits(budget) and number.increment(budget) returns next {
    next.decrement(budget) succeeds
  }

  if number.increment(budget) returns next and next.decrement(budget) returns back {
    representation_is_unique(back, number)
  }
}

// Two numbers that can be subtracted can be compared, from either side and on the same budget.
pub proof fn difference_settles_order(a: Giant, b: Giant, budget: Budget) {
  claim if a.sub(b, budget) succeeds {
    a.compare(b, budget) succeeds and b.compare(a, budget) succeeds
  }
}

// Different numbers never print alike, so a number's text can stand for it as a key.
pub proof fn text_tells_numbers_apart(a: Giant, b: Giant) {
  claim (a.text() == b.text()) == (a == b)

  if a == b { representation_is_unique(a, b) }
}

// The remainder alone is the one that division gives.
pub proof fn remainders_agree(number: Giant, divisor: Word, budget: Budget) {
  claim if number.div_rem(Giant.of(divisor), budget) returns division {
    number.rem(divisor) == division.remainder.value()
  }

  // Only one quotient and remainder add up to the number.
  if number.div_rem(Giant.of(divisor), budget) returns division {
    big.division_is_unique(
      number.value(),
      divisor,
      division.quotient.value(),
      division.remainder.value(),
    )
  }
}

// Dividing by a power of two gives the quotient that shifting right does, and the bits that are
// shifted out as its remainder.
pub proof fn dividing_by_a_power_of_two_shifts(
  number: Giant,
  divisor: Giant,
  count: Giant,
  budget: Budget,
) {
  require divisor.value() == pow2(count.value())
  claim if number.div_rem(divisor, budget) returns division {
    division.remainder.value() == number.value() % pow2(count.value())
  }

  claim if number.div_rem(divisor, budget) returns division
      and number.shr(count, budget) returns shifted {
    division.quotient == shifted
  }

  if number.div_rem(divisor, budget) returns division {
    big.division_is_unique(
      number.value(),
      divisor.value(),
      division.quotient.value(),
      division.remainder.value(),
    )
  }
}
