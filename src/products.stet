// Multiplication, by Horner's rule over each factor's terms. A long run takes one step however long
// it is. Short runs go together, by ordinary multiplication, since a step for each pair of them
// would take minutes on a number such as (2^2^100 + 1)^256. Where the terms would take longer
// than the bits, the factors are written out and multiplied as ordinary integers.

part of giant

// A wider factor isn't written out, since that could make a quick refusal slow.
const max_written_bits = 1 << 23

// Returns the product.
pub fn Giant.mul(self, other: Giant, budget: Budget = Budget {}) -> Giant fails TooLarge {
  claim if succeeds {
    result.value() == @value() * other.value() and result.fits(budget)
  }

  // A partial product can have one more bit than the answer.
  claim if budget.covers(2 * @value() * other.value()) { succeeds }
  claim if @value() * other.value() <= Int.max_value() { succeeds }

  if @to_int() is some(a) and other.to_int() is some(b) and a.checked_mul(b) is some(product) {
    return Giant.of(product)
  }

  if @is_zero() or other.is_zero() { return Giant.of(0) }

  // The low zeros go back on last. Otherwise their count would be added to each partial product's
  // exponent, and that sum can be over the budget when the product isn't.
  (x, y) = (@split_low_zeros(), other.split_low_zeros())
  proof low_zeros_add_up(x.high.value(), x.length.value(), y.high.value(), y.length.value())
  (own, others) = (Factor.of(x.high), Factor.of(y.high))
  odd_product = if own.terms.size < others.terms.size {
    others.times(own, budget)
  } else {
    own.times(others, budget)
  }

  odd_product.shl(x.length.add(y.length, budget), budget)
}

// A number, with its terms worked out once.
type Factor { number: Giant, terms: List<Term> }
  claim add_up_to(0, @terms, @number.value())

fn Factor.of(number: Giant) -> Factor { Factor { number, terms: number.terms() } }

fn Factor.times(self, other: Factor, budget: Budget) -> Giant fails TooLarge {
  claim if succeeds {
    result.value() == @number.value() * other.number.value() and result.fits(budget)
  }

  claim if budget.covers(2 * @number.value() * other.number.value()) { succeeds }

  max_bits = @bits_worth_writing_out(other)
  if @number.to_nat(max_bits) is some(a) and other.number.to_nat(max_bits) is some(b) {
    return Giant.from_nat(a.mul(b), budget)
  }

  var product = Giant.of(0)
  spec var high = 0
  for at, term in reverse other.terms {
    invariant add_up_to(high, other.terms[..at], other.number.value())
    invariant product.value() == @number.value() * high and product.fits(budget)

    proof scaling_a_term(@number.value(), high, term, other.number.value())
    spec high = with_term(high, term)
    product = add_scaled_term(product, term, @times_nat(term.coefficient.magnitude, budget), budget)
  }

  product
}

// Returns how many bits each factor can have, and still be quicker to write out than to multiply by
// its terms. Each pair of terms takes a step, and one for each bit of their coefficients. Then each
// of the other factor's terms may visit all the runs that those steps made.
fn Factor.bits_worth_writing_out(self, other: Factor) -> Size {
  (own_terms, other_terms) = (F64(@terms.size), F64(other.terms.size))
  steps = other_terms * (other_terms * @steps_to_visit() + own_terms * other.steps_to_visit())
  (steps / 4.0).to_int_clamped(0, max_written_bits)
}

fn Factor.steps_to_visit(self) -> F64 { @terms.sum(term => F64(term.short_bits + 1)) }

fn Factor.times_nat(self, nat: Nat, budget: Budget) -> Giant fails TooLarge {
  claim if succeeds {
    result.value() == @number.value() * nat.value() and result.fits(budget)
  }

  claim if budget.covers(2 * @number.value() * nat.value()) { succeeds }

  var product = Giant.of(0)
  spec var high = 0
  for at, term in reverse @terms {
    invariant add_up_to(high, @terms[..at], @number.value())
    invariant product.value() == nat.value() * high and product.fits(budget)

    proof scaling_a_term(nat.value(), high, term, @number.value())
    spec high = with_term(high, term)
    scaled = Giant.from_nat(nat.mul(term.coefficient.magnitude), budget)
    product = add_scaled_term(product, term, scaled, budget)
  }

  product
}

// One step of Horner's rule, with `magnitude` in place of that of the term's coefficient.
fn add_scaled_term(high: Giant, term: Term, magnitude: Giant, budget: Budget) -> Giant
    fails TooLarge {
  spec total = with_scaled_term(high.value(), term, magnitude.value())
  proved require total >= 0
  claim if succeeds { result.value() == total and result.fits(budget) }
  claim if budget.covers(total + magnitude.value()) { succeeds }

  shifted = high.shl(term.long_bits, budget).shl(Giant.of(term.short_bits), budget)
  if term.coefficient.negative {
    difference(shifted, magnitude, budget).magnitude
  } else {
    shifted.add(magnitude, budget)
  }
}
