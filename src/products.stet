// Multiplication, which has two methods. The first is Horner's rule over each factor's terms. There
// a long run takes one step however long it is. Short runs go together, by ordinary multiplication,
// since a step for each pair of them would take minutes on a number such as (2^2^100 + 1)^256. The
// second writes both factors out as ordinary integers, which is quicker if they have many terms.

part of giant

// A wider factor isn't written out, since that could make a quick refusal slow.
const max_written_bits = 1 << 23

// Multiplying by writing out costs about this many of Horner's steps for each bit of a factor.
// That's a rough figure, which only has to choose well where one method is far slower than the
// other.
const steps_per_written_bit = 4.0

// Returns the product.
pub fn Giant.mul(self, other: Giant, budget: Budget = Budget {}) -> Giant fails TooLarge {
  claim if succeeds {
    result.value() == @value() * other.value() and result.fits(budget)
  }

  // A partial product can have one more bit than the answer.
  claim if budget.covers(2 * @value() * other.value()) { succeeds }
  claim if @value() * other.value() <= Int.max_value() { succeeds }

  if @to_int() is some(a) and other.to_int() is some(b) and a.checked_mul(b) is some(product) {
    return Giant.of(product)
  }

  if @is_zero() or other.is_zero() { return Giant.of(0) }

  // The low zeros go back on last. Otherwise their count would be added to each partial product's
  // exponent, and that sum can be over the budget when the product isn't.
  (x, y) = (@split_low_zeros(), other.split_low_zeros())
  proof low_zeros_add_up(x.high.value(), x.length.value(), y.high.value(), y.length.value())
  (own, others) = (Factor.of(x.high), Factor.of(y.high))
  odd_product = if own.terms.size < others.terms.size {
    others.times(own, budget)
  } else {
    own.times(others, budget)
  }

  odd_product.shl(x.length.add(y.length, budget), budget)
}

// A number, with its terms worked out once.
type Factor { number: Giant, terms: List<Term> }
  claim add_up_to(0, @terms, @number.value())

fn Factor.of(number: Giant) -> Factor { Factor { number, terms: number.terms() } }

// Multiplies by whichever method is quicker.
fn Factor.times(self, other: Factor, budget: Budget) -> Giant fails TooLarge {
  claim if succeeds {
    result.value() == @number.value() * other.number.value() and result.fits(budget)
  }

  claim if budget.covers(2 * @number.value() * other.number.value()) { succeeds }

  max_bits = @bits_worth_writing_out(other)
  if @number.to_nat(max_bits) is some(a) and other.number.to_nat(max_bits) is some(b) {
    Giant.from_nat(a.mul(b), budget)
  } else {
    other.times_by_terms(:factor(self), budget)
  }
}

// Returns how many bits each factor can have, and still be quicker to write out than to multiply by
// its terms. Each pair of terms takes a step, and one for each bit of their coefficients. Then each
// of the other factor's terms may visit all the runs that those steps made.
fn Factor.bits_worth_writing_out(self, other: Factor) -> Size {
  (own_terms, other_terms) = (F64(@terms.size), F64(other.terms.size))
  steps = other_terms * (other_terms * @steps_to_visit() + own_terms * other.steps_to_visit())
  (steps / steps_per_written_bit).to_int_clamped(0, max_written_bits)
}

fn Factor.steps_to_visit(self) -> F64 { @terms.sum(term => F64(term.short_bits + 1)) }

// What each of a factor's terms is multiplied by: the other factor, or one of its coefficients.
type Multiplier = factor(read Factor) | coefficient(read Nat)

spec fn Multiplier.value(self) -> Int {
  claim result >= 0

  match self {
    :factor(factor) => factor.number.value()
    :coefficient(nat) => nat.value()
  }
}

fn Factor.times_by_terms(self, multiplier: Multiplier, budget: Budget) -> Giant fails TooLarge {
  claim if succeeds {
    result.value() == multiplier.value() * @number.value() and result.fits(budget)
  }

  claim if budget.covers(2 * multiplier.value() * @number.value()) { succeeds }
  decreases Int(multiplier is :factor(_))

  var product = Giant.of(0)
  spec var high = 0
  for at, term in reverse @terms {
    invariant add_up_to(high, @terms[..at], @number.value())
    invariant product.value() == multiplier.value() * high and product.fits(budget)

    proof scaling_a_term(multiplier.value(), high, term, @number.value())
    spec high = with_term(high, term)
    scaled = match multiplier {
      :factor(factor) => factor.times_by_terms(:coefficient(term.coefficient.magnitude), budget)
      :coefficient(nat) => Giant.from_nat(nat.mul(term.coefficient.magnitude), budget)
    }

    product = add_scaled_term(product, term, scaled, budget)
  }

  product
}

// One step of Horner's rule, with `magnitude` in place of that of the term's coefficient.
fn add_scaled_term(high: Giant, term: Term, magnitude: Giant, budget: Budget) -> Giant
    fails TooLarge {
  spec total = with_scaled_term(high.value(), term, magnitude.value())
  proved require total >= 0
  claim if succeeds { result.value() == total and result.fits(budget) }
  claim if budget.covers(total + magnitude.value()) { succeeds }

  shifted = high.shl(term.long_bits, budget).shl(Giant.of(term.short_bits), budget)
  if term.coefficient.negative {
    difference(shifted, magnitude, budget).magnitude
  } else {
    shifted.add(magnitude, budget)
  }
}
