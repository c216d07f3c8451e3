// A number as a sum of multiples of powers of two, with a term at each end of each long run. The
// short runs between two long ones make a coefficient, which is an ordinary integer.

part of giant

const long_run = 32

// A number's lowest term has the exponent 0. The next term's is greater than this one's by
// `short_bits + long_bits`.
type Term { coefficient: Integer, short_bits: Size, long_bits: Giant }

spec fn with_term(high: Int, term: Term) -> Int {
  high * pow2(term.long_bits.value()) * pow2(term.short_bits) + term.coefficient.value()
}

// Adding the terms below `high`, from the last to the first, gives `total`. Each partial sum is at
// least as great as the one before it, and as its own coefficient's magnitude.
spec fn add_up_to(high: Int, terms: [Term], total: Int) -> Bool {
  claim if result { high <= total }

  top = terms.last() else return high == total
  with_term(high, top) >= max(high, top.coefficient.magnitude.value())
    and add_up_to(with_term(high, top), terms[..terms.size - 1], total)
}

// Returns the terms of the number plus `offset`, lowest first. Only the first one's coefficient can
// be 0.
fn Giant.terms(self, offset: Size = 0) -> List<Term> {
  claim result.size > 0 and add_up_to(0, result, @value() + offset)
  claim result.size == 1 or every term in result { term.long_bits.depth() < @depth() }

  if @to_int() is some(word) {
    coefficient = Integer.from_int(word).add_int(offset)
    return [Term { coefficient, short_bits: 0, long_bits: Giant.of(0) }]
  }

  var terms = List<Term>(), short_runs = List<Run>(), carried: Size = offset, rest = self
  while not rest.is_zero() {
    invariant add_up_to(with_runs(rest.value(), short_runs) + carried, terms, @value() + offset)
    invariant rest.depth() <= @depth() and every term in terms { term.long_bits.depth() < @depth() }
    decreases rest.value()

    Split { high, bit, length } = rest.split()
    rest = high
    if length.to_int() is some(count) and count < long_run {
      short_runs.push(Run { bit, length })
    } else {
      proof term_stands_for_its_runs(rest.value(), carried, short_runs, Run { bit, length })
      terms.push(term_between(carried, short_runs, Run { bit, length }))
      short_runs.clear()
      carried = bit
    }
  }

  nothing_above = Run { bit: 0, length: Giant.of(0) }
  proof term_stands_for_its_runs(0, carried, short_runs, nothing_above)
  terms.push(term_between(carried, short_runs, nothing_above))
  terms
}

// Returns the term for the short runs between two long ones. A long run of ones is 2^n - 1, so it
// adds 1 at the bottom of the term above it, and subtracts 1 at the top of the term below.
// `carried` is that 1 from the run below, or for the lowest term, the offset.
fn term_between(carried: Size, short_runs: [Run], above: Run) -> Term {
  proved require width(short_runs) <= long_run * short_runs.size
  claim result.coefficient.value() == coefficient_between(carried, short_runs, above.bit)
  claim result.short_bits == width(short_runs) and result.long_bits.value() == above.length.value()

  bits = expand(short_runs)
  proof powers_agree(bits.width)
  lent = Integer.from_int(above.bit).shl(bits.width)
  coefficient = bits.value.to_integer().add_int(carried).sub(lent)
  Term { coefficient, short_bits: bits.width, long_bits: above.length }
}
