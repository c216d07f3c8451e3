// The remainder by an Int, without the quotient. A run multiplies what's above it by a power of
// two. That takes its length's remainder by the period of those powers, and so on at each level.

part of giant

// The divisor was zero.
pub data DivisionByZero {}

DivisionByZero is Shown {
  fn text(self) -> LogLine { "the divisor is zero" }
}

// Returns the remainder of this number divided by an Int. It takes no budget, and answers even
// where the quotient could never be stored.
pub fn Giant.rem(self, divisor: Word) -> Word fails DivisionByZero {
  claim if divisor == 0 { fails } else { succeeds and result == @value() % divisor }

  if divisor == 0 { fail DivisionByZero {} }
  @residue(moduli_for(divisor, @depth()))
}

// There's a modulus for each level of a number this deep, and each is a period of the one before.
// They may stop early at 1, where every remainder is 0.
spec fn are_moduli(moduli: [Modulus], depth: Int) -> Bool {
  moduli.size > 0
    and (moduli.size >= depth or moduli[moduli.size - 1] == 1)
    and every at in 1..moduli.size { is_period(moduli[at], moduli[at - 1]) }
}

fn moduli_for(divisor: Modulus, depth: DepthLimit) -> List<Modulus> {
  claim are_moduli(result, depth) and result[0] == divisor

  var moduli: List<Modulus> = [divisor], last = divisor
  while moduli.size < depth and last > 1 {
    invariant are_moduli(moduli, 0) and moduli[0] == divisor and moduli[moduli.size - 1] == last
    decreases depth - moduli.size

    last = find_period(last)
    moduli.push(last)
  }

  moduli
}

// Returns the number modulo the first of the moduli.
fn Giant.residue(self, moduli: [Modulus]) -> Word {
  proved require are_moduli(moduli, @depth())
  claim result == @value() % moduli[0]
  decreases (moduli.size, 1)

  modulus = moduli[0]
  if modulus == 1 { return 0 }

  // `low` stands for the runs so far, and `place` for the power of two just above them.
  var rest = self, low: Word = 0, place: Word = 1
  loop {
    invariant big.is_congruent(@value(), rest.value() * place + low, modulus)
    invariant rest.depth() <= @depth() and place < modulus
    decreases rest.stored_runs()

    match rest.form {
      :word(top) => return Int((i128(top) * place + low) % modulus)
      :node(node) => {
        // allow(deep-input): each round moves to a run length, so the number's depth bounds it.
        above = product_mod(place, power_of_two_mod(node.length, moduli), modulus)
        if node.bit == 1 { low = Int((i128(low) + above + (modulus - place)) % modulus) }
        (rest, place) = (node.high, above)
      }
    }
  }
}

// Returns 2^exponent modulo the first of the moduli.
fn power_of_two_mod(exponent: Giant, moduli: [Modulus]) -> Word {
  proved require are_moduli(moduli, exponent.depth() + 1), moduli[0] > 1
  claim result == pow2(exponent.value()) % moduli[0]
  decreases (moduli.size, 0)

  modulus = moduli[0]
  reduced = if exponent.to_int() is some(word) {
    u64(word)
  } else {
    proof reducing_an_exponent(exponent.value(), moduli[1], modulus)
    u64(modulus) + u64((exponent.residue(moduli[1..]) - modulus).floor_mod(moduli[1]))
  }

  proof powers_agree(reduced)
  power_mod(2, reduced, modulus)
}
