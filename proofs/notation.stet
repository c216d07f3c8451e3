// Lemmas that give a text's meaning from those of its parts.

part of giant

// Each of these says what a text means wherever it may stand in a longer one.
spec fn is_operand(text: [u8], number: Int) -> Bool {
  opaque
  every start: Reader { reads_operand(start, start.after(text), number) }
}

spec fn is_product(text: [u8], number: Int) -> Bool {
  opaque
  every start: Reader { reads_product(start, start.after(text), number) }
}

spec fn is_sum(text: [u8], number: Int) -> Bool {
  opaque

  claim if result { reads_as(text, number) and text.size > 0 }

  reads_as(text, number) and every start: Reader { reads_sum(start, start.after(text), number) }
}

// This is the start of a product, such as "3*", or nothing.
spec fn is_multiplier(text: [u8], number: Int) -> Bool {
  opaque
  every start: Reader { reads_multiplier(start, start.after(text), number) }
}

// This is the rest of a sum, such as " - 2^100 + 5", or nothing.
spec fn is_tail(text: [u8], number: Int) -> Bool {
  opaque
  every start: Reader { reads_tail(start, start.after(text), number) }
}

spec fn PartialSum.awaits_factor(self) -> Bool { @position is :before_operand and not @is_power }

spec fn reads_operand(start: Reader, end: Reader, number: Int) -> Bool {
  start.sum.position is not :before_operand
    or (end.enclosing == start.enclosing
      and end.sum.has_operand()
      and end.sum == PartialSum { ..start.sum, operand: number, position: end.sum.position })
}

spec fn reads_product(start: Reader, end: Reader, number: Int) -> Bool {
  not start.sum.awaits_factor()
    or (end.enclosing == start.enclosing
      and end.sum.has_operand()
      and end.sum.total == start.sum.total
      and end.sum.product() == start.sum.scale * number)
}

spec fn reads_sum(start: Reader, end: Reader, number: Int) -> Bool {
  start.sum != PartialSum {}
    or (end.enclosing == start.enclosing and end.sum.has_operand() and end.sum.value() == number)
}

spec fn reads_multiplier(start: Reader, end: Reader, number: Int) -> Bool {
  not start.sum.awaits_factor()
    or (end.enclosing == start.enclosing
      and end.sum.awaits_factor()
      and end.sum.total == start.sum.total
      and end.sum.scale == start.sum.scale * number)
}

spec fn reads_tail(start: Reader, end: Reader, number: Int) -> Bool {
  not start.sum.has_operand()
    or (end.enclosing == start.enclosing
      and end.sum.has_operand()
      and end.sum.value() == start.sum.value() + number)
}

proof fn reading_in_two_parts(start: Reader, first: [u8], second: [u8]) {
  decreases second.size
  claim start.after(first + second) == start.after(first).after(second)

  if second.size > 0 {
    reading_in_two_parts(start, first, second[..second.size - 1])
  }
}

proof fn digits_are_an_operand(digits: [u8]) {
  require digits.size > 0, every byte in digits { '0' <= byte <= '9' }
  claim is_operand(digits, value_of_digits(digits, 10))
}

proof fn enclosed_sum_is_an_operand(text: [u8], number: Int) {
  require is_sum(text, number), number >= 0
  claim is_operand("(" + text + ")", number)

  prove every start: Reader { reads_operand(start, start.after("(" + text + ")"), number) } by {
    reading_in_two_parts(start, "(", text)
  }
}

proof fn power_is_a_product(exponent: [u8], number: Int) {
  require is_operand(exponent, number)
  claim is_product("2^" + exponent, pow2(number))

  prove every start: Reader {
    reads_product(start, start.after("2^" + exponent), pow2(number))
  } by {
    reading_in_two_parts(start, "2^", exponent)
  }
}

proof fn product_is_a_sum(text: [u8], number: Int) {
  require is_product(text, number)
  claim is_sum(text, number)
}

proof fn multiplier_scales_a_product(multiplier: [u8], scale: Int, text: [u8], number: Int) {
  require is_multiplier(multiplier, scale), is_product(text, number)
  claim is_product(multiplier + text, scale * number)

  prove every start: Reader {
    reads_product(start, start.after(multiplier + text), scale * number)
  } by {
    reading_in_two_parts(start, multiplier, text)
  }
}

proof fn signed_product_is_a_tail(is_negative: Bool, text: [u8], number: Int) {
  spec sign = if is_negative { u8('-') } else { u8('+') }
  spec signed = if is_negative { -number } else { number }

  require is_product(text, number)

  claim is_tail([' ', sign, ' '] + text, signed)

  prove every start: Reader {
    reads_tail(start, start.after([' ', sign, ' '] + text), signed)
  } by {
    middle = start.step(' ').step(sign).step(' ')
    reading_in_two_parts(start, [' ', sign, ' '], text)
    prove start.after([' ', sign, ' ']) == middle
    prove middle == Reader {
      ..start,
      sum: PartialSum { total: start.sum.value(), scale: if is_negative { -1 } else { 1 } },
    }

    prove reads_product(middle, middle.after(text), number)
  }
}

proof fn tail_extends_a_sum(text: [u8], number: Int, tail: [u8], more: Int) {
  require is_sum(text, number), is_tail(tail, more)
  claim is_sum(text + tail, number + more)

  prove every start: Reader { reads_sum(start, start.after(text + tail), number + more) } by {
    reading_in_two_parts(start, text, tail)
  }
}

proof fn tail_extends_a_tail(text: [u8], number: Int, tail: [u8], more: Int) {
  require is_tail(text, number), is_tail(tail, more)
  claim is_tail(text + tail, number + more)

  prove every start: Reader { reads_tail(start, start.after(text + tail), number + more) } by {
    reading_in_two_parts(start, text, tail)
  }
}

proof fn factored_term_is_a_sum(
  multiplier: [u8],
  high: Int,
  power: [u8],
  constant: [u8],
  term: Term,
) {
  spec scale = pow2(term.long_bits.value() + term.short_bits)

  require is_multiplier(multiplier, high), is_product(power, scale)
  require is_tail(constant, term.coefficient.value())

  claim is_sum(multiplier + power + constant, with_term(high, term))

  pow2_of_sum(term.long_bits.value(), term.short_bits)
  multiplier_scales_a_product(multiplier, high, power, scale)
  product_is_a_sum(multiplier + power, high * scale)
}

proof fn enclosed_sum_makes_a_multiplier(text: [u8], number: Int) {
  require is_sum(text, number), number >= 0
  claim is_multiplier("(" + text + ")*", number)

  enclosed_sum_is_an_operand(text, number)
}

proof fn flat_term_extends_a_tail(lower: [Term], term: Term, product: [u8], tail: [u8]) {
  spec power = pow2(exponent_above(lower))
  spec piece = operator_before(term.coefficient) + product

  require is_product(product, term.coefficient.magnitude.value() * power)
  require is_tail(tail, flat_sum(lower))

  claim is_tail(piece + tail, term.coefficient.value() * power + flat_sum(lower))

  signed_product_is_a_tail(
    term.coefficient.negative,
    product,
    term.coefficient.magnitude.value() * power,
  )
  tail_extends_a_tail(piece, term.coefficient.value() * power, tail, flat_sum(lower))
}

spec fn last_to_first(pieces: [Text]) -> [u8] {
  last = pieces.last() else return []
  last.bytes + last_to_first(pieces[..pieces.size - 1])
}

proof fn joining_in_reverse(pieces: [Text], reversed: [Text]) {
  require reversed.size <= pieces.size
  require every at, piece in reversed { piece == pieces[pieces.size - 1 - at] }
  decreases reversed.size
  claim reversed.join("") + last_to_first(pieces[..pieces.size - reversed.size])
    == last_to_first(pieces)

  if reversed.size > 0 { joining_in_reverse(pieces, reversed[..reversed.size - 1]) }
}

// These try the reader itself, since all that's claimed of printing rests on it.
pub proof fn reader_follows_the_usual_rules() {
  claim reads_as("9 - 3 - 2", 4)
  claim reads_as("1 + 3*2^4", 49)
  claim reads_as("(2^3 - 1)*2^(1 + 1)", 28)
  claim every number: Int { not reads_as("(1", number) and not reads_as("1)", number) }
  claim every number: Int { not reads_as("1 2", number) and not reads_as("12^3", number) }
  claim every number: Int {
    not reads_as("2^2^3", number) and not reads_as("1 +", number)
  }
}
