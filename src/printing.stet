// Printing. Each long run becomes a power of two, and the short runs between them become digits.

part of giant

// A flat sum is easier to read than a factored one, so one that fits on a line is always chosen.
const line_size = 100

Giant is Shown {
  // A flat sum repeats each run's length in all the exponents above it, and so on at every level,
  // which can make it exponentially long. The factored form has each length once.
  fn text(self) -> Text {
    claim reads_as(result, @value())

    factored = factored_text(self, 0)
    flat_text(self, max(line_size, 2 * factored.size)) else factored
  }
}

// Writes a sum such as "3*2^200 - 2^100 + 5", or returns none if that takes more than `room` bytes.
fn flat_text(number: Giant, room: Size) -> Text? {
  claim if result is some(text) { is_sum(text, number.value()) }
  decreases (room, 1)

  terms = number.terms()
  top = terms.size - 1
  var pieces = List<Text>(), left: Size = room, exponent = Giant.of(0)
  for at, term in terms[..top] {
    invariant left <= room and exponent.value() == exponent_above(terms[..at])

    // The pieces so far, highest first, spell the sum of the lower terms.
    invariant is_tail(last_to_first(pieces), flat_sum(terms[..at]))

    if not term.coefficient.is_zero() {
      product = try product_text(term.coefficient.magnitude, exponent, left)
      piece = operator_before(term.coefficient) + product
      proof flat_term_extends_a_tail(terms[..at], term, product, last_to_first(pieces))
      left = try Size.of(left - piece.size)
      pieces.push(piece)
    }

    // Printing takes no budget, so an exponent that's over the default one means a factored form.
    exponent = exponent.add(Giant.of(term.short_bits)).add(term.long_bits) catch _ { return none }
  }

  highest = try product_text(terms[top].coefficient.magnitude, exponent, left)
  if highest.size > left { return none }
  proof {
    high = terms[top].coefficient.magnitude.value()
    terms_add_up_flat(high, terms[..top], number.value())
    joining_in_reverse(pieces, pieces.reversed())
    tail_extends_a_sum(
      highest,
      high * pow2(exponent.value()),
      last_to_first(pieces),
      flat_sum(terms[..top]),
    )
  }

  highest + pieces.reversed().join("")
}

// Writes a term such as "3*2^200", or returns none if its power takes more than `room` bytes.
fn product_text(multiple: Nat, exponent: Giant, room: Size) -> Text? {
  claim if result is some(text) { is_product(text, multiple.value() * pow2(exponent.value())) }
  decreases (room, 0)

  if exponent.is_zero() { return digits_text(multiple) }

  // allow(deep-input): an exponent is exponentially smaller than its number.
  power = power_text(try flat_text(exponent, try Size.of(room - "2^".size)))
  multiplier = multiplier_text(multiple)
  proof multiplier_scales_a_product(multiplier, multiple.value(), power, pow2(exponent.value()))
  multiplier + power
}

// Writes `number + offset` in a form such as "(3*2^100 - 1)*2^100 + 5". This does no arithmetic on
// Giants, so no budget can stop it.
fn factored_text(number: Giant, offset: Size) -> Text {
  claim is_sum(result, number.value() + offset)
  decreases number.depth()

  terms = number.terms(offset)
  top = terms.size - 1
  highest = terms[top].coefficient.magnitude
  if top == 0 { return digits_text(highest) }

  var text = multiplier_text(highest)
  spec var high = highest.value()
  spec var whole: [u8] = text
  for at, term in reverse terms[..top] {
    invariant high >= 0 and add_up_to(high, terms[..at], number.value() + offset)
    invariant whole == "(".repeat(top - max(at, 1)) + text
    invariant if at > 0 { is_multiplier(whole, high) } else { is_sum(whole, high) }

    power = power_text(factored_text(term.long_bits, term.short_bits))
    constant = constant_text(term.coefficient)
    text.add(power)
    text.add(constant)
    proof factored_term_is_a_sum(whole, high, power, constant, term)
    spec whole = whole + power + constant
    spec high = with_term(high, term)
    if at > 0 {
      text.add(")*")
      proof enclosed_sum_makes_a_multiplier(whole, high)
      spec whole = "(" + whole + ")*"
    }
  }

  "(".repeat(top - 1) + text
}

fn digits_text(nat: Nat) -> Text {
  claim is_product(result, nat.value()) and is_sum(result, nat.value())

  digits = nat.decimal()
  proof digits_are_an_operand(digits)

  digits
}

// Writes "3*", or nothing for 1.
fn multiplier_text(nat: Nat) -> Text {
  claim is_multiplier(result, nat.value())

  digits = digits_text(nat)
  if nat.to_u64() == 1 { "" } else { digits + "*" }
}

// Writes " + 5" or " - 5", or nothing for 0.
fn constant_text(constant: Integer) -> Text {
  claim is_tail(result, constant.value())

  if constant.is_zero() { return "" }
  digits = digits_text(constant.magnitude)
  proof signed_product_is_a_tail(constant.negative, digits, constant.magnitude.value())
  operator_before(constant) + digits
}

fn power_text(exponent: Str) -> Text {
  spec count = value_read(exponent)
  proved require is_sum(exponent, count) and count >= 0
  claim is_product(result, pow2(count))

  if exponent.bytes.all(byte => byte.is_digit()) {
    proof {
      digits_are_an_operand(exponent)
      power_is_a_product(exponent, count)
    }

    return "2^{exponent}"
  }

  proof enclosed_sum_is_an_operand(exponent, count)
  "2^({exponent})"
}

fn operator_before(coefficient: Integer) -> Str {
  if coefficient.negative { " - " } else { " + " }
}
