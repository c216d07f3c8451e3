// Printing. Each long run becomes a power of two, and the short runs between them become digits.

part of giant

// A flat sum is easier to read than a factored one, so one that fits on a line is always chosen.
const line_size = 100

Giant is Shown {
  // A flat sum repeats each run's length in all the exponents above it, and so on at every level,
  // which can make it exponentially long. The factored form has each length once.
  fn text(self) -> Text {
    factored = factored_text(self, 0)
    flat_text(self, max(line_size, 2 * factored.size)) else factored
  }
}

// Writes a sum such as "3*2^200 - 2^100 + 5", or returns none if that takes more than `room` bytes.
fn flat_text(number: Giant, room: Size) -> Text? {
  decreases room

  terms = number.terms()
  var pieces = List<Text>(), left = room, exponent = Giant.of(0)
  for at, term in terms {
    is_highest = at == terms.size - 1
    if is_highest or not term.coefficient.is_zero() {
      var piece = term.coefficient.magnitude.decimal()

      if not exponent.is_zero() {
        // allow(deep-input): an exponent is exponentially smaller than its number.
        piece = times_power(piece, try flat_text(exponent, try Size.of(left - "2^".size)))
      }

      if not is_highest { piece = operator_before(term.coefficient) + piece }
      if piece.size > left { return none }
      left -= piece.size
      pieces.push(piece)
    }

    if is_highest { break }

    // An exponent that's over the default budget would be too long to print.
    exponent = exponent.add(Giant.of(term.short_bits)).add(term.long_bits) catch _ { return none }
  }

  pieces.reversed().join("")
}

// Writes `number + offset` in a form such as "(3*2^100 - 1)*2^100 + 5". This does no arithmetic on
// Giants, so no budget can stop it.
fn factored_text(number: Giant, offset: Size) -> Text {
  decreases number.depth()

  var terms = number.terms()
  terms[0].coefficient = terms[0].coefficient.add_int(offset)
  highest = terms.pop() else never

  var text = highest.coefficient.decimal()
  for at, term in reverse terms {
    text = times_power(text, factored_text(term.long_bits, term.short_bits))
    if not term.coefficient.is_zero() {
      text.add("{operator_before(term.coefficient)}{term.coefficient.magnitude}")
    }

    if at > 0 { text.add(")") }
  }

  if terms.is_empty() { text } else { "(".repeat(terms.size - 1) + text }
}

fn times_power(take factor: Text, exponent: Str) -> Text {
  if factor == "1" { factor.clear() } else { factor.add("*") }
  factor.add(
    if exponent.bytes.all(byte => byte.is_digit()) { "2^{exponent}" } else { "2^({exponent})" }
  )
  factor
}

fn operator_before(coefficient: Integer) -> Str {
  if coefficient.negative { " - " } else { " + " }
}
