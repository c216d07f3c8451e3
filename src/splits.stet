// Taking a number's lowest run off, and going through its runs from there up.

part of giant

// A number, as its lowest `length` bits, which are all `bit`, and the bits above them.
type Split { high: Giant, bit: Bit, length: Giant }

spec fn Split.value(self) -> Int { with_run(@high.value(), @bit, @length.value()) }

spec fn Split.is_whole_or_empty(self) -> Bool {
  @length.value() == 0 or is_whole_run(@high.value(), @bit, @length.value())
}

// Takes the lowest run off a number.
fn Giant.split(self) -> Split {
  proved require @value() > 0
  claim result.value() == @value()
  claim is_whole_run(result.high.value(), result.bit, result.length.value())

  match @form {
    :node(node) => Split { high: node.high, bit: node.bit, length: node.length }
    :word(word) => {
      length = lowest_run_length(word)
      proof pow2_is_shift(length)
      Split { high: Giant.of(word >> length), bit: word % 2, length: Giant.of(length) }
    }
  }
}

fn lowest_run_length(word: Word) -> Int {
  require word > 0
  claim 1 <= result <= 63 and (word >> result) % 2 != word % 2
  claim ((word >> result) + word % 2) * (1 << result) == word + word % 2

  (if word % 2 == 1 { ~word } else { word }).trailing_zeros()
}

// Takes off the zeros that a number ends with, which may be none.
fn Giant.split_low_zeros(self) -> Split {
  proved require @value() > 0
  claim result.value() == @value() and result.bit == 0 and result.high.value() % 2 == 1

  if @is_odd() { Split.before(self) } else { @split() }
}

// Returns n if the number is 2^n, and otherwise none.
fn Giant.exact_log2(self) -> Giant? {
  proved require @value() > 0
  claim if result is some(exponent) { @value() == pow2(exponent.value()) }
  claim every zeros: Giant {
    if @value() == pow2(zeros.value()) { result is some(exponent) and identical(exponent, zeros) }
  }

  Split { high, length, .. } = @split_low_zeros()
  proof power_of_two_is_one_and_zeros(high.value(), length)
  if high.to_int() == 1 { length } else { none }
}

// Returns a number's bits, with no run taken off yet.
fn Split.before(take number: Giant) -> Split {
  claim result.value() == number.value()

  Split { high: number, bit: 0, length: Giant.of(0) }
}

// Moves on to the next run if this one is used up. Returns false if there are no more.
fn Split.refill(edit self) -> Bool {
  claim @value() == (old self).value()
  claim if result { @length.value() > 0 } else { @value() == 0 }

  if not @length.is_zero() { return true }
  if @high.is_zero() { return false }
  self = @high.split()
  true
}

// Puts the run back below the bits above it.
fn Split.number(self, budget: Budget) -> Giant fails TooLarge {
  claim if succeeds { result.value() == @value() and result.fits(budget) }
  claim if budget.covers(@value()) { succeeds }
  decreases (@value(), 1)

  append_run(@high, @bit, @length, budget)
}
