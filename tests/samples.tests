// Numbers for the tests to try.
import big { Nat }
import giant { Budget, Giant, Run }
import random

// Run lengths that often line up with each other, or with the end of a word.
pub type Length = short(Short) | near_a_word(Short) | long(u8)
pub type Short = Int where 1 <= it <= 5

pub fn count_of(length: Length) -> Size {
  match length {
    :short(count) => count
    :near_a_word(count) => 60 + count
    :long(count) => count
  }
}

// Returns the ordinary integer that has runs of these lengths, starting with ones at the top.
pub fn nat_of(lengths: [Length]) -> Nat {
  var bits = "0"
  for at, length in lengths {
    bits.add((if at % 2 == 0 { "1" } else { "0" }).repeat(count_of(length)))
  }

  parse_bits(bits)
}

pub fn parse_bits(bits: Str) -> Nat {
  Nat.parse_radix(bits, 2, bits.size) else panic("those are binary digits")
}

// The lengths that a drawn run can have.
pub data Span { least: Int, most: Int }

// Returns at least `count` binary digits, as runs of ones that are each followed by zeros.
pub fn draw_bits(edit rng: random.Rng, count: Int, ones: Span, zeros: Span) -> Text {
  var bits = ""
  while bits.size < count {
    bits.add("1".repeat(ones.least + rng.below(ones.most - ones.least + 1)))
    bits.add("0".repeat(zeros.least + rng.below(zeros.most - zeros.least + 1)))
  }

  bits
}

pub fn nat(word: u64) -> Nat { Nat.from_u64(word) }

pub fn giant_of(lengths: [Length]) -> Giant { Giant.from_nat(nat_of(lengths)) }

// The least budget that's promised to be enough for numbers with as many bits as this one.
pub fn budget_for(largest: Nat) -> Budget {
  Budget { max_runs: max(largest.bit_length() - 63, 0), max_depth: 1 }
}

// A recipe for a number that's usually far too large for any ordinary integer.
pub type Shape = plain(Length) | tower(Short) | runs(List<Shape>)

pub fn build(shape: Shape) -> Giant {
  match shape {
    :plain(length) => Giant.of(count_of(length))
    :tower(height) => Giant.tower(3 + height)
    :runs(lengths) => alternating(lengths.map(build))
  }
}

// Returns the number whose runs have these lengths, lowest first, with ones at the top.
pub fn alternating(lengths: [Giant]) -> Giant {
  Giant.from_runs(List.filled_by(lengths.size, at => {
    Run { bit: (lengths.size - at) % 2, length: lengths[at] }
  }))
}

// Returns `count` ones that are `spacing` bits apart, the lowest at bit 0.
pub fn comb(count: Size, spacing: Giant) -> Giant {
  (one, zeros) = (Giant.of(1), spacing.decrement())
  alternating(List.filled_by(2 * count - 1, at => if at % 2 == 0 { one } else { zeros }))
}

// Returns the sum of a multiple of each tower, from the tallest down, and of `constant`. So
// `sum_of_towers(9, [1, 0, -2], 1)` is T(9) - 2 T(7) + 1.
pub fn sum_of_towers(
  tallest: Int,
  multiples: [Int],
  constant: Int = 0,
  budget: Budget = Budget {},
) -> Giant {
  var total = Giant.of(0)
  for at, multiple in multiples {
    total = add_multiple(total, multiple, Giant.tower(tallest - at, budget), budget)
  }

  add_multiple(total, constant, Giant.of(1), budget)
}

fn add_multiple(total: Giant, multiple: Int, number: Giant, budget: Budget) -> Giant {
  term = number.mul(Giant.of(multiple.abs()), budget)
  if multiple < 0 { total.sub(term, budget) } else { total.add(term, budget) }
}

// Returns T(480) ones, above T(479) zeros. That fits the default budget, but its bit length
// doesn't.
pub fn unmeasurable() -> Giant { Giant.tower(481).decrement().shl(Giant.tower(479)) }

// A product has runs for each pair of its factors' runs. With hundreds in each, it takes minutes to
// work out or to divide, or is over the default budget.
pub type FactorShape = Shape where count_parts(it) <= 40

fn count_parts(shape: Shape) -> Int {
  if shape is :runs(lengths) { 1 + lengths.sum(count_parts) } else { 1 }
}
