// Numbers for the tests to try.
import big { Nat }
import giant { Budget, Giant, Run }

// Run lengths that often line up with each other, or with the end of a word.
pub type Length = short(Short) | near_a_word(Short) | long(u8)
pub type Short = Int where 1 <= it <= 5

pub fn count_of(length: Length) -> Size {
  match length {
    :short(count) => count
    :near_a_word(count) => 60 + count
    :long(count) => count
  }
}

// Returns the ordinary integer that has runs of these lengths, starting with ones at the top.
pub fn nat_of(lengths: [Length]) -> Nat {
  var bits = "0"
  for at, length in lengths {
    bits.add((if at % 2 == 0 { "1" } else { "0" }).repeat(count_of(length)))
  }

  Nat.parse_radix(bits, 2, bits.size) else panic("those are binary digits")
}

pub fn nat(word: u64) -> Nat { Nat.from_u64(word) }

pub fn giant_of(lengths: [Length]) -> Giant { Giant.from_nat(nat_of(lengths)) }

// A recipe for a number that's usually far too large for any ordinary integer.
pub type Shape = plain(Length) | tower(Short) | runs(List<Shape>)

pub fn build(shape: Shape) -> Giant {
  match shape {
    :plain(length) => Giant.of(count_of(length))
    :tower(height) => Giant.tower(3 + height)
    :runs(lengths) => alternating(lengths.map(build))
  }
}

// Returns the number whose runs have these lengths, lowest first, with ones at the top.
pub fn alternating(lengths: [Giant]) -> Giant {
  Giant.from_runs(List.filled_by(lengths.size, at => {
    Run { bit: (lengths.size - at) % 2, length: lengths[at] }
  }))
}

// Returns `count` ones that are `spacing` bits apart, the lowest at bit 0.
pub fn comb(count: Size, spacing: Giant) -> Giant {
  (one, zeros) = (Giant.of(1), spacing.decrement())
  alternating(List.filled_by(2 * count - 1, at => if at % 2 == 0 { one } else { zeros }))
}

pub fn sum_of_towers(heights: [Int], budget: Budget = Budget {}) -> Giant {
  var total = Giant.of(0)
  for height in heights { total = total.add(Giant.tower(height, budget), budget) }
  total
}

// A product has runs for each pair of its factors' runs. With hundreds in each, it takes minutes to
// work out or to divide, or is over the default budget.
pub type FactorShape = Shape where count_parts(it) <= 40

fn count_parts(shape: Shape) -> Int {
  if shape is :runs(lengths) { 1 + lengths.sum(count_parts) } else { 1 }
}
