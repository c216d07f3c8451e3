// Comparisons and shifts of very deep numbers, which src/peaks.stet makes quick.
import giant { Bit, Budget, Giant, Run }
import random
import ./samples { Length, count_of }

const deepest = Budget { max_depth: 10_000 }

// A number becomes the length of a run of `bit`, between runs of one bit each. There are `below` of
// those under it, and `above` pairs over it, with one more if the top would be a zero.
type Nesting { bit: Bit, above: Few, below: Few }
type Few = Int where 0 <= it <= 2

fn Nesting.repeat(self, take seed: Giant, times: Int) -> Giant {
  var number = seed
  for _ in 0..times {
    size = @below + 1 + 2 * @above + 1 - @bit
    runs = List.filled_by(size, at => Run {
      bit: (size - at) % 2,
      length: if at == @below { number } else { Giant.of(1) },
    })

    number = Giant.from_runs(runs, deepest)
  }

  number
}

// These replace x by 2^x - 1, and by 3 × 2^x - 1.
const just_ones = Nesting { bit: 1, above: 0, below: 0 }
const two_then_ones = Nesting { bit: 1, above: 1, below: 0 }

test "shifting and subtracting nest a number just as its runs do" {
  (multiple, nesting) = each((1, just_ones), (3, two_then_ones))
  number = nesting.repeat(Giant.of(100), 9989)
  expect Giant.of(multiple).shl(number, deepest).sub(Giant.of(1), deepest)
    == nesting.repeat(number, 1)
}

test "a very deep number is shifted away within a test's limits" {
  (a, b) = (two_then_ones.repeat(Giant.of(65_536), 9990), just_ones.repeat(Giant.of(100), 9990))
  expect a.shr(b, deepest).is_zero()
}

test "a deep shift leaves nothing just when the count reaches the bit length" (
  first: Nesting,
  second: Nesting,
  seeds: (Length, Length),
) {
  number = first.repeat(Giant.of(count_of(seeds.0)), 12)
  for times in 10..=13 {
    count = second.repeat(Giant.of(count_of(seeds.1)), times)
    if number.shr(count).is_zero() {
      expect count.sub(number.bit_length()) succeeds
    } else {
      expect number.bit_length().sub(count.increment()) succeeds
    }
  }
}

test "numbers are shifted and ordered alike on both sides of the depth where peaks are used" {
  depth = each(127, 128, 129)
  number = two_then_ones.repeat(Giant.of(65_536), depth)
  bits = number.bit_length()
  expect number.depth() == depth
  expect number.shr(bits).is_zero() and number.shr(bits.decrement()) == Giant.of(1)
  expect number.compare(number.increment()) == -1
}

fn draw_nesting(edit rng: random.Rng) -> Nesting {
  Nesting { bit: rng.below(2), above: rng.below(3), below: rng.below(3) }
}

test "very deep numbers are shifted away and ordered within a test's limits, however they nest" {
  var rng = random.new(each(0..12))
  seed = Giant.tower(3 + rng.below(4)).add(Giant.of(100))
  greater_seed = seed.mul(Giant.of(1 + rng.below(3))).add(Giant.of(20))
  (first, second) = (draw_nesting(edit rng), draw_nesting(edit rng))
  (less, greater) = (first.repeat(seed, 9990), second.repeat(greater_seed, 9990))
  expect less.compare(greater, deepest) == -1 and greater.compare(less, deepest) == 1
  expect first.repeat(less, 1).shr(greater, deepest).is_zero()
  expect greater.shr(less, deepest).is_zero()
}

test "very deep numbers that are alike for many levels are shifted away and ordered in time" {
  (alike, nesting) = (each(20, 5000, 9900), two_then_ones)
  seed = nesting.repeat(Giant.of(65_536), alike)
  (less, greater) = each((seed.decrement(deepest), seed), (seed, seed.increment(deepest)))
  (a, b) = (nesting.repeat(less, 9990 - alike), nesting.repeat(greater, 9990 - alike))
  expect a.compare(b, deepest) == -1 and nesting.repeat(a, 1).shr(b, deepest).is_zero()
}

test "a very deep number is shifted away by a count that has several very deep lengths" {
  number = Nesting { bit: 0, above: 1, below: 2 }.repeat(Giant.of(65_536), 9990)
  bits = number.bit_length(deepest)
  expect number.shr(bits.shl(bits, deepest), deepest).is_zero()
}
