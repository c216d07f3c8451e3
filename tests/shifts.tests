import giant { Bit, Budget, Giant, Run }
import random
import ./samples { Length, Shape, build, count_of, giant_of, nat_of, unmeasurable }

test "shifts agree with ordinary integers" (lengths: List<Length>, distance: Length) {
  count = count_of(distance)
  expect giant_of(lengths).shl(Giant.of(count)) == Giant.from_nat(nat_of(lengths).shl(count))
  expect giant_of(lengths).shr(Giant.of(count)) == Giant.from_nat(nat_of(lengths).shr(count))
}

test "a giant shift right undoes one left, and rounds down" (first: Shape, second: Shape) {
  (number, count) = (build(first), build(second))
  expect number.shl(count).shr(count) == number
  expect number.increment().shl(count).decrement().shr(count) == number
}

test "a shift can leave the last few bits of a giant run" {
  ones = Giant.tower(8).decrement()
  expect ones.shr(Giant.tower(7).sub(Giant.of(3))) == Giant.of(7)
  expect ones.shr(Giant.tower(7)).is_zero() and ones.shr(Giant.tower(9)).is_zero()
}

test "a tall tower can be shifted out altogether" {
  tower = Giant.tower(480)
  number = each(tower, tower.decrement(), tower.add(Giant.of(3)))
  expect number.shr(each(number.bit_length(), tower, Giant.tower(504))).is_zero()
}

test "a number whose bit length is over the budget can be shifted out too" {
  number = unmeasurable()
  expect number.shr(each(number, number.increment(), Giant.tower(482), Giant.tower(504))).is_zero()
}

test "a shift whose answer is too large is refused, and isn't taken for zero" {
  expect Giant.tower(480).shr(Giant.tower(478)) fails :runs(100_000)
}

const deepest = Budget { max_depth: 10_000 }

// Starts with `seed`, and replaces it by multiple × 2^x + offset, `times` times.
fn nested(take seed: Giant, multiple: Int, offset: Int, times: Int) -> Giant {
  var number = seed
  for _ in 0..times {
    power = Giant.of(multiple).shl(number, deepest)
    number = if offset < 0 {
      power.sub(Giant.of(-offset), deepest)
    } else {
      power.add(Giant.of(offset), deepest)
    }
  }

  number
}

test "a very deep number is shifted away within a test's limits" {
  (a, b) = (nested(Giant.of(65_536), 3, -1, 9990), nested(Giant.of(100), 1, -1, 9990))
  expect a.shr(b, deepest).is_zero()
}

// A number becomes the length of a run of `bit`, between runs of one bit each. There are `below` of
// those under it, and `above` pairs over it, with one more if the top would be a zero.
type Nesting { bit: Bit, above: Few, below: Few }
type Few = Int where 0 <= it <= 2

fn Nesting.repeat(self, take seed: Giant, times: Int) -> Giant {
  var number = seed
  for _ in 0..times {
    size = @below + 1 + 2 * @above + 1 - @bit
    runs = List.filled_by(size, at => Run {
      bit: (size - at) % 2,
      length: if at == @below { number } else { Giant.of(1) },
    })

    number = Giant.from_runs(runs, deepest)
  }

  number
}

test "a deep shift leaves nothing just when the count reaches the bit length" (
  first: Nesting,
  second: Nesting,
  seeds: (Length, Length),
) {
  number = first.repeat(Giant.of(count_of(seeds.0)), 12)
  for times in 10..=13 {
    count = second.repeat(Giant.of(count_of(seeds.1)), times)
    if number.shr(count).is_zero() {
      expect count.sub(number.bit_length()) succeeds
    } else {
      expect number.bit_length().sub(count.increment()) succeeds
    }
  }
}

fn draw_nesting(edit rng: random.Rng) -> Nesting {
  Nesting { bit: rng.below(2), above: rng.below(3), below: rng.below(3) }
}

test "very deep numbers are shifted away and ordered within a test's limits, however they nest" {
  var rng = random.new(each(0..12))
  seed = Giant.tower(3 + rng.below(4)).add(Giant.of(100))
  greater_seed = seed.mul(Giant.of(1 + rng.below(3))).add(Giant.of(20))
  (first, second) = (draw_nesting(edit rng), draw_nesting(edit rng))
  (less, greater) = (first.repeat(seed, 9990), second.repeat(greater_seed, 9990))
  expect less.compare(greater, deepest) == -1 and greater.compare(less, deepest) == 1
  expect first.repeat(less, 1).shr(greater, deepest).is_zero()
  expect greater.shr(less, deepest).is_zero()
}

test "so are those that are alike for many levels" {
  (alike, nesting) = (each(20, 5000, 9900), Nesting { bit: 1, above: 1, below: 0 })
  seed = nesting.repeat(Giant.of(65_536), alike)
  (less, greater) = each((seed.decrement(deepest), seed), (seed, seed.increment(deepest)))
  (a, b) = (nesting.repeat(less, 9990 - alike), nesting.repeat(greater, 9990 - alike))
  expect a.compare(b, deepest) == -1 and nesting.repeat(a, 1).shr(b, deepest).is_zero()
}

test "a count may have runs of several very deep lengths" {
  number = Nesting { bit: 0, above: 1, below: 2 }.repeat(Giant.of(65_536), 9990)
  bits = number.bit_length(deepest)
  expect number.shr(bits.shl(bits, deepest), deepest).is_zero()
}

expect Giant.of(0).shl(Giant.tower(9), Budget { max_runs: 0 }).is_zero()
expect Giant.of(3).shl(Giant.tower(9), Budget { max_depth: 5 }) fails :depth(5)
