import giant { Budget, Giant }
import ./samples { Length, Shape, build, giant_of, nat, nat_of }

fn power(base: Int, exponent: Int, budget: Budget = Budget {}) -> Giant {
  Giant.of(base).pow(Giant.of(exponent), budget)
}

expect power(3, 5) == Giant.of(243)
expect power(10, 40).to_nat(200)?.decimal() == "1" + "0".repeat(40)
expect power(3, 1000, Budget { max_runs: 100 }) fails :runs(100)

// These keep a power within the default budget, and quick to work out.
type BaseLengths = List<Length> where it.size <= 12
type SmallExponent = Int where 0 <= it <= 20

test "powers agree with ordinary integers, given a run for each bit" (
  base: BaseLengths,
  exponent: SmallExponent,
) {
  plain = nat_of(base).pow(exponent)
  budget = Budget { max_runs: plain.bit_length(), max_depth: 1 }
  expect giant_of(base).pow(Giant.of(exponent), budget) == Giant.from_nat(plain)
}

test "a power that fits in an Int needs no room" {
  budget = Budget { max_runs: 0, max_depth: 0 }
  for base in 0..=20 {
    for exponent in 0..=64 {
      if base.checked_pow(exponent) is some(word) {
        expect power(base, exponent, budget) == Giant.of(word)
      } else {
        expect power(base, exponent, budget) fails :runs(0)
      }
    }
  }
}

test "a power of a number near a tower is a repeated product" {
  tower = Giant.tower(each(6, 7, 30))
  base = each(tower, tower.decrement(), tower.add(Giant.of(6)), tower.mul(Giant.of(3)))
  var product = Giant.of(1)
  for exponent in 0..10 {
    expect base.pow(Giant.of(exponent)) == product
    product = product.mul(base)
  }
}

test "the power 0, and powers of 0 and 1, need no room" {
  budget = each(Budget {}, Budget { max_runs: 0, max_depth: 0 })
  (zero, one, tower) = (Giant.of(0), Giant.of(1), Giant.tower(each(6, 500)))
  expect zero.pow(zero, budget) == one and tower.pow(zero, budget) == one
  expect zero.pow(tower, budget) == zero and one.pow(tower, budget) == one
}

test "a number to the power 1 is itself, if it fits the budget" {
  tower = Giant.tower(500)
  expect tower.pow(Giant.of(1)) == tower
  expect tower.pow(Giant.of(1), Budget { max_runs: 496, max_depth: 496 }) == tower
  expect tower.pow(Giant.of(1), Budget { max_runs: 495 }) fails :runs(495)
  expect tower.pow(Giant.of(1), Budget { max_depth: 495 }) fails :depth(495)
}

test "a power of two takes a giant exponent" {
  tower = Giant.tower(6)
  expect Giant.of(2).pow(Giant.tower(499)) == Giant.tower(500)
  expect Giant.of(8).pow(tower) == Giant.power_of_two(Giant.of(3).mul(tower))
  expect tower.pow(tower) == Giant.power_of_two(Giant.tower(5).mul(tower))
  expect Giant.of(2).pow(Giant.tower(503)) == Giant.tower(504)

  tallest = Giant.tower(504)
  expect Giant.of(2).pow(tallest) fails :depth(500)
}

test "2 to a power needs just the room that the answer takes" (shape: Shape) {
  answer = Giant.power_of_two(build(shape))
  budget = Budget { max_runs: answer.stored_runs(), max_depth: answer.depth() }
  expect Giant.of(2).pow(build(shape), budget) == answer
}

test "powers of giant numbers expand as they do in algebra" {
  (t, three) = (Giant.tower(6), Giant.of(3))
  expect t.decrement().pow(three)
    == t.mul(t).mul(t).sub(three.mul(t).mul(t)).add(three.mul(t)).decrement()
  expect three.mul(t).pow(Giant.of(100))
    == Giant.from_nat(nat(3).pow(100)).shl(Giant.of(100).mul(Giant.tower(5)))
}

test "a power may have nearly as many bits as the budget has runs" {
  wide = power(3, 60_000)
  expect wide.bit_length() == Giant.of(95_098) and wide.rem(10_000_000_000) == 9313200001
}
