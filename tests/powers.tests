import giant { Budget, Giant }
import ./samples { Length, Shape, build, giant_of, nat, nat_of }

fn power(base: Int, exponent: Int, budget: Budget = Budget {}) -> Giant {
  Giant.of(base).pow(Giant.of(exponent), budget)
}

expect power(3, 5) == Giant.of(243)
expect power(10, 40).to_nat(200)?.decimal() == "1" + "0".repeat(40)
expect power(3, 1000, Budget { max_runs: 100 }) fails :runs(100)

// These keep a power within the default budget, and quick to work out.
type BaseLengths = List<Length> where it.size <= 12
type SmallExponent = Int where 0 <= it <= 20

test "powers agree with ordinary integers, given a run for each bit" (
  base: BaseLengths,
  exponent: SmallExponent,
) {
  plain = nat_of(base).pow(exponent)
  budget = Budget { max_runs: plain.bit_length(), max_depth: 1 }
  expect giant_of(base).pow(Giant.of(exponent), budget) == Giant.from_nat(plain)
}

test "a power that fits in an Int needs no room" {
  budget = Budget { max_runs: 0, max_depth: 0 }
  for base in 0..=20 {
    for exponent in 0..=64 {
      if base.checked_pow(exponent) is some(word) {
        expect power(base, exponent, budget) == Giant.of(word)
      } else {
        expect power(base, exponent, budget) fails :runs(0)
      }
    }
  }
}

test "a power of a number near a tower is a repeated product" {
  tower = Giant.tower(each(6, 7, 30))
  base = each(tower, tower.decrement(), tower.add(Giant.of(6)), tower.mul(Giant.of(3)))
  var product = Giant.of(1)
  for exponent in 0..10 {
    expect base.pow(Giant.of(exponent)) == product
    product = product.mul(base)
  }
}

test "the power 0, and powers of 0 and 1, need no room" {
  budget = each(Budget {}, Budget { max_runs: 0, max_depth: 0 })
  (zero, one, tower) = (Giant.of(0), Giant.of(1), Giant.tower(each(6, 500)))
  expect zero.pow(zero, budget) == one and tower.pow(zero, budget) == one
  expect zero.pow(tower, budget) == zero and one.pow(tower, budget) == one
}

test "a number to the power 1 is itself, if it fits the budget" {
  tower = Giant.tower(500)
  expect tower.pow(Giant.of(1)) == tower
  expect tower.pow(Giant.of(1), Budget { max_runs: 496, max_depth: 496 }) == tower
  expect tower.pow(Giant.of(1), Budget { max_runs: 495 }) fails :runs(495)
  expect tower.pow(Giant.of(1), Budget { max_depth: 495 }) fails :depth(495)
}

test "a power of two takes a giant exponent" {
  tower = Giant.tower(6)
  expect Giant.of(2).pow(Giant.tower(499)) == Giant.tower(500)
  expect Giant.of(8).pow(tower) == Giant.power_of_two(Giant.of(3).mul(tower))
  expect tower.pow(tower) == Giant.power_of_two(Giant.tower(5).mul(tower))
  expect Giant.of(2).pow(Giant.tower(503)) == Giant.tower(504)

  tallest = Giant.tower(504)
  expect Giant.of(2).pow(tallest) fails :depth(500)
}

test "2 to a power needs just the room that the answer takes" (shape: Shape) {
  answer = Giant.power_of_two(build(shape))
  budget = Budget { max_runs: answer.stored_runs(), max_depth: answer.depth() }
  expect Giant.of(2).pow(build(shape), budget) == answer
}

test "powers of giant numbers expand as they do in algebra" {
  (t, three) = (Giant.tower(6), Giant.of(3))
  expect t.decrement().pow(three)
    == t.mul(t).mul(t).sub(three.mul(t).mul(t)).add(three.mul(t)).decrement()
  expect three.mul(t).pow(Giant.of(100))
    == Giant.from_nat(nat(3).pow(100)).shl(Giant.of(100).mul(Giant.tower(5)))
}

test "a power may have nearly as many bits as the budget has runs" {
  wide = power(3, 60_000)
  expect wide.bit_length() == Giant.of(95_098) and wide.rem(10_000_000_000) == 9313200001
}

test "a base that isn't a power of two is refused an exponent above 200,000" {
  tower = Giant.tower(6)
  expect power(3, 200_001) fails :runs(100_000)
  expect Giant.of(10).pow(tower) fails :runs(100_000)
  expect tower.increment().pow(Giant.of(1_000_000)) fails :runs(100_000)
  expect power(4, 200_001) == Giant.power_of_two(Giant.of(400_002))
}

test "an exponent of 200,000 is tried, and the next is refused though its power would fit" {
  budget = Budget { max_runs: 200_000 }
  base = Giant.of(3).shl(each(Giant.of(0), Giant.tower(5)))
  highest = base.pow(Giant.of(200_000), budget)
  expect highest.mul(base, budget).fits(budget)
  expect base.pow(Giant.of(200_001), budget) fails :runs(200_000)
}

test "a run for each bit is enough even for an exponent above 200,000" {
  base = each(3, 6, 7)
  plain = nat(u64(base)).pow(200_001)
  bits = plain.bit_length()
  budget = Budget { max_runs: bits, max_depth: 1 }
  expect power(base, 200_001, budget) == Giant.from_nat(plain, budget)
  expect power(base, 200_001, Budget { max_runs: bits - 1 }) fails :runs(_)
  expect power(base, 200_001, Budget { max_runs: bits, max_depth: 0 }) fails :depth(0)
}

test "a hopeless power is refused at once, even on a budget that no memory could fill" {
  budget = Budget { max_runs: 1 << 56 }
  expect Giant.tower(6).increment().pow(Giant.of(200_001), budget) fails :runs(_)
  expect Giant.tower(5).decrement().pow(Giant.of((1 << 40) + 1), budget) fails :runs(_)
  expect power(3, Int.max_value(), budget) fails :runs(_)

  // Each of these has just one bit too many.
  expect power(3, 1_000_000_000_000, Budget { max_runs: 1584962500721 }) fails :runs(_)
  expect power(3, 40_000_000_000_000_000, Budget { max_runs: 63398500028846247 }) fails :runs(_)
  expect power(10, 1_000_000_000_000_000, Budget { max_runs: 3321928094887362 }) fails :runs(_)
}
