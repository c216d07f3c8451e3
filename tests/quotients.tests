import big { Nat }
import giant { Budget, Division, DivisionByZero, Giant }
import random
import ./samples {
  FactorShape, Length, Shape, alternating, budget_for, build, comb, nat, nat_of, parse_bits,
  sum_of_towers, unmeasurable,
}

fn division_of(quotient: Giant, remainder: Int) -> Division {
  Division { quotient, remainder: Giant.of(remainder) }
}

fn expect_plain_division(a: Nat, b: Nat) {
  budget = budget_for(if a.compare(b) > 0 { a } else { b })
  (number, divisor) = (Giant.from_nat(a), Giant.from_nat(b))
  match a.div_rem(b) {
    some(plain) => expect number.div_rem(divisor, budget) == Division {
      quotient: Giant.from_nat(plain.quotient),
      remainder: Giant.from_nat(plain.remainder),
    }
    none => expect number.div_rem(divisor, budget) fails DivisionByZero {}
  }
}

test "division agrees with ordinary integers" (a: List<Length>, b: List<Length>) {
  expect_plain_division(nat_of(a), nat_of(b))
}

test "division by a number too wide to write out agrees with ordinary integers" (
  high: List<Length>,
  low: List<Length>,
  times: List<Length>,
) {
  top = nat_of(high).add(nat(1)).shl(20_000).to_integer()
  for divisor in [top.add(nat_of(low).to_integer()), top.sub(nat_of(low).to_integer())] {
    for offset in -1..=1 {
      number = divisor.mul(nat_of(times).to_integer()).add_int(offset)
      expect_plain_division(number.magnitude, divisor.magnitude)
    }
  }
}

test "numbers of 100,000 bits divide within a test's limits, however long their runs are" {
  length = each(1, 33, 300, 5000)
  bits = ("1".repeat(length) + "0".repeat(length)).repeat(25_000 / length) + "1"
  expect_plain_division(each(nat(1).shl(100_000), nat(3).pow(63_000)), parse_bits(bits))
}

test "10^40 is one more than a multiple of 10^20 + 1" {
  root = Giant.from_nat(nat(10).pow(20))
  expect root.mul(root).div_rem(root.increment()) == division_of(root.decrement(), 1)
}

test "a third of a power of two takes a run for each bit" {
  power = Giant.power_of_two(Giant.of(1000))
  expect power.div_rem(Giant.of(3), Budget { max_runs: 100 }) fails :runs(100)

  third = power.div_rem(Giant.of(3), Budget { max_runs: 1001 })
  expect third.quotient.mul(Giant.of(3)) == power.decrement() and third.remainder == Giant.of(1)
  expect Giant.tower(6).div_rem(Giant.of(3)) fails :runs(100_000)
}

test "a quotient of short runs may fill the budget exactly" {
  (power, three) = (Giant.power_of_two(Giant.of(1000)), Giant.of(3))
  third = power.div_rem(three, Budget { max_runs: 936 })
  expect third.quotient.stored_runs() == 936 and third.remainder == Giant.of(1)
  expect power.div_rem(three, Budget { max_runs: 935 }) fails :runs(935)
}

test "a quotient by a tower may fill the budget exactly" {
  (number, divisor) = (Giant.tower(8).sub(Giant.tower(7)), Giant.tower(7))
  quotient = Giant.power_of_two(Giant.tower(7).sub(Giant.tower(6))).decrement()
  expect number.div_rem(divisor, Budget { max_runs: 8 }) == division_of(quotient, 0)
  expect number.div_rem(divisor, Budget { max_runs: 7 }) fails :runs(7)
}

test "a quotient may have a run that's a tower long" {
  tower = Giant.tower(each(6, 100))
  expect tower.mul(tower).add(Giant.of(5)).div_rem(tower.increment())
    == division_of(tower.decrement(), 6)
}

test "a remainder may have a run that's a tower long" {
  quotient = Giant.power_of_two(Giant.tower(6).sub(Giant.tower(5))).decrement()
  expect Giant.tower(7).decrement().div_rem(Giant.tower(6))
    == Division { quotient, remainder: Giant.tower(6).decrement() }
}

test "the ways to choose 3 of a giant number can be counted" {
  n = Giant.tower(6).mul(Giant.of(3))
  others = n.decrement().mul(n.sub(Giant.of(2)))
  expect n.mul(others).div_rem(Giant.of(6))
    == division_of(Giant.tower(6).shr(Giant.of(1)).mul(others), 0)
}

test "the ways to choose 3 of a tower can't be stored, though the division leaves nothing over" {
  n = Giant.tower(6)
  product = n.mul(n.decrement()).mul(n.sub(Giant.of(2)))
  expect product.rem(6) == 0
  expect product.div_rem(Giant.of(6)) fails :runs(100_000)
}

fn expect_undone(quotient: Giant, divisor: Giant, remainder: Giant) {
  expect quotient.mul(divisor).add(remainder).div_rem(divisor) == Division { quotient, remainder }
}

test "the greatest remainder doesn't round the quotient up" {
  quotient = Giant.tower(7).add(Giant.tower(6)).sub(Giant.of(5))
  divisor = Giant.tower(6).mul(Giant.of(3)).add(Giant.of(7))
  expect_undone(quotient, divisor, divisor.decrement())
}

test "division undoes a giant product plus a remainder" (
  first: FactorShape,
  second: FactorShape,
  third: FactorShape,
) {
  (quotient, remainder) = (build(first), build(second))
  divisor = remainder.add(build(third)).increment()
  for left in [Giant.of(0), remainder, divisor.decrement()] {
    expect_undone(quotient, divisor, left)
  }
}

type Height = Int where 5 <= it <= 100
type Small = Int where it >= 1

fn near_tower(height: Height, small: Small) -> List<Giant> {
  (tower, other) = (Giant.tower(height), Giant.of(small))
  [tower.add(other), tower.sub(other), tower.mul(other)]
}

fn expect_products_undone(firsts: [Giant], seconds: [Giant]) {
  for a in firsts {
    for b in seconds { expect_undone(a, b, Giant.of(0)) }
  }
}

test "division undoes a product of numbers near towers" (a: Height, m: Small, b: Height, n: Small) {
  expect_products_undone(near_tower(a, m), near_tower(b, n))
}

test "division undoes a product of numbers near the tallest towers that are promised" {
  (a, b) = each((100, 100), (100, 99), (99, 100), (5, 100), (100, 5))
  expect_products_undone(near_tower(a, 1), near_tower(b, 1000))
}

test "a long run in the quotient costs no more than a short one, even on a huge budget" {
  (power, budget) = (Giant.power_of_two(Giant.of(1 << 50)), Budget { max_runs: 1 << 56 })
  expect power.mul(power).div_rem(power.increment(), budget) == division_of(power.decrement(), 1)
  expect power.mul(power).div_rem(power.decrement(), budget) == division_of(power.increment(), 1)
}

test "the remainder alone is division's remainder" (shape: Shape, divisor: Small, extra: Small) {
  number = build(shape).mul(Giant.of(divisor)).add(Giant.of(extra))
  expect number.div_rem(Giant.of(divisor)).remainder == Giant.of(number.rem(divisor))
}

test "under any budget, a division is exact or is refused" (
  first: FactorShape,
  second: FactorShape,
  max_runs: u8,
) {
  (quotient, divisor) = (build(first), build(second).increment())
  product = quotient.mul(divisor)
  division = product.div_rem(divisor, Budget { max_runs }) catch :runs(limit) {
    expect limit == max_runs
    return
  }

  expect division == division_of(quotient, 0) and quotient.stored_runs() <= max_runs
}

test "a number less than the divisor is the remainder, if it fits the budget" {
  (number, divisor) = each(
    (Giant.tower(499), Giant.tower(500)),
    (Giant.tower(6), unmeasurable()),
    (unmeasurable(), unmeasurable().increment()),
  )

  expect number.div_rem(divisor) == Division { quotient: Giant.of(0), remainder: number }
  expect number.div_rem(divisor, Budget { max_runs: 1 }) fails :runs(1)
  expect number.div_rem(number) == division_of(Giant.of(1), 0)
}

test "a divisor of zero has a failure of its own, on any budget" {
  number = each(Giant.of(0), Giant.of(5), Giant.tower(6))
  budget = each(Budget {}, Budget { max_runs: 0 }, Budget { max_depth: 0 })
  expect number.div_rem(Giant.of(0), budget) fails DivisionByZero {}
}

test "a number with many long runs is divided by a power of two within a test's limits" {
  (zero, spacing) = (Giant.of(0), Giant.of(1_000_000))
  (number, half) = (comb(20_000, spacing), comb(10_000, spacing))
  expect number.div_rem(Giant.power_of_two(Giant.of(10_000_000_000)))
    == Division { quotient: half, remainder: half }
  expect number.div_rem(Giant.of(1)) == Division { quotient: number, remainder: zero }
  expect number.div_rem(Giant.power_of_two(Giant.of(20_000_000_000)))
    == Division { quotient: zero, remainder: number }
}

test "a number with many giant runs is divided by a power of two within a test's limits" {
  spacing = Giant.tower(5).increment()
  (number, half) = (comb(20_000, spacing), comb(10_000, spacing))
  expect number.div_rem(Giant.power_of_two(Giant.tower(5).mul(Giant.of(10_000))))
    == Division { quotient: half.shl(Giant.of(10_000)), remainder: half }
}

fn shift_and_subtract(number: Giant, count: Giant) -> Division {
  quotient = number.shr(count)
  Division { quotient, remainder: number.sub(quotient.shl(count)) }
}

test "dividing by a power of two is shifting and subtracting" (
  high: Shape,
  low: Shape,
  bits: Shape,
) {
  count = build(bits)
  number = build(high).shl(count).add(build(low))
  expect number.div_rem(Giant.power_of_two(count)) == shift_and_subtract(number, count)
}

test "a division by a power of two is given or refused within a test's limits, wherever it cuts" {
  var rng = random.new(each(0..12))
  scales = [Giant.of(1), Giant.of(1_000_000), Giant.tower(5), Giant.tower(6)]
  (one, other) = (scales[1 + rng.below(3)], scales[rng.below(4)])
  lengths = List.filled_by(8000, _ => {
    (if rng.below(2) == 0 { one } else { other }).mul(Giant.of(1 + rng.below(3)))
  })

  number = alternating(lengths)
  count = alternating(lengths[..2000 + rng.below(4000)]).bit_length().add(Giant.of(rng.below(3)))
  (divisor, division) = (Giant.power_of_two(count), shift_and_subtract(number, count))
  expect number.div_rem(divisor) == division

  needed = max(division.quotient.stored_runs(), division.remainder.stored_runs())
  expect number.div_rem(divisor, Budget { max_runs: needed }) == division
  expect number.div_rem(divisor, Budget { max_runs: needed - 1 }) fails :runs(_)
}

test "a division by a sum of a few towers is refused within a test's limits" {
  expect Giant.tower(8).div_rem(sum_of_towers(7, [1, 1], 1)) fails :runs(100_000)
  expect Giant.tower(8).div_rem(sum_of_towers(7, [1, 1, 1], 1)) fails :runs(100_000)
  expect Giant.tower(10).div_rem(sum_of_towers(9, [1, 1, 1, 1, 1], 1)) fails :runs(100_000)
}

// Returns the tallest tower, plus or minus 1 and each of the `count` towers below it.
fn draw_towers(edit rng: random.Rng, tallest: Int, count: Int) -> Giant {
  signs = List.filled_by(count + 1, _ => if rng.below(3) == 0 { -1 } else { 1 })
  sum_of_towers(tallest, [1] + signs[..count], signs[count])
}

test "dividing a tower by any sum of lower ones is refused within a test's limits" {
  var rng = random.new(each(0..12))
  tallest = 12 + rng.below(60)
  divisor = draw_towers(edit rng, tallest, 2 + rng.below(6)).shl(Giant.of(rng.below(3)))
  tower = Giant.tower(tallest + 1 + rng.below(2))
  number = [tower, tower.decrement(), tower.add(divisor)][rng.below(3)]
  expect number.div_rem(divisor) fails :runs(100_000)
}

test "dividing a high power of the divisor's tallest tower is refused within a test's limits" {
  var rng = random.new(each(0..6))
  tallest = 10 + rng.below(4)
  divisor = draw_towers(edit rng, tallest, 2 + rng.below(3))
  power = Giant.tower(tallest).pow(Giant.of(100 + rng.below(50_000)))
  expect [power, power.decrement()][rng.below(2)].div_rem(divisor) fails :runs(100_000)
}

// The quotient of the tallest tower's nth power has the powers of the others, up to the nth.
test "a low power of the divisor's tallest tower is divided, on any budget with room to spare" {
  var rng = random.new(each(0..6))
  divisor = draw_towers(edit rng, 8, 1 + rng.below(3))
  number = Giant.tower(8).pow(Giant.of(5 + rng.below(3)))
  Division { quotient, remainder } = number.div_rem(divisor)
  expect quotient.mul(divisor).add(remainder) == number and remainder.compare(divisor) == -1

  budget = Budget { max_runs: quotient.stored_runs() + 2 * remainder.stored_runs() }
  expect number.div_rem(divisor, budget) == Division { quotient, remainder }
}

expect Giant.of(100).div_rem(Giant.of(7)) == division_of(Giant.of(14), 2)
expect Giant.of(0).div_rem(Giant.tower(6)) == division_of(Giant.of(0), 0)
expect Giant.tower(500).div_rem(Giant.of(1)) == division_of(Giant.tower(500), 0)
expect Giant.tower(7).div_rem(Giant.tower(6).decrement()) fails :runs(100_000)
expect Giant.tower(9).div_rem(Giant.of(1), Budget { max_depth: 4 }) fails :depth(4)
expect Giant.tower(500).div_rem(Giant.tower(499)) fails :runs(100_000)
