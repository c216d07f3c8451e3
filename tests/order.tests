import big { Nat }
import giant { BelowZero, Budget, Giant }
import random
import ./samples {
  Length, Shape, alternating, build, giant_of, nat, nat_of, sum_of_towers, unmeasurable,
}

test "order and bit length agree with ordinary integers" (a: List<Length>, b: List<Length>) {
  expect giant_of(a).compare(giant_of(b)) == nat_of(a).compare(nat_of(b))
  expect giant_of(a).bit_length() == Giant.of(nat_of(a).bit_length())
}

test "order agrees where the bit lengths are equal" (a: List<Length>, b: List<Length>) {
  top = nat(5).shl(max(nat_of(a).bit_length(), nat_of(b).bit_length()))
  (x, y) = (top.add(nat_of(a)), top.add(nat_of(b)))
  expect Giant.from_nat(x).compare(Giant.from_nat(y)) == x.compare(y)
}

test "adding anything but zero makes a giant number greater" (first: Shape, second: Shape) {
  (a, b) = (build(first), build(second))
  expect a.add(b).compare(a) == Int(not b.is_zero())
  expect a.compare(a.add(b)) == -Int(not b.is_zero())
}

test "even the tallest towers are ordered by height" {
  (a, b) = (each(0, 4, 5, 6, 100, 503, 504), each(0, 4, 5, 6, 100, 503, 504))
  expect Giant.tower(a).compare(Giant.tower(b)) == (a - b).sign()
  expect Giant.tower(a).decrement().compare(Giant.tower(b)) == if a <= b { -1 } else { 1 }
}

test "a number whose bit length is over the budget is compared with far and near ones" {
  number = unmeasurable()
  expect number.bit_length() fails :runs(100_000)

  (less, greater) = each(
    (Giant.tower(6), number),
    (Giant.tower(479), number),
    (number, Giant.tower(483)),
    (number, number.increment()),
    (number, number.add(number)),
  )

  expect less.compare(greater) == -1 and greater.compare(less) == 1
}

test "a number whose runs keep growing is compared within a test's limits" {
  number = alternating(List.filled_by(20_000, at => Giant.power_of_two(Giant.of(2 * at))))
  expect number.compare(number.increment()) == -1
}

// A step for each pair of these runs would take minutes, which is over a test's limit.
test "many long runs are measured quickly, whatever their order" {
  // Each stride is prime to the count. They give rising, falling and scattered lengths.
  count = 20_000
  (stride, digit) = (each(1, count - 1, 7919), each(1, 3))
  lengths = List.filled_by(count, at => Giant.of(digit).shl(Giant.of(at * stride % count * 3)))

  bits = Nat.parse_radix("{digit}".repeat(count), 8, count) else panic("those are octal digits")
  expect alternating(lengths).bit_length() == Giant.from_nat(bits)
  expect alternating(lengths).compare(Giant.power_of_two(Giant.from_nat(bits))) == -1
}

test "two sums that share their tallest tower are ordered within a test's limits" {
  (a, b) = (sum_of_towers(440, [1, 1]), sum_of_towers(440, [1, 0, 1]))
  expect a.compare(b) == 1 and b.compare(a) == -1
  expect b.sub(a) fails BelowZero {}
}

test "two sums of towers that need a larger budget are ordered within a test's limits" {
  budget = Budget { max_runs: 2_000_000, max_depth: 1000 }
  (a, b) =
    (sum_of_towers(1000, [1, 1], budget: budget), sum_of_towers(1000, [1, 0, 1], budget: budget))
  expect a.compare(b, budget) == 1
}

// How many times a number has each of the four towers below its tallest, highest first. Each tower
// outweighs all the lower ones, so the numbers are in the same order as these lists.
type Multiples = List<Multiple> where it.size == 4
type Multiple = Int where -1 <= it <= 2

fn expect_order_of_multiples(tallest: Int, a: Multiples, b: Multiples) {
  budget = Budget { max_runs: 1_000_000 }
  x = sum_of_towers(tallest, [1] + a, budget: budget)
  y = sum_of_towers(tallest, [1] + b, budget: budget)
  expect x.compare(y, budget) == Int(a > b) - Int(a < b)
  if a < b { expect x.sub(y, budget) fails BelowZero {} }
}

test "the highest tower that differs decides the order of two sums" (a: Multiples, b: Multiples) {
  for tallest in [8, 20] { expect_order_of_multiples(tallest, a, b) }
}

test "sums of towers are ordered within a test's limits, however tall the towers are" {
  set_time_limit(60s)
  var rng = random.new(each(0..6))
  a = List<Multiple>.filled_by(4, _ => rng.below(4) - 1)
  var b = a
  at = rng.below(4)
  b[at] = (a[at] + 2 + rng.below(3)) % 4 - 1
  expect_order_of_multiples(400, a, b)
}

expect Giant.tower(9).bit_length() == Giant.tower(8).increment()
expect Giant.tower(9).compare(Giant.tower(8), Budget { max_runs: 2 }) fails :runs(2)
