import giant { Budget, Giant }
import ./samples { Length, Shape, build, count_of, giant_of, nat_of, unmeasurable }

test "shifts agree with ordinary integers" (lengths: List<Length>, distance: Length) {
  count = count_of(distance)
  expect giant_of(lengths).shl(Giant.of(count)) == Giant.from_nat(nat_of(lengths).shl(count))
  expect giant_of(lengths).shr(Giant.of(count)) == Giant.from_nat(nat_of(lengths).shr(count))
}

test "a giant shift right undoes one left, and rounds down" (first: Shape, second: Shape) {
  (number, count) = (build(first), build(second))
  expect number.shl(count).shr(count) == number
  expect number.increment().shl(count).decrement().shr(count) == number
}

test "a shift can leave the last few bits of a giant run" {
  ones = Giant.tower(8).decrement()
  expect ones.shr(Giant.tower(7).sub(Giant.of(3))) == Giant.of(7)
  expect ones.shr(Giant.tower(7)).is_zero() and ones.shr(Giant.tower(9)).is_zero()
}

test "a tall tower can be shifted out altogether" {
  tower = Giant.tower(480)
  number = each(tower, tower.decrement(), tower.add(Giant.of(3)))
  expect number.shr(each(number.bit_length(), tower, Giant.tower(504))).is_zero()
}

test "a number whose bit length is over the budget can be shifted out" {
  number = unmeasurable()
  expect number.shr(each(number, number.increment(), Giant.tower(482), Giant.tower(504))).is_zero()
}

test "a shift whose answer is too large is refused, and isn't taken for zero" {
  expect Giant.tower(480).shr(Giant.tower(478)) fails :runs(100_000)
}

expect Giant.of(0).shl(Giant.tower(9), Budget { max_runs: 0 }).is_zero()
expect Giant.of(3).shl(Giant.tower(9), Budget { max_depth: 5 }) fails :depth(5)
