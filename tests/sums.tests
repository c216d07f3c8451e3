import giant { BelowZero, Bit, Budget, Giant, Run }
import ./samples { Length, Shape, build, count_of, giant_of, nat, nat_of }

test "sums and differences agree with ordinary integers" (a: List<Length>, b: List<Length>) {
  expect giant_of(a).add(giant_of(b)) == Giant.from_nat(nat_of(a).add(nat_of(b)))
  match nat_of(a).checked_sub(nat_of(b)) {
    some(plain) => expect giant_of(a).sub(giant_of(b)) == Giant.from_nat(plain)
    none => expect giant_of(a).sub(giant_of(b)) fails BelowZero {}
  }
}

test "a number can be made from runs that are empty or repeat a bit" (runs: List<(Bit, Length)>) {
  var plain = nat(0)
  for (bit, length) in reverse runs {
    for _ in 0..count_of(length) { plain = plain.shl(1).add(nat(u64(bit))) }
  }

  number =
    Giant.from_runs(runs.map(((bit, length)) => Run { bit, length: Giant.of(count_of(length)) }))
  expect number == Giant.from_nat(plain)
}

test "giant sums can be reordered and undone" (first: Shape, second: Shape, third: Shape) {
  (a, b, c) = (build(first), build(second), build(third))
  total = a.add(b).add(c)
  expect total == c.add(b).add(a)
  expect total.sub(a).sub(c) == b
  expect a.sub(total.increment()) fails BelowZero {}
}

test "a carry and a borrow cross a run that's a tower long" {
  tower = Giant.tower(each(6, 7, 500))
  expect tower.sub(Giant.of(1000)).add(Giant.of(1001)) == tower.increment()
  expect tower.add(tower).sub(tower) == tower
}

test "tall towers of different heights can be added and taken apart" {
  (a, b) = (Giant.tower(60), Giant.tower(each(6, 30, 59)))
  expect a.add(b).sub(a) == b and a.sub(b).add(b) == a
}

test "the default budget holds the sum of two neighboring towers up to height 449" {
  total = Giant.tower(449).add(Giant.tower(448))
  expect total.stored_runs() == 99_681 and total.depth() == 445
  expect Giant.tower(450).add(Giant.tower(449)) fails :runs(100_000)
}

test "a sum of tall towers is subtracted from itself and from its neighbors" {
  total = Giant.tower(440).add(Giant.tower(439))
  expect total.sub(total).is_zero() and total.increment().sub(total) == Giant.of(1)
  expect total.sub(total.increment()) fails BelowZero {}
}

test "taking away a taller tower is below zero, however large the gap would be" {
  expect Giant.tower(479).sub(Giant.tower(480)) fails BelowZero {}
  expect Giant.of(each(0, 1, 5)).sub(Giant.tower(9), Budget { max_runs: 4 }) fails BelowZero {}
}

test "under any budget, a sum is exact or is refused" (first: Shape, second: Shape, max_runs: u8) {
  (a, b) = (build(first), build(second))
  total = a.add(b, Budget { max_runs }) catch :runs(limit) {
    expect limit == max_runs
    return
  }

  expect total == a.add(b) and total.stored_runs() <= max_runs
}

expect Giant.tower(9).add(Giant.of(0), Budget { max_runs: 4 }) fails :runs(4)
expect Giant.tower(9).sub(Giant.of(0), Budget { max_depth: 4 }) fails :depth(4)
