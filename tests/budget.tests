import big { Nat }
import giant { BelowZero, Budget, Giant, TooLarge }
import ./samples { Length, Shape, build, giant_of, nat_of }

test "counting and powers need just the room that their answer takes" (shape: Shape) {
  number = build(shape)
  next = number.increment()
  expect_no_spare_room(budget => number.increment(budget))
  expect_no_spare_room(budget => next.decrement(budget))
  expect_no_spare_room(budget => Giant.power_of_two(number, budget))
}

test "an ordinary integer needs just the room that it takes" (lengths: List<Length>) {
  expect_no_spare_room(budget => Giant.from_nat(nat_of(lengths), budget))
}

fn expect_no_spare_room(operation: fn(Budget) -> Giant fails TooLarge | BelowZero) {
  answer = operation(Budget {})
  (max_runs, max_depth) = (answer.stored_runs(), answer.depth())
  expect operation(Budget { max_runs, max_depth }) == answer
  if answer.to_int() is none {
    expect operation(Budget { max_runs: max_runs - 1 }) fails TooLarge
    expect operation(Budget { max_depth: max_depth - 1 }) fails TooLarge
  }
}

// The least budget that's promised to be enough for numbers with as many bits as this one.
fn budget_for(largest: Nat) -> Budget {
  Budget { max_runs: max(largest.bit_length() - 63, 0), max_depth: 1 }
}

test "a run for each bit is enough to add and subtract" (a: List<Length>, b: List<Length>) {
  sum = nat_of(a).add(nat_of(b))
  expect giant_of(a).add(giant_of(b), budget_for(sum)).sub(giant_of(a), budget_for(sum))
    == giant_of(b)
}
