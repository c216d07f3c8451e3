import giant { BelowZero, Budget, Giant, TooLarge }
import ./samples { Length, Shape, build, nat_of }

test "counting and powers need just the room that their answer takes" (shape: Shape) {
  number = build(shape)
  next = number.increment()
  expect_no_spare_room(budget => number.increment(budget))
  expect_no_spare_room(budget => next.decrement(budget))
  expect_no_spare_room(budget => Giant.power_of_two(number, budget))
}

test "an ordinary integer needs just the room that it takes" (lengths: List<Length>) {
  expect_no_spare_room(budget => Giant.from_nat(nat_of(lengths), budget))
}

fn expect_no_spare_room(operation: fn(Budget) -> Giant fails TooLarge | BelowZero) {
  answer = operation(Budget {})
  (max_runs, max_depth) = (answer.stored_runs(), answer.depth())
  expect operation(Budget { max_runs, max_depth }) == answer
  if answer.to_int() is none {
    expect operation(Budget { max_runs: max_runs - 1 }) fails TooLarge
    expect operation(Budget { max_depth: max_depth - 1 }) fails TooLarge
  }
}
