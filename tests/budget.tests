import giant { BelowZero, Budget, Giant, TooLarge }
import ./samples { Length, Shape, budget_for, build, giant_of, nat_of, unmeasurable }

test "counting and powers need just the room that their answer takes" (shape: Shape) {
  number = build(shape)
  next = number.increment()
  expect_no_spare_room(budget => number.increment(budget))
  expect_no_spare_room(budget => next.decrement(budget))
  expect_no_spare_room(budget => Giant.power_of_two(number, budget))
}

test "an ordinary integer needs just the room that it takes" (lengths: List<Length>) {
  expect_no_spare_room(budget => Giant.from_nat(nat_of(lengths), budget))
}

fn expect_no_spare_room(operation: fn(Budget) -> Giant fails TooLarge | BelowZero) {
  answer = operation(Budget {})
  (max_runs, max_depth) = (answer.stored_runs(), answer.depth())
  expect operation(Budget { max_runs, max_depth }) == answer
  if answer.to_int() is none {
    expect operation(Budget { max_runs: max_runs - 1 }) fails TooLarge
    expect operation(Budget { max_depth: max_depth - 1 }) fails TooLarge
  }
}

test "a run for each bit is enough to add and subtract" (a: List<Length>, b: List<Length>) {
  sum = nat_of(a).add(nat_of(b))
  expect giant_of(a).add(giant_of(b), budget_for(sum)).sub(giant_of(a), budget_for(sum))
    == giant_of(b)
}

test "a run for each bit is enough to shift and compare" (lengths: List<Length>, count: u8) {
  (number, distance) = (giant_of(lengths), Giant.of(count))
  budget = budget_for(nat_of(lengths).shl(count))
  shifted = number.shl(distance, budget)
  expect shifted.shr(distance, budget) == number and number.compare(shifted, budget) <= 0
  expect shifted.shr(Giant.tower(9), budget).is_zero()
}

test "a run for each bit, and one more, is enough to multiply" (a: List<Length>, b: List<Length>) {
  product = nat_of(a).mul(nat_of(b))
  expect giant_of(a).mul(giant_of(b), budget_for(product.shl(1))) == Giant.from_nat(product)
}

type Operation = add | sub | mul | shl | shr

fn Operation.apply(self, a: Giant, b: Giant, budget: Budget) -> Giant {
  match self {
    :add => a.add(b, budget)
    :sub => if a.compare(b, budget) < 0 { b.sub(a, budget) } else { a.sub(b, budget) }
    :mul => a.mul(b, budget)
    :shl => a.shl(b, budget)
    :shr => a.shr(b, budget)
  }
}

test "near towers, arithmetic is refused only if its answer doesn't fit" {
  // This holds a few of these towers side by side, but not the sum of two.
  budget = Budget { max_runs: 200 }
  var numbers: List<Giant> = [Giant.of(0), Giant.of(1), Giant.of(5)]
  for height in 28..=30 {
    tower = Giant.tower(height)
    numbers.extend([tower, tower.decrement(), tower.add(Giant.of(3)), tower.mul(Giant.of(3))])
  }

  operation = each(Operation.all)
  for a in numbers {
    for b in numbers {
      answer = operation.apply(a, b, Budget {})
      if answer.fits(budget) {
        expect operation.apply(a, b, budget) == answer
      } else {
        expect operation.apply(a, b, budget) fails :runs(200)
      }
    }
  }
}

test "zeros below the factors never stop a product that fits" {
  budget = Budget { max_runs: 200 }
  (tower, lower) = (Giant.tower(30), Giant.tower(28))
  factors = [Giant.of(1), Giant.of(5), tower.decrement(), tower.add(Giant.of(3))]
  counts = [Giant.of(0), Giant.of(3), lower, lower.increment(), tower]

  (a, b) = (each(factors), each(factors))
  for m in counts {
    for n in counts {
      product = a.mul(b, budget).shl(m).shl(n)
      if product.fits(budget) {
        expect a.shl(m).mul(b.shl(n), budget) == product
      } else {
        expect a.shl(m).mul(b.shl(n), budget) fails :runs(200)
      }
    }
  }
}

test "a number whose bit length is over the default budget can be used with a larger one" {
  (number, budget) = (unmeasurable(), Budget { max_runs: 2_000_000 })
  expect number.bit_length() fails :runs(100_000)
  expect number.compare(Giant.tower(481), budget) == 1
  expect number.compare(Giant.tower(6), budget) == 1 and number.shr(number, budget).is_zero()

  zeros = number.runs()[0].length
  ones = number.shr(zeros)
  expect number.mul(number, budget) == ones.mul(ones).shl(zeros.add(zeros))
}
