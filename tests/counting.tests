import giant { BelowZero, Budget, Giant, Run }
import ./samples { Length, giant_of, nat, nat_of }

test "counting agrees with ordinary integers" (lengths: List<Length>) {
  (number, plain) = (giant_of(lengths), nat_of(lengths))
  expect number.increment() == Giant.from_nat(plain.add(nat(1)))
  match plain.checked_sub(nat(1)) {
    some(less) => expect number.decrement() == Giant.from_nat(less)
    none => expect number.decrement() fails BelowZero {}
  }
}

test "counting passes the largest Int in both directions" {
  (largest, next) = (Giant.of(Int.max_value()), Giant.power_of_two(Giant.of(63)))
  expect largest.increment() == next and next.decrement() == largest
}

test "a tower less one is a single run, as long as the tower before it" {
  height = each(1, 5, 6, 7, 500)
  expect Giant.tower(height).decrement().runs() == [Run { bit: 1, length: Giant.tower(height - 1) }]
}

test "adding one changes each number near a tower, and subtracting one brings it back" {
  tower = Giant.tower(each(5..10))
  var number = tower
  for _ in 0..100 { number = number.decrement() }
  for offset in -100..100 {
    expect (number == tower) == (offset == 0)
    next = number.increment()
    expect next != number and next.decrement() == number
    number = next
  }
}

expect Giant.of(0).decrement() fails BelowZero {}
expect Giant.tower(5).increment(Budget { max_runs: 1 }) fails :runs(1)
expect "{BelowZero {}}" == "the result would be below zero"
