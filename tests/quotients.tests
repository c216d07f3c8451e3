import big { Nat }
import giant { Budget, Division, DivisionByZero, Giant }
import ./samples { Length, Shape, build, giant_of, nat, nat_of }

fn division_of(quotient: Giant, remainder: Int) -> Division {
  Division { quotient, remainder: Giant.of(remainder) }
}

// This uses the least budget on which both numbers are ordinary.
fn expect_plain_division(a: Nat, b: Nat) {
  budget = Budget { max_runs: max(max(a.bit_length(), b.bit_length()) - 63, 0), max_depth: 1 }
  (number, divisor) = (Giant.from_nat(a), Giant.from_nat(b))
  match a.div_rem(b) {
    some(plain) => expect number.div_rem(divisor, budget) == Division {
      quotient: Giant.from_nat(plain.quotient),
      remainder: Giant.from_nat(plain.remainder),
    }
    none => expect number.div_rem(divisor, budget) fails DivisionByZero {}
  }
}

test "division agrees with ordinary integers" (a: List<Length>, b: List<Length>) {
  expect_plain_division(nat_of(a), nat_of(b))
}

test "so does division by a number too wide to write out" (
  high: List<Length>,
  low: List<Length>,
  times: List<Length>,
) {
  top = nat_of(high).add(nat(1)).shl(20_000).to_integer()
  for divisor in [top.add(nat_of(low).to_integer()), top.sub(nat_of(low).to_integer())] {
    for offset in -1..=1 {
      number = divisor.mul(nat_of(times).to_integer()).add_int(offset)
      expect_plain_division(number.magnitude, divisor.magnitude)
    }
  }
}

test "10^40 is one more than a multiple of 10^20 + 1" {
  root = Giant.from_nat(nat(10).pow(20))
  expect root.mul(root).div_rem(root.increment()) == division_of(root.decrement(), 1)
}

test "a third of a power of two takes a run for each bit" {
  power = Giant.power_of_two(Giant.of(1000))
  expect power.div_rem(Giant.of(3), Budget { max_runs: 100 }) fails :runs(100)

  third = power.div_rem(Giant.of(3), Budget { max_runs: 1001 })
  expect third.quotient.mul(Giant.of(3)) == power.decrement() and third.remainder == Giant.of(1)
  expect Giant.tower(6).div_rem(Giant.of(3)) fails :runs(100_000)
}

test "a number less than the divisor is the remainder, if it fits the budget" {
  unmeasured = Giant.tower(481).decrement().shl(Giant.tower(479))
  (number, divisor) = each(
    (Giant.tower(499), Giant.tower(500)),
    (Giant.tower(6), unmeasured),
    (unmeasured, unmeasured.increment()),
  )

  expect number.div_rem(divisor) == Division { quotient: Giant.of(0), remainder: number }
  expect number.div_rem(divisor, Budget { max_runs: 1 }) fails :runs(1)
  expect number.div_rem(number) == division_of(Giant.of(1), 0)
}

test "a divisor of zero has a failure of its own, on any budget" {
  number = each(Giant.of(0), Giant.of(5), Giant.tower(6))
  budget = each(Budget {}, Budget { max_runs: 0 }, Budget { max_depth: 0 })
  expect number.div_rem(Giant.of(0), budget) fails DivisionByZero {}
}

expect Giant.of(100).div_rem(Giant.of(7)) == division_of(Giant.of(14), 2)
expect Giant.of(0).div_rem(Giant.tower(6)) == division_of(Giant.of(0), 0)
