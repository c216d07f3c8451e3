import big { Nat }
import giant { Budget, DivisionByZero, Giant, Run }
import ./samples { FactorShape, Length, Shape, build, giant_of, nat, nat_of }

type Divisor = Int where it >= 1

fn plain_rem(number: Nat, divisor: Divisor) -> Int {
  number.div_rem(nat(u64(divisor)))?.remainder.to_integer().to_int() else panic("it's below an Int")
}

test "remainders agree with ordinary integers" (lengths: List<Length>, divisor: Divisor) {
  expect giant_of(lengths).rem(divisor) == plain_rem(nat_of(lengths), divisor)
}

// `big` works through all of the exponent's bits, and knows nothing of periods.
fn expect_remainder_of_power(exponent: Nat, divisor: Divisor) {
  remainder = Giant.power_of_two(Giant.from_nat(exponent)).rem(divisor)
  expect big.pow_mod(nat(2), exponent, nat(u64(divisor))) == nat(u64(remainder))
}

test "powers on both sides of the longest run that an Int counts have the right remainders" {
  for divisor in 1..=200 {
    for offset in 0..4 {
      expect_remainder_of_power(nat((1 << 63) - 2 + u64(offset)), divisor)
    }
  }
}

test "giant powers have the right remainders" (lengths: List<Length>, divisor: Divisor) {
  expect_remainder_of_power(nat_of(lengths), divisor)
}

test "remainders follow giant sums" (first: Shape, second: Shape, divisor: Divisor) {
  (a, b) = (build(first), build(second))
  expect a.add(b).rem(divisor) == (i128(a.rem(divisor)) + b.rem(divisor)) % divisor
}

test "remainders follow giant products" (
  first: FactorShape,
  second: FactorShape,
  divisor: Divisor,
) {
  (a, b) = (build(first), build(second))
  expect a.mul(b).rem(divisor) == i128(a.rem(divisor)) * b.rem(divisor) % divisor
}

fn tall_tower_rem(divisor: Divisor) -> Int { Giant.tower(500).rem(divisor) }

test tall_tower_rem {
  1_000_000_000_000_000_000 => 615075353432948736
  9223372036854775807       => 65536
  9223372036854775783       => 8690763156434793141
  9223371873002223329       => 7979939724511613448
}

test "the levels that can't change a remainder aren't visited" {
  // Each level shares one number between two lengths, so this counts over 2^50 runs in little
  // memory.
  budget = Budget { max_runs: 1 << 56 }
  var number = Giant.tower(5), length = number
  for _ in 0..50 {
    length = number
    number = Giant.from_runs([Run { bit: 0, length }, Run { bit: 1, length }], budget)
  }

  divisor = each(3, 1 << 62, 10_000_000_000)
  power = i128(Giant.power_of_two(length, budget).rem(divisor))
  expect number.rem(divisor) == power * (power - 1) % divisor
}

test "there's no remainder by zero" {
  expect each(Giant.of(0), Giant.of(5), Giant.tower(6)).rem(0) fails DivisionByZero {}
}

expect Giant.tower(6).rem(1) == 0
expect Giant.tower(6).rem(3) == 1
expect Giant.tower(6).rem(12) == 4
expect Giant.tower(6).sub(Giant.of(3)).rem(10_000_000_000) == 7437428733
expect "{DivisionByZero {}}" == "the divisor is zero"
