// Tests of the private code that `rem` and `div_rem` need in order to be quick.

import random
import ./tests/samples { Span, draw_bits, nat, parse_bits }

test "small totients count the numbers that share no factor" {
  for number in 1..=300 {
    expect totient(number)
      == List.filled_by(number, at => number.gcd(at + 1)).count(gcd => gcd == 1)
  }
}

test "totients agree with a sieve" {
  var sieve = List.filled_by(30_000, at => at)
  for number in 2..sieve.size {
    if sieve[number] == number {
      for times in 1..=(sieve.size - 1) / number {
        sieve[times * number] -= sieve[times * number] / number
      }
    }

    expect totient(number) == sieve[number]
  }
}

fn expect_totient(primes: [Int]) {
  var number = 1, count = 1
  for at, prime in primes {
    number *= prime
    count *= if primes[..at].has(prime) { prime } else { prime - 1 }
  }

  expect totient(number) == count
}

test "large primes, their powers and their products are factored" {
  expect_totient([9223372036854775783])
  expect_totient([3037000493, 3037000453])
  expect_totient([3037000493, 3037000493])
  expect_totient([2097143, 2097143, 2097143])
  expect_totient(List.filled(11, 41))
  expect_totient(List.filled(62, 2))
}

test "composites that pass weaker tests for primes are factored" {
  expect_totient([1093, 1093])
  expect_totient([211, 421, 631])
  expect_totient([151, 751, 28351])
  expect_totient([10670053, 32010157])
  expect_totient([149491, 747451, 34233211])
}

test "Euler's theorem gives a period, so the search is never needed" (seed: u64) {
  var rng = random.new(seed)
  for bits in 1..=63 {
    modulus = 1 + rng.below(Int.max_value() >> (63 - bits))
    expect repeats_after(euler_period(modulus), modulus)
  }
}

test search_for_period {
  1   => 1
  7   => 3
  64  => 1
  100 => 20
}

test "a quotient is only said to repeat too often if it's over the budget" {
  (bit, max_runs) = (each(0, 1), each(0, 20))
  budget = Budget { max_runs }
  var refused = 0
  for number in 1..=40 {
    divisor = Divisor { number: Giant.of(number), width: Giant.of(number).bit_length() }
    for remainder in 0..number {
      for length in [65, 130, 200, 270, 340, 400, 510] {
        next = Run { bit, length: Giant.of(length) }
        if repeats_too_often(Giant.of(remainder), next, divisor, budget) {
          above = Nat.from_u64(u64(remainder + bit)).shl(length).to_integer().sub_int(bit).magnitude
          plain = above.div_rem(Nat.from_u64(u64(number))) else panic("the divisor isn't 0")
          expect Giant.from_nat(plain.quotient).stored_runs() > max_runs
          refused += 1
        }
      }
    }
  }

  expect refused > 500
}

test "looking ahead finds most of a quotient's runs, and never more than it has" (seed: u64) {
  var rng = random.new(seed)

  // The divisor has more bits than the quotient has runs, or there'd be no looking ahead.
  (exponent, gap) = (40_000, 20_000 + rng.below(19_000))
  power = nat(1).shl(exponent).to_integer()
  offset = nat(u64(1 + rng.below(256))).shl(exponent - gap - 9).to_integer()
  plain = (if rng.below(2) == 0 { power.add(offset) } else { power.sub(offset) }).magnitude
  divisor = Divisor { number: Giant.from_nat(plain), width: Giant.of(plain.bit_length()) }

  // These are cut from the middle, so that they can begin and end with either bit.
  span = Span { least: 1, most: 2000 }
  bits = draw_bits(edit rng, 300_000, span, span)
  (high, low) = (parse_bits(bits[50_000..][..exponent - 1]), parse_bits(bits[90_000..290_000]))
  (remainder, runs) = (Giant.from_nat(high), Giant.from_nat(low).runs())
  division = high.shl(low.bit_length()).add(low).div_rem(plain) else panic("the divisor isn't 0")
  needed = Giant.from_nat(division.quotient).stored_runs()
  expect not has_too_many_runs_ahead(remainder, runs, divisor, Budget { max_runs: needed })
  expect has_too_many_runs_ahead(remainder, runs, divisor, Budget { max_runs: needed * 3 / 4 })
}
