// Factoring an Int. Only speed depends on this being right, so its answers are just tested.

part of giant

// No composite Int passes the Miller-Rabin test for all of these bases.
const small_primes: [Modulus; 12] = [2, 3, 5, 7, 11, 13, 17, 19, 23, 29, 31, 37]

// Returns Euler's totient, which is how many numbers up to this one share no factor with it.
fn totient(number: Modulus) -> Modulus {
  var count = number, rest = number
  while rest > 1 {
    decreases rest

    prime = prime_factor(rest)
    rest /= prime
    if rest % prime != 0 { count -= count / prime }
  }

  count
}

fn prime_factor(number: Modulus) -> Modulus {
  proved require number > 1
  claim 1 < result <= number

  for prime in small_primes {
    if number % prime == 0 { return prime }
  }

  var factor = number
  while not small_primes.all(base => is_probable_prime(factor, base)) {
    decreases factor

    factor = proper_factor(factor) else break
  }

  factor
}

// The Miller-Rabin test, for an odd number that's greater than the base.
fn is_probable_prime(number: Modulus, base: Word) -> Bool {
  var exponent = u64(number - 1)
  while exponent > 0 and exponent % 2 == 0 {
    decreases exponent

    exponent /= 2
    if power_mod(base, exponent, number) == number - 1 { return true }
  }

  power_mod(base, exponent, number) == 1
}

// Splits a composite number by Pollard's rho method. A walk modulo the number meets itself modulo a
// prime factor p after about √p steps. If it does so for all of them at once, another is tried.
fn proper_factor(number: Modulus) -> Modulus? {
  claim if result is some(factor) { 1 < factor < number }

  for offset in 1..number {
    var slow: Word = 2, fast: Word = 2
    for _ in 0..number {
      slow = rho_step(slow, offset, number)
      fast = rho_step(rho_step(fast, offset, number), offset, number)
      common = number.gcd((slow - fast).abs())
      if 1 < common < number { return common }
      if common == number { break }
    }
  }

  none
}

fn rho_step(from: Word, offset: Word, modulus: Modulus) -> Word {
  Int((i128(from) * from + offset) % modulus)
}
