// Powers of two modulo an Int. They repeat, so a giant exponent matters only modulo their period.

part of giant

type Modulus = Int where it >= 1

fn product_mod(a: Word, b: Word, modulus: Modulus) -> Word {
  claim result == a * b % modulus

  Int(i128(a) * b % modulus)
}

fn power_mod(base: Word, exponent: u64, modulus: Modulus) -> Word {
  claim result == big.power(base, exponent) % modulus
  decreases exponent

  if exponent == 0 { return 1 % modulus }

  root = power_mod(base, exponent / 2, modulus)
  square = product_mod(root, root, modulus)
  proof big.square_and_multiply_mod(base, exponent, 0, modulus)
  if exponent % 2 == 1 { product_mod(square, base, modulus) } else { square }
}

// The powers of two repeat after this many steps, and perhaps sooner. The first few may never come
// back, but there are only `modulus` remainders, so the cycle has begun by that exponent.
spec fn is_period(period: Int, modulus: Modulus) -> Bool {
  pow2(modulus + period) % modulus == pow2(modulus) % modulus
}

fn repeats_after(period: Modulus, modulus: Modulus) -> Bool {
  claim result == is_period(period, modulus)

  proof powers_agree(modulus)
  power_mod(2, u64(modulus) + u64(period), modulus) == power_mod(2, u64(modulus), modulus)
}

// This is a period by Euler's theorem. Factors of two don't lengthen the cycle, and without them,
// periods of periods come down to 1 in far fewer levels.
fn euler_period(modulus: Modulus) -> Modulus { totient(modulus >> modulus.trailing_zeros()) }

// Neither Euler's theorem nor the factoring is proved here, so their answer is checked, with a
// search to fall back on.
fn find_period(modulus: Modulus) -> Modulus {
  claim is_period(result, modulus)

  period = euler_period(modulus)
  if repeats_after(period, modulus) { period } else { search_for_period(modulus) }
}

fn search_for_period(modulus: Modulus) -> Modulus {
  claim is_period(result, modulus)

  proof some_period_exists(modulus)
  for period in 1..modulus {
    invariant every shorter in 1..period { not is_period(shorter, modulus) }

    if repeats_after(period, modulus) { return period }
  }

  modulus
}
