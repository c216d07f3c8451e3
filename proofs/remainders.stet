// Lemmas for remainders by an Int.

part of giant

proof fn equal_powers_stay_equal(a: Int, b: Int, steps: Int, modulus: Modulus) {
  require a >= 0, b >= 0, steps >= 0, pow2(a) % modulus == pow2(b) % modulus
  claim pow2(a + steps) % modulus == pow2(b + steps) % modulus

  pow2_of_sum(a, steps)
  pow2_of_sum(b, steps)
}

// Two of the first `modulus + 1` powers of two have the same remainder.
proof fn some_period_exists(modulus: Modulus) {
  claim any period in 1..=modulus { is_period(period, modulus) }

  if every period in 1..=modulus { not is_period(period, modulus) } {
    prove every b in 0..=modulus {
      every a in 0..b { pow2(a) % modulus != pow2(b) % modulus }
    } by {
      if pow2(a) % modulus == pow2(b) % modulus {
        equal_powers_stay_equal(a, b, modulus - a, modulus)
      }
    }

    pigeonhole_in_range(range_list(0, modulus + 1), at => pow2(at) % modulus, 0, modulus)
  }
}

proof fn whole_periods_change_nothing(
  exponent: Int,
  count: Int,
  period: Modulus,
  modulus: Modulus,
) {
  require is_period(period, modulus), exponent >= modulus, count >= 0
  decreases count
  claim pow2(exponent + count * period) % modulus == pow2(exponent) % modulus

  if count > 0 {
    whole_periods_change_nothing(exponent + period, count - 1, period, modulus)
    equal_powers_stay_equal(modulus, modulus + period, exponent - modulus, modulus)
  }
}

proof fn reducing_an_exponent(exponent: Int, period: Modulus, modulus: Modulus) {
  spec offset = exponent % period - modulus

  require is_period(period, modulus), exponent >= modulus

  claim pow2(exponent) % modulus == pow2(modulus + offset.floor_mod(period)) % modulus

  count = exponent / period + offset.floor_div(period)
  whole_periods_change_nothing(modulus + offset.floor_mod(period), count, period, modulus)
}
