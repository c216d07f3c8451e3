// Lemmas about powers.

part of giant

proof fn powers_of_small_bases(exponent: Int) {
  require exponent >= 0
  decreases exponent
  claim Int(1).power(exponent) == 1 and Int(2).power(exponent) == pow2(exponent)
  claim is_power_of_two(pow2(exponent))

  if exponent > 0 { powers_of_small_bases(exponent - 1) }
}

proof fn zeros_multiply(zeros: Int, exponent: Int) {
  require zeros >= 0, exponent >= 0
  claim pow2(zeros).power(exponent) == pow2(zeros * exponent) > zeros * exponent
  claim is_power_of_two(pow2(zeros))

  powers_of_small_bases(zeros)
  powers_of_small_bases(zeros * exponent)
  power_of_power(2, zeros, exponent)
  exponent_is_below_its_power(zeros * exponent)
}

proof fn power_of_two_is_one_and_zeros(high: Int, length: Giant) {
  require high > 0, high % 2 == 1
  claim every zeros: Giant {
    if with_run(high, 0, length.value()) == pow2(zeros.value()) {
      high == 1 and identical(length, zeros)
    }
  } by {
    if with_run(high, 0, length.value()) == pow2(zeros.value()) {
      lowest_run_is_unique(high, 0, length.value() + 1, 1, 0, zeros.value() + 1)
      representation_is_unique(length, zeros)
    }
  }
}

proof fn squaring_doubles_the_exponent(base: Int, count: Int) {
  spec root = base.power(count / 2)

  require base > 0, count > 0

  claim base.power(count) == if count % 2 == 1 { root * root * base } else { root * root }
  claim max(base, root) <= base.power(count) and root * root <= base.power(count)
}

proof fn smaller_factors_give_less(base: Int, count: Int, factor: Int, root: Int) {
  require 0 < factor <= base, count > 1, 0 < root <= base.power(count / 2)
  claim 0 < root * root <= base.power(count)
  claim if count % 2 == 1 { 0 < root * root * factor <= base.power(count) }

  squaring_doubles_the_exponent(base, count)
}

proof fn giant_exponent_gives_too_many_bits(base: Int, exponent: Int, budget: Budget) {
  require base >= 2
  claim if exponent > Int.max_value() { base.power(exponent) >= pow2(budget.max_runs + 63) }
  claim if exponent >= 63 { base.power(exponent) > Int.max_value() }

  if exponent >= 63 {
    power_grows_with_base(2, base, exponent)
    powers_of_small_bases(exponent)
    pow2_grows(63, exponent)
    if exponent > Int.max_value() { pow2_grows(budget.max_runs + 63, exponent) }
  }
}

proof fn a_run_for_each_bit_leaves_room(budget: Budget) {
  claim 2 * pow2(budget.max_runs) <= pow2(budget.max_runs + 63)
}
