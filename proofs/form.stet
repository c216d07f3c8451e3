// Lemmas about a single run.

part of giant

proof fn run_ends_with_its_bit(high: Int, bit: Int, length: Int) {
  require length > 0
  claim with_run(high, bit, length) == 2 * with_run(high, bit, length - 1) + bit
}

proof fn long_run_overflows_a_word(high: Int, bit: Bit, length: Int) {
  require high >= 0, is_whole_run(high, bit, length)
  claim if length > 63 { with_run(high, bit, length) > Int.max_value() }
}

// This is why recursing into run lengths comes to an end.
proof fn parts_are_smaller(high: Int, bit: Bit, length: Int) {
  spec number = with_run(high, bit, length)

  require high >= 0, is_whole_run(high, bit, length)
  decreases length

  claim high < number and length <= number and (number == 1 or length < number)

  if length > 1 { parts_are_smaller(high, bit, length - 1) }
}

proof fn exponent_is_below_its_power(exponent: Int) { claim exponent < pow2(exponent) }

proof fn lowest_run_is_unique(
  high: Int,
  bit: Bit,
  length: Int,
  other_high: Int,
  other_bit: Bit,
  other_length: Int,
) {
  require high >= 0, is_whole_run(high, bit, length)
  require other_high >= 0, is_whole_run(other_high, other_bit, other_length)
  decreases length
  claim if with_run(high, bit, length) == with_run(other_high, other_bit, other_length) {
    high == other_high and bit == other_bit and length == other_length
  }

  if length > 1 and other_length > 1 {
    lowest_run_is_unique(high, bit, length - 1, other_high, other_bit, other_length - 1)
  }
}

proof fn equal_nodes_have_equal_parts(a: Node, b: Node) {
  claim if with_run(a.high.value(), a.bit, a.length.value())
      == with_run(b.high.value(), b.bit, b.length.value()) {
    a.high.value() == b.high.value() and a.bit == b.bit and a.length.value() == b.length.value()
  }

  lowest_run_is_unique(
    a.high.value(),
    a.bit,
    a.length.value(),
    b.high.value(),
    b.bit,
    b.length.value(),
  )
}

proof fn equal_runs_merge(high: Int, bit: Int, upper: Int, lower: Int) {
  require upper >= 0, lower >= 0
  claim with_run(with_run(high, bit, upper), bit, lower) == with_run(high, bit, upper + lower)

  pow2_of_sum(upper, lower)
}

proof fn shifting_a_run_out(high: Int, bit: Bit, length: Int, count: Int) {
  spec number = with_run(high, bit, length)

  require high >= 0, length >= 0, count >= 0

  claim if count < length { number / pow2(count) == with_run(high, bit, length - count) }
  claim if count >= length { number / pow2(count) == high / pow2(count - length) }

  if count < length {
    equal_runs_merge(high, bit, length - count, count)
  } else {
    prefix_of_prefix(number, high, length, high / pow2(count - length), count - length)
  }
}
