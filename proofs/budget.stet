// Lemmas about how much room a number takes.

part of giant

proof fn lowest_run_is_found(high: Int, bit: Bit, length: Int) {
  spec number = with_run(high, bit, length)

  require high >= 0, is_whole_run(high, bit, length)
  decreases length

  claim number > 0 and lowest_run(number) == length and above_lowest_run(number) == high

  if length > 1 { lowest_run_is_found(high, bit, length - 1) }
}

proof fn room_for_a_run(high: Int, bit: Bit, length: Int) {
  spec number = with_run(high, bit, length)
  spec stored = Int(number > Int.max_value())

  require high >= 0, is_whole_run(high, bit, length)

  claim runs_to_store(number) == runs_to_store(high) + runs_to_store(length) + stored
  claim depth_to_store(number) == max(depth_to_store(high), depth_to_store(length) + stored)

  lowest_run_is_found(high, bit, length)
}

proof fn lower_tower_fits(lower: Int, height: Int, budget: Budget) {
  require 0 <= lower <= height
  decreases height
  claim if budget.holds(tower_value(height)) { budget.holds(tower_value(lower)) }

  if lower < height {
    room_for_a_run(1, 0, tower_value(height - 1))
    lower_tower_fits(lower, height - 1, budget)
  }
}

// The runs above the one that has bit `at` take no more room than the whole number.
proof fn higher_runs_fit(number: Int, at: Int, budget: Budget) {
  require number >= 0, at >= 0
  decreases at
  claim if budget.holds(number) { budget.holds(above_lowest_run(number / big.power(2, at))) }

  if at > 0 {
    higher_runs_fit(number, at - 1, budget)
    halving_a_quotient(number, at - 1)
  }
}

proof fn room_for_bits(number: Int, bits: Int) {
  require 0 < number < pow2(bits), bits <= Int.max_value()
  decreases number
  claim lowest_run(number) <= bits and 2 * above_lowest_run(number) <= number
  claim runs_to_store(number) <= max(bits - 63, 0) and depth_to_store(number) <= 1

  if number > 1 { room_for_bits(number / 2, bits - 1) }
  if above_lowest_run(number) > 0 { room_for_bits(above_lowest_run(number), bits - 1) }
  if bits <= 63 { pow2_grows(bits, 63) }
}

proof fn covered_number_fits(number: Int, budget: Budget) {
  about budget.holds(number)
  claim if budget.covers(number) {
    budget.holds(number) and lowest_run(number) <= Int.max_value()
  }

  if budget.covers(number) and number > Int.max_value() {
    room_for_bits(number, budget.max_runs + 63)
  }
}

proof fn covered_run_is_short(split: Split, budget: Budget) {
  require is_whole_run(split.high.value(), split.bit, split.length.value())
  claim if budget.covers(split.value()) { split.length.value() <= Int.max_value() }

  covered_number_fits(split.value(), budget)
  lowest_run_is_found(split.high.value(), split.bit, split.length.value())
}

proof fn covered_bit_length_is_short(number: Int, bits: Int, budget: Budget) {
  require has_bit_length(number, bits)
  claim if budget.covers(number) { bits <= budget.max_runs + 63 }

  pow2_grows(63, budget.max_runs + 63)
  if bits > budget.max_runs + 63 { pow2_grows(budget.max_runs + 63, bits - 1) }
}
