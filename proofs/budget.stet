// Lemmas about how much room a number takes.

part of giant

proof fn lowest_run_is_found(high: Int, bit: Bit, length: Int) {
  spec number = with_run(high, bit, length)

  require high >= 0, is_whole_run(high, bit, length)
  decreases length

  claim number > 0 and lowest_run(number) == length and above_lowest_run(number) == high

  run_ends_with_its_bit(high, bit, length)
  if length > 1 {
    run_ends_with_its_bit(high, bit, length - 1)
    lowest_run_is_found(high, bit, length - 1)
  }
}

proof fn room_for_a_run(high: Int, bit: Bit, length: Int) {
  spec number = with_run(high, bit, length)
  spec stored = Int(number > Int.max_value())

  require high >= 0, is_whole_run(high, bit, length)

  claim runs_to_store(number) == runs_to_store(high) + runs_to_store(length) + stored
  claim depth_to_store(number) == max(depth_to_store(high), depth_to_store(length) + stored)

  lowest_run_is_found(high, bit, length)
  parts_are_smaller(high, bit, length)
}

proof fn lower_tower_fits(lower: Int, height: Int, budget: Budget) {
  require 0 <= lower <= height
  decreases height
  claim if budget.holds(tower_value(height)) { budget.holds(tower_value(lower)) }

  if lower < height {
    room_for_a_run(1, 0, tower_value(height - 1))
    lower_tower_fits(lower, height - 1, budget)
  }
}

// The runs above the one that has bit `at` take no more room than the whole number.
proof fn higher_runs_fit(number: Int, at: Int, budget: Budget) {
  require number >= 0, at >= 0
  decreases at
  claim if budget.holds(number) { budget.holds(above_lowest_run(number / big.power(2, at))) }

  if at > 0 {
    higher_runs_fit(number, at - 1, budget)
    halving_a_quotient(number, at - 1)
  }

  unfold runs_to_store(number / big.power(2, at))
  unfold depth_to_store(number / big.power(2, at))
}
