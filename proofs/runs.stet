// Lemmas about lists of runs.

part of giant

spec fn width(runs: [Run]) -> Int {
  claim result >= 0

  top = runs.last() else return 0
  width(runs[..runs.size - 1]) + top.length.value()
}

// The number's bits are those of `prefix`, and then `below` more.
spec fn has_prefix(number: Int, prefix: Int, below: Int) -> Bool {
  prefix * pow2(below) <= number < (prefix + 1) * pow2(below)
}

proof fn runs_shift_what_is_above(high: Int, runs: [Run]) {
  decreases runs.size
  claim with_runs(high, runs) == high * pow2(width(runs)) + with_runs(0, runs)
  claim 0 <= with_runs(0, runs) < pow2(width(runs))

  if runs.last() is some(top) {
    lower = runs[..runs.size - 1]
    runs_shift_what_is_above(with_run(high, top.bit, top.length.value()), lower)
    runs_shift_what_is_above(with_run(0, top.bit, top.length.value()), lower)
    pow2_of_sum(width(lower), top.length.value())
  }
}

proof fn runs_can_be_cut(high: Int, runs: [Run], at: Int) {
  require 0 <= at <= runs.size
  decreases runs.size
  claim with_runs(high, runs) == with_runs(with_runs(high, runs[at..]), runs[..at])
  claim width(runs) == width(runs[at..]) + width(runs[..at])

  if at < runs.size and runs.last() is some(top) {
    runs_can_be_cut(with_run(high, top.bit, top.length.value()), runs[..runs.size - 1], at)
  }
}

// A number starts with any part of its top run.
proof fn top_run_is_a_prefix(high: Int, runs: [Run], count: Int) {
  spec top = runs[runs.size - 1]

  require runs.size > 0, 0 <= count <= top.length.value()

  claim has_prefix(with_runs(high, runs), with_run(high, top.bit, count), width(runs) - count)

  lower = runs[..runs.size - 1]
  left = top.length.value() - count
  whole = with_run(high, top.bit, top.length.value())
  equal_runs_merge(high, top.bit, count, left)
  runs_shift_what_is_above(whole, lower)
  prefix_of_prefix(with_runs(high, runs), whole, width(lower), with_run(high, top.bit, count), left)
}

proof fn prefix_of_prefix(number: Int, longer: Int, below: Int, shorter: Int, between: Int) {
  require below >= 0, has_prefix(number, longer, below)
  require between >= 0, has_prefix(longer, shorter, between)
  claim has_prefix(number, shorter, between + below)

  pow2_of_sum(between, below)
}

proof fn width_is_bit_length(runs: [Run]) {
  require are_whole_runs(0, runs)
  claim has_bit_length(with_runs(0, runs), width(runs))

  if runs.size > 0 { top_run_is_a_prefix(0, runs, 1) }
}

proof fn some_bits_are_left(number: Int, count: Int) {
  require number / pow2(count) > 0
  claim every size: Giant {
    if has_bit_length(number, size.value()) { size.value() > count }
  }
}

proof fn width_is_smaller(runs: [Run]) {
  require are_whole_runs(0, runs), with_runs(0, runs) > 2
  claim width(runs) < with_runs(0, runs)

  width_is_bit_length(runs)
  if width(runs) > 2 { parts_are_smaller(1, 0, width(runs) - 2) }
}

// The package big states its claims with a power function of its own.
proof fn powers_agree(exponent: Int) { claim big.power(2, exponent) == pow2(exponent) }

proof fn halving_a_quotient(number: Int, exponent: Int) {
  require number >= 0, exponent >= 0
  claim number / big.power(2, exponent + 1) == number / big.power(2, exponent) / 2
}
