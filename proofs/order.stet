// Lemmas for comparison.

part of giant

proof fn wider_is_greater(a: [Run], b: [Run]) {
  require are_whole_runs(0, a), are_whole_runs(0, b)
  claim if width(a) > width(b) { with_runs(0, a) > with_runs(0, b) }

  width_is_bit_length(a)
  if width(a) > width(b) { pow2_grows(width(b), width(a) - 1) }
}

proof fn longer_top_run_decides(high: Int, a: [Run], b: [Run]) {
  spec a_top = a[a.size - 1]
  spec b_top = b[b.size - 1]

  require high >= 0, a.size > 0, b.size > 0, width(a) == width(b)
  require are_whole_runs(high, a), are_whole_runs(high, b)

  claim if a_top.length.value() > b_top.length.value() {
    order(with_runs(high, a), with_runs(high, b)) == if a_top.bit == 1 { 1 } else { -1 }
  }

  // The numbers agree as far as b's top run goes, and differ in the next bit.
  count = b_top.length.value()
  if a_top.length.value() > count {
    top_run_is_a_prefix(high, a, count + 1)
    top_run_is_a_prefix(with_run(high, b_top.bit, count), b[..b.size - 1], 1)
    run_ends_with_its_bit(high, a_top.bit, count + 1)
    run_ends_with_its_bit(high, a_top.bit, count)
  }
}
