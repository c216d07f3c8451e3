// Lemmas for comparison.

part of giant

proof fn wider_is_greater(a: [Run], b: [Run]) {
  require are_whole_runs(0, a), are_whole_runs(0, b)
  claim if width(a) > width(b) { with_runs(0, a) > with_runs(0, b) }

  width_is_bit_length(a)
  if width(a) > width(b) { pow2_grows(width(b), width(a) - 1) }
}

proof fn longer_top_run_decides(high: Int, a: [Run], b: [Run]) {
  spec a_top = a[a.size - 1]
  spec b_top = b[b.size - 1]

  require high >= 0, a.size > 0, b.size > 0, width(a) == width(b)
  require are_whole_runs(high, a), are_whole_runs(high, b)

  claim if a_top.length.value() > b_top.length.value() {
    order(with_runs(high, a), with_runs(high, b)) == if a_top.bit == 1 { 1 } else { -1 }
  }

  // The numbers agree as far as b's top run goes, and differ in the next bit.
  count = b_top.length.value()
  if a_top.length.value() > count {
    top_run_is_a_prefix(high, a, count + 1)
    top_run_is_a_prefix(with_run(high, b_top.bit, count), b[..b.size - 1], 1)
    run_ends_with_its_bit(high, a_top.bit, count + 1)
    run_ends_with_its_bit(high, a_top.bit, count)
  }
}

// The next three rest on a Giant's having at most 2^56 runs, which is too few to make up for a
// level of nesting.
proof fn much_deeper_is_much_greater(shallow: Giant, deep: Giant) {
  decreases (shallow.depth(), 2, deep.stored_runs())
  claim if shallow.depth() + 2 <= deep.depth() { shallow.value() * (1 << 57) <= deep.value() }

  if shallow.depth() + 2 <= deep.depth() and deep.form is :node(node) {
    much_deeper_is_much_greater(shallow, node.high)
    deeper_count_is_over_the_bit_length(shallow, node.length)
  }
}

proof fn deeper_count_is_over_the_bit_length(number: Giant, count: Giant) {
  decreases (number.depth(), 1, 0)
  claim if number.depth() < count.depth() { number.value() * (1 << 57) < pow2(count.value()) }

  if number.depth() < count.depth() {
    bits = 63 + number.stored_runs() * (count.value() / (1 << 57))
    runs_are_far_shorter_than_a_deeper_count(number, count)
    prove bits + 57 <= count.value()
    pow2_of_sum(bits, 57)
  }
}

proof fn runs_are_far_shorter_than_a_deeper_count(number: Giant, count: Giant) {
  spec longest = count.value() / (1 << 57)

  require number.depth() < count.depth()
  decreases (number.depth(), 0, number.stored_runs())

  claim number.value() < pow2(63 + number.stored_runs() * longest)

  if number.form is :node(node) {
    high_bits = 63 + node.high.stored_runs() * longest
    runs_are_far_shorter_than_a_deeper_count(node.high, count)
    much_deeper_is_much_greater(node.length, count)
    pow2_of_sum(high_bits, node.length.value())
    pow2_grows(high_bits + node.length.value(), 63 + number.stored_runs() * longest)
  }
}
