// Lemmas about taking bits off the top of some runs.

part of giant

// The bits of `whole` are those of `upper`, followed by those of `lower`.
spec fn is_made_of(whole: [Run], upper: [Run], lower: [Run]) -> Bool {
  width(whole) == width(upper) + width(lower)
    and with_runs(0, whole) == with_runs(with_runs(0, upper), lower)
}

proof fn cutting_a_run(whole: [Run], at: Int, upper: [Run], lower: [Run]) {
  require 0 <= at < whole.size, upper.size > 0, lower.size == at + 1
  require identical(upper[1..], whole[at + 1..]), identical(lower[..at], whole[..at])
  require upper[0].bit == whole[at].bit, lower[at].bit == whole[at].bit
  require upper[0].length.value() + lower[at].length.value() == whole[at].length.value()
  claim is_made_of(whole, upper, lower)
    and width(upper) == width(whole[at + 1..]) + upper[0].length.value()

  runs_can_be_cut(0, whole, at + 1)
  runs_can_be_cut(0, upper, 1)
  equal_runs_merge(
    with_runs(0, upper[1..]),
    whole[at].bit,
    upper[0].length.value(),
    lower[at].length.value(),
  )
}

proof fn parts_make_the_same_number(high: Int, whole: [Run], upper: [Run], lower: [Run]) {
  require is_made_of(whole, upper, lower)
  claim with_runs(high, whole) == with_runs(with_runs(high, upper), lower)

  runs_shift_what_is_above(high, whole)
  runs_shift_what_is_above(high, upper)
  runs_shift_what_is_above(with_runs(0, upper), lower)
  runs_shift_what_is_above(with_runs(high, upper), lower)
  pow2_of_sum(width(upper), width(lower))
}

proof fn upper_part_within_the_top_run(whole: [Run], upper: [Run], lower: [Run]) {
  spec top = whole[whole.size - 1]

  require is_made_of(whole, upper, lower), whole.size > 0

  claim if width(upper) <= top.length.value() {
    with_runs(0, upper) == with_run(0, top.bit, width(upper))
  }

  if width(upper) <= top.length.value() {
    top_run_is_a_prefix(0, whole, width(upper))
    runs_shift_what_is_above(with_runs(0, upper), lower)
  }
}
