// What a number's peak says about its size.

part of giant

// A number has at least as many bits as its longest run.
spec fn least_with_peak(peak: Int, levels: Int) -> Int {
  claim if peak > 0 { result > 0 }

  if levels <= 0 { peak } else { pow2(least_with_peak(peak, levels - 1) - 1) }
}

// A number has fewer than 2^57 runs, and none is longer than the longest.
spec fn most_with_peak(peak: Int, levels: Int) -> Int {
  claim if peak > 0 { result > 0 }

  if levels <= 0 { peak } else { pow2((1 << 57) * most_with_peak(peak, levels - 1)) }
}

proof fn words_have_peak_one(levels: Int) {
  decreases levels
  claim least_with_peak(1, levels) == 1
  claim if levels > 0 { most_with_peak(1, levels) > Int.max_value() }

  if levels > 0 {
    words_have_peak_one(levels - 1)
    pow2_grows(63, (1 << 57) * most_with_peak(1, levels - 1))
  }
}

proof fn higher_peak_allows_more(low: Int, high: Int, levels: Int) {
  require low > 0
  decreases levels
  claim if low <= high { most_with_peak(low, levels) <= most_with_peak(high, levels) }

  if levels > 0 and low <= high {
    higher_peak_allows_more(low, high, levels - 1)
    pow2_grows(
      (1 << 57) * most_with_peak(low, levels - 1),
      (1 << 57) * most_with_peak(high, levels - 1),
    )
  }
}

proof fn far_peaks_stay_apart(low: Int, high: Int, levels: Int) {
  require low > 0
  decreases levels
  claim if low * (1 << 58) <= high {
    most_with_peak(low, levels) * (1 << 58) <= least_with_peak(high, levels)
  }

  if levels > 0 and low * (1 << 58) <= high {
    bits = (1 << 57) * most_with_peak(low, levels - 1)
    far_peaks_stay_apart(low, high, levels - 1)
    pow2_of_sum(bits, 58)
    pow2_grows(bits + 58, least_with_peak(high, levels - 1) - 1)
  }
}

proof fn whole_run_is_not_empty(high: Int, runs: [Run], at: Int) {
  require are_whole_runs(high, runs), 0 <= at < runs.size
  decreases runs.size
  claim runs[at].length.value() > 0

  top = runs[runs.size - 1]
  if at < runs.size - 1 {
    whole_run_is_not_empty(with_run(high, top.bit, top.length.value()), runs[..runs.size - 1], at)
  }
}
