// A quick way to order very deep numbers. Working out a bit length can take a step for each level
// of nesting, and comparing exactly does that at every level. But a number is about 2 to the power
// of its longest run, so lengths that lie deep inside it usually decide.

part of giant

// Shallower numbers take only a fraction of a second to compare exactly.
const least_peaked_depth = 128

// Finding a peak takes many comparisons, so it gives up if one of them is deeper than this.
const max_rival_depth = 16

// Returns the order of `number` and `other`, or with an `extra_level`, of `number` and 2^other.
// Returns none if their peaks aren't far enough apart to tell.
fn order_by_peaks(number: Giant, other: Giant, extra_level: Bit, budget: Budget) -> Int? {
  claim if result is some(sign) {
    sign
      == order(number.value(), if extra_level == 1 { pow2(other.value()) } else { other.value() })
  }

  // Peaks visit every run, and a length that's used many times can make that slower than comparing.
  depth = other.depth()
  if depth < least_peaked_depth
      or (number.depth() - extra_level - depth).abs() >= 2
      or number.stored_runs() + other.stored_runs() > 10 * depth * depth {
    return none
  }

  // Three levels above the last that are close, peaks are far apart, but still quick to compare.
  levels = try Size.of(levels_until_close(number, other, extra_level, budget) - 3)
  (x, y) = (try number.peak(levels + extra_level, budget), try other.peak(levels, budget))
  proof {
    far_peaks_stay_apart(x.value(), y.value(), levels)
    far_peaks_stay_apart(y.value(), x.value(), levels)
    least = least_with_peak(x.value(), levels)
    if other.value() + 2 <= least { pow2_grows(other.value() + 1, least - 1) }
    bits = (1 << 57) * most_with_peak(x.value(), levels)
    if bits < other.value() { pow2_grows(bits + 1, other.value()) }
  }

  if is_known_far_below(x, y, budget) { return -1 }
  if is_known_far_below(y, x, budget) { 1 } else { none }
}

fn is_known_far_below(a: Giant, b: Giant, budget: Budget) -> Bool {
  claim if result { a.value() * (1 << 58) <= b.value() }

  (compare_by_size(a.shl(Giant.of(58), budget), b, :simpler, budget) <= 0) catch _ { false }
}

// Returns how many levels down the two numbers' peaks are first known to be close. They stay close
// below that.
fn levels_until_close(number: Giant, other: Giant, extra_level: Bit, budget: Budget) -> DepthLimit {
  proved require number.value() > 0, other.value() > 0

  // The first try is at the top, which spares the search for numbers that are close themselves.
  var low: DepthLimit = 0, high = other.depth(), levels: DepthLimit = 0
  while low < high {
    invariant low <= high and (low == high or low <= levels < high)
    decreases high - low

    is_close = rounded_peak(number, levels + extra_level, budget) is some(x)
      and rounded_peak(other, levels, budget) is some(y)
      and x == y
    if is_close { high = levels } else { low = levels + 1 }
    levels = (low + high) / 2
  }

  low
}

// Returns a peak divided by 2^32, to the nearest, or none if that can't be found.
fn rounded_peak(number: Giant, levels: Size, budget: Budget) -> Giant? {
  proved require number.value() > 0

  raised = (try number.peak(levels, budget)).add(Giant.of(1 << 31), budget) catch _ { return none }
  raised.cut_low_bits(Giant.of(32), :listed, budget).high.number(budget) catch _ { none }
}

// Returns the greatest of the lengths that are nested `levels` deep in the number. It leaves out
// those inside a word, and is 1 if there are no others. Returns none if it's hard to tell which is
// greatest.
fn Giant.peak(self, levels: Size, budget: Budget) -> Giant? {
  proved require @value() > 0
  claim if result is some(found) {
    found.value() > 0 and least_with_peak(found.value(), levels) <= @value()
  }

  claim if result is some(found) { @value() <= most_with_peak(found.value(), levels) }
  decreases levels

  if levels == 0 { return self }

  var peak = Giant.of(1)
  proof words_have_peak_one(levels)
  if @to_int() is not none { return peak }

  runs = @runs()
  proof words_have_peak_one(levels - 1)
  for at, run in runs {
    invariant peak.value() > 0
      and width(runs[..at]) <= at * most_with_peak(peak.value(), levels - 1)
    invariant least_with_peak(peak.value(), levels - 1) <= max(width(runs[..at]), 1)

    proof whole_run_is_not_empty(0, runs, at)

    // allow(deep-input): each round moves to a run length, so the depth of the number bounds it.
    inner = try run.length.peak(levels - 1, budget)
    proof higher_peak_allows_more(inner.value(), peak.value(), levels - 1)
    proof higher_peak_allows_more(peak.value(), inner.value(), levels - 1)
    if (try order_if_quick(inner, peak, budget)) > 0 { peak = inner }
  }

  proof width_is_bit_length(runs)
  proof pow2_grows(width(runs), (1 << 57) * most_with_peak(peak.value(), levels - 1))
  proof pow2_grows(least_with_peak(peak.value(), levels - 1) - 1, width(runs) - 1)
  peak
}

fn order_if_quick(a: Giant, b: Giant, budget: Budget) -> Int? {
  claim if result is some(sign) { sign == order(a.value(), b.value()) }

  if a.depth() > max_rival_depth and (a.depth() - b.depth()).abs() < 2 and a != b { return none }
  compare_by_size(a, b, :simpler, budget) catch _ { none }
}
