// A quick way to order very deep numbers. Working out a bit length can take a step for each level
// of nesting, and comparing exactly does that at every level. But a number is about 2 to the power
// of its longest run, so lengths that lie deep inside it usually decide.

part of giant

// Shallower numbers take only a fraction of a second to compare exactly.
const least_peaked_depth = 128

// Finding a peak takes many comparisons, so it gives up if one of them is deeper than this.
const max_rival_depth = 16

// Peaks visit every run, and comparing exactly takes a few steps for each pair of levels. So peaks
// are only used up to this many runs for each pair. That's enough for two sums of ten towers, but
// not for a number that uses one length many times at each level.
const max_runs_per_pair_of_levels = 10

// Peaks decide if one is at least 2^58 times the other. A number has fewer than 2^57 runs, and the
// extra bit carries that margin up to the next level. See `far_peaks_stay_apart`.
const margin_bits = 58

// Peaks are close if they're equal once this many bits are rounded off. Half a word is enough to
// hide the few short runs that two alike numbers differ by, and leaves large words apart.
const rounded_bits = 32

// What's to be ordered of a number. Its bit length is about its longest run, so the peaks for that
// lie one level further down in the number.
table Measure | levels_down: Bit {
  value       | 0
  bit_length  | 1
}

// Returns none if the two numbers' peaks aren't far enough apart to tell.
fn order_by_peaks(a: Giant, b: Giant, budget: Budget) -> Int? {
  claim if result is some(sign) { sign == order(a.value(), b.value()) }

  levels = try deciding_level(a, :value, b, budget)
  (x, y) = (try a.peak(levels, budget), try b.peak(levels, budget))
  proof far_peaks_stay_apart(x.value(), y.value(), levels)
  proof far_peaks_stay_apart(y.value(), x.value(), levels)
  if order_with_margin(x, y, budget) is some(-1 | 0) { return -1 }
  if order_with_margin(y, x, budget) is some(-1 | 0) { 1 } else { none }
}

// Returns true only if the number has no more than `count` bits.
fn is_shifted_out_by_peaks(number: Giant, count: Giant, budget: Budget) -> Bool {
  claim if result { number.value() < pow2(count.value()) }

  levels = deciding_level(number, :bit_length, count, budget) else return false
  x = number.peak(levels + 1, budget) else return false
  y = count.peak(levels, budget) else return false
  proof far_peaks_stay_apart(x.value(), y.value(), levels)
  order_with_margin(x, y, budget) is some(-1 | 0)
}

// Compares a × 2^margin_bits with b.
fn order_with_margin(a: Giant, b: Giant, budget: Budget) -> Int? {
  claim if result is some(sign) { sign == order(a.value() * (1 << margin_bits), b.value()) }

  raised = a.shl(Giant.of(margin_bits), budget) catch _ { return none }
  order_by_size(raised, b, :positions_if_smaller, budget)
}

// Returns how many levels down to take the peaks of `other` and of that measure of `number`.
// Returns none if peaks wouldn't help. It's inline, since every comparison asks.
inline fn deciding_level(
  number: Giant,
  measure: Measure,
  other: Giant,
  budget: Budget,
) -> DepthLimit? {
  claim if result is not none { number.value() > 0 and other.value() > 0 }

  depth = other.depth()
  if depth < least_peaked_depth
      or (number.depth() - measure.levels_down - depth).abs() >= 2
      or number.stored_runs() + other.stored_runs() > max_runs_per_pair_of_levels * depth * depth {
    return none
  }

  // Three levels above the first that are close, peaks are far apart, but still quick to compare.
  DepthLimit.of(levels_until_close(number, measure, other, budget) - 3)
}

// Returns how many levels down the peaks are first known to be close. They stay close below that.
fn levels_until_close(number: Giant, measure: Measure, other: Giant, budget: Budget) -> DepthLimit {
  proved require number.value() > 0, other.value() > 0

  // The first try is at the top, which spares the search for numbers that are close themselves.
  var low: DepthLimit = 0, high = other.depth(), levels: DepthLimit = 0
  while low < high {
    invariant low <= high and (low == high or low <= levels < high)
    decreases high - low

    is_close = rounded_peak(number, levels + measure.levels_down, budget) is some(x)
      and rounded_peak(other, levels, budget) is some(y)
      and x == y
    if is_close { high = levels } else { low = levels + 1 }
    levels = (low + high) / 2
  }

  low
}

// Returns a peak divided by 2^rounded_bits, to the nearest, or none if that can't be found.
fn rounded_peak(number: Giant, levels: Size, budget: Budget) -> Giant? {
  proved require number.value() > 0

  half = Giant.of(1 << (rounded_bits - 1))
  raised = (try number.peak(levels, budget)).add(half, budget) catch _ { return none }
  raised.cut_low_bits(Giant.of(rounded_bits), :listed, budget).high.number(budget) catch _ { none }
}

// Returns the greatest of the lengths that are nested `levels` deep in the number. It leaves out
// those inside a word, and is 1 if there are no others. Returns none if it's hard to tell which is
// greatest.
fn Giant.peak(self, levels: Size, budget: Budget) -> Giant? {
  proved require @value() > 0
  claim if result is some(found) {
    found.value() > 0 and least_with_peak(found.value(), levels) <= @value()
  }

  claim if result is some(found) { @value() <= most_with_peak(found.value(), levels) }
  decreases levels

  if levels == 0 { return self }

  var peak = Giant.of(1)
  proof words_have_peak_one(levels)
  if @to_int() is not none { return peak }

  runs = @runs()
  proof words_have_peak_one(levels - 1)
  for at, run in runs {
    invariant peak.value() > 0
      and width(runs[..at]) <= at * most_with_peak(peak.value(), levels - 1)
    invariant least_with_peak(peak.value(), levels - 1) <= max(width(runs[..at]), 1)

    proof whole_run_is_not_empty(0, runs, at)

    // allow(deep-input): each round moves to a run length, so the depth of the number bounds it.
    inner = try run.length.peak(levels - 1, budget)
    proof higher_peak_allows_more(inner.value(), peak.value(), levels - 1)
    proof higher_peak_allows_more(peak.value(), inner.value(), levels - 1)
    if (try order_if_shallow(inner, peak, budget)) > 0 { peak = inner }
  }

  proof width_is_bit_length(runs)
  proof pow2_grows(width(runs), (1 << 57) * most_with_peak(peak.value(), levels - 1))
  proof pow2_grows(least_with_peak(peak.value(), levels - 1) - 1, width(runs) - 1)
  peak
}

// Gives up on two deep numbers, unless they're equal or their depths decide.
fn order_if_shallow(a: Giant, b: Giant, budget: Budget) -> Int? {
  claim if result is some(sign) { sign == order(a.value(), b.value()) }

  if a.depth() > max_rival_depth and (a.depth() - b.depth()).abs() < 2 and a != b { return none }
  order_by_size(a, b, :positions_if_smaller, budget)
}
