// How a number is stored. All arithmetic is built on `join`, which puts a run below a number's
// bits, and on `split`, in splits.stet, which takes it off again.

part of giant

// A number that fits in an Int.
pub type Word = Int where it >= 0
pub type Bit = Int where 0 <= it <= 1

// The nesting of lengths ends at numbers that fit in a word.
type Form = word(Word) | node(Frozen<Node>)

// A number's lowest run, and the number that the bits above it make.
type Node { high: Giant, bit: Bit, length: Giant, stored_runs: Size, depth: DepthLimit }
  // These two leave only one way to store a number.
  claim is_whole_run(@high.value(), @bit, @length.value())
  claim with_run(@high.value(), @bit, @length.value()) > Int.max_value()

  claim @stored_runs == @high.stored_runs() + @length.stored_runs() + 1
  claim @depth == max(@high.depth(), @length.depth() + 1)
  claim @stored_runs == runs_to_store(with_run(@high.value(), @bit, @length.value()))
  claim @depth == depth_to_store(with_run(@high.value(), @bit, @length.value()))

// The run isn't empty, and the bit above it is a different one.
spec fn is_whole_run(high: Int, bit: Int, length: Int) -> Bool { length > 0 and high % 2 != bit }

Giant is Equal {
  // This loops, since the built-in test would recurse once for each run and could overflow the
  // stack.
  fn equals(self, other: Giant) -> Bool {
    claim result == (@value() == other.value())

    is_same(self, other)
  }
}

fn is_same(a: Giant, b: Giant) -> Bool {
  claim result == (a.value() == b.value())
  claim terminates
  decreases a.depth()

  var left = a, right = b
  loop {
    invariant (left.value() == right.value()) == (a.value() == b.value())
    invariant left.depth() <= a.depth()
    decreases left.stored_runs()

    (:node(x), :node(y)) = (left.form, right.form) else return left.to_int() == right.to_int()
    proof equal_nodes_have_equal_parts(x, y)

    if x.bit != y.bit or not is_same(x.length, y.length) { return false }
    (left, right) = (x.high, y.high)
  }
}

// Returns an Int as a Giant. For an Int that may be negative, call `Word.of` first.
pub fn Giant.of(word: Word) -> Giant {
  claim result.value() == word

  Giant { form: :word(word) }
}

// Returns the number as an Int, or none if it doesn't fit in one.
pub fn Giant.to_int(self) -> Word? {
  claim if result is some(word) { word == @value() } else { @value() > Int.max_value() }

  if @form is :word(word) { word } else { none }
}

pub fn Giant.is_zero(self) -> Bool {
  claim result == (@value() == 0)

  @form is :word(0)
}

pub fn Giant.is_odd(self) -> Bool {
  claim result == (@value() % 2 == 1)

  @lowest_bit() == 1
}

fn Giant.lowest_bit(self) -> Bit {
  claim result == @value() % 2

  match @form {
    :word(word) => word % 2
    :node(node) => node.bit
  }
}

// Returns how many runs the number stores, with those of its lengths, and of theirs. The highest
// runs of each count for nothing as far as they fit in an Int together.
pub fn Giant.stored_runs(self) -> Size {
  claim result == runs_to_store(@value())

  if @form is :node(node) { node.stored_runs } else { 0 }
}

// Returns how deeply the number's run lengths nest. That's 0 if it fits in an Int, and otherwise
// one more than the depth of its deepest length.
pub fn Giant.depth(self) -> DepthLimit {
  claim result == depth_to_store(@value())

  if @form is :node(node) { node.depth } else { 0 }
}

// Puts a whole run below the bits of `high`. Nothing else makes a Node, so every new number is
// checked against the budget here.
fn join(take high: Giant, bit: Bit, take length: Giant, budget: Budget) -> Giant fails TooLarge {
  proved require is_whole_run(high.value(), bit, length.value())
  claim if succeeds {
    result.value() == with_run(high.value(), bit, length.value()) and result.fits(budget)
  }

  claim succeeds == budget.holds(with_run(high.value(), bit, length.value()))
  claim if budget.covers(with_run(high.value(), bit, length.value())) { succeeds }

  proof room_for_a_run(high.value(), bit, length.value())
  if join_words(high, bit, length) is some(word) { return Giant.of(word) }

  stored_runs = high.stored_runs() + length.stored_runs() + 1
  depth = max(high.depth(), length.depth() + 1)
  budget.check(stored_runs, depth)
  Giant { form: :node(Frozen.of(Node { high, bit, length, stored_runs, depth })) }
}

// Returns what `join` would, if that fits in a word.
fn join_words(high: Giant, bit: Bit, length: Giant) -> Word? {
  spec joined = with_run(high.value(), bit, length.value())
  proved require is_whole_run(high.value(), bit, length.value())
  claim if result is some(word) { word == joined } else { joined > Int.max_value() }

  proof long_run_overflows_a_word(high.value(), bit, length.value())
  top = try high.to_int()
  count = try length.to_int()
  if count > 63 { return none }

  proof pow2_is_shift(count)
  if top > Int.max_value() >> count { return none }
  (top << count) + if bit == 1 { Int.max_value() >> (63 - count) } else { 0 }
}

// Returns 2 to the power `exponent`.
pub fn Giant.power_of_two(exponent: Giant, budget: Budget = Budget {}) -> Giant fails TooLarge {
  claim if succeeds {
    result.value() == pow2(exponent.value()) and result.fits(budget)
  }

  claim succeeds == budget.holds(pow2(exponent.value()))

  if exponent.is_zero() { Giant.of(1) } else { join(Giant.of(1), 0, exponent, budget) }
}

// Returns 2^2^…^2, with `height` twos. The first towers are 1, 2, 4, 16, 65536 and 2^65536.
pub fn Giant.tower(height: Word, budget: Budget = Budget {}) -> Giant fails TooLarge {
  claim if succeeds {
    result.value() == tower_value(height) and result.fits(budget)
  }

  claim succeeds == budget.holds(tower_value(height))

  var tower = Giant.of(1)
  for built in 0..height {
    invariant tower.value() == tower_value(built) and tower.fits(budget)

    proof lower_tower_fits(built + 1, height, budget)
    tower = Giant.power_of_two(tower, budget)
  }

  tower
}

pub spec fn tower_value(height: Int) -> Int {
  claim result > 0

  if height <= 0 { 1 } else { pow2(tower_value(height - 1)) }
}
