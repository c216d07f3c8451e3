// Conversions to and from ordinary big integers.

part of giant

// Returns an ordinary big integer as a Giant. One with random bits has a run for every two of them.
pub fn Giant.from_nat(nat: Nat, budget: Budget = Budget {}) -> Giant fails TooLarge {
  claim if succeeds { result.value() == nat.value() and result.fits(budget) }
  claim succeeds == budget.holds(nat.value())

  if nat.is_zero() { return Giant.of(0) }

  top = nat.bit_length() - 1
  var high = Giant.of(0), bit: Bit = 1, length = 1
  for at in reverse 0..top {
    invariant is_whole_run(high.value(), bit, length) and length <= top + 1 - at
    invariant with_run(high.value(), bit, length) == nat.value() / big.power(2, at)

    proof halving_a_quotient(nat.value(), at)
    if Int(nat.has_bit(at)) == bit {
      length += 1
    } else {
      proof higher_runs_fit(nat.value(), at, budget)
      proof run_ends_with_its_bit(high.value(), bit, length)
      high = join(high, bit, Giant.of(length), budget)
      (bit, length) = (1 - bit, 1)
    }
  }

  join(high, bit, Giant.of(length), budget)
}

// Returns the number as an ordinary big integer, or none if it has more than `max_bits` bits.
pub fn Giant.to_nat(self, max_bits: Size) -> Nat? {
  claim (result is not none) == (@value() < pow2(max_bits))
  claim if result is some(nat) { nat.value() == @value() }

  runs = @runs()
  proof width_is_bit_length(runs)

  if has_width_within(runs, max_bits) { expand(runs).value } else { none }
}

fn has_width_within(runs: [Run], max_bits: Size) -> Bool {
  claim result == (width(runs) <= max_bits)

  var room: Size = max_bits
  for at, run in runs {
    invariant room == max_bits - width(runs[..at])

    length = run.length.to_int() else return false
    if length > room { return false }
    room -= length
  }

  true
}

// Some bits, written out. The width counts any zeros at the top.
type Bits { value: Nat, width: Size }

// Writes out all the bits of some runs. It goes by halves, so that no bit is moved many times.
fn expand(runs: [Run]) -> Bits {
  proved require width(runs) <= 1 << 56
  claim result.value.value() == with_runs(0, runs) and result.width == width(runs)
  decreases runs.size

  if runs.is_empty() { return Bits { value: Nat.zero(), width: 0 } }
  if runs is [run] {
    length = run.length.to_int() else never
    return Bits { value: if run.bit == 1 { ones(length) } else { Nat.zero() }, width: length }
  }

  middle = runs.size / 2
  (low, high) = (expand(runs[..middle]), expand(runs[middle..]))
  proof {
    runs_can_be_cut(0, runs, middle)
    runs_shift_what_is_above(high.value.value(), runs[..middle])
    powers_agree(low.width)
  }

  Bits { value: high.value.shl(low.width).add(low.value), width: low.width + high.width }
}

fn ones(count: Size) -> Nat {
  claim result.value() == pow2(count) - 1

  proof powers_agree(count)
  Integer.from_int(1).shl(count).sub_int(1).magnitude
}
