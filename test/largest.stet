// Runs each operation on the widest numbers that the default budget allows, and on the deepest that
// any budget does.
import big { Nat }
import giant { Budget, Division, Giant, Run, TooLarge }

// The greatest prime that an Int holds.
const prime = 9223372036854775783

fn main() {
  try_widest()
  try_deepest()
  try_many_giant_runs()
  try_highest_powers()
  try_two_million_bits()
}

fn try_widest() {
  // This is 101…01 in binary. Its top 63 runs fit in an Int, so they don't count.
  wide =
    Giant.from_runs(List.filled_by(100_063, at => Run { bit: 1 - at % 2, length: Giant.of(1) }))
  verify(wide.stored_runs() == Budget {}.max_runs, "it fills the budget")
  plain = wide.to_nat(100_063) else panic("it has a bit for each run")
  verify(Giant.from_nat(plain) == wide, "it reads back")
  verify("{wide}" == plain.decimal(), "it prints")

  half = wide.shr(Giant.of(1))
  ones = Giant.power_of_two(wide.bit_length()).decrement()
  verify(wide.add(half) == ones and ones.sub(half) == wide, "it adds and subtracts")
  verify(wide.compare(wide.increment()) == -1, "it compares")
  verify(half.mul(Giant.of(3)) == ones.decrement(), "it multiplies")
  verify(
    ones.div_rem(Giant.of(3)) == Division { quotient: half, remainder: Giant.of(1) },
    "it divides",
  )
  divisor = wide.shr(Giant.of(50_000)).increment()
  Division { quotient, remainder } = wide.div_rem(divisor)
  verify(quotient.mul(divisor).add(remainder) == wide, "it divides by a wide number")
  verify(Giant.of(wide.rem(prime)) == wide.div_rem(Giant.of(prime)).remainder, "it has a remainder")
  verify(is_refused(() => wide.shl(Giant.of(1))), "one more run is refused")

  var power = Giant.of(3)
  for _ in 0..16 { power = power.mul(power) }
  verify(is_refused(() => power.mul(power)), "repeated squaring is refused in the end")
}

fn try_deepest() {
  budget = Budget { max_depth: 10_000 }
  (tall, next_tallest) = (Giant.tower(10_004, budget), Giant.tower(10_003, budget))
  verify(tall.depth() == budget.max_depth, "it fills the budget")
  verify("{tall}".count("2^") == 10_000, "it prints")

  less = tall.sub(Giant.of(1000), budget)
  verify(less.add(Giant.of(1000), budget) == tall, "it adds and subtracts")
  verify(less.compare(next_tallest, budget) == 1, "it compares")
  verify(tall.mul(tall, budget).shr(next_tallest, budget) == tall, "it multiplies and shifts")
  verify(tall.shr(tall, budget).is_zero(), "it can be shifted out")
  verify(less.mul(tall, budget).div_rem(less, budget).quotient == tall, "it divides")
  verify(Giant.of(2).pow(next_tallest, budget) == tall, "it's a power of two")
  verify(less.pow(Giant.of(3), budget) == less.mul(less.mul(less, budget), budget), "it has a cube")
  verify(tall.rem(prime) == Giant.tower(500).rem(prime), "tall towers have the same remainder")
  verify(is_refused(() => tall.add(next_tallest, budget)), "a sum with too many runs is refused")
  verify(is_refused(() => Giant.power_of_two(tall, budget)), "one more level is refused")
}

// These factors have too many runs for the generated tests, and their product far more.
fn try_many_giant_runs() {
  a = Giant.from_runs(List.filled_by(101, at => Run { bit: 1 - at % 2, length: Giant.tower(5) }))
  b = Giant.from_runs(List.filled_by(101, at => Run {
    bit: 1 - at % 2,
    length: Giant.tower(4 + at % 3),
  }))

  remainder = b.decrement()
  verify(a.mul(b).add(remainder).div_rem(b) == Division { quotient: a, remainder }, "it divides")
}

fn try_highest_powers() {
  three = Giant.of(3)
  wide = three.pow(Giant.of(125_000))
  verify(wide.stored_runs() > 98_000, "it nearly fills the budget")
  verify(wide == Giant.from_nat(Nat.from_u64(3).pow(125_000)), "it's the ordinary power")
  verify(Giant.of(8).pow(wide) == Giant.power_of_two(wide.mul(three)), "it can be an exponent")
  verify(is_refused(() => three.pow(Giant.of(200_000))), "the highest that's tried is refused")
  verify(is_refused(() => wide.pow(Giant.of(Int.max_value()))), "a hopeless power is refused")
}

fn try_two_million_bits() {
  budget = Budget { max_runs: 2_000_000 }
  plain = Nat.from_u64(3).pow(630_000)
  (short_runs, ones) =
    (Giant.from_nat(plain, budget), Giant.power_of_two(Giant.of(1_000_000)).decrement())
  long_runs = ones.div_rem(Giant.of((1 << 40) - 1)).quotient
  product = short_runs.mul(long_runs, budget)
  verify(product.bit_length() == Giant.of(1_998_487), "it has nearly two million bits")
  verify(
    product.mul(Giant.of((1 << 40) - 1), budget) == short_runs.mul(ones, budget),
    "it's the product",
  )
  verify(is_refused(() => long_runs.mul(short_runs)), "the default budget refuses it")
}

fn is_refused(operation: fn() -> Giant fails TooLarge) -> Bool {
  _ = operation() catch _ { return true }
  false
}

fn verify(holds: Bool, what: Str) {
  if not holds { panic("expected that {what}") }
}
