import big { Nat }
import giant { Budget, Giant, Word }
import random
import ./samples { Length, Shape, Span, build, comb, draw_bits, giant_of, nat, nat_of, parse_bits }

test "products agree with ordinary integers" (a: List<Length>, b: List<Length>) {
  product = Giant.from_nat(nat_of(a).mul(nat_of(b)))
  expect giant_of(a).mul(giant_of(b)) == product

  count = Giant.tower(6)
  expect giant_of(a).shl(count).mul(giant_of(b)) == product.shl(count)
}

test "a product of Ints may outgrow an Int" (a: Word, b: Word) {
  expect Giant.of(a).mul(Giant.of(b)) == Giant.from_nat(nat(u64(a)).mul(nat(u64(b))))
}

test "numbers with many short runs are multiplied" {
  (a, b) = (Giant.from_nat(nat(3).pow(2000)), Giant.from_nat(nat(5).pow(2000)))
  expect a.mul(b) == Giant.from_nat(nat(15).pow(2000))
  expect a.mul(b, Budget { max_runs: 3000 }) fails :runs(3000)
}

test "a small multiple of a giant number is a repeated sum" (shape: Shape) {
  number = build(shape)
  var total = Giant.of(0)
  for times in 0..8 {
    expect number.mul(Giant.of(times)) == total and Giant.of(times).mul(number) == total
    total = total.add(number)
  }
}

test "(a + b)(a - b) is a² - b² for numbers near towers" {
  a = Giant.tower(each(7, 8, 12)).add(Giant.of(each(0, 1, 1000)))
  b = Giant.tower(each(4, 6, 7)).sub(Giant.of(each(0, 1, 1000)))
  expect a.add(b).mul(a.sub(b)) == a.mul(a).sub(b.mul(b))
}

test "a high power of a tower plus one has the binomial coefficients" {
  (tower, exponent) = (Giant.tower(6), Giant.tower(5))
  var power = tower.increment()
  for _ in 0..6 { power = power.mul(power) }

  // Its three highest terms are t^64 + 64 t^63 + 2016 t^62.
  expect power.shr(exponent.mul(Giant.of(62)))
    == tower.add(Giant.of(64)).shl(exponent).add(Giant.of(2016))
}

test "a multiple of a tall tower multiplies from either side" {
  multiple = Giant.of(each(1, 3))
  (a, b) = (Giant.tower(480).mul(multiple), Giant.tower(each(479, 481)).add(Giant.of(3)))
  product = b.mul(multiple).shl(Giant.tower(479))
  expect a.mul(b) == product and b.mul(a) == product
}

test "a factor may end in a tower of zeros" {
  tower = Giant.tower(480)
  (a, b) = (tower.increment(), tower.decrement().shl(tower))
  product = tower.mul(tower).decrement().shl(tower)
  expect a.mul(b) == product and b.mul(a) == product
}

fn power_of_three(exponent: Int) -> Giant {
  Giant.from_nat(nat(3).pow(exponent), Budget { max_runs: 1_000_000 })
}

fn expect_bits_and_remainder(product: Giant, bits: Int, remainder: Int) {
  expect product.bit_length() == Giant.of(bits) and product.rem(1_000_000_007) == remainder
}

test "many short runs times many long ones is within a test's limits" {
  budget = Budget { max_runs: 1_000_000 }
  (a, b) = (power_of_three(100_000), comb(4000, Giant.of(40)))
  expect_bits_and_remainder(a.mul(b, budget), 318_457, 784_284_909)
  expect_bits_and_remainder(b.mul(a, budget), 318_457, 784_284_909)
  expect a.mul(b) fails :runs(100_000)
  expect b.mul(a) fails :runs(100_000)

  wider = power_of_three(300_000).mul(comb(10_000, Giant.of(40)), budget)
  expect_bits_and_remainder(wider, 875_449, 392_794_876)
}

test "many short runs times many long ones is within a test's limits, if the product has few runs" {
  power = power_of_three(20_000)
  product = power.mul(Giant.of((1 << 40) - 1)).mul(comb(40_000, Giant.of(40)))
  expect product == power.mul(Giant.power_of_two(Giant.of(1_600_000)).decrement())
  expect_bits_and_remainder(product, 1_631_700, 186_288_377)
}

test "a power whose squares have both short and long runs is within a test's limits" {
  base = Giant.power_of_two(Giant.of(1000)).increment()
  power = base.pow(Giant.of(1000), Budget { max_runs: 1_000_000 })
  expect_bits_and_remainder(power, 1_000_001, 443_994_095)
}

test "squares are right on both sides of 2^23 bits, the widest factor that's written out" {
  (under, over) = (comb(300, Giant.of(28_000)), comb(300, Giant.of(28_100)))
  expect_bits_and_remainder(under.mul(under), 16_744_001, 852_089_850)
  expect_bits_and_remainder(over.mul(over), 16_803_801, 841_482_227)
}

// Returns an odd number of about `bits` bits, in up to four stretches. Each has its own scale for
// its runs of ones and for its runs of zeros, and they're either all alike or uneven.
fn draw_layout(edit rng: random.Rng, bits: Int) -> Nat {
  scales = [1, 3, 31, 32, 40, 300, 5000]
  stretches = 1 + rng.below(4)
  var digits = ""
  for stretch in 1..=stretches {
    (ones, zeros) = (scales[rng.below(scales.size)], scales[rng.below(scales.size)])
    spread = 1 + rng.below(2)
    digits.add(
      draw_bits(
        edit rng,
        bits * stretch / stretches - digits.size,
        Span { least: ones, most: spread * ones },
        Span { least: zeros, most: spread * zeros },
      )
    )
  }

  parse_bits(digits + "1")
}

test "a wide product is given or refused within a test's limits, however the runs lie" {
  var rng = random.new(each(0..24))
  (a, b) = (draw_layout(edit rng, 150_000), draw_layout(edit rng, 150_000))
  roomy = Budget { max_runs: 1_000_000 }
  (x, y) = (Giant.from_nat(a, roomy), Giant.from_nat(b, roomy))
  product = Giant.from_nat(a.mul(b), roomy)
  expect x.mul(y, roomy) == product
  expect y.mul(x, Budget { max_runs: product.stored_runs() - 1 }) fails :runs(_)
}
