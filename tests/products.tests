import giant { Budget, Giant, Word }
import ./samples { Length, Shape, build, giant_of, nat, nat_of }

test "products agree with ordinary integers" (a: List<Length>, b: List<Length>) {
  product = Giant.from_nat(nat_of(a).mul(nat_of(b)))
  expect giant_of(a).mul(giant_of(b)) == product

  count = Giant.tower(6)
  expect giant_of(a).shl(count).mul(giant_of(b)) == product.shl(count)
}

test "a product of Ints may outgrow an Int" (a: Word, b: Word) {
  expect Giant.of(a).mul(Giant.of(b)) == Giant.from_nat(nat(u64(a)).mul(nat(u64(b))))
}

test "numbers with many short runs multiply too" {
  (a, b) = (Giant.from_nat(nat(3).pow(2000)), Giant.from_nat(nat(5).pow(2000)))
  expect a.mul(b) == Giant.from_nat(nat(15).pow(2000))
  expect a.mul(b, Budget { max_runs: 3000 }) fails :runs(3000)
}

test "a small multiple of a giant number is a repeated sum" (shape: Shape) {
  number = build(shape)
  var total = Giant.of(0)
  for times in 0..8 {
    expect number.mul(Giant.of(times)) == total and Giant.of(times).mul(number) == total
    total = total.add(number)
  }
}

test "(a + b)(a - b) is a² - b² for numbers near towers" {
  a = Giant.tower(each(7, 8, 12)).add(Giant.of(each(0, 1, 1000)))
  b = Giant.tower(each(4, 6, 7)).sub(Giant.of(each(0, 1, 1000)))
  expect a.add(b).mul(a.sub(b)) == a.mul(a).sub(b.mul(b))
}

test "a high power of a tower plus one has the binomial coefficients" {
  (tower, exponent) = (Giant.tower(6), Giant.tower(5))
  var power = tower.increment()
  for _ in 0..6 { power = power.mul(power) }

  // Its three highest terms are t^64 + 64 t^63 + 2016 t^62.
  expect power.shr(exponent.mul(Giant.of(62)))
    == tower.add(Giant.of(64)).shl(exponent).add(Giant.of(2016))
}

test "a multiple of a tall tower multiplies from either side" {
  multiple = Giant.of(each(1, 3))
  (a, b) = (Giant.tower(480).mul(multiple), Giant.tower(each(479, 481)).add(Giant.of(3)))
  product = b.mul(multiple).shl(Giant.tower(479))
  expect a.mul(b) == product and b.mul(a) == product
}

test "a factor may end in a tower of zeros" {
  tower = Giant.tower(480)
  (a, b) = (tower.increment(), tower.decrement().shl(tower))
  product = tower.mul(tower).decrement().shl(tower)
  expect a.mul(b) == product and b.mul(a) == product
}
