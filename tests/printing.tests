import giant { Budget, Giant, Word }
import ./expressions { evaluate }
import ./samples { Length, Shape, build, giant_of, nat, nat_of }

test "an Int prints as its digits" (word: Word) { expect "{Giant.of(word)}" == "{word}" }

test "a number with no long run prints as its digits" {
  expect "{Giant.from_nat(nat(3).pow(100))}" == "515377520732011331036461129765621272702107522001"
}

test "one run of 32 bits, wherever it is, turns digits into an expression" {
  // From the top, these are ones, zeros, ones, zeros and maybe ones. They never fit in an Int.
  var lengths = List.filled(each(4, 5), Length.long(20))
  (at, longest) = (each(0..lengths.size), each(31, 32))
  lengths[at] = :long(u8(longest))

  text = "{giant_of(lengths)}"
  expect if longest == 31 { text == nat_of(lengths).decimal() } else { text.contains("2^") }
  expect evaluate(text) == giant_of(lengths)
}

expect "{Giant.of(Int.max_value())}" == "9223372036854775807"
expect "{Giant.of(10).pow(Giant.of(40))}" == "9094947017729282379150390625*2^40"

test "a regular number prints as a person would write it" {
  text = each(
    "2^63",
    "2^64 - 1",
    "2^100 + 1000",
    "2^100 - 1000",
    "3*2^200 - 2^100 + 5",
    "2^200 - 7*2^100",
    "2^(2^100) + 5",
    "2^(2^65536 - 1) - 1",
    "2^(2^(2^65536)) + 2^(2^65536) - 2^65536",
  )

  expect "{evaluate(text)}" == text
}

test "what an ordinary number prints has its value" (lengths: List<Length>) {
  expect evaluate("{giant_of(lengths)}") == giant_of(lengths)
}

test "what a giant number prints has its value" (shape: Shape) {
  expect evaluate("{build(shape)}") == build(shape)
}

test "a sum of 100 bytes stays flat, and one of 101 is factored" {
  exponent = 10.pow(16)
  (flat, factored) = both_forms(4000, exponent)
  expect (flat.size, factored.size) == (100, 47) and "{evaluate(factored)}" == flat

  (longer_flat, longer_factored) = both_forms(40_000, exponent)
  expect longer_flat.size == 101 and "{evaluate(longer_flat)}" == longer_factored
}

test "a long sum stays flat at twice the factored size, and is factored a byte past that" {
  exponent = 10.pow(18)
  (flat, factored) = both_forms(10.pow(13), exponent)
  expect flat.size == 2 * factored.size and "{evaluate(factored)}" == flat

  (other_flat, other_factored) = both_forms(10.pow(12), exponent)
  expect other_flat.size == 2 * other_factored.size + 1
  expect "{evaluate(other_flat)}" == other_factored
}

// Writes one number in its flat form and in its factored form.
fn both_forms(gap: Int, exponent: Int) -> (Text, Text) {
  inner = "2^{exponent + 40} + 2^{exponent}"
  ("2^({inner} + {gap}) + 2^({inner})", "(2^{gap} + 1)*2^((2^40 + 1)*2^{exponent})")
}

test "a number is factored if the exponents of its flat sum are over the default budget" {
  (ones, zeros) = (Giant.tower(480), Giant.tower(479))
  expect ones.add(zeros) fails :runs(100_000)

  number = Giant.power_of_two(ones).decrement().shl(zeros)
  expect "{number}" == "(2^({ones}) - 1)*2^({zeros})" and evaluate("{number}") == number
}

test "a sum stays flat until its exponents are deeper than the default budget" {
  (budget, depth) = (Budget { max_depth: 502 }, each(500, 501))
  tower = Giant.tower(depth + 4, budget)
  text = "{Giant.of((1 << 40) + 1).shl(tower, budget)}"
  expect text
    == if depth == 500 { "2^({tower} + 40) + 2^({tower})" } else { "(2^40 + 1)*2^({tower})" }
}

test "a number that's deeper than the default budget prints" {
  number = Giant.tower(600, Budget { max_depth: 600 })
  expect "{number}" == "2^(".repeat(595) + "2^65536" + ")".repeat(595)
}

test "a number is factored if its flat sum would double at each level" {
  var number = Giant.tower(5), expected = "2^65536"
  for _ in 0..40 {
    number = evaluate("3*2^200 - 2^100 + 1").shl(number).sub(Giant.of(5))
    expected = "((3*2^100 - 1)*2^100 + 1)*2^({expected}) - 5"
  }

  expect "{number}" == expected
}

test "what a factored number prints has its value" (shape: Shape, low: List<Length>) {
  var number = build(shape)
  for _ in 0..8 { number = evaluate("2^200 + 2^100 + 1").shl(number) }
  number = number.add(giant_of(low))
  expect "{number}".contains(")*2^") and evaluate("{number}") == number
}
