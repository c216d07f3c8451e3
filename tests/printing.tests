import giant { Giant, Word }
import ./expressions { evaluate }
import ./samples { Length, Shape, build, giant_of, nat }

test "an Int prints as its digits" (word: Word) { expect "{Giant.of(word)}" == "{word}" }

test "a number with no long run prints as its digits" {
  expect "{Giant.from_nat(nat(3).pow(100))}" == "515377520732011331036461129765621272702107522001"
}

test "a regular number prints as a person would write it" {
  text = each(
    "2^63",
    "2^64 - 1",
    "2^100 + 1000",
    "2^100 - 1000",
    "3*2^200 - 2^100 + 5",
    "2^200 - 7*2^100",
    "2^(2^100) + 5",
    "2^(2^65536 - 1) - 1",
    "2^(2^(2^65536)) + 2^(2^65536) - 2^65536",
  )

  expect "{evaluate(text)}" == text
}

test "what an ordinary number prints has its value" (lengths: List<Length>) {
  expect evaluate("{giant_of(lengths)}") == giant_of(lengths)
}

test "what a giant number prints has its value" (shape: Shape) {
  expect evaluate("{build(shape)}") == build(shape)
}

test "a number is factored if its flat sum would double at each level" {
  var number = Giant.tower(5), expected = "2^65536"
  for _ in 0..40 {
    number = evaluate("3*2^200 - 2^100 + 1").shl(number).sub(Giant.of(5))
    expected = "((3*2^100 - 1)*2^100 + 1)*2^({expected}) - 5"
  }

  expect "{number}" == expected
}

test "what a factored number prints has its value" (shape: Shape, low: List<Length>) {
  var number = build(shape)
  for _ in 0..8 { number = evaluate("2^200 + 2^100 + 1").shl(number) }
  number = number.add(giant_of(low))
  expect "{number}".contains(")*2^") and evaluate("{number}") == number
}
