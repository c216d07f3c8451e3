import giant { Budget, Giant, Run, Word }
import ./samples { Length, giant_of, nat, nat_of }

test "an ordinary integer reads back, given room for its bits" (lengths: List<Length>) {
  plain = nat_of(lengths)
  number = Giant.from_nat(plain)
  expect number.to_nat(plain.bit_length()) == plain
  if not plain.is_zero() { expect number.to_nat(plain.bit_length() - 1) is none }
  expect number.is_odd() == plain.is_odd()
  expect (number.to_int() is none) == (plain.bit_length() > 63)
}

test "a number is the same whether it came from an Int or a Nat" (word: Word) {
  expect Giant.from_nat(nat(u64(word))) == Giant.of(word)
}

test "a number's runs are those of its binary digits" (lengths: List<Length>) {
  digits = nat_of(lengths).to_radix(2)
  var expected = List<Run>()
  for run in digits.trim_prefix("0").bytes.chunks_by(digit => digit) {
    expected.push(Run { bit: Int(run[0] == '1'), length: Giant.of(run.size) })
  }

  expect giant_of(lengths).runs() == expected.reversed()
}

test "the fifth tower has its known digits, and the sixth has too many" {
  digits = (Giant.tower(5).to_nat(100_000) else panic("it has 65,537 bits")).decimal()
  expect digits.size == 19_729 and digits.starts_with("20035299304") and digits.ends_with("156736")
  expect Giant.tower(6).to_nat(1 << 56) is none
}

expect Giant.from_nat(nat(3).pow(1000), Budget { max_runs: 100 }) fails :runs(100)
