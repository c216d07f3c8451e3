import giant { Budget, Giant, TooLarge, Word }

test "an Int reads back" (word: Word) {
  number = Giant.of(word)
  expect number.to_int() == word
  expect number.is_zero() == (word == 0) and number.is_odd() == (word % 2 == 1)
}

test "a power of two is an Int exactly when it fits in one" {
  exponent = each(0..130)
  expect Giant.power_of_two(Giant.of(exponent)).to_int() == Int(2).checked_pow(exponent)
}

test "the first towers are the known ones" {
  for height, value in [1, 2, 4, 16, 65536] { expect Giant.tower(height) == Giant.of(value) }
  expect Giant.tower(5) == Giant.power_of_two(Giant.of(65536))
}

test "towers are equal only if their heights are" {
  (a, b) = (each(0..10), each(0..10))
  expect (Giant.tower(a) == Giant.tower(b)) == (a == b)
}

test "a number that just fits its budget is made, and the next is refused" {
  tower = Giant.tower(10, Budget { max_runs: 6, max_depth: 6 })
  expect tower.stored_runs() == 6 and tower.depth() == 6
  expect Giant.tower(11, Budget { max_runs: 6 }) fails :runs(6)
  expect Giant.tower(11, Budget { max_depth: 6 }) fails :depth(6)
}

test "a number that's over both limits is refused for its runs" {
  expect Giant.tower(11, Budget { max_runs: 6, max_depth: 6 }) fails :runs(6)
  expect Giant.tower(11, Budget { max_runs: 7, max_depth: 6 }) fails :depth(6)
  expect Giant.tower(11, Budget { max_runs: 7, max_depth: 7 }) == Giant.tower(11)
}

expect Giant.tower(Int.max_value()) fails :depth(500)
expect "{TooLarge.runs(6)}" == "the operation needs more runs than the budget's max_runs of 6"
expect "{TooLarge.depth(6)}" == "the operation nests deeper than the budget's max_depth of 6"
