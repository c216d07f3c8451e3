// Lemmas for addition and subtraction.

part of giant

proof fn stretch_of_columns(
  a: Int,
  a_bit: Bit,
  operator: Operator,
  b: Int,
  b_bit: Bit,
  carry: Bit,
  length: Int,
) {
  spec first = column(a_bit, operator, b_bit, carry)
  spec other_bit = column(a_bit, operator, b_bit, first.1).0
  spec above = apply(a, operator, b + first.1)
  spec total = apply(with_run(a, a_bit, length), operator, with_run(b, b_bit, length) + carry)

  require length > 0

  claim total == with_run(with_run(above, other_bit, length - 1), first.0, 1)
  claim if first.0 == other_bit { total == with_run(above, other_bit, length) }
}

proof fn inverting_negates(high: Int, runs: [Run], inverse: [Run]) {
  require inverse.size == runs.size
  require every at, run in runs {
    inverse[at].bit == 1 - run.bit and inverse[at].length.value() == run.length.value()
  }

  decreases runs.size
  claim with_runs(high, inverse) + 1 == -with_runs(-high - 1, runs)

  if inverse.last() is some(top) {
    inverting_negates(
      with_run(high, top.bit, top.length.value()),
      runs[..runs.size - 1],
      inverse[..runs.size - 1],
    )
  }
}
