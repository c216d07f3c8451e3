// What a printed number means. Only claims use this, and it shares no code with the printer.
//
//     sum     = product, with more after + or -
//     product = factor, with more after *
//     factor  = operand, or 2^operand
//     operand = digits, or (sum)

part of giant

// The text is a well-formed sum whose value is `number`.
pub spec fn reads_as(text: [u8], number: Int) -> Bool {
  end = Reader {}.after(text)
  end.enclosing.is_empty() and end.sum.has_operand() and value_read(text) == number
}

spec fn value_read(text: [u8]) -> Int { Reader {}.after(text).sum.value() }

// Works out an expression from left to right. Each open parenthesis sets a sum aside.
spec data Reader { enclosing: List<PartialSum> = [], sum: PartialSum = PartialSum {} }

// What's been read of a sum is `total + scale * operand`, or that with 2^operand.
spec data PartialSum {
  total: Int = 0,
  scale: Int = 1,
  is_power: Bool = false,
  operand: Int = 0,
  position: Position = :before_operand,
}

spec type Position = before_operand | in_digits | after_operand | malformed

spec fn PartialSum.has_operand(self) -> Bool { @position is :in_digits | :after_operand }
spec fn PartialSum.value(self) -> Int { @total + @product() }

spec fn PartialSum.product(self) -> Int {
  @scale * if @is_power { pow2(@operand) } else { @operand }
}

spec fn Reader.after(self, text: [u8]) -> Reader {
  last = text.last() else return self
  @after(text[..text.size - 1]).step(last)
}

spec fn Reader.step(self, byte: u8) -> Reader {
  if byte == '(' and @sum.position is :before_operand {
    Reader { enclosing: @enclosing + [@sum] }
  } else if byte == ')'
      and @sum.has_operand()
      and @sum.value() >= 0
      and @enclosing.last() is some(outer) {
    Reader {
      enclosing: @enclosing[..@enclosing.size - 1],
      sum: PartialSum { ..outer, operand: @sum.value(), position: :after_operand },
    }
  } else {
    Reader { ..self, sum: @sum.step(byte) }
  }
}

spec fn PartialSum.step(self, byte: u8) -> PartialSum {
  match (byte, @position) {
    ('0'..='9', :before_operand) => PartialSum {
      ..self,
      operand: digit_of(byte),
      position: :in_digits,
    }
    ('0'..='9', :in_digits) => PartialSum { ..self, operand: 10 * @operand + digit_of(byte) }
    ('^', :in_digits) if @operand == 2 and not @is_power => PartialSum {
      total: @total,
      scale: @scale,
      is_power: true,
    }
    ('*', _) if @has_operand() => PartialSum { total: @total, scale: @product() }
    ('+', _) if @has_operand() => PartialSum { total: @value() }
    ('-', _) if @has_operand() => PartialSum { total: @value(), scale: -1 }
    (' ', :in_digits) => PartialSum { ..self, position: :after_operand }
    (' ', _) => self
    else => PartialSum { position: :malformed }
  }
}
