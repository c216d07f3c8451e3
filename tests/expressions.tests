// Works out what a printed expression means, by the usual rules of precedence.
import big { Nat }
import giant { BelowZero, Giant, TooLarge }
import scan { ParseError, Scanner }

const digits = ascii_set("0123456789")

pub fn evaluate(text: Str) -> Giant {
  var input = scan.new(text)
  value = read_sum(edit input)
  input.expect_end()
  value
}

fn read_sum(edit input: Scanner) -> Giant fails ParseError | TooLarge | BelowZero {
  var total = read_product(edit input)
  loop {
    if input.eat(" + ") {
      total = total.add(read_product(edit input))
    } else if input.eat(" - ") {
      total = total.sub(read_product(edit input))
    } else {
      return total
    }
  }
}

fn read_product(edit input: Scanner) -> Giant {
  var product = read_factor(edit input)
  while input.eat("*") { product = product.mul(read_factor(edit input)) }
  product
}

fn read_factor(edit input: Scanner) -> Giant {
  if input.eat("2^") { return Giant.power_of_two(read_factor(edit input)) }
  if input.eat("(") {
    inner = read_sum(edit input)
    input.expect_token(")")
    return inner
  }

  number = input.eat_while(digits)
  Giant.from_nat(Nat.parse_decimal(number, number.size) else fail input.error("expected digits"))
}
