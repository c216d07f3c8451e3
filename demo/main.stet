// Works out some well-known numbers that are far too large to write down.
import giant { Budget, Giant }

// Ackermann's A(4, n) is a tower of n + 3 twos, less 3.
fn ackermann_4(n: u8) -> Giant { Giant.tower(Int(n) + 3).sub(Giant.of(3)) }

// Returns the base at which the Goodstein sequence that starts at 4 reaches zero.
fn goodstein_4_last_base() -> Giant {
  var base = Giant.of(3)
  for _ in 0..3 { base = base.shl(base) }
  base.decrement()
}

// Returns how many ways there are to choose 3 of n things.
fn triples(n: Giant) -> Giant {
  n.mul(n.decrement()).mul(n.sub(Giant.of(2))).div_rem(Giant.of(6)).quotient
}

fn main() {
  for n in 0..4 { Console.print("A(4, {n}) = {ackermann_4(u8(n))}") }
  Console.print("The last ten digits of A(4, 3) are {ackermann_4(3).rem(10_000_000_000)}")

  base = goodstein_4_last_base()
  Console.print("The Goodstein sequence from 4 ends at base {base}")
  for n in 2..4 {
    relation = if base.compare(ackermann_4(u8(n))) > 0 { "above" } else { "not above" }
    Console.print("That's {relation} A(4, {n})")
  }

  things = Giant.tower(6)
  pairs = things.mul(things.decrement()).shr(Giant.of(1))
  Console.print("{things} things make {pairs} pairs")
  Console.print("Three times as many make {triples(things.mul(Giant.of(3)))} triples")
  Console.print("With 8 colours, {things} things have {Giant.of(8).pow(things)} colourings")
  Console.print("40 rounds of tripling multiply by {Giant.of(3).pow(Giant.of(40))}")

  square = pairs.mul(pairs, Budget { max_runs: 5 }) catch refusal {
    Console.print("Squaring the pairs on a tiny budget is refused: {refusal}")
    return
  }

  Console.print("Its square is {square}")
}
