# giant

A Stet package for natural numbers that have more digits than any memory holds, but few runs of equal
bits. A number is stored as its runs of ones and zeros, and each run's length is stored the same way.
So towers of powers can be added, compared and decremented exactly.

Add it to your program with `stet add PATH/TO/giant local/giant`, and then:

```stet
import local/giant { Giant }

fn main() {
  tower = Giant.tower(6)  // 2^2^2^2^2^2
  less = tower.sub(Giant.of(3))
  Console.print("{less}")  // 2^(2^65536) - 3
  Console.print("{less.mul(less)}")  // 2^(2^65537) - 3*2^(2^65536 + 1) + 9
  Console.print("{less.compare(tower)}")  // -1
  Console.print("{tower.sub(less)}")  // 3

  division = tower.mul(tower).div_rem(less)
  Console.print("{division.quotient}")  // 2^(2^65536) + 3
  Console.print("{division.remainder}")  // 9
  Console.print("{less.rem(10_000_000_000)}")  // 7437428733

  Console.print("{Giant.of(3).pow(Giant.of(5))}")  // 243
  Console.print("{Giant.of(8).pow(tower)}")  // 2^(3*2^(2^65536))
}
```

demo/main.stet has more. Build it with `stet build demo/main.stet -o tmp/demo`, and run tmp/demo.

| To | Call |
|-|-|
| Make a number | `Giant.of(int)`, `Giant.from_nat(nat)`, `Giant.from_runs(runs)`, `Giant.power_of_two(n)`, `Giant.tower(height)` |
| Count | `a.increment()`, `a.decrement()` |
| Do arithmetic | `a.add(b)`, `a.sub(b)`, `a.mul(b)`, `a.shl(n)`, `a.shr(n)`, where `n` is a Giant too |
| Raise to a power | `a.pow(n)`, where `n` is a Giant too |
| Divide | `a.div_rem(b)`, which gives a `Division` with the `quotient`, rounded down, and the `remainder` |
| Find a remainder alone | `a.rem(int)`, which gives an Int |
| Compare | `a == b`, or `a.compare(b)`, which gives -1, 0 or 1 |
| Look at its bits | `a.is_zero()`, `a.is_odd()`, `a.bit_length()`, `a.runs()` |
| Get an ordinary integer, or none | `a.to_int()`, `a.to_nat(max_bits)` |
| Print | `"{a}"`, or for all its digits, `a.to_nat(max_bits)?.decimal()` |
| See how much room it takes | `a.stored_runs()`, `a.depth()`, `a.fits(budget)` |

`sub` and `decrement` fail with `BelowZero` where the result would be negative. If the budget is too
small even to compare the two numbers, `sub` fails with `TooLarge`. A Giant can't be a Map's key, but
its text can, since each number has its own.

`div_rem` and `rem` fail with `DivisionByZero` if the divisor is 0, whatever the number and the budget.

## Which powers are refused

Any number to the power 0 is 1, even 0. A base of 0, 1 or a power of two works with a giant exponent.
With any other base, `pow` fails at once with `TooLarge` for an exponent above 200,000, and names
`max_runs`.

There's one exception, since no call is refused on a budget that has a run for each bit of its numbers,
unless `max_depth` is 0. 3^200,001 has 316,995 bits, so you get it if `max_runs` is at least that. On a
huge budget, `pow` will try a power that no memory holds.

It tells the two apart by an estimate. If a power is over 2^`max_runs` by less than one part in 2^60,
it may be worked out before it's refused. That can't happen on the default budget.

## Which quotients can't be stored

A quotient often has far more runs than the two numbers, and `div_rem` then fails with `TooLarge`.
While a division goes along a long run, the quotient's bits repeat, as a fraction's digits do. Unless
they settle into all zeros or all ones, each repeat adds runs. With T(n) for `tower(n)`:

| Quotient | Why it's refused |
|-|-|
| T(6) / 3 | It's 0101… all the way down. A tall tower divided by any Int but a power of two repeats like that. |
| T(7) / (T(6) - 1) | Its runs are long, but it has a one in every T(5) bits, for T(6) bits. |
| n(n - 1)(n - 2) / 6, for n = T(6) | Nothing is left over, but a third of n - 1 is 0101… too. For n = 3 × T(6), it fits. |
| T(500) / T(499) | It's a power of two, but its exponent T(499) - T(498) is over the default budget. |

A division is refused early only where its quotient is sure to be over the budget, and never for being
slow. That takes under a second for a tower divided by a sum of a few lower ones, or a few seconds if
the divisor nearly fills the budget.

Division does undo a product of numbers with few runs, given room for the numbers on the way.

`rem` needs no quotient and takes no budget. It answers for every number, and every divisor from 1 to
2^63 - 1. On a number with a few runs, it takes under 1 µs for a divisor of 3. It may have to factor
the divisor, on each call, which takes about 20 ms for a product of two 32-bit primes.

## The budget

Each call that works out a Giant takes a `Budget` as an optional last argument, and so does
`compare`, as in `a.mul(b, Budget { max_runs: 1_000_000 })`. If the result, or a number on the way to
it, would be over that budget, the call fails with `TooLarge`, which names the limit.

| Limit | Default | What it counts |
|-|-|-|
| `max_runs` | 100,000 | Runs, with those of their lengths at every level. The highest runs of each number are free as far as they fit in an Int. |
| `max_depth` | 500 | How deeply lengths nest. A tower of n twos has depth n - 4. It can be raised to 10,000. |

Lengths are distances between bits, so they can be less regular than the number looks. The sum of
towers of heights n and n - 1 has about n²/2 runs, and the default budget holds it up to n = 449.

So a call can be refused though its answer would fit. Take `x = tower(481).decrement().shl(tower(479))`,
which stores only 953 runs. Its bit length is such a sum, and by default `x.compare(tower(481))` is
refused. With a `max_runs` of 2,000,000 it gives its answer. Leave room to spare in any case, since even
multiplying by 1 can be refused for a number that nearly fills the budget.

The budget limits each number, and not all that a call holds at once. A call can hold a budget's worth
at each level of nesting, so one sum of numbers 120 levels deep takes 500 MB before the default budget
refuses it. `to_nat` is limited only by `max_bits`, and stops the program if memory runs out.

## How long calls take

The budget doesn't limit time. A typical decrement takes about 40 ns, and adding two numbers with
50,000 short runs takes 5 ms. Dividing numbers of 100,000 bits takes under 0.1 s. A product of up to two
million bits is given or refused in about a second, however the runs lie. Dividing by a power of two
takes about as long as a shift. Comparing T(440) + T(439) with T(440) + T(438) takes 0.2 s.

These are the kinds of call that are known to take minutes or more, on large enough numbers:

- **A product with a factor of over 2^23 bits,** about eight million, not counting the zeros that it
  ends with. Each long run of one factor, of 32 bits or more, then visits all the runs of the other.
  That's 3 s for two numbers with 2,000 long runs each, and minutes for 3^300,000 times 250,000 ones
  that are 40 bits apart.
- **A power** squares repeatedly, and takes as long as those products do: 12 ms for 3^60,000, but 9 s
  for (T(6) + 1)^500, which has 500 giant runs. Refusing (T(6) + 1)^200,000 takes about as long.
- **A division whose quotient has many long runs,** since each of them visits all the runs of the
  divisor and the remainder. That's up to 25 s if the quotient and the divisor have 200 giant runs each,
  and 11 s for 10,000 ones, a million bits apart, divided by 2^(5 × 10^9) + 1.
  T(7)^32 / (T(7) + T(6) + T(5) + 1) takes a minute. A power of two is only divided by in this way if
  the budget isn't enough to find where it cuts the number.
- **A refused division** takes that long too, unless it can be told early. It can if the dividend has a
  run that's over `max_runs` times as long as the divisor, as a taller tower does. It usually can if the
  divisor is a sum of a few towers, but not if the remainder outgrows the budget first. So
  T(16)^1,000 / (T(16) + T(15) + … + 1) is refused in under a second with 11 terms, and
  T(200)^1,000 / (T(200) + T(199) + 1) in 5 s, but each takes far longer with one more tower.
- **Adding or subtracting sums of tall towers** can take a step for each run at each level.
  T(440) + T(439) minus T(440) + T(438) takes 3 s to be refused, and at height 1,000 over a minute. If the
  answer is below zero, you're told as soon as `compare` would. Products and shifts add lengths too.
- **One run or count that spans many runs whose giant lengths are all unlike,** in `add`, `sub`, `shr`,
  `from_runs` or a division by a power of two: 3 s for 8,000 runs of lengths 1, 4, 16 and so on.
  `compare` subtracts only if a bit length is refused.
- **Numbers that are thousands of levels deep** can take a step, and memory, for each pair of levels,
  which is a minute and many GB at depth 10,000. `compare`, and a `shr` that gives 0, nearly always
  avoid that. They don't if the two numbers are alike in their deepest levels and one also has several
  very deep lengths: 6 s and 2 GB at depth 4,000.
- **A length that's used many times** counts each time in `stored_runs`, and `rem`, `==` and most other
  calls visit it each time. `rem` takes up to a few µs for each. So a huge budget can make a number
  that's small in memory but takes years.
- **Whatever a huge budget lets grow,** such as 3^(10^12), until it runs out of time or memory.

## What's proved

These hold for numbers of every size, including those that no test could write out. They take the
claims of Stet's own `big` and standard library as given. None of them limits time, memory or stack, so
a call that's proved to answer may still take too long, or run out of room.

- Whenever a call gives an answer, it's the exact mathematical one.
- A number has only one representation, and `==` is true just when two numbers are the same.
- `increment` changes a number, and `decrement` brings it back. The way back isn't refused if the number
  that you began with fits the budget.
- No call that takes a budget returns a number that's over it.
- A subtraction that would go below zero fails, and no other fails with `BelowZero`. It gives that
  reason whenever the budget is enough to `compare` the two numbers.
- The quotient times the divisor, plus the remainder, is exactly the number, and the remainder is less
  than the divisor. `rem` gives that same remainder.
- Dividing by a power of two gives the quotient that `shr` does, and the bits that are shifted out as
  its remainder.
- `rem` gives the exact remainder for every number, and every divisor from 1 to 2^63 - 1.
- `div_rem` and `rem` fail with `DivisionByZero` just when the divisor is 0.
- A power is exactly the product of that many copies of the base.
- If the exponent is above 200,000, and the base isn't 0, 1 or a power of two, `pow` answers just when
  the power has at most `max_runs` bits and `max_depth` isn't 0.
- What's printed is a well-formed expression whose value is exactly the number, so no two numbers
  print alike. src/notation.stet defines how the text is read.
- `to_int` and `to_nat` give none only for a number that doesn't fit.
- Every call ends, and no index, overflow or other check in this package's code can fail. That leaves
  out checks inside `big` and the standard library, and the checks on your arguments below.

These are checked at run time, and a call that breaks one panics:

- An Int that's given to `of`, `tower` or `rem` isn't negative.
- A run's bit is 0 or 1.
- `max_runs` and `max_bits` are from 0 to 2^56, and `max_depth` is from 0 to 10,000.

A call is proved not to fail with `TooLarge` in the cases below. A number is *ordinary* here if it has
at most `max_runs` + 63 bits, which is 100,063 by default, or at most 63 if `max_depth` is 0.

| Call | It's never too large if |
|-|-|
| `increment`, `decrement`, `power_of_two`, `tower`, `from_nat` | the answer fits the budget |
| `add`, `from_runs` | the answer is ordinary |
| `sub` | both numbers are ordinary |
| `mul` | twice the answer is ordinary, or the answer fits in an Int |
| `a.pow(n)` | the answer fits in an Int, or it has at most `max_runs` bits and `max_depth` isn't 0 |
| `a.pow(n)`, where `a` is 2 or `n` is 1 | the answer fits the budget |
| `a.pow(n)`, where `a` is 2^k | the answer fits the budget, and `k.mul(n)` answers on it |
| `a.div_rem(b)` | both numbers are ordinary, or `a` fits the budget and `a.compare(b)` gives -1 on it |
| `a.shl(n)` | the answer is ordinary, or `a` is odd and the answer fits the budget |
| `a.shr(n)` | `a` is ordinary, `n` is deeper than `a`, or `a.compare(n)` or `a.bit_length().compare(n)` gives -1 or 0 on that budget |
| `bit_length` | the number is ordinary |
| `compare` | both numbers are ordinary, they're equal, either fits in an Int, their depths differ by 2 or more, or `sub` gives their difference on that budget |

## What's only tested

- That other calls on giant numbers give an answer. Tests try the laws of arithmetic on them, and
  that on one budget, arithmetic on numbers such as a tower plus 3, or times 3, is refused only if its
  answer doesn't fit. That isn't so of every number or budget, as "The budget" shows.
- That on the default budget, `div_rem` undoes a product of two numbers such as a tower plus, minus or
  times an Int, up to height 100, and that it takes a long run in one step.
- That `rem` is quick. It finds how often the powers of two repeat by factoring, and checks that on
  every call. If the factoring were wrong, it would fall back on a search that's proved right, but is
  far too slow for a large divisor.
- That `pow` refuses a hopeless exponent at once. Tests try powers with trillions of bits, on budgets
  that are one run short.
- Which limit a `TooLarge` names.
- That `compare` and `bit_length` are quick on numbers with many long runs, and the rest of what "How
  long calls take" says is quick. Tests draw cases of each kind, and have to finish within a time limit.
- That a division is only refused early if its quotient is over the budget. Tests check that against
  ordinary integers. It's proved only that this never happens to two ordinary numbers.
- Which form a number prints in, and that it's short. Tests try both sides of each edge between digits,
  a flat sum and a factored one.
- That the stack is enough. A script runs the widest and deepest numbers. Every recursive call checks
  the stack at run time, and the 7 unproved guards that `stet add` reports are among those checks.
