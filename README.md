# giant

This Stet package does exact arithmetic on natural numbers that have more digits than any memory holds.
It's for people whose counting arguments, or analyses of long-running machines such as busy beavers,
lead to numbers like 2^(2^65536) - 3.

Such numbers usually have very regular bits. So the package stores a number as its *runs*, which are
its stretches of equal bits, and stores each run's length in the same way. The number above is a very
long run of ones, then a zero and a one. A number with irregular bits has a run for about every two of
them, and is better kept as a `Nat` from Stet's package `big`.

## Using it

Add it to your program with `stet add PATH/TO/giant local/giant`. This program then prints what its
comments show.

```stet
import local/giant { Budget, Giant }

fn main() {
  tower = Giant.tower(6)  // This is 2^2^2^2^2^2, with six twos.
  less = tower.sub(Giant.of(3))
  Console.print("{less}")  // 2^(2^65536) - 3
  Console.print("{less.mul(less)}")  // 2^(2^65537) - 3*2^(2^65536 + 1) + 9
  Console.print("{less.compare(tower)}")  // -1
  Console.print("{Giant.of(8).pow(tower)}")  // 2^(3*2^(2^65536))

  division = tower.mul(tower).div_rem(less)
  Console.print("{division.quotient}")  // 2^(2^65536) + 3
  Console.print("{division.remainder}")  // 9
  Console.print("{less.rem(10_000_000_000)}")  // 7437428733

  // An answer that's too large to store is refused, and never approximated.
  _ = less.mul(less, Budget { max_runs: 5 }) catch refusal {
    Console.print("{refusal}")  // the operation needs more runs than the budget's max_runs of 5
  }
}
```

There are more examples in demo/main.stet. Build it with `stet build demo/main.stet -o tmp/demo`, and
run tmp/demo.

| To | Call |
|-|-|
| Make a number | `Giant.of(int)`, `Giant.from_nat(nat)`, `Giant.from_runs(runs)`, `Giant.power_of_two(n)`, `Giant.tower(height)` |
| Count | `a.increment()`, `a.decrement()` |
| Do arithmetic | `a.add(b)`, `a.sub(b)`, `a.mul(b)`, `a.shl(n)`, `a.shr(n)`, where `n` is a Giant too |
| Raise to a power | `a.pow(n)`, where `n` is a Giant too |
| Divide | `a.div_rem(b)`, which gives a `Division` with the `quotient`, rounded down, and the `remainder` |
| Find a remainder alone | `a.rem(int)`, which gives an Int |
| Compare | `a == b`, or `a.compare(b)`, which gives -1, 0 or 1 |
| Look at its bits | `a.is_zero()`, `a.is_odd()`, `a.bit_length()`, `a.runs()` |
| Get an Int or a Nat, or none if it won't fit | `a.to_int()`, `a.to_nat(max_bits)` |
| Print | `"{a}"`, or for all its digits, `a.to_nat(max_bits)?.decimal()` |
| See how much room it takes | `a.stored_runs()`, `a.depth()`, `a.fits(budget)` |

A call can fail in three ways.

- It fails with `TooLarge` if it would go over its budget, which the next section explains.
- `sub` and `decrement` fail with `BelowZero` where the result would be negative. If the budget is too
  small even to compare the two numbers, `sub` fails with `TooLarge` instead.
- `div_rem` and `rem` fail with `DivisionByZero` if the divisor is 0, whatever the number and the budget.

A Giant can't be a Map's key, but its text can, since each number has its own.

In the rest of this page, T(n) stands for `Giant.tower(n)`, the tower of n twos.

## The budget

Each call that works out a Giant takes a `Budget` as an optional last argument, and so does
`compare`, as in `a.mul(b, Budget { max_runs: 1_000_000 })`. If the result, or a number on the way to
it, would be over that budget, the call is *refused*. It fails with `TooLarge`, which names the limit.

| Limit | Default | What it counts |
|-|-|-|
| `max_runs` | 100,000 | It counts runs, with those of their lengths at every level. The highest runs of each number are free as far as they fit in an Int. |
| `max_depth` | 500 | It counts how deeply lengths nest, so T(n) has depth n - 4. It can be raised to 10,000. |

Lengths are distances between bits, so they can be less regular than the number looks. T(n) + T(n - 1)
has only two one bits, but stores about n²/2 runs, and the default budget holds it up to n = 449.

So a call can be refused though its answer would fit. For example, (T(481) - 1) × T(480) stores only 953
runs, but its bit length is such a sum. Comparing it with T(481) is refused by default, and answers with
a `max_runs` of 2,000,000. Leave room to spare in any case, since even multiplying by 1 or shifting by 0
can be refused for a number that nearly fills the budget.

The budget limits each number, and not a call's time or its total memory. A call can hold a budget's
worth at each level of nesting, so a sum of numbers 120 levels deep can take 500 MB before the default
budget refuses it. `to_nat` is limited only by `max_bits`, and stops the program if memory runs out.

### Which powers are refused

Any number to the power 0 is 1, even 0. Otherwise, powers of 0 are 0 and powers of 1 are 1. Those hold
on any budget. A base that's a power of two works with a giant exponent too.

With any other base, `pow` refuses an exponent above 200,000 at once, and names `max_runs`. The one
exception is a budget that has a run for each bit of the power, and a `max_depth` above 0. So you get
3^200,001, which has 316,995 bits, if `max_runs` is at least that.

`pow` tells those two cases apart by an estimate. If a power is over 2^`max_runs` by less than one part
in 2^60, it may be worked out before it's refused. That can't happen on the default budget.

### Which quotients are refused

Division undoes a product of numbers with few runs, given room for the numbers on the way. But other
quotients often have far more runs than the two numbers. While a division goes along a long run, the
quotient's bits repeat, as a fraction's digits do. Unless they settle into all zeros or all ones, each
repeat adds runs.

| Quotient | Why it's refused |
|-|-|
| T(6) / 3 | It's 0101… all the way down. A tall tower divided by any Int but a power of two repeats like that. |
| T(7) / (T(6) - 1) | Its runs are long, but it has a one in every T(5) bits, for T(6) bits. |
| n(n - 1)(n - 2) / 6, for n = T(6) | Nothing is left over, but a third of n - 1 is 0101… too. For n = 3 × T(6), it fits. |
| T(500) / T(499) | It's a power of two, but its exponent T(499) - T(498) is over the default budget. |

A division is refused early only where its quotient is sure to be over the budget, and never for being
slow.

If you only want the remainder, `rem` needs no quotient and takes no budget. It answers for every number,
and every divisor from 1 to 2^63 - 1. A greater divisor needs `div_rem`, and so room for the quotient.

## How long calls take

Most calls take microseconds on numbers that store a few runs, and a fraction of a second on numbers of
100,000 bits. A product of up to two million bits is given or refused in about a second, however its
runs lie. Dividing by a power of two takes about as long as a shift, and comparing sums of tall towers
is quick too. `rem` may have to factor its divisor, which can take tens of milliseconds.

The kinds of call below are known to take minutes or more, on large enough numbers. To see whether yours
is one of them, look at its numbers' `runs()`, `stored_runs()` and `depth()`. A *long* run has 32 bits or
more, and shows as a power of two when the number is printed.

- **A product is slow if a factor has over eight million bits (2^23) and thousands of long runs,** and
  the other factor has thousands of runs too. The zeros that a factor ends with don't count as bits here.
- **A power is slow if its squares grow into such factors.** Expect that if the base has a giant run,
  besides the zeros that it ends with, and the exponent is in the hundreds or more. (T(6) + 1)^500 takes
  several seconds, and so does refusing a higher power.
- **A division is slow if its quotient has many long runs, and its divisor or remainder has many runs
  too.** Hundreds of giant runs in each are enough, and so is dividing a power of a tower by a sum of
  towers, as in T(7)^32 / (T(7) + T(6) + T(5) + 1). This doesn't apply to a divisor that's a power of
  two, unless the budget is too small to shift by its exponent.
- **A division can be just as slow to be refused.** Expect that if the dividend is a high power of the
  divisor's tallest tower, and the divisor is a sum of a dozen towers or of four very tall ones, as in
  T(200)^1,000 / (T(200) + T(199) + T(198) + 1). A division is refused early if the dividend has a
  run that's over `max_runs` times as long as the divisor, as a taller tower does.
- **Adding or subtracting is slow if both numbers are sums of towers that are hundreds high,** such as
  T(1,000) + T(999) and T(1,000) + T(998). Products and shifts of those can be slow too. If a difference
  is below zero, you're told as soon as `compare` would tell you.
- **A call is slow if one run, or a shift's count, spans thousands of runs whose giant lengths are all
  different,** such as 1, 4, 16 and so on. That affects `add`, `sub`, `shr`, `from_runs` and dividing by a
  power of two. It only affects `compare` if a number's `bit_length` is refused.
- **A call on numbers whose `depth()` is in the thousands** can take a minute and many GB. `compare`, and
  a `shr` that gives 0, are nearly always quick even there. They're slow if the two numbers were built up
  from alike ones, and one of them has several runs whose lengths are very deep.
- **A number whose `stored_runs()` is in the billions is slow in nearly every call,** even `==` and `rem`.
  A huge budget lets you make one that's small in memory, by using one length many times at each level.
- **A huge budget lets a call run until it's out of time or memory.** With a `max_runs` of 2^56, `pow`
  will try to work out 3^(10^12). So set the budget by the memory that you have.

## What's proved

These hold for numbers of every size, including those that no test could write out. They take the
claims of Stet's own `big` and standard library as given. None of them limits time, memory or stack, so
a call that's proved to answer may still take too long, or run out of room.

- Whenever a call gives an answer, it's the exact mathematical one.
- A number has only one representation, and `==` is true just when two numbers are the same.
- `increment` changes a number, and `decrement` brings it back. The way back isn't refused if the number
  that you began with fits the budget.
- No call that takes a budget returns a number that's over it.
- A subtraction that would go below zero fails, and no other fails with `BelowZero`. It gives that
  reason whenever the budget is enough to `compare` the two numbers.
- The quotient times the divisor, plus the remainder, is exactly the number, and the remainder is less
  than the divisor. `rem` gives that same remainder.
- Dividing by a power of two gives the quotient that `shr` does, and the bits that are shifted out as
  its remainder.
- `rem` gives the exact remainder for every number, and every divisor from 1 to 2^63 - 1.
- `div_rem` and `rem` fail with `DivisionByZero` just when the divisor is 0.
- A power is exactly the product of that many copies of the base.
- If the exponent is above 200,000, and the base isn't 0, 1 or a power of two, `pow` answers just when
  the power has at most `max_runs` bits and `max_depth` isn't 0.
- What's printed is a well-formed expression whose value is exactly the number, so no two numbers
  print alike. src/notation.stet defines how the text is read.
- `to_int` and `to_nat` give none only for a number that doesn't fit.
- Every call ends, and no index, overflow or other check in this package's code can fail. That leaves
  out checks inside `big` and the standard library, and the checks on your arguments below.

These are checked at run time, and a call that breaks one panics:

- An Int that's given to `of`, `tower` or `rem` isn't negative.
- A run's bit is 0 or 1.
- `max_runs` and `max_bits` are from 0 to 2^56, and `max_depth` is from 0 to 10,000.

A call is proved not to fail with `TooLarge` in the cases below. A number is *covered* if it has so few
bits that the budget holds it however they lie. That's at most `max_runs` + 63 bits, which is 100,063 by
default, or at most 63 if `max_depth` is 0.

| Call | It's never too large if |
|-|-|
| `increment`, `decrement`, `power_of_two`, `tower`, `from_nat` | the answer fits the budget |
| `add`, `from_runs` | the answer is covered |
| `sub` | both numbers are covered |
| `mul` | twice the answer is covered, or the answer fits in an Int |
| `a.pow(n)` | the answer fits in an Int, or it has at most `max_runs` bits and `max_depth` isn't 0 |
| `a.pow(n)`, where `a` is 2 or `n` is 1 | the answer fits the budget |
| `a.pow(n)`, where `a` is 2^k | the answer fits the budget, and `k.mul(n)` answers on it |
| `a.div_rem(b)` | both numbers are covered, or `a` fits the budget and `a.compare(b)` gives -1 on it |
| `a.shl(n)` | the answer is covered, or `a` is odd and the answer fits the budget |
| `a.shr(n)` | `a` is covered, `n` is deeper than `a`, or `a.compare(n)` or `a.bit_length().compare(n)` gives -1 or 0 on that budget |
| `bit_length` | the number is covered |
| `compare` | both numbers are covered, they're equal, either fits in an Int, their depths differ by 2 or more, or `sub` gives their difference on that budget |

## What's only tested

- Tests check that other calls on giant numbers give an answer, by trying the laws of arithmetic on them.
  On one budget, they also check that arithmetic on numbers such as a tower plus 3, or times 3, is refused
  only if its answer doesn't fit. That isn't so of every number or budget, as "The budget" shows.
- They check that on the default budget, `div_rem` undoes a product of two numbers such as a tower plus,
  minus or times an Int, up to height 100, and that it takes a long run in one step.
- They check that a division is only refused early if its quotient is over the budget, by dividing the
  same numbers as Nats. It's proved only that this never happens to two covered numbers.
- They check which limit a `TooLarge` names.
- They check which form a number prints in, and that it's short. NOTES.md gives the forms, and tests try
  both sides of each edge between them.
- Nothing about speed is proved. Tests draw cases of the calls that "How long calls take" says are quick,
  and have to finish within a time limit. So do tests of `compare` and `bit_length` on many long runs, and
  of `pow` refusing powers with trillions of bits, on budgets that are one run short.
- `rem` is only quick because it factors its divisor, and that factoring is only tested. What it finds is
  checked on every call, so a mistake there would make `rem` far too slow, but not wrong.
- A script runs the widest and deepest numbers, to check that the stack is enough. Every recursive call
  checks the stack at run time, and the 7 unproved guards that `stet add` reports are among those checks.
