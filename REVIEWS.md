# Reviews

## 2027-01-08, at cd54193

I found no wrong answer and no panic. Two calls take minutes where seconds would do. T(n) is
`Giant.tower(n)`. Times are from an optimized build, and the budget is the default unless one is given.

### Bugs

1. **`mul` takes minutes on two ordinary numbers, when only one of them has long runs.**
   - Input: `a = 3^300,000` and `b = (2^400,000 - 1) / (2^40 - 1)`, which is 10,000 ones, 40 bits apart.
     Call `a.mul(b, Budget { max_runs: 1_000_000 })`.
   - Right answer: the 875,449-bit product, in about a second. Python takes 0.04 s, and `mul` itself
     takes under 0.3 s if the ones are 32 bits apart. README.md says that multiplying takes a step for
     each pair of runs of 32 bits or more, and `a` has no such run.
   - What it did: it answered after **884 s**. With 3^100,000 and 4,000 ones, it took 90 s.
   - It happens on the default budget too. `3^20,000 × (2^40 - 1)`, times `(2^1,600,000 - 1) / (2^40 - 1)`,
     took over 100 s. The same product, as `3^20,000 × (2^1,600,000 - 1)`, takes under 0.1 s.

2. **`div_rem` takes minutes to refuse a divisor that's a sum of a few towers.**
   - Right answer: `TooLarge`, within seconds. T(8) / (T(7) + 1)^3 is refused in 1 s. README.md does warn
     of slow refusals, but it gives 20 s for a divisor with 100 giant runs, and minutes only for tens of
     thousands of runs. These divisors have at most six one bits.
   - What it did: it failed with `TooLarge`, after the times below.

   | Input | The divisor's `stored_runs` | Time |
   |-|-|-|
   | T(8) / (T(7) + T(6) + T(5) + 1) | 15 | 68 to 86 s |
   | T(9) / (T(8) + T(7) + T(6) + T(5) + 1) | 27 | 178 s |
   | T(10) / (T(9) + T(8) + T(7) + T(6) + T(5) + 1) | 44 | 343 s |

### Known gaps that could hurt a user, for the owner to decide

README.md or NOTES.md names each of these, and I tried each one.

- **A huge budget turns off the quick refusal of a power.** This is NOTES.md's open question. With
  `max_runs: 1 << 56`, 3^(10^12) had taken 5 GB after 28 s, when I stopped it. The ticket asks for a
  refusal at once, and a caller who means "no limit" would write just that budget.
- **`to_nat` can end the caller's program.** `(2^(2^50)).to_nat(1 << 56)` stops it as out of memory.
- **The budget doesn't bound a call's memory.** Adding two numbers of depth 122 and about 48,000 stored
  runs took 520 MB before it was refused.
- **Two numbers that fit the budget may not be comparable on it.** README.md's example, which stores 953
  runs, is refused against T(481). So sorting such numbers can fail.
- **Powers with many long runs are slow.** (T(6) + 1)^500 took 8 s, and (2^1,000 + 1)^1,000 took 30 s
  with a `max_runs` of 1,000,000, though it has only a million bits.

### What else I tried, and found nothing wrong with

- 20,000 random sums, differences, products, quotients, remainders, shifts and powers against Python,
  with run lengths around 32 and 63, and a budget of just one run for each bit. I evaluated each printed
  answer, and checked whether it should have been plain digits.
- 300 divisions of 100,000-bit numbers against Python, and the time of `rem` on T(500) for 400 divisors.
- 2,900 random expressions in towers up to height 400, for panics and for time. That found bug 2.
- 189 products of towers plus, minus or times a 63-bit number, up to height 100, each divided back.
- Powers of 3, 10, powers of two and numbers near towers, with exponents around 200,000 and giant ones.
- Depth 10,000, also inside a task and in an unoptimized build, and numbers with millions of runs.
- The package from another project, by `stet add`, with `==` on records and lists that hold wide numbers.

## 2027-01-08, a second review, at 9756936

I looked where the review above didn't, and its two bugs are still open. I found no wrong answer and no
panic, but three more calls take a minute or more. T(n) is `Giant.tower(n)`. Times are from an
optimized build, with up to four runs at once on four cores.

### Bugs

1. **`div_rem` by a power of two takes minutes, where `shr` gives the same quotient at once.**
   - Input: `a` is some ones, with the same number of zeros between each pair, made by `from_runs`. Call
     `a.div_rem(Giant.power_of_two(n))` on the default budget, with an `n` that cuts `a` in half.
   - Right answer: the quotient `a.shr(n)`, within seconds. That shift took under 0.05 s in every row.
     README.md warns that dividing "visits all of the divisor's runs for each long run of the
     quotient", but this divisor has a single one bit, and stores at most 5 runs.
   - What it did: it gave the right quotient, after the times below. With 10,000 ones a million zeros
     apart, and `n` = 5 × 10^9, a divisor of 2^n + 1 took 28 s, so it isn't only powers of two.

   | Ones in `a` | Zeros between them | `n` | Time |
   |-|-|-|-|
   | 20,000 | 999,999 | 10^10 | **159 s** (31 s for half the ones and half of `n`) |
   | 2,000 | T(6) | 1,000 × T(6) | 21 s |
   | 10,000 | T(5) | 5,000 × T(5) | **276 s** |
   | 20,000 | T(5) | 10,000 × T(5) | **1,174 s** |

2. **`compare` takes minutes on two sums of two towers, if they share the taller one.**
   - Input: `a = T(n) + T(n - 1)` and `b = T(n) + T(n - 2)`. Call `a.compare(b)`.
   - Right answer: 1, in about a second. Each number has two one bits. At n = 440, comparing `a` with
     T(n), or with T(n - 1) + T(n - 2), takes 0.1 s. README.md's list of slow calls doesn't cover this.
   - What it did: it gave 1, after the times below. A sort of such numbers would pay that for each pair.
     At n = 440, `b.sub(a)` took 17 s to fail with `BelowZero`.

   | n | Budget | Time |
   |-|-|-|
   | 200 | the default | 1.2 s |
   | 440 | the default | 15 s |
   | 1,000 | `max_runs: 2_000_000, max_depth: 1_000` | **190 s** |

3. **`shr` takes over a minute to give 0, near the greatest depth.** This one is the least serious.
   - Input: with `max_depth: 10_000`, start `a` at 65,536 and replace it by 3 × 2^a - 1, 9,990 times.
     Start `b` at 100 and replace it by 2^b - 1, as many times. Each stores 9,990 runs. Call `a.shr(b)`.
   - Right answer: 0, within seconds, since `b` is far greater than `a`'s bit length.
   - What it did: it gave 0 after **73 s**. On other such pairs, `add`, `sub`, `compare` and `div_rem`
     took up to 35 s, and I stopped one `add` after about half a minute. Up to depth 490, no pair
     took over 5 s.

### Known gaps that could hurt a user, for the owner to decide

These are besides the five above.

- **`x == x` can take as good as forever, on a huge budget.** README.md and NOTES.md say that a length
  that's used many times counts each time, but only of `rem`. With `max_runs: 1 << 56`, start `x` at T(5),
  and 21 times replace it by the number with three runs of length `x`. That's built at once. I stopped
  `x == x` and `x.compare(x)` after 100 s each.
- **A divisor of 2^63 or more gets no remainder if the quotient can't be stored.** `rem` takes only an
  Int, and `div_rem` refuses T(6) / (2^64 + 1), T(7) / (T(6) - 1) and T(500) / T(499), though each
  remainder is 0 or 1.

### What else I tried, and found nothing wrong with

- 1,500 divisions built from a known quotient and remainder, from towers up to height 100 plus, minus
  or times an Int. The remainders were 0, 1, half the divisor and the divisor less 1.
- 1,000 pairs of numbers made by repeating a step such as 2^x + 3 or 3 × 2^x - 1, up to 490 times, and
  more at depth 9,990. Then 500 pairs of sums and differences of up to four towers of nearby heights.
  I added, subtracted, compared, multiplied, shifted and printed them, for panics and for time.
- Printing numbers with up to 50,000 long runs of zeros, and all the digits of 2^13,466,917 - 1 and of
  3^3,000,000, for time.
- T(400) with 3^100,000 added, subtracted or as a shift's count, and powers of two to giant exponents.
- Refusing the 200,000th power of 2^64 + 1, of Mersenne primes and of sums of towers: 8 s at most.
- `==` on the widest number inside an optional, a tuple, a Map and a Frozen, and `has` and `dedup`.
- The default budget's deepest and widest numbers, built as JavaScript and as Wasm, for the stack.
