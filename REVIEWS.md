# Reviews

## 2027-01-08, at cd54193

I found no wrong answer and no panic. Two calls take minutes where seconds would do. T(n) is
`Giant.tower(n)`. Times are from an optimized build, and the budget is the default unless one is given.

### Bugs

1. **`mul` takes minutes on two ordinary numbers, when only one of them has long runs.**
   - Input: `a = 3^300,000` and `b = (2^400,000 - 1) / (2^40 - 1)`, which is 10,000 ones, 40 bits apart.
     Call `a.mul(b, Budget { max_runs: 1_000_000 })`.
   - Right answer: the 875,449-bit product, in about a second. Python takes 0.04 s, and `mul` itself
     takes under 0.3 s if the ones are 32 bits apart. README.md says that multiplying takes a step for
     each pair of runs of 32 bits or more, and `a` has no such run.
   - What it did: it answered after **884 s**. With 3^100,000 and 4,000 ones, it took 90 s.
   - It happens on the default budget too. `3^20,000 × (2^40 - 1)`, times `(2^1,600,000 - 1) / (2^40 - 1)`,
     took over 100 s. The same product, as `3^20,000 × (2^1,600,000 - 1)`, takes under 0.1 s.

2. **`div_rem` takes minutes to refuse a divisor that's a sum of a few towers.**
   - Right answer: `TooLarge`, within seconds. T(8) / (T(7) + 1)^3 is refused in 1 s. README.md does warn
     of slow refusals, but it gives 20 s for a divisor with 100 giant runs, and minutes only for tens of
     thousands of runs. These divisors have at most six one bits.
   - What it did: it failed with `TooLarge`, after the times below.

   | Input | The divisor's `stored_runs` | Time |
   |-|-|-|
   | T(8) / (T(7) + T(6) + T(5) + 1) | 15 | 68 to 86 s |
   | T(9) / (T(8) + T(7) + T(6) + T(5) + 1) | 27 | 178 s |
   | T(10) / (T(9) + T(8) + T(7) + T(6) + T(5) + 1) | 44 | 343 s |

### Known gaps that could hurt a user, for the owner to decide

README.md or NOTES.md names each of these, and I tried each one.

- **A huge budget turns off the quick refusal of a power.** This is NOTES.md's open question. With
  `max_runs: 1 << 56`, 3^(10^12) had taken 5 GB after 28 s, when I stopped it. The ticket asks for a
  refusal at once, and a caller who means "no limit" would write just that budget.
- **`to_nat` can end the caller's program.** `(2^(2^50)).to_nat(1 << 56)` stops it as out of memory.
- **The budget doesn't bound a call's memory.** Adding two numbers of depth 122 and about 48,000 stored
  runs took 520 MB before it was refused.
- **Two numbers that fit the budget may not be comparable on it.** README.md's example, which stores 953
  runs, is refused against T(481). So sorting such numbers can fail.
- **Powers with many long runs are slow.** (T(6) + 1)^500 took 8 s, and (2^1,000 + 1)^1,000 took 30 s
  with a `max_runs` of 1,000,000, though it has only a million bits.

### What else I tried, and found nothing wrong with

- 20,000 random sums, differences, products, quotients, remainders, shifts and powers against Python,
  with run lengths around 32 and 63, and a budget of just one run for each bit. I evaluated each printed
  answer, and checked whether it should have been plain digits.
- 300 divisions of 100,000-bit numbers against Python, and the time of `rem` on T(500) for 400 divisors.
- 2,900 random expressions in towers up to height 400, for panics and for time. That found bug 2.
- 189 products of towers plus, minus or times a 63-bit number, up to height 100, each divided back.
- Powers of 3, 10, powers of two and numbers near towers, with exponents around 200,000 and giant ones.
- Depth 10,000, also inside a task and in an unoptimized build, and numbers with millions of runs.
- The package from another project, by `stet add`, with `==` on records and lists that hold wide numbers.
