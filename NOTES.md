# Notes

## What must always hold
1. Every answer is exact. It's what ordinary integers would give, if they could hold it. So a power is
   the product of that many copies of the base, and what's printed is exactly the number.
2. A number has just one representation, however I arrived at it.
3. Adding one always changes a number, and taking one away again brings it back.
4. No operation gives me a number that's over my budget. It's refused instead.
5. A subtraction that goes below zero is refused, and I'm told that this is why whenever my budget is
   enough to compare the two numbers.
6. I'm never told that a call is too large if no number that I give it or would get has more bits than
   `max_runs`, unless `max_depth` is 0. That outranks the limit of 200,000 on an exponent, even if the
   power then runs out of time or memory.
7. Adding or subtracting one by `increment` or `decrement` is too large only if the answer is.
8. Every call ends.
9. The quotient times the divisor, plus the remainder, is exactly my number, and the remainder is less
   than the divisor. So dividing by a power of two gives the quotient that shifting right does, with the
   bits shifted out as its remainder.
10. I always get the remainder alone for a divisor from 1 to 2^63 - 1, however giant my number is. It's
    the same remainder that dividing gives.
11. I never wait more than seconds for a product of up to two million bits.

## Other rules
- `compare` may be refused, if the depths are within 1, and both a bit length and the difference are
  over the budget.
- A number or a length below 2^63 is stored as one machine word, which is where the nesting ends.
- A number prints as digits if it's below 2^63, or has no run of 32 bits or more.
- Any other prints as a sum of multiples of powers of two, highest first, as in `3*2^200 - 2^100 + 5`.
- It prints factored instead, as in `(3*2^100 - 1)*2^100 + 5`, if that sum would be over 100 bytes and
  more than twice as long, or if its exponents would be over the default budget. Printing never fails.
