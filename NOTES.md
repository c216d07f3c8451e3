# Notes

## What must always hold
1. Every answer is exact. It's what ordinary integers would give, if they could hold it.
2. A number has just one representation, however I arrived at it.
3. Adding one always changes a number, and taking one away again brings it back.
4. No operation gives me a number that's over my budget. It's refused instead.
5. I never get an answer for a subtraction that goes below zero, and I'm told that this is why
   whenever my budget is enough to compare the two numbers.
6. What's printed is exactly the number.
7. I'm never told that a call is too large if no number that I give it or would get has more bits
   than `max_runs`, unless `max_depth` is 0. Adding or subtracting one by `increment` or `decrement` is
   too large only if the answer is.
8. Every call ends.
9. The quotient times the divisor, plus the remainder, is exactly my number, and the remainder is less
   than the divisor. The remainder alone is that same remainder.
10. I always get the remainder alone for a divisor from 1 to 2^63 - 1, however giant my number is.
11. Any power that I get is exactly the product of that many copies of the base.
12. I never wait more than seconds for a product of up to two million bits.
13. Dividing by a power of two gives the quotient that shifting right does, with the bits shifted out
    as its remainder.

## Other rules
- Each call that works out a Giant or compares two has a budget, with a default. It limits how many runs
  a number stores, and how deeply their lengths nest.
- The budget covers the numbers on the way, so a call may be refused though its answer would fit.
- The budget limits each number, and not a call's total memory or its time.
- `compare` may be refused, if the depths are within 1, and both a bit length and the difference are
  over the budget.
- A subtraction below zero is refused.
- A divisor of zero fails with a reason of its own, on any budget, and even if the number is zero too.
  A negative divisor is the caller's mistake.
- Division is never too large if both numbers are ordinary. On the default budget, it undoes a product
  of two numbers such as a tower plus, minus or times a small number, up to height 100 at least.
- A number that fits the budget and is less than the divisor gives 0 and itself, whenever that budget
  is enough to compare the two.
- A division is never given up for being slow. It's refused early only if its quotient is sure to be
  over the budget.
- Dividing by a power of two takes about as long as shifting and subtracting would.
- The remainder alone, and `==`, may take time for every run that a number counts, even where one
  length is used many times.
- Any number to the power 0 is 1, and that includes 0. 0 to any other power is 0, and 1 to any power is
  1. Those hold on any budget.
- Any number to the power 1 is itself, unless it's over the budget, when rule 4 refuses it.
- A base that's a power of two works with a giant exponent.
- With any other base above 1, an exponent above 200,000 is refused as too large, unless rule 7 promises
  an answer. The refusal comes at once, unless the power is too close to 2^`max_runs` for an estimate to
  tell which is greater.
- A budget with a run for each bit of a power outranks that limit on the exponent, even if the power
  then runs out of time or memory.
- A number or a length below 2^63 is stored as one machine word, which is where the nesting ends.
- A number prints as digits if it's below 2^63, or has no run of 32 bits or more.
- Any other prints as a sum of multiples of powers of two, highest first, as in `3*2^200 - 2^100 + 5`.
- It prints factored instead, as in `(3*2^100 - 1)*2^100 + 5`, if that sum would be over 100 bytes and
  more than twice as long, or if its exponents would be over the default budget. Printing never fails.
