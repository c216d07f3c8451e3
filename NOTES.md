# Notes

## Open questions
- SPEC.md doesn't say what the size budget measures, or who sets it. Here each call takes a budget,
  with a default, that limits how many runs a number stores and how deeply their lengths nest.
- Does the budget cover only an operation's result? Here it also covers the numbers that are worked
  out on the way, since they take memory too. So a call may be refused though its answer would fit.
  README.md has an example under "The budget".
- Must any two numbers within the budget be comparable? Here `compare` is refused if their depths are
  within 1, and both a bit length and their difference are over the budget. Ruling that out needs a
  new way to compare, such as ranking the ends of all their runs level by level.
- Should the budget limit a call's total memory, or its time? Here it limits each number alone. One
  allowance for the whole call would bound both, and refuse some calls that now succeed.
- SPEC.md doesn't say what a subtraction below zero does. Here it's refused.

## What must always hold
1. Every answer is exact. It's what ordinary integers would give, if they could hold it.
2. A number has just one representation, however I arrived at it.
3. Adding one always changes a number, and taking one away again brings it back.
4. No operation gives me a number that's over my budget. It's refused instead.
5. I never get an answer for a subtraction that goes below zero, and I'm told that this is why
   whenever my budget is enough to compare the two numbers.
6. What's printed is exactly the number.
7. I'm never told that a call is too large if no number that I give it or would get has more bits
   than `max_runs`, unless `max_depth` is 0. Adding or subtracting one by `increment` or `decrement` is
   too large only if the answer is.
8. Every call ends.

## Other rules
- A number or a length below 2^63 is stored as one machine word, which is where the nesting ends.
- A number prints as digits if it's below 2^63, or has no run of 32 bits or more.
- Any other prints as a sum of multiples of powers of two, highest first, as in `3*2^200 - 2^100 + 5`.
- It prints factored instead, as in `(3*2^100 - 1)*2^100 + 5`, if that sum would be over 100 bytes and
  more than twice as long, or if its exponents would be over the default budget. Printing never fails.
