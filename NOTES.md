# Notes

## Open questions
- SPEC.md doesn't say what the size budget measures, or who sets it. Here each call takes a budget,
  with a default, that limits how many runs a number stores and how deeply their lengths nest.
- Does the budget cover only an operation's result? Here it also covers the numbers that are worked
  out on the way, since they take memory too. So a call may be refused though its answer would fit.
- SPEC.md doesn't say what a subtraction below zero does. Here it's refused.

## What must always hold
1. Every answer is exact. It's what ordinary integers would give, if they could hold it.
2. A number has just one representation, however I arrived at it.
3. Adding one always changes a number, and taking one away again brings it back.
4. No operation gives me a number that's over my budget. It's refused instead.
5. I never get an answer for a subtraction that goes below zero.
6. What's printed is exactly the number.
