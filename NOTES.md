# Notes

## Open questions
- **What is clamped into the collar?** SPEC.md can be read as searching only the collar, or as searching every price and clamping the winner. The program clamps the winner. The two readings give the same volume and imbalance, and the same price unless all the best prices lie outside the collar. Then the symbol opens at the collar's nearer edge, by the rule `collar`.
- **What if orders cross, but only outside the collar?** Clamping would give an opening price at which nothing trades. The program reports the symbol as unopened, with the rule `collar`.
- **What if a tie needs a reference price, and the model has none to give?** The program doesn't guess. It reports the symbol as undecided, finishes the day and exits with 1.

## Rules that must always hold
1. No other price in the collar executes more volume than the opening price, and none that executes as much leaves a smaller imbalance.
2. The opening price lies inside the collar, and sits on a whole tick.
3. A tie goes to the tied price nearest the reference, and to the lower of two that are equally near.
4. A symbol with no crossing orders is reported as unopened, and no symbol opens at a price where nothing trades.
5. A reference price that isn't finite and positive never decides a price.
6. Losing the model halfway through doesn't restart the day, or change any symbol's result to a different price.
