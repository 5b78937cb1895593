# Notes

## Open questions
- **Does "a googolplex plus one" beat "a googolplex"?** In truth it does, but the spec wants boasts that rounding could have swapped declared too close to call. The referee goes by the words alone, so it declares that, and says that the one was too small to show.
- **How is a number below one held?** The spec makes it level 0, with itself as the residue. A fixed-point residue would turn `0.5^100` into zero, so the word holds such a number as the mirror image of its reciprocal. It's still reported as level 0.

## Rules that must always hold
1. The bigger word always stands for the bigger number.
2. A boast's true value is never outside the two words that the referee keeps for it.
3. Nobody is declared the winner over a boast that's as big or bigger. If rounding could have swapped two boasts, they're too close to call.
4. A number that's small enough to compute directly comes out right, within the tolerance in README.md.
5. A tower that's too tall for the word is refused. It never wraps around or gets cut down to fit.
6. Every boast is either ranked or refused with a reason, and one bad boast doesn't spoil the contest.
7. When an added one or a doubling is too small to show, the referee says so, and it never says so of one that shows.
