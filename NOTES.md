# Notes

## Open questions
None.

## Rules that must always hold
1. The bigger word always stands for the bigger number.
2. A boast's true value is never outside the two words that the referee keeps for it.
3. Nobody is declared the winner over a boast that's as big or bigger, and boasts in a dead heat are truly equal, with or without `--appeal`. If rounding could have swapped two boasts, they're too close to call, unless an appeal settles it.
4. An appeal takes no win away: everyone's range of places lies within the range that they had without it.
5. A win's reason never contradicts a level that's shown for either boast.
6. A number that's small enough to compute directly comes out right, within the tolerance in README.md.
7. A tower that's too tall for the word is refused. It never wraps around or gets cut down to fit.
8. Every boast is either ranked or refused with a reason, and one bad boast doesn't spoil the contest.
9. A boast is never ranked, or counted as ranked, if its line has more than one colon or if its commas can't be thousands separators. That holds with or without `--top`.
10. When an added one or a doubling is too small to show, the referee says so, and it never says so of one that shows.
11. The output doesn't depend on the number of cores or on the processor, and `--top` changes nothing about the contestants that it lists.
12. Another way of writing the same thing gets the same ruling, anywhere in a contest of any size.
    - Any line ending gives the same output and exit code as a line feed would.
    - Byte-order marks at the start of a line, and a plus sign in an exponent, never change a boast's value or what `that` refers to.
    - A phrase, such as `ditto` or `double it`, gets the figures, remarks and verdicts of what it stands for.

## Other rules
- Without `--appeal`, boasts that are truly equal, such as `2 + 2` and `4`, are too close to call.
- Among boasts that are too close to call, the order of listing isn't a ruling.
- On appeal, a numeral is whole by its value, so `2.0` and `1.5e1` are counted. `0.5 * 4` isn't, and nor is `1^googol`.
- Parentheses and `a` aren't steps, so `(that)` equals the boast before it. `that * 1` and `that^^1` have a step, and equal it only by counting or by the words.
- Copycats are compared with all their white space taken out, so `10^^100` matches `10 ^^ 100`. `googol` doesn't match `a googol`, nor `*` `×`, nor `1e+21` `1e21`.
- The level and residue after a figure are those of the middle word. A number that's too vague for a figure gets neither. A win's reason then gives it its low word's level if it's the winner, and its high word's if it's the loser. Any other reason that spans levels names both ends, as in "between levels 0 and 5".
- A step that makes a number much vaguer, as the power does in `(1 + 1e-100)^googol`, isn't called too small to show. That means more than twice as many ticks between its words, with 1,024 to spare.
- Unless its line has a second colon, a boast with several mistakes is refused for the first, so `zillion + 0,5` is refused for "zillion". Within one number, a stray comma comes before being zero, as in `0e1,000`.
- `that` is refused on the first boast, and straight after a refused one. So is a phrase, in the same words.
- A phrase that's out of place is quoted whole, so `5 Double  it` gets `I didn't expect "Double  it" there.` A verb that isn't followed by the word `it` is an unknown word, as in `double that` or `double itself`.
- A boast is refused as too tall if any of its steps might be past the last level, even if the whole wouldn't be, as in `1^10^^9999`. So is one whose reciprocal might be.
- A tower on a base up to e^(1/e), about 1.44467, settles and can be any height. If the base is so near that value that the tower has neither settled nor taken off after 100,000 storeys, a taller one is refused.
- A tower on a base below about 0.066 swings between two values. If its height is too big to be known as odd or even, or it hasn't settled after 100,000 storeys, it's "somewhere between" them.
- A named number binds to the number before it, so `2^2 hundred` is 2^200.
- A boast with no name is called by its line. Control characters are printed as U+FFFD.
- A byte-order mark that isn't at the very start of a line, even one that only follows a space, is an ordinary character. It's kept in a name, and is an unknown word in a boast or in what `explain` is given.
- A file of over 32 KB gets no ruling if its size or its modification time changes while it's being read, even if it's just added to. A change that keeps both isn't noticed, so the ruling may then be on a mix of the two versions. A smaller file is read at once, and one that's replaced by a rename is judged as it was.
