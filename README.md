# Biggest Number Referee

Judges playground biggest-number boasts in level-index arithmetic. It ranks them, explains each verdict, and says when an added one or a doubling has become too small to show.

    stet build -o referee
    ./referee rank playground.txt                     # rank a contest, from a file or standard input
    ./referee explain 'a googolplex plus one'         # look closely at one boast
    ./referee invent 300000 | ./referee rank --top 5  # make up a tournament, and judge it

Part of the first ruling:

    Dee wins!

    1. Dee: 9^9^9^9
       That's about 10^10^369,693,099.6: level 6, residue 0.101111.
       Beats Eve, level 6 to level 5.

    3-5. Bob: that plus one
       That's about 10^1e100: level 5, residue 0.527267.
       Adding 1 is too small to show: on level 5, rounding can hide a factor of 10^1.16e89.
       Beats Fay, level 5 to level 3.

`3-5` means that Bob could truly be anywhere from third to fifth. Each verdict is against the next contestant in the list.

`rank --tsv` prints tab-separated rows instead: `ranked, line, name, best place, worst place, low word, high word`, or `refused, line, name, reason`. The exit code is 1 if a boast was refused, 2 for a wrong option or unreadable input, and 3 if output was lost.

## Boasts
A contest has one `Name: boast` on each line. The name is optional. Blank lines and those that begin with `#` are skipped, and capitals don't matter in a boast.

| | Write |
|-|-|
| Positive numbers | `7`, `1,000,000`, `0.25` or `6.02e23`, with any number of digits, and `one` to `ten` |
| Names | `hundred`, `thousand`, `million`, `billion`, `trillion`, `quadrillion`, `googol`, `googolplex` and `googolplexian`, as in `a googol` or `three hundred thousand` |
| The boast just before | `that` |
| Sums | `+` or `plus` |
| Products | `*`, `×` or `times`, and `doubled` or `tripled` |
| Powers | `^`, `to the` or `to the power of`, and `squared` or `cubed` |
| Towers | `3^^4`, which is `3^3^3^3`. The height can be any boast that's made of whole numbers |

Powers and towers bind tightest and group from the right. Then come products, and then sums. Parentheses work as usual.

## The word
A number's *level* is how many natural logarithms bring it below one, and its *residue* is what's left then. A signed 64-bit word holds the level in its top 12 bits and the residue in the other 52, so words compare as plain integers. A number below one is stored as the mirror image of its reciprocal. The last level is 2047, so `10^^2045` fits and `10^^2046` is refused.

The referee works out each boast twice, rounding down and rounding up, so the truth is between two words. One boast beats another only if its low word is above the other's high word. An added one stops showing at around 10^13, a doubling at around 10^(10^12), and a squaring at around 10^10^(10^12).

**Tolerance.** A sum, product or power of two written numbers is within one part in 10^9 of the true answer, if they and the answer are between 1e-300 and 1e300 and a power's exponent is at most 10,000. In a longer boast the errors add up, and a power multiplies its base's error by the exponent. At any size, a figure after "about" is right to its last digit. If fewer than three digits are known, as in `googolplex * 0.1^googol`, the referee says "somewhere between".

## Speed
These are for the 54 MB file from `invent 1000000`, on a shared machine with four cores and AVX-512. Set `STET_CORES` to use fewer cores.

| | Four cores | One core |
|-|-|-|
| Every verdict, which is 359 MB of output | 0.41 s, 144 MB | 1.25 s, 123 MB |
| `--top 10` | 30 ms, 8 MB | 86 ms, 5 MB |

- **Hearing.** The input is cut into blocks that don't depend on each other (src/input.stet). Each core reads a block's boasts onto a worksheet, works out their steps in rows of vectors, and packs the contestants into pages. Input from a pipe is read whole first, so it also takes its own size in memory.
- **Printing.** Each core takes a stretch of the ranking, and works out all of its figures together (src/phrasebook.stet).
- **`--top`.** A boast that's sure to be accepted, and to be far below the list, is only counted (src/skim.stet). That needs leaders who are some hundreds of levels up, as they are in a made-up tournament. Otherwise every boast is worked out, which takes about six times as long.

## What's proved, and what's tested
Proved:
- Words compare by level and then by residue, and taking reciprocals reverses their order. That this is also the numbers' order is because the exponential only rises, which is only tested here.
- Moving a word up or down is refused exactly when it would leave the 2047 levels. That towers move by the right amount is only tested.
- A winner is bigger wherever the two numbers are between their words, a win is withheld only if they could be swapped or equal, and wins never go in a circle.
- A range of places counts exactly the sure wins and losses among the sorted low and high words that it's given, and the leaders are counted as those whose high word reaches the highest low word. That those words are the contestants' is only tested.
- A step is called too small to show only if its result can't be told from one of its operands. The rule always calls it that when adding to a bigger number, or multiplying it by a smaller one above one, gives a result that can't be told from the bigger number. Picking out the steps to try it on, and storing them, is only tested.

Only tested:
- That the truth is between a boast's two words, the tolerance, and the printed figures. test/oracle.py checks these on thousands of random boasts against 70-digit arithmetic. They rely on `exp` and `ln` being off by less than one unit in the last place.
- That every boast is either ranked or refused, that the order lists everyone once and nobody below a contestant they beat, and that a lone leader beats everyone else.
- That the fast code gives a plain referee's answers. That covers the vector arithmetic, the blocks, the pages, the wording and what `--top` leaves out. The plain referee is in src/plain_*.tests, and the two are compared on generated contests. test/tournament.sh checks the output for 1,000,000 boasts.
- The grammar, the tower shortcuts, the wording and the speed.

That a low word is never above its high word is checked whenever a result is used.
