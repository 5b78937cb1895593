# Biggest Number Referee

Judges playground biggest-number boasts in level-index arithmetic. It ranks them, explains each verdict, and says when an added one or a doubling has become too small to show.

    stet build -o referee
    ./referee rank playground.txt                     # rank a contest, from a file or standard input
    ./referee rank --appeal playground.txt            # settle its close calls by reasoning
    ./referee explain 'a googolplex plus one'         # look closely at one boast
    ./referee invent 300000 | ./referee rank --top 5  # make up a tournament, and judge it

Part of the first ruling:

    Dee wins!

    1. Dee: 9^9^9^9
       That's about 10^10^369,693,099.6: level 6, residue 0.101111.
       Beats Eve, level 6 to level 5.

    3-5. Bob: that plus one
       That's about 10^1e100: level 5, residue 0.527267.
       Adding 1 is too small to show: on level 5, rounding can hide a factor of 10^1.16e89.
       Beats Fay, level 5 to level 3.

`3-5` means that Bob could truly be anywhere from third to fifth. Each verdict is against the next contestant in the list. A win's reason goes by the level that's shown under each of the two, or would be if both were listed.

`rank --tsv` prints tab-separated rows instead: `ranked, line, name, best place, worst place, low word, high word`, or `refused, line, name, reason`. The exit code is 1 if a boast was refused, 2 for a wrong option, unreadable input or a file that changed while it was being read, and 3 if output was lost.

## Boasts
A contest has one `Name: boast` on each line. The name is optional. Blank lines and those that begin with `#` are skipped, and capitals don't matter in a boast. A line ends at a line feed, at a carriage return, or at a carriage return and the line feed straight after it. A contest may mix all three. Any byte-order marks at the very start of a line are skipped, so files that begin with one can be joined.

A line that isn't a comment can have only one colon. One that has more, such as `Team: Bob: 9` or `Ann: a googol # said at 10:45`, is refused for that, ahead of any other reason. Its name is what's before the first colon. There are two limits to know:
- A name can't contain a colon or begin with `#`. So `#1 Fan: a googol` is a comment.
- A line's only colon always ends a name, even in a note. So `a googol # said at 10:45` is a boast of 45.

| | Write |
|-|-|
| Positive numbers | `7`, `1,000,000`, `0.25`, `6.02e23`, `1e+21` or `1e-21`, with any number of digits, and `one` to `ten` |
| Names | `hundred`, `thousand`, `million`, `billion`, `trillion`, `quadrillion`, `googol`, `googolplex` and `googolplexian`, as in `a googol` or `three hundred thousand` |
| The boast just before | `that`, or one of the phrases below |
| Sums | `+` or `plus` |
| Products | `*`, `×` or `times`, and `doubled` or `tripled` |
| Powers | `^`, `to the` or `to the power of`, and `squared` or `cubed` |
| Towers | `3^^4`, which is `3^3^3^3`. The height can be any boast that's made of whole numbers |

A comma between two digits can only separate thousands, in a number's whole part. The first group has one to three digits and doesn't begin with 0, and each later one has exactly three. So `1,500` is fifteen hundred, and `0,500`, `1,5`, `1234,567`, `0.123,456` and `1e1,000` are refused.

An exponent can have one sign, straight after its `e` or `E` and straight before its digits. A plus sign there changes nothing, so `2e+3+1` is 2,001. `1e+`, `1e +21` and `1e+-3` are refused.

Powers and towers bind tightest and group from the right. Then come products, and then sums. Parentheses work as usual.

| Phrase | Stands for |
|-|-|
| `ditto` | `that` |
| `double it` | `(that doubled)` |
| `triple it` | `(that tripled)` |
| `square it` | `(that squared)` |
| `cube it` | `(that cubed)` |

A phrase can go wherever `that` can, with any number of spaces or tabs between its two words, so long as there's one. It's judged as what it stands for, parentheses and all, and on appeal too. So after a boast of 5, `double it plus one` is 11, `double it squared` is 100, and `2 ^ double it` is 1,024.

## Appeals
By their words alone, a googolplex and "that plus one" are too close to call. With `rank --appeal`, every win and dead heat by the words stands, and three more grounds apply to accepted boasts.

1. **Counting.** A boast is counted if it's made of whole numbers, and no number or step in it exceeds 10^18. Its `that` qualifies if the boast before was counted. Counted boasts are compared exactly.
2. **Copycats.** Boasts without `that` are equal, wherever they stand, if their text matches apart from capitals and white space. A boast that's only `that`, with no step, equals the one before.
3. **Comebacks.** A comeback beats the boast before it. Let C be `that`, or a part that's itself a comeback, and let "above" mean that a part beats that number by the words. Then a comeback is:
   - a sum with C on either side;
   - a product of C and something above 1, in either order;
   - a power or tower on base C, where the base and the exponent or height are both above 1;
   - a power or tower whose exponent or height is C, on a base above 1.7.

Rulings carry over, through any number of boasts and any mix of grounds and words. Equal boasts share all their rulings, and whoever beats Bob beats everyone whom Bob beats. **Nothing else is argued:** `a googolplex plus one`, written out, stays too close to call against `a googolplex`.

The best place is one more than the number of losses, and the worst is the number ranked, less the wins. Contestants are listed by best place, then worst place, then who spoke first. A lone leader who needed the appeal gets `Bob wins on appeal!`, and leaders who are all equal get `A dead heat! 3 boasts share the win.` A win that the pair's own words don't give is `Beats Ann on appeal`. That goes on `by exactly 1,000` if both are counted, or else `with a comeback` if it's a comeback to Ann's boast. `--tsv` and `--top` follow the same ruling.

## The word
A number's *level* is how many natural logarithms bring it below one, and its *residue* is what's left then. A signed 64-bit word holds the level in its top 12 bits and the residue in the other 52, so words compare as plain integers. A number below one is stored as the mirror image of its reciprocal, and is reported as level 0. The last level is 2047, so `10^^2045` fits and `10^^2046` is refused.

The referee works out each boast twice, rounding down and rounding up, so the truth is between two words. One boast beats another only if its low word is above the other's high word. An added one stops showing at around 10^13, a doubling at around 10^(10^12), and a squaring at around 10^10^(10^12).

**Tolerance.** A sum, product or power of two written numbers is within one part in 10^9 of the true answer, if they and the answer are between 1e-300 and 1e300 and a power's exponent is at most 10,000. In a longer boast the errors add up, and a power multiplies its base's error by the exponent. At any size, a figure after "about" is right to its last digit. If fewer than three digits are known, as in `googolplex * 0.1^googol`, the referee says "somewhere between" two figures, which are rounded outward. A huge power of a number near one may get two distant figures. The word can't tell `1 + 1e-100` from 1, so `(1 + 1e-100)^googol`, which is about e, is somewhere between 1 and 10^1.93e84.

## Speed
These are for the 54 MB file from `invent 1000000`, on a shared machine with four cores and AVX-512. Set `STET_CORES` to use fewer cores.

| | Four cores | One core |
|-|-|-|
| Every verdict, which is 359 MB of output | 0.41 s, 144 MB | 1.25 s, 123 MB |
| `--top 10` | 30 ms, 8 MB | 86 ms, 5 MB |
| `--appeal`, with every verdict | 2.2 s, 328 MB | 4.1 s, 315 MB |

With `--appeal` on four cores, a million copycats take 0.3 s, and a chain of a million comebacks takes 1 s.

A tall tower on a base that's very near a limit, such as 0.066 or 1.444667, is slow. It's built for up to 100,000 storeys, which takes 5 to 35 ms each time that it's said, so a large contest with only such towers would take many minutes.

- **Hearing.** The input is cut into blocks that don't depend on each other (src/input.stet). Each core reads a block's boasts onto a worksheet, works out their steps in rows of vectors, and packs the contestants into pages. Input from a pipe is read whole first, so it also takes its own size in memory.
- **Printing.** Each core takes a stretch of the ranking, and works out all of its figures together (src/phrasebook.stet).
- **`--top`.** A boast that's sure to be accepted, and to be far below the list, is only counted (src/skim.stet). That needs leaders who are some hundreds of levels up, as they are in a made-up tournament. Otherwise every boast is worked out, which takes about six times as long. A boast with a phrase is always worked out, and so is the rest of its chain of follow-ups.
- **`--appeal`.** Every boast is worked out and placed, even with `--top`. Rulings are carried over by narrowing each boast's two words, and not pair by pair (src/pecking.stet).

## What's proved, and what's tested
The proofs are about the code that `rank` runs, and cover the runs that finish. Their longer arguments are in src/proofs/.

They all share one gap. **That a boast is read as it was meant, and that its true value is between its two words, are only tested.** So what's proved of a win, a place or a remark is that it follows from the words.

### Proved, and where each proof stops
- **Words.** They compare by level and then by residue, and taking reciprocals reverses their order. That the numbers they stand for are in the same order is only tested.
- **Wins.** A winner is bigger wherever the two numbers are between their words, a win is withheld only if they could be swapped or equal, and wins never go in a circle.
- **Commas.** A numeral is accepted only if each comma between its digits separates thousands, and it's refused for a comma only if one doesn't. Refusing the whole boast, with or without `--top`, is only tested.
- **Sums.** Each sum in an accepted boast is at least as big as each operand, at both of its words. Products and powers have no such proof.
- **Towers.** A tower is never cut down to fit. It's built a power at a time, until it's finished, or stops growing, or dwarfs its base. In the last case it rises one level for each storey that's left, as a written-out tower on a base of e or more does.
  - It's refused as too tall only if one of its powers is, or that rise would pass the last level. It's refused as unsettled only if it has over 100,000 storeys, or its height isn't known exactly.
  - Only tested: reading the height, that the rise is right on a base below e, and that a tower which settles, or whose base is below one, gets a sharp answer and not just a wide range.
- **Every boast gets a ruling.** The boasts are as many as those ranked and refused. Each gets exactly one ruling, unless `--top` just counts it. A contestant keeps its own value, line, name and boast. Line endings other than line feeds, skipping byte-order marks, cutting a line at its colon and replacing odd characters are only tested.
- **Colons.** Each line's first colon is found, and so is whether it has another. A boast whose line has another is refused, so it's never ranked or just counted, with or without `--top`. That it gets the right reason, and that no other line does, are only tested.
- **A boast doesn't spoil an earlier one.** Reading or recording it leaves the earlier ones as they were. A boast that's read without a mistake is refused only if one of its own steps fails, or it says `that` or a phrase straight after a refusal. That a bad boast leaves nothing behind to change how a later one is read, and which reason is given, are only tested.
- **The order,** without `--appeal`, lists every contestant exactly once, and nobody below a contestant that they beat. It goes by the middle of the two words, and then by who spoke first.
- **Places and leaders.** Without `--appeal`, a range of places counts exactly the sure wins and losses against the contestants. The leaders are exactly those whom nobody beats, and a lone leader beats everyone else and is listed first.
- **The report.** The headline names the lone leader, if that name is valid text, or gives the number of leaders. Each contestant to be listed gets one entry, in order, with its name and places. A paragraph also has its verdict against the next one, and a win's reason has the level of each one's middle word, unless it's too vague for a figure. With `--appeal`, all of these follow the appeal's ruling. The figures and the levels shown after them, the two words in a `--tsv` row, the refusals' lines, the "...and 3 more" counts and the printing itself are only tested.
- **Too small to show.** A step is called that only if its result can't be told from the number that it started with, and is about as sharp. Adding to a bigger number, or multiplying it by a smaller one above one, always counts as too small if its result is like that. That each such step then gets its remark in the report is only tested.
- **Long inputs.** Cutting the input into blocks loses or repeats nothing, so long as the file doesn't change while it's read. No cut is in the middle of a CR LF, or parts a line that says `that` or a phrase from the boast before it, even across comments and blank lines that have byte-order marks. A boast that says neither never refers to the one before. Picking the boast out of its line, and carrying `that` from one boast to the next, are only tested.
- **`--top`.** A boast that's worked out and then left out loses to everyone listed, and to the next in line. So it changes no place and no headline.
  - Other boasts are just counted, after a quick skim. That's done only if the skim finds a boast sound and low enough, and never if the next boast is worked out and needs it for `that`.
  - **That a skimmed boast really would be accepted, and would lose to everyone listed, is only tested.**
- **Appeals.** Everyone is listed exactly once, by best place, worst place and who spoke first, and their range of places lies within the one that the words give. If each boast's grounds are right, a verdict's winner on appeal truly has the bigger number, and the two in a dead heat are truly equal. A step on two counted numbers gives the exact answer, and is given up just when that's over 10^18. The exact places, who the headline says has won, and the gap after "by exactly" are only tested.

### Only tested
- That each boast's grounds are read rightly and are true, and that an appeal finds just the wins and dead heats that follow from them. That includes which reason a verdict gives. Generated contests are compared with a plain appeal that rules on every pair, and test/appeal.py checks the rulings against exact fractions.
- That the truth is between a boast's two words, the tolerance, and the printed figures. test/oracle.py checks these on thousands of random boasts against 70-digit arithmetic. They rely on `exp` and `ln` being off by less than one unit in the last place.
- That the skim agrees with the grammar and the arithmetic. The tests take every step that its machine can take on the way to a sure boast, and work that boast out. test/top.py compares `--top` with the full list on large contests that have mistakes and long chains, on one core and on all.
- That the fast code gives a plain referee's answers, bit for bit. The plain referee is in src/plain_*.tests, and the two are compared on generated contests. test/tournament.sh checks the output for 1,000,000 boasts.
- That a contest gets the same output and exit code whichever line endings it has, and whichever of its lines begin with byte-order marks. test/top.py mixes both into large contests, and pipes in the endings too.
- That a plus sign in an exponent changes no boast's value. Generated boasts are compared with and without it.
- That a win's reason agrees with the level that's printed under each boast. Generated verdicts are compared with those sentences.
- That an added one or a doubling is named exactly when it doesn't show, whatever it's applied to.
- That a phrase is judged as what it stands for. Generated boasts are compared with the same boasts written out, and test/phrases.py does that for large contests, with `--top` and `--appeal`, on one core and on all.
- The grammar, the rest of the wording and the speed.

### Checked on every run
- A low word is never above its high word. That's checked whenever a result is used.
- The grounds for an appeal never put a boast above, or level with, one that beats it by the words. The referee would stop with no ruling.
- A file that's read in blocks has the same size and modification time afterward as when it was opened. A change that keeps both isn't noticed.
- The cores hand back each block exactly once.
- With `--top`, everyone listed and the next in line are at or above the cutoff, the level below which boasts were left out. If not, the whole input is heard again with nobody left out, so a badly chosen cutoff can only cost time.
