# Biggest Number Referee

Judges playground biggest-number boasts in level-index arithmetic. It ranks them, explains each verdict, and says when an added one or a doubling has become too small to show.

    stet build -o referee
    ./referee rank playground.txt                     # rank a contest, from a file or standard input
    ./referee rank --appeal playground.txt            # settle its close calls by reasoning
    ./referee explain 'a googolplex plus one'         # look closely at one boast
    ./referee invent 300000 | ./referee rank --top 5  # make up a tournament, and judge it

Part of the first ruling:

    Dee wins!

    1. Dee: 9^9^9^9
       That's about 10^10^369,693,099.6: level 6, residue 0.101111.
       Beats Eve, level 6 to level 5.

    3-5. Bob: that plus one
       That's about 10^1e100: level 5, residue 0.527267.
       Adding 1 is too small to show: on level 5, rounding can hide a factor of 10^1.16e89.
       Beats Fay, level 5 to level 3.

`3-5` means that Bob could truly be anywhere from third to fifth. Each verdict is against the next contestant in the list.

`rank --tsv` prints tab-separated rows instead: `ranked, line, name, best place, worst place, low word, high word`, or `refused, line, name, reason`. The exit code is 1 if a boast was refused, 2 for a wrong option, unreadable input or a file that changed while it was being read, and 3 if output was lost.

## Boasts
A contest has one `Name: boast` on each line. The name is optional. Blank lines and those that begin with `#` are skipped, and capitals don't matter in a boast. A line ends at a line feed, at a carriage return, or at a carriage return and the line feed straight after it. A contest may mix all three.

| | Write |
|-|-|
| Positive numbers | `7`, `1,000,000`, `0.25` or `6.02e23`, with any number of digits, and `one` to `ten` |
| Names | `hundred`, `thousand`, `million`, `billion`, `trillion`, `quadrillion`, `googol`, `googolplex` and `googolplexian`, as in `a googol` or `three hundred thousand` |
| The boast just before | `that`, or one of the phrases below |
| Sums | `+` or `plus` |
| Products | `*`, `×` or `times`, and `doubled` or `tripled` |
| Powers | `^`, `to the` or `to the power of`, and `squared` or `cubed` |
| Towers | `3^^4`, which is `3^3^3^3`. The height can be any boast that's made of whole numbers |

A comma between two digits can only separate thousands, in a number's whole part. The first group has one to three digits and doesn't begin with 0, and each later one has exactly three. So `1,500` is fifteen hundred, and `0,500`, `1,5`, `1234,567`, `0.123,456` and `1e1,000` are refused.

Powers and towers bind tightest and group from the right. Then come products, and then sums. Parentheses work as usual.

| Phrase | Stands for |
|-|-|
| `ditto` | `that` |
| `double it` | `(that doubled)` |
| `triple it` | `(that tripled)` |
| `square it` | `(that squared)` |
| `cube it` | `(that cubed)` |

A phrase can go wherever `that` can, with any number of spaces or tabs between its two words, so long as there's one. It's judged as what it stands for, parentheses and all, and on appeal too. So after a boast of 5, `double it plus one` is 11, `double it squared` is 100, and `2 ^ double it` is 1,024.

## Appeals
By their words alone, a googolplex and "that plus one" are too close to call. With `rank --appeal`, every win and dead heat by the words stands, and three more grounds apply to accepted boasts.

1. **Counting.** A boast is counted if it's made of whole numbers, and no number or step in it exceeds 10^18. Its `that` qualifies if the boast before was counted. Counted boasts are compared exactly.
2. **Copycats.** Boasts without `that` are equal, wherever they stand, if their text matches apart from capitals and white space. A boast that's only `that`, with no step, equals the one before.
3. **Comebacks.** A comeback beats the boast before it. Let C be `that`, or a part that's itself a comeback, and let "above" mean that a part beats that number by the words. Then a comeback is:
   - a sum with C on either side;
   - a product of C and something above 1, in either order;
   - a power or tower on base C, where the base and the exponent or height are both above 1;
   - a power or tower whose exponent or height is C, on a base above 1.7.

Rulings carry over, through any number of boasts and any mix of grounds and words. Equal boasts share all their rulings, and whoever beats Bob beats everyone whom Bob beats. **Nothing else is argued:** `a googolplex plus one`, written out, stays too close to call against `a googolplex`.

The best place is one more than the number of losses, and the worst is the number ranked, less the wins. Contestants are listed by best place, then worst place, then who spoke first. A lone leader who needed the appeal gets `Bob wins on appeal!`, and leaders who are all equal get `A dead heat! 3 boasts share the win.` A win that the pair's own words don't give is `Beats Ann on appeal`. That goes on `by exactly 1,000` if both are counted, or else `with a comeback` if it's a comeback to Ann's boast. `--tsv` and `--top` follow the same ruling.

## The word
A number's *level* is how many natural logarithms bring it below one, and its *residue* is what's left then. A signed 64-bit word holds the level in its top 12 bits and the residue in the other 52, so words compare as plain integers. A number below one is stored as the mirror image of its reciprocal, and is reported as level 0. The last level is 2047, so `10^^2045` fits and `10^^2046` is refused.

The referee works out each boast twice, rounding down and rounding up, so the truth is between two words. One boast beats another only if its low word is above the other's high word. An added one stops showing at around 10^13, a doubling at around 10^(10^12), and a squaring at around 10^10^(10^12).

**Tolerance.** A sum, product or power of two written numbers is within one part in 10^9 of the true answer, if they and the answer are between 1e-300 and 1e300 and a power's exponent is at most 10,000. In a longer boast the errors add up, and a power multiplies its base's error by the exponent. At any size, a figure after "about" is right to its last digit. If fewer than three digits are known, as in `googolplex * 0.1^googol`, the referee says "somewhere between" two figures, which are rounded outward. A huge power of a number near one may get two distant figures. The word can't tell `1 + 1e-100` from 1, so `(1 + 1e-100)^googol`, which is about e, is somewhere between 1 and 10^1.93e84.

## Speed
These are for the 54 MB file from `invent 1000000`, on a shared machine with four cores and AVX-512. Set `STET_CORES` to use fewer cores.

| | Four cores | One core |
|-|-|-|
| Every verdict, which is 359 MB of output | 0.41 s, 144 MB | 1.25 s, 123 MB |
| `--top 10` | 30 ms, 8 MB | 86 ms, 5 MB |
| `--appeal`, with every verdict | 2.2 s, 328 MB | 4.1 s, 315 MB |

With `--appeal` on four cores, a million copycats take 0.3 s, and a chain of a million comebacks takes 1 s.

A tall tower on a base that's very near a limit, such as 0.066 or 1.444667, is slow. It's built for up to 100,000 storeys, which takes 5 to 35 ms each time that it's said, so a large contest with only such towers would take many minutes.

- **Hearing.** The input is cut into blocks that don't depend on each other (src/input.stet). Each core reads a block's boasts onto a worksheet, works out their steps in rows of vectors, and packs the contestants into pages. Input from a pipe is read whole first, so it also takes its own size in memory.
- **Printing.** Each core takes a stretch of the ranking, and works out all of its figures together (src/phrasebook.stet).
- **`--top`.** A boast that's sure to be accepted, and to be far below the list, is only counted (src/skim.stet). That needs leaders who are some hundreds of levels up, as they are in a made-up tournament. Otherwise every boast is worked out, which takes about six times as long. A boast with a phrase is always worked out, and so is the rest of its chain of comebacks.
- **`--appeal`.** Every boast is worked out and placed, even with `--top`. Rulings are carried over by narrowing each boast's two words, and not pair by pair (src/pecking.stet).

## What's proved, and what's tested
The proofs are about the code that `rank` runs, and cover the runs that finish. Their longer arguments are in src/proofs/.

### Proved, and where each proof stops
- **Words.** They compare by level and then by residue, and taking reciprocals reverses their order. That this is also the numbers' order is because the exponential only rises, which is only tested here.
- **Wins.** A winner is bigger wherever the two numbers are between their words, a win is withheld only if they could be swapped or equal, and wins never go in a circle.
- **Commas.** A numeral that's read has no comma between two digits but those that separate thousands, and isn't cut short at any other. One that's refused for a comma does have such a comma. Refusing the whole boast, with or without `--top`, and that separators don't change a number's value, are only tested.
- **Sums.** Each sum in an accepted boast is at least as big as each operand, at both of its words. That holds through the vector code and its queues. Products and powers have no such proof.
- **Towers.** `a^^n` is the result of its n - 1 powers, or else comes from a lower storey by one of two shortcuts. Either the tower has stopped growing, or it dwarfs its base, and then it rises one level for each storey that's left, give or take a tick. It's never cut down: it's refused as too tall if that rise would pass the last level, or if one of its powers is refused, and never otherwise. Only a tower of over 100,000 storeys, or whose height isn't known exactly, can be refused as unsettled. On a base of e or more, a real power is proved to rise by that same level, so a tower that's written out does too. Reading the height, and that the shortcuts are right on smaller bases, are only tested.
- **Every boast gets a ruling.** Each line feed in a block ends one line, and the block's boasts are as many as those ranked and refused. Each one that `--top` doesn't skim gets exactly one ruling, and without `--top` nobody is left out. A contestant's value, line, name and boast read back as they were stored, and joining the blocks loses nobody. Turning the other line endings into line feeds, finding the name's colon and replacing odd characters are only tested.
- **One boast doesn't spoil another.** Reading or recording a boast leaves the earlier ones as they were, and a step writes only its own result, after its operands are ready. A boast is refused only for its own mistake or failed step, or for saying `that` or a phrase straight after a refusal. Which reason is given is only tested.
- **The order,** without `--appeal`, lists every contestant exactly once, and nobody below a contestant that they beat. It goes by the middle of the two words, and then by who spoke first.
- **Places and leaders.** Without `--appeal`, a range of places counts exactly the sure wins and losses against the contestants. The leaders are exactly those whom nobody beats, and a lone leader beats everyone else and is listed first.
- **The report.** The headline names the lone leader, or gives the number of leaders. The report's pieces list each wanted position once, in order. Each paragraph or row has that contestant's name and places, and a paragraph has the verdict that comparing it with the next one gives. With `--appeal`, the order and the places are the appeal's, and so is the verdict wherever it made one. This takes the winner's name to be valid text. The figures, the refusals' lines, the "...and 3 more" counts and printing the pieces in turn are only tested.
- **Lost steps.** A step is called too small to show only if its result can't be told from the number that it started with, and is about as sharp. That number is a power's base, a sum's bigger operand, or a factor that's further from one or vaguer than the other. Where two operands are too close to call, it may be either. Adding to a bigger number, or multiplying it by a smaller one above one, is always called lost if its result is like that. Picking out the steps to try misses none. Going through those, storing them and wording them are only tested.
- **Blocks.** The blocks make up the input, with nothing lost or repeated but a byte-order mark, so long as the file doesn't change while it's read. A change is noticed only by the file's size and modification time. Each one after the first begins at a line that isn't blank or a comment and doesn't have the letters of "that" or of a phrase after its last colon, and a boast without those letters never refers to the one before. No block begins in the middle of a CR LF. That the boast which is read has no such letters if that part of its line has none, and carrying `that` from one boast to the next inside a block, are only tested.
- **`--top`.** A boast that's worked out and then left out loses to everyone listed, and to the last one's rival. So it changes no place and no headline. A boast is left out without being worked out only if the skim is sure of it and of its chain so far, and puts their limit at or below the level of everyone listed. No comeback that's worked out is parted from the boast before it. Skimming in parts gives the state that reading a byte at a time would, or else is unsure, given a fact about the skim's table that a test checks for every entry. **That a boast which the skim is sure of really is accepted, and is below its limit, is only tested.**
- **Appeals.** Everyone is listed exactly once, by best place, worst place and who spoke first, and their range of places lies within the one that the words give. If each boast's words and grounds are right, then wherever a verdict gives a win on appeal, the winner truly has the bigger number, and wherever it gives a dead heat, the two are truly equal, however far the ruling was carried over. A step on two counted numbers gives the exact answer, and is given up just when that's over 10^18.

### Only tested
- That each boast's grounds are read rightly and are true, and that an appeal finds just the wins and dead heats that follow from them. That includes its exact places, who its headline says leads, and which reason a verdict gives. Generated contests are compared with a plain appeal that rules on every pair, and test/appeal.py checks the rulings against exact fractions.
- That the truth is between a boast's two words, the tolerance, and the printed figures. test/oracle.py checks these on thousands of random boasts against 70-digit arithmetic. They rely on `exp` and `ln` being off by less than one unit in the last place.
- That the skim agrees with the grammar and the arithmetic. The tests take every step that its machine can take on the way to a sure boast, and work that boast out. test/top.py compares `--top` with the full list on large contests that have mistakes and long chains, on one core and on all.
- That the fast code gives a plain referee's answers, bit for bit. The plain referee is in src/plain_*.tests, and the two are compared on generated contests. test/tournament.sh checks the output for 1,000,000 boasts.
- That a contest gets the same output and exit code whichever line endings it has. test/top.py mixes them in large contests, from a file and from a pipe.
- That an added one or a doubling is named exactly when it doesn't show, whatever it's applied to.
- That a phrase is judged as what it stands for. Generated boasts are compared with the same boasts written out, and test/phrases.py does that for large contests, with `--top` and `--appeal`, on one core and on all.
- The grammar, the rest of the wording and the speed.

### Checked on every run
- A low word is never above its high word. That's checked whenever a result is used.
- The grounds for an appeal never put a boast above, or level with, one that beats it by the words. The referee would stop with no ruling.
- A file that's read in blocks has the same size and modification time afterward as when it was opened.
- The cores hand back each block exactly once.
- With `--top`, everyone listed and the last one's rival are at or above the cutoff. If not, the whole input is heard again with nobody left out, so a badly chosen cutoff can only cost time.
