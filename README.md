# Biggest Number Referee

One child says "a googolplex", the next says "that plus one", and somebody has to rule. This command reads such boasts, ranks them and explains each verdict. It never writes out a number's digits, so it can judge enormous towers of powers, and it says when an added one or a doubling has become too small to show.

## Rank a contest
A contest has one `Name: boast` on each line. Build the referee, and give it one on standard input:

```sh
stet build -o referee
./referee rank <<'END'
Ann: a googolplex
Bob: that plus one
Cal: infinity
Dee: 9^9^9^9
Eve: 0.5
END
```

It prints this:

```text
Dee wins!

1. Dee: 9^9^9^9
   That's about 10^10^369,693,099.6: level 6, residue 0.101111.
   Beats Ann, level 6 to level 5.

2-3. Ann: a googolplex
   That's about 10^1e100: level 5, residue 0.527267.
   Too close to call against Bob: on level 5, rounding can hide a factor of 10^1.16e89.

2-3. Bob: that plus one
   That's about 10^1e100: level 5, residue 0.527267.
   Adding 1 is too small to show: on level 5, rounding can hide a factor of 10^1.16e89.
   Beats Eve, level 5 to level 0.

4. Eve: 0.5
   That's about 0.5: level 0, so it's its own residue.

Refused, on line 3. Cal: infinity
   Infinity isn't a number. Nice try.
```

A number's **level** is how many natural logarithms it takes to bring it below one, and its **residue** is what's left then. The referee packs the two into one 64-bit integer, called a **word**. A word can't hold most numbers exactly, so each boast gets a low word and a high word, with its true value between them.

One boast beats another only if its low word is above the other's high word. Otherwise they're too close to call, or in a dead heat if both are exactly 1. So `2-3` means that Ann could truly be second or third. Each verdict is against the next contestant, and a win's reason goes by the levels that are shown for the two, or would be if both were listed. The list goes by the middle of each boast's two words, and then by who spoke first.

| Command | What it does |
|-|-|
| `./referee rank playground.txt` | Ranks the contest in a file. |
| `./referee rank --top 5` | Lists only the first five contestants and the first five refusals. |
| `./referee rank --appeal` | Settles some close calls by reasoning, as [Appeals](#appeals) explains. |
| `./referee rank --tsv` | Prints tab-separated rows: `ranked, line, name, best place, worst place, low word, high word`, or `refused, line, name, reason`. |
| `./referee explain 'a googol plus one'` | Looks closely at one boast. |
| `./referee invent 1000 --seed 7` | Makes up a contest of 1,000 boasts. |

The exit code is 1 if a boast was refused, and 3 if output was lost. It's 2 for a wrong option, unreadable input, or a file that changed while it was being read.

## Write a boast
| For | Write |
|-|-|
| Positive numbers | `7`, `1,000,000`, `0.25`, `6.02e23`, `1e+21` or `1e-21`, with any number of digits, and `one` to `ten` |
| Named numbers | `hundred`, `thousand`, `million`, `billion`, `trillion`, `quadrillion`, `googol`, `googolplex` and `googolplexian`, as in `a googol` or `three hundred thousand` |
| Sums | `+` or `plus` |
| Products | `*`, `×` or `times`, and `doubled` or `tripled` |
| Powers | `^`, `to the` or `to the power of`, and `squared` or `cubed` |
| Towers | `3^^4`, which is `3^3^3^3`. The height can be any boast that's made of whole numbers. |
| The boast just before | `that`, or one of the phrases `ditto`, `double it`, `triple it`, `square it` and `cube it` |

Capitals don't matter, and spaces and tabs count alike. Powers and towers bind tightest and group from the right. Then come products, and then sums. Parentheses work as usual.

`squared` and `cubed` apply to the whole power before them, so `2^3 squared` is 64. `doubled` and `tripled` apply to the whole product. A power may follow any of the four, and then takes all that it applied to. So `2 * 3 doubled squared` is 144, and `2 * 3 squared ^ 2` is 162.

A phrase can go wherever `that` can, with one or more spaces between its words. `ditto` stands for `that`, and `double it` for `(that doubled)`, parentheses and all. The others are like it. So after a boast of 5, `double it squared` is 100, and `2 ^ double it` is 1,024.

A comma can only separate thousands, in a number's whole part, and the first group can't begin with 0. So `1,500` is fifteen hundred, and `0,500`, `1,5`, `1234,567`, `0.123,456` and `1e1,000` are refused. An exponent can have one sign, straight between its `e` or `E` and its digits. So `2e+3+1` is 2,001, and `1e +21` and `1e+-3` are refused.

### Lines and names
The name is optional. Blank lines are skipped, and so are comments, which begin with `#`. A line can end with a line feed, a carriage return or the two together, and a contest may mix those. Byte-order marks at the very start of a line are skipped, so files that begin with one can be joined.

- A name can't begin with `#`, so `#1 Fan: a googol` is a comment.
- A line's first colon always ends a name, even in a note. So `a googol # said at 10:45` is a boast of 45.
- A line with a second colon, such as `Team: Bob: 9`, is refused for that, ahead of any other reason. A comment may have any number.

## What the referee can't tell
**Small steps stop showing.** An added one stops showing at around 10^13, a doubling at around 10^(10^12), and a squaring at around 10^10^(10^12). That happens sooner along a chain of boasts that say `that`, since their errors add up. After `a trillion`, the fourth `that plus one` is already too small to show.

**One very vague boast can deny anyone the win.** `10^^10 * 0.1^10^^9` is exactly 1, but its two words are so far apart that it's too close to call against a googolplex. It isn't refused, so that contest has no winner, even on appeal. A huge power of a number near one, such as `(1 + 1e-100)^googol`, can be vague too.

**The last level is 2047.** `10^^2045` fits, and `10^^2046` is refused.

**Figures have a tolerance.** A sum, product or power of two written numbers is within one part in 10^9 of the true answer. That holds if they and the answer are between 1e-300 and 1e300, and a power's exponent is at most 10,000. In a longer boast the errors add up, and a power multiplies its base's error by the exponent. At any size, a figure after "about" is right to its last digit. If fewer than three digits are known, the referee says "somewhere between" two figures, which are rounded outward.

## Appeals
With `--appeal`, Bob's "that plus one" beats Ann's googolplex. Every win and dead heat by the words stands, and three more grounds apply to accepted boasts.

1. **Counting.** A boast is counted if it's made of whole numbers, and no number or step in it exceeds 10^18. Its `that` qualifies if the boast before was counted. Counted boasts are compared exactly.
2. **Copycats.** Boasts without `that` are equal, wherever they stand, if their text matches apart from capitals and white space. A boast that's only `that` equals the one before.
3. **Comebacks.** A comeback is a reply that's sure to be bigger, so it beats the boast before it. Let C be `that`, or a part that's itself a comeback, and let "above" mean that a part beats that number by the words. Then a comeback is:
   - a sum with C on either side;
   - a product of C and something above 1, in either order;
   - a power or tower on base C, where the base and the exponent or height are both above 1;
   - a power or tower whose exponent or height is C, on a base above 1.7.

Rulings carry over, through any number of boasts and any mix of grounds and words. Equal boasts share all their rulings, and whoever beats Bob beats everyone whom Bob beats. Nothing else is argued, so `a googolplex plus one`, written out, stays too close to call against `a googolplex`.

A contestant's best place is one more than their losses, and their worst is the number ranked, less their wins. The list goes by best place, then worst place, then who spoke first, and `--tsv` and `--top` follow it. A lone leader who needed the appeal "wins on appeal", and leaders who are all equal share the win. A win that the pair's own words don't give says "on appeal". It adds the exact gap if both are counted, or else says so if it's a comeback to that rival.

## Speed
These times are for the 54 MB file from `invent 1000000`, on a shared machine with AVX-512. Set `STET_CORES` to use fewer cores.

| | Four cores | One core |
|-|-|-|
| Every verdict, which is 359 MB of output | 0.41 s, 144 MB | 1.25 s, 123 MB |
| `--top 10` | 30 ms, 8 MB | 86 ms, 5 MB |
| `--appeal`, with every verdict | 2.2 s, 328 MB | 4.1 s, 315 MB |

Input from a pipe also takes its own size in memory. `--top` is this quick only without `--appeal`, and when the leaders are some hundreds of levels up. Otherwise it works out every boast. A tall tower on a base very near 0.066 or 1.444667 takes 5 to 35 ms each time that it's said, so a large contest of those takes many minutes.

## How it works
A word has the level in its top 12 bits and the residue in the other 52, so words compare as plain integers. A number below one is stored as the mirror image of its reciprocal.

1. The input is cut into **blocks**, which are runs of lines that don't depend on each other, so that all cores can share them (src/input.stet).
2. With `--top`, a quick reading called the **skim** picks out the boasts that are sure to be accepted and to be far below the list. Those are counted as ranked, and never worked out (src/skim.stet).
3. The other boasts are read and worked out in batches, once rounding down and once rounding up (src/listener.stet). To add a phrase, start in src/cues.stet.
4. The contestants are put in order (src/ranking.stet). An appeal gathers each boast's grounds (src/advocate.stet), and then places everyone again (src/appeal.stet).
5. The cores write the report, a stretch each (src/report.stet).

## What's proved, and what's only tested
`stet prove` checks the proofs, which are about the code that `rank` runs and cover every run that finishes. `stet test --scripts` runs the tests, which try examples and generated inputs.

**That a boast is read as it was meant, and that its true value is between its two words, are only tested.** So what's proved of a win or a place is that it follows from the words. Anything that isn't called proved below is at most tested.

### Wins and places
It's proved that a winner is bigger wherever the two numbers lie between their words, and that a win is withheld only if they could be swapped or equal. Without an appeal, the list has everyone once, in the order given above, and nobody is below a contestant that they beat. Each range of places counts exactly the sure wins and losses, and a lone leader beats everyone else.

Of an appeal, it's proved that everyone is listed once, in order, and that nobody's range of places gets wider. If each boast's grounds are right, a winner on appeal truly has the bigger number, and the two in a dead heat are truly equal. Finding the grounds is only tested. So are the exact places, who has won the contest, and the gap after "by exactly".

### Nobody is lost
It's proved that cutting the input into blocks loses and repeats nothing, if the file doesn't change meanwhile, and never parts a `that` or a phrase from the boast before it. Every boast is then ranked or refused, just once, and a contestant keeps its own name, line and value. A boast whose line has a second colon is always refused, and no boast changes an earlier one. Line endings other than line feeds, skipping byte-order marks, cutting a line at its colon and carrying `that` forward are only tested. So are the reason for a refusal, and that a bad boast doesn't change how a later one is read.

With `--top`, it's proved that a boast which is worked out and then left out loses to everyone listed. **That a skimmed boast really would be accepted, and would lose, is only tested.**

### Arithmetic
It's proved that words compare by level and then by residue. That the numbers they stand for are in the same order is only tested.

A sum in an accepted boast is proved to be at least as big as each operand, at both of its words, but products and powers have no such proof. An appeal's step on two counted numbers is proved to be exact. A numeral is proved to be accepted only if its commas separate thousands, though refusing the whole boast is only tested.

A tower is proved never to be cut down to fit. It's built a power at a time, until it's finished, stops growing or dwarfs its base, and in the last case it rises a level for each storey that's left. It's too tall only if one of those steps is. Reading its height is only tested. So are that rise on a base below e, and that a tower which settles, or whose base is below one, gets a sharp answer.

A step is proved to be called too small to show only if its result can't be told from the number that it started with. That every such added one or doubling gets its remark is only tested.

### The report
It's proved that the headline names the lone leader, if that name is valid text, or else gives the number of leaders. Each contestant to be listed gets one entry, in order, with its name and its places. Except in `--tsv`, that has its verdict against the next one. The figures, the rest of the wording and the printing itself are only tested.

### How the rest is tested
- src/cases/ has worked examples of each subject, with their whole output.
- A slow, plain referee in src/plain_*.tests has to print the same bytes as the real one, on generated contests.
- test/oracle.py checks the words, the figures and the tolerance against 70-digit arithmetic. They rely on `exp` and `ln` being off by less than one unit in the last place.
- test/appeal.py checks appeals against exact fractions.
- The other scripts in test/ judge up to a million boasts. They check that `--top`, the number of cores, line endings, byte-order marks and phrases change no ruling.

### Checked on every run
The referee stops if a low word is above its high word, if an appeal contradicts a win by the words, or if a block isn't heard exactly once. It gives no ruling if a large file's size or time has changed while it was read, but a change that keeps both isn't noticed. With `--top`, it checks that everyone listed is at or above the level below which it left boasts out, and otherwise hears the whole contest again.
