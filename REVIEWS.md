# Reviews

## 2027-01-06, of 29d97a2
**No bug found.**

### What I tried
- **Phrases.** Two million random boasts against their written-out forms, with and without `--appeal`. About as many garbled boasts without phrases got the same output from the build before the phrases.
- **Appeals.** 4,400 contests of 70 boasts, full of close calls, against an appeal that I wrote from README.md and that rules on every pair. They included the edges at 1, 1.7 and 10^18.
- **`--top` and line endings.** 255 contests of 30,000 lines, with garbled lines, comments and names such as "Ditto", against the full list. Each had all three endings, from files and pipes, on one to four cores.
- **Arithmetic.** test/oracle.py on 72,000 new boasts. I used its 70-digit arithmetic on "somewhere between" and "times as big" too.
- **Size.** Boasts of a million steps or parentheses, ten million digits or blank lines, and 300,000 of `square it` each took about a second or less. 300,000 towers on random bases below 1.444 took one or two.
- **Files.** One that's added to, cut short or rewritten while it's read gets no ruling. One that's replaced by a rename, or removed, is judged as it was. I also tried a link, partly read standard input, a full disk, odd bytes, a contest twice over, and the referee's own output.

### For the owner to decide
I saw each of these. They follow from what README.md or NOTES.md says, but could hurt a user. The first four can name the wrong winner with no warning, and exit with 0.

1. **A note with a colon replaces the boast.** `Ann: a googol # said at 10:45` is ranked as 45, and loses to `Bob: 100`. Should a line with two colons be refused, or remarked on?
2. **A name that begins with `#` is a comment.** With the lines `Ann: 5`, `#1 Fan: a googol` and `Bob: double it`, Bob wins with 10, and the fan isn't mentioned.
3. **A comment can win when files are joined.** Take a file with a byte-order mark, `# Year: 2027` and `Ann: 5`. Alone it gives `Ann wins!`, but `cat f f | referee rank` gives `# Year wins!`, since the second `#` comes after an invisible mark. Should a mark be skipped at the start of any line?
4. **A rewrite that keeps the file's size and time isn't noticed.** A file had `Ann: 5`, 60,000 lines of `0.07^^googol`, and `Bob: 4`. During the run I changed those to `Ann: 9` and `Bob: 8` in place, and put the time back. It said `Bob wins!`, though Ann wins both versions. README.md names this gap, but NOTES.md promises no ruling on any such file that's written to.
5. **Towers near a limit are slow, even when repeated.** 2,000 lines of `0.066^^googol`, which is 28 KB, took 18 s. SPEC.md asks for a few hundred thousand made-up boasts in seconds.
6. **Some small numbers are refused.** `1^10^^9999` is 1, but is "too tall". `1.44466786^^googol` is below e, but is unsettled. `1e+21`, as many programs print it, gets `I don't know what "e" means.`
7. **An appeal depends on the wording.** `a googolplex plus one` stays too close to call against `a googolplex`, where `that plus one` wins.

### What's called proved
README.md said more than the claims do in three places, which I've reworded. In a scratch copy, each slip below left the changed function's claims proved. None of them is in the program.
- **"One boast doesn't spoil another"** isn't proved of a later boast's value. If `Batch.refuse` keeps the waiting operators, then `5` after `100 + zillion` is 105.
- **`--top`.** No claim ties the cutoff that the skim uses to the one that the list is checked against. `Listener.hear` can give the skim level 2047 for any cutoff above 0.
- **Towers.** On a base of one or less, any range that covers two neighboring storeys meets the claim. So `0.5^^2` could be "somewhere between 0.499 and 1".

## 2027-01-07, of d100704
**No bug found.** I looked where the review above didn't, and its seven cases are still open.

### What I tried
- **Tall towers.** test/oracle.py stops at nine storeys, so I used its 70-digit arithmetic on 10,000 towers of 10 to 4,000. Their bases were tiny, huge, near 1, and on both sides of 0.066 and e^(1/e). Each was between its words, or was rightly refused. None of 870,000 towers on bases that settle or swing was refused.
- **Grammar.** 120,000 boasts that I built from README.md with known values. They had few parentheses, operators in words, names, `that`, commas, leading zeros and exponents of up to 40 digits. The words and figures were right. No amount in digits after "rounding can hide" was too low, in the 20,000 boasts where I checked that.
- **`explain`.** 10,000 boasts, with each logarithm against 70-digit arithmetic, and each "If the next child says" against what `rank` then does. An added one or a doubling got its remark just when it didn't show.
- **Extremes.** 1.2 million boasts that mix the last level, its reciprocal, the edges of levels and of figures, and very vague numbers. None caused a panic, and `--top` agreed with the full list, with and without `--appeal`.
- **Size.** 20 million boasts took 7 s, and a pipe of 4.5 GB was judged rightly. To try to slow it, I gave it 300,000 vague boasts, near ties, refusals, remarks, and names that aren't ASCII. Each contest took under a second.
- **Streams and options.** A writer or a reader that pauses for 75 s, a named pipe, nonblocking pipes, a terminal, closed streams, output added to its own input, UTF-16, and wrong or extreme options.
- **Processors.** The output was the same on 1 to 64 cores, and under valgrind, which has no AVX-512.

### For the owner to decide
I saw each of these. None names a wrong winner by the written rules.

8. **One vague boast can deny anyone the win.** `10^^10 * 0.1^10^^9` is exactly 1. Against `Ann: a googolplex` and `Bob: 5`, it gets `Too close to call!` and places 1-3, even on appeal. A taller one would do that to any contest. Should a boast that's so vague be refused?
9. **Comebacks lose their added one early.** README.md says that it stops showing at around 10^13, but errors add up from child to child. After `a trillion`, the fourth `that plus one` is too small to show, and nobody wins. Written out, `1,000,000,000,003 plus one` shows. With `--appeal`, that child wins. After `a billion`, it takes about 6,200 comebacks.
10. **`squared` after `doubled` takes the whole product.** `2 * 3 doubled squared` and `2 * 3 doubled ^ 2` are 144, with no remark. README.md says that powers bind tightest, so a reader could expect 72, which is `2 * (3 doubled) squared`.
11. **A verdict can name a different level from the line above it.** With `A: 0.5*2` and `B: 0.9`, A is `about 1: level 1, residue 0.000000`, and then `Beats B, with a bigger residue on level 0`. The win is right, but the reason is puzzling. `2.718281828459045` against `2.7` does the same.
