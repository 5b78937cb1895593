// What `rank --appeal` settles, and what it leaves alone.
import server/scenarios { CommandResult }
import ../main { referee }

with scenarios

test "an appeal counts up to 10^18" {
  input = "Ann: 999,999,999,999,999,000\nBob: a billion squared\nCal: that plus one\nDee: 1e18\n"
  stdout = """
    Cal wins on appeal!

    1. Cal: that plus one
       That's about 1e18: level 4, residue 0.273765.
       Adding 1 is too small to show: on level 4, rounding can hide an added 8.6e5.
       Beats Bob on appeal, with a comeback.

    2-3. Bob: a billion squared
       That's about 1e18: level 4, residue 0.273765.
       A dead heat with Dee.

    2-3. Dee: 1e18
       That's about 1e18: level 4, residue 0.273765.
       Beats Ann on appeal, by exactly 1,000.

    4. Ann: 999,999,999,999,999,000
       That's about 1e18: level 4, residue 0.273765.

    """
  expect referee("rank --appeal", input) == CommandResult { stdout }
}

test "an exponent with a plus sign is counted on appeal" {
  input = "Ann: 1e+15\nBob: 1,000,000,000,000,000\nCal: 1e+15+1\n"
  stdout = """
    Cal wins on appeal!

    1. Cal: 1e+15+1
       That's about 1e15: level 4, residue 0.234846.
       Adding 1 is too small to show: on level 4, rounding can hide an added 455.
       Beats Ann on appeal, by exactly 1.

    2-3. Ann: 1e+15
       That's about 1e15: level 4, residue 0.234846.
       A dead heat with Bob.

    2-3. Bob: 1,000,000,000,000,000
       That's about 1e15: level 4, residue 0.234846.

    """
  expect referee("rank --appeal", input) == CommandResult { stdout }
}

test "equal leaders share the win on appeal" {
  input = "Ann: 2 + 2\nBob: four\nCal: that\nDee: 3\n"
  stdout = """
    A dead heat! 3 boasts share the win.

    1-3. Ann: 2 + 2
       That's about 4: level 2, residue 0.326634.
       A dead heat with Bob.

    1-3. Bob: four
       That's about 4: level 2, residue 0.326634.
       A dead heat with Cal.

    1-3. Cal: that
       That's about 4: level 2, residue 0.326634.
       Beats Dee, with a bigger residue on level 2: about 1.333333333 times as big.

    4. Dee: 3
       That's about 3: level 2, residue 0.094047.

    """
  expect referee("rank --appeal", input) == CommandResult { stdout }
}

test "copycats are equal across refusals" {
  input =
    "Ann: a googolplex\nBob: 1 + that\nCal: infinity\nDee: that plus one\nEve: A  GOOGOLPLEX\n"
  stdout = """
    Bob wins on appeal!

    1. Bob: 1 + that
       That's about 10^1e100: level 5, residue 0.527267.
       Adding 1 is too small to show: on level 5, rounding can hide a factor of 10^1.16e89.
       Beats Ann on appeal, with a comeback.

    2-3. Ann: a googolplex
       That's about 10^1e100: level 5, residue 0.527267.
       A dead heat with Eve.

    2-3. Eve: A  GOOGOLPLEX
       That's about 10^1e100: level 5, residue 0.527267.

    Refused, on line 3. Cal: infinity
       Infinity isn't a number. Nice try.

    Refused, on line 4. Dee: that plus one
       There's no "that": it needs an accepted boast just before it.

    """
  expect referee("rank --appeal", input) == CommandResult { exit_code: 1, stdout }
}

test "equal boasts share a loss by the words" {
  input = "Ann: 2^10\nBob: 1,024\nCal: 1,024.000000000018\n"
  stdout = """
    Cal wins on appeal!

    1. Cal: 1,024.000000000018
       That's about 1,024: level 3, residue 0.660661.
       Beats Ann on appeal.

    2-3. Ann: 2^10
       That's about 1,024: level 3, residue 0.660661.
       A dead heat with Bob.

    2-3. Bob: 1,024
       That's about 1,024: level 3, residue 0.660661.

    """
  expect referee("rank --appeal", input) == CommandResult { stdout }
}

test "a comeback wins on appeal" {
  input = "Ann: a googolplex\nBob: that plus one\nCal: that doubled\nDee: a googol\n"
  stdout = """
    Cal wins on appeal!

    1. Cal: that doubled
       That's about 10^1e100: level 5, residue 0.527267.
       Doubling is too small to show: on level 5, rounding can hide a factor of 10^1.2e89.
       Beats Bob on appeal, with a comeback.

    2. Bob: that plus one
       That's about 10^1e100: level 5, residue 0.527267.
       Adding 1 is too small to show: on level 5, rounding can hide a factor of 10^1.16e89.
       Beats Ann on appeal, with a comeback.

    3. Ann: a googolplex
       That's about 10^1e100: level 5, residue 0.527267.
       Beats Dee, level 5 to level 4.

    4. Dee: a googol
       That's about 1e100: level 4, residue 0.526875.

    """
  expect referee("rank --appeal", input) == CommandResult { stdout }
}

test "on appeal, ditto is an echo and double it is a comeback" {
  input = "Ann: a googolplex\nBob: ditto\nCal: double it\n"
  stdout = """
    Cal wins on appeal!

    1. Cal: double it
       That's about 10^1e100: level 5, residue 0.527267.
       Doubling is too small to show: on level 5, rounding can hide a factor of 10^1.16e89.
       Beats Ann on appeal.

    2-3. Ann: a googolplex
       That's about 10^1e100: level 5, residue 0.527267.
       A dead heat with Bob.

    2-3. Bob: ditto
       That's about 10^1e100: level 5, residue 0.527267.

    """
  expect referee("rank --appeal", input) == CommandResult { stdout }
}

test "an appeal leaves other close calls as they were" {
  input = "Ann: a googolplex\nBob: that plus one\nCal: that times 0.5\nDee: a googolplex plus one\n"
  stdout = """
    Too close to call! Any of 3 boasts could be the biggest.

    1-3. Bob: that plus one
       That's about 10^1e100: level 5, residue 0.527267.
       Adding 1 is too small to show: on level 5, rounding can hide a factor of 10^1.16e89.
       Too close to call against Cal: on level 5, rounding can hide a factor of 10^1.22e89.

    1-4. Cal: that times 0.5
       That's about 10^1e100: level 5, residue 0.527267.
       Multiplying by 0.5 is too small to show: on level 5, rounding can hide a factor of 10^1.22e89.
       Too close to call against Dee: on level 5, rounding can hide a factor of 10^1.22e89.

    1-4. Dee: a googolplex plus one
       That's about 10^1e100: level 5, residue 0.527267.
       Adding 1 is too small to show: on level 5, rounding can hide a factor of 10^1.16e89.
       Too close to call against Ann: on level 5, rounding can hide a factor of 10^1.16e89.

    2-4. Ann: a googolplex
       That's about 10^1e100: level 5, residue 0.527267.

    """
  expect referee("rank --appeal", input) == CommandResult { stdout }
}

test "--tsv gives an appeal's order and places" {
  input = "Ann: 9^^9\nBob: that squared\nCal: (that + 1) million\nDee: that^1\nEve: 7\n"
  stdout = "ranked\t3\tCal\t1\t2\t00b19e275ee14196\t00b19e275ee141b9\n"
    + "ranked\t4\tDee\t1\t4\t00b19e275ee14196\t00b19e275ee141b9\n"
    + "ranked\t2\tBob\t2\t3\t00b19e275ee14196\t00b19e275ee141b7\n"
    + "ranked\t1\tAnn\t3\t4\t00b19e275ee14196\t00b19e275ee141b6\n"
    + "ranked\t5\tEve\t5\t5\t002aa6d44d467eda\t002aa6d44d467edf\n"
  expect referee("rank --appeal --tsv", input) == CommandResult { stdout }
}

test "--top lists the start of an appeal's ruling" {
  input = "Ann: 10^^100\nBob: that plus one\nCal: that plus one\nDee: 10 ^^ 100\n"
  stdout = """
    Cal wins on appeal!

    1. Cal: that plus one
       That's about a tower of 98 tens topped by 1e10: level 102, residue 0.143602.
       Adding 1 is too small to show: on level 102, rounding can hide even a squaring.
       Beats Bob on appeal, with a comeback.

    ...and 3 more ranked.

    """
  expect referee("rank --appeal --top 1", input) == CommandResult { stdout }
}

test "an appeal may have nobody to hear" {
  expect referee("rank --appeal", "# Nobody came.\n\n")
    == CommandResult { stdout: "Nobody made a boast that I can judge.\n" }
}
