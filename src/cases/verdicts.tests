// What `rank` prints for a contest, and how `--top` and `--tsv` change it.
import server/scenarios { CommandResult }
import ../main { referee }

with scenarios

// README.md shows this one.
test "a contest, in full" {
  input = "Ann: a googolplex\nBob: that plus one\nCal: infinity\nDee: 9^9^9^9\nEve: 0.5"
  stdout = """
    Dee wins!

    1. Dee: 9^9^9^9
       That's about 10^10^369,693,099.6: level 6, residue 0.101111.
       Beats Ann, level 6 to level 5.

    2-3. Ann: a googolplex
       That's about 10^1e100: level 5, residue 0.527267.
       Too close to call against Bob: on level 5, rounding can hide a factor of 10^1.16e89.

    2-3. Bob: that plus one
       That's about 10^1e100: level 5, residue 0.527267.
       Adding 1 is too small to show: on level 5, rounding can hide a factor of 10^1.16e89.
       Beats Eve, level 5 to level 0.

    4. Eve: 0.5
       That's about 0.5: level 0, so it's its own residue.

    Refused, on line 3. Cal: infinity
       Infinity isn't a number. Nice try.

    """
  expect referee("rank", input) == CommandResult { exit_code: 1, stdout }
}

test "a win's reason goes by the levels that are shown" {
  input = "Ann: 3\nBob: 2.718281828459044\nCal: 0.5*2\nDee: 0.9\n"
  stdout = """
    Ann wins!

    1. Ann: 3
       That's about 3: level 2, residue 0.094047.
       Beats Bob, level 2 to level 1: about 1.103638324 times as big.

    2. Bob: 2.718281828459044
       That's about 2.718281828: level 1, residue 0.999999.
       Beats Cal, with a bigger residue on level 1.

    3. Cal: 0.5*2
       That's about 1: level 1, residue 0.000000.
       Beats Dee, level 1 to level 0.

    4. Dee: 0.9
       That's about 0.9: level 0, so it's its own residue.

    """
  expect referee("rank", input) == CommandResult { stdout }
}

test "a win's reason goes by the level of a rival who isn't listed" {
  input = "Ann: 2.718281828459045\nBob: 2.7\nCal: 2\n"
  stdout = """
    Ann wins!

    1. Ann: 2.718281828459045
       That's about 2.718281828: level 2, residue 0.000000.
       Beats Bob, level 2 to level 1: about 1.006771048 times as big.

    ...and 2 more ranked.

    """
  expect referee("rank --top 1", input) == CommandResult { stdout }
}

test "--top shortens the lists but not the ruling" {
  stdout = """
    Too close to call! Any of 2 boasts could be the biggest.

    ...and 3 more ranked.

    ...and 1 more refused.

    """
  expect referee("rank --top 0", "2+2\n4\n3\n0") == CommandResult { exit_code: 1, stdout }
}

test "--tsv prints a row for each boast" {
  stdout = "ranked\t3\tCal\t1\t1\t003a8acf9ac05e53\t003a8acf9ac05e58\n"
    + "ranked\t1\tAnn\t2\t2\t0010000000000000\t0010000000000000\n"
    + "refused\t2\tBob\tZero is nothing to boast about. Positive numbers only.\n"
  expect referee("rank --tsv", "Ann: 1\nBob: 0\nCal: 1000\n")
    == CommandResult { exit_code: 1, stdout }
}

test "errors add up along a chain, until an added one doesn't show" {
  input = "Ann: a trillion\nBob: that plus one\nCal: that plus one\nDee: that plus one\nEve: that plus one\n"
  stdout = """
    Too close to call! Any of 2 boasts could be the biggest.

    1-2. Eve: that plus one
       That's about 1e12: level 4, residue 0.182025.
       Adding 1 is too small to show: on level 4, rounding can hide an added 1.23.
       Too close to call against Dee: on level 4, rounding can hide an added 2.12.

    1-2. Dee: that plus one
       That's about 1e12: level 4, residue 0.182025.
       Beats Cal, with a bigger residue on level 4, by a whisker.

    3. Cal: that plus one
       That's about 1e12: level 4, residue 0.182025.
       Beats Bob, with a bigger residue on level 4, by a whisker.

    4. Bob: that plus one
       That's about 1e12: level 4, residue 0.182025.
       Beats Ann, with a bigger residue on level 4, by a whisker.

    5. Ann: a trillion
       That's about 1e12: level 4, residue 0.182025.

    """
  expect referee("rank", input) == CommandResult { stdout }
}
