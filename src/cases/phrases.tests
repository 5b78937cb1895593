// The phrases that stand for "that", such as "ditto" and "double it".
import server/scenarios { CommandResult }
import ../main { referee }

with scenarios

test "ditto is the boast before" {
  input = "Ann: 7\nBob: DITTO\nCal: ditto times ditto\nDee: that plus one\n"
  stdout = "ranked\t4\tDee\t1\t1\t0034f7a6986721fc\t0034f7a69867220d\n"
    + "ranked\t3\tCal\t2\t2\t0034e812dda4d15d\t0034e812dda4d167\n"
    + "ranked\t1\tAnn\t3\t4\t002aa6d44d467eda\t002aa6d44d467edf\n"
    + "ranked\t2\tBob\t3\t4\t002aa6d44d467eda\t002aa6d44d467edf\n"
  expect referee("rank --tsv", input) == CommandResult { stdout }
}

test "each verb makes a phrase" {
  input = "Ann: 5\nBob: double it\nCal: triple it\nDee: square it\nEve: cube it\n"
  stdout = """
    Eve wins!

    1. Eve: cube it
       That's about 729,000,000: level 4, residue 0.098843.
       Beats Dee, level 4 to level 3: about 810,000 times as big.

    2. Dee: square it
       That's about 900: level 3, residue 0.650904.
       Beats Cal, with a bigger residue on level 3: about 30 times as big.

    3. Cal: triple it
       That's about 30: level 3, residue 0.202228.
       Beats Bob, level 3 to level 2: about 3 times as big.

    4. Bob: double it
       That's about 10: level 2, residue 0.834032.
       Beats Ann, with a bigger residue on level 2: about 2 times as big.

    5. Ann: 5
       That's about 5: level 2, residue 0.475884.

    """
  expect referee("rank", input) == CommandResult { stdout }
}

test "a phrase is one operand" {
  input =
    "Ann: 5\nBob: double it plus one\nCal: 3\nDee: double it squared\nEve: 4\nFay: 2 ^ double it\n"
  stdout = """
    Fay wins!

    1. Fay: 2 ^ double it
       That's about 256: level 3, residue 0.538204.
       Beats Dee, with a bigger residue on level 3: about 7.111111111 times as big.

    2. Dee: double it squared
       That's about 36: level 3, residue 0.244000.
       Beats Bob, level 3 to level 2: about 3.272727273 times as big.

    3. Bob: double it plus one
       That's about 11: level 2, residue 0.874591.
       Beats Ann, with a bigger residue on level 2: about 2.2 times as big.

    4. Ann: 5
       That's about 5: level 2, residue 0.475884.
       Beats Eve, with a bigger residue on level 2: about 1.25 times as big.

    5. Eve: 4
       That's about 4: level 2, residue 0.326634.
       Beats Cal, with a bigger residue on level 2: about 1.333333333 times as big.

    6. Cal: 3
       That's about 3: level 2, residue 0.094047.

    """
  expect referee("rank", input) == CommandResult { stdout }
}

test "a phrase is printed as it was said, with its remark" {
  input = "Ann: a googolplex\nBob: Double   IT\n"
  stdout = """
    Too close to call! Any of 2 boasts could be the biggest.

    1-2. Ann: a googolplex
       That's about 10^1e100: level 5, residue 0.527267.
       Too close to call against Bob: on level 5, rounding can hide a factor of 10^1.16e89.

    1-2. Bob: Double   IT
       That's about 10^1e100: level 5, residue 0.527267.
       Doubling is too small to show: on level 5, rounding can hide a factor of 10^1.16e89.

    """
  expect referee("rank", input) == CommandResult { stdout }
}

test "a phrase is refused where that would be" {
  input = "Ann: ditto\nBob: 5\nCal: 5 ditto\nDee: square it\n"
  stdout = """
    Bob wins!

    1. Bob: 5
       That's about 5: level 2, residue 0.475884.

    Refused, on line 1. Ann: ditto
       There's no "that": it needs an accepted boast just before it.

    Refused, on line 3. Cal: 5 ditto
       I didn't expect "ditto" there.

    Refused, on line 4. Dee: square it
       There's no "that": it needs an accepted boast just before it.

    """
  expect referee("rank", input) == CommandResult { exit_code: 1, stdout }
}

test "the words of a phrase are unknown outside it" {
  input = "Ann: 2\nBob: double that\nCal: 3\nDee: it plus one\nEve: 4\nFay: double 5\nGus: 5\nHal: cubeit\n"
  stdout = "ranked\t7\tGus\t1\t1\t00279d3995b9648f\t00279d3995b96494\n"
    + "ranked\t5\tEve\t2\t2\t002539e4d885c20e\t002539e4d885c212\n"
    + "ranked\t3\tCal\t3\t3\t002181384b7dfa1f\t002181384b7dfa25\n"
    + "ranked\t1\tAnn\t4\t4\t001b17217f7d1cf6\t001b17217f7d1cf9\n"
    + "refused\t2\tBob\tI don't know what \"double\" means.\n"
    + "refused\t4\tDee\tI don't know what \"it\" means.\n"
    + "refused\t6\tFay\tI don't know what \"double\" means.\n"
    + "refused\t8\tHal\tI don't know what \"cubeit\" means.\n"
  expect referee("rank --tsv", input) == CommandResult { exit_code: 1, stdout }
}
