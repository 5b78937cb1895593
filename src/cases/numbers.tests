// How numbers are written, and which ones are refused.
import server/scenarios { CommandResult }
import ../main { referee }

with scenarios

test "a decimal comma doesn't win" {
  input = "Ann: 0,500\nBob: 7\n"
  stdout = """
    Bob wins!

    1. Bob: 7
       That's about 7: level 2, residue 0.665729.

    Refused, on line 1. Ann: 0,500
       Commas only separate thousands, as in 1,000. A half is 0.5.

    """
  expect referee("rank", input) == CommandResult { exit_code: 1, stdout }
}

test "a half with a decimal comma isn't called zero" {
  expect referee("explain 0,5") == CommandResult {
    exit_code: 1,
    stdout: "Refused. Commas only separate thousands, as in 1,000. A half is 0.5.\n",
  }
}

test "commas separate thousands, or are in a name" {
  input = "Ann: 2 * (1234,567)\nBob: that plus one\nCal: 1,000.5\nRoom 0,1: 007\n"
    + "Eve: 1,000,00\nFay: 1e1,000\nGus: 1,500\n"
  stdout = """
    Gus wins!

    1. Gus: 1,500
       That's about 1,500: level 3, residue 0.687975.
       Beats Cal, with a bigger residue on level 3: about 1.499250375 times as big.

    2. Cal: 1,000.5
       That's about 1,000.5: level 3, residue 0.658926.
       Beats Room 0,1, level 3 to level 2: about 142.9285714 times as big.

    3. Room 0,1: 007
       That's about 7: level 2, residue 0.665729.

    Refused, on line 1. Ann: 2 * (1234,567)
       Commas only separate thousands, as in 1,000. A half is 0.5.

    Refused, on line 2. Bob: that plus one
       There's no "that": it needs an accepted boast just before it.

    Refused, on line 5. Eve: 1,000,00
       Commas only separate thousands, as in 1,000. A half is 0.5.

    Refused, on line 6. Fay: 1e1,000
       Commas only separate thousands, as in 1,000. A half is 0.5.

    """
  expect referee("rank", input) == CommandResult { exit_code: 1, stdout }
}

test "--top doesn't count a number with a stray comma as ranked" {
  input = "Ann: 10^^900\nBob: 10^^800\nCal: 012,345\nDee: 12,345\n"
  stdout = """
    Ann wins!

    1. Ann: 10^^900
       That's about a tower of 898 tens topped by 1e10: level 902, residue 0.143602.
       Beats Bob, level 902 to level 802.

    ...and 2 more ranked.

    Refused, on line 3. Cal: 012,345
       Commas only separate thousands, as in 1,000. A half is 0.5.

    """
  expect referee("rank --top 1", input) == CommandResult { exit_code: 1, stdout }
}

test "an exponent may have a plus sign" {
  input =
    "Ann: 1e+21\nBob: 6.02E+23\nCal: 2e+3+1\nDee: 1e+\nEve: 1e +21\nFay: 1e+-3\nGus: 1e+1,000\n"
  stdout = """
    Bob wins!

    1. Bob: 6.02E+23
       That's about 6.02e23: level 4, residue 0.327149.
       Beats Ann, with a bigger residue on level 4: about 602 times as big.

    2. Ann: 1e+21
       That's about 1e21: level 4, residue 0.304142.
       Beats Cal, level 4 to level 3: about 4.997501249e17 times as big.

    3. Cal: 2e+3+1
       That's about 2,001: level 3, residue 0.707214.

    Refused, on line 4. Dee: 1e+
       I don't know what "e" means.

    Refused, on line 5. Eve: 1e +21
       I don't know what "e" means.

    Refused, on line 6. Fay: 1e+-3
       I don't know what "e" means.

    Refused, on line 7. Gus: 1e+1,000
       Commas only separate thousands, as in 1,000. A half is 0.5.

    """
  expect referee("rank", input) == CommandResult { exit_code: 1, stdout }
}

test "explain gives its reason for a refusal" {
  expect referee("explain 10^^9999") == CommandResult {
    exit_code: 1,
    stdout: "Refused. That tower is too tall for my word, which stops at level 2047.\n",
  }
}
