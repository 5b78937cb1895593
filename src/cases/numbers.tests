// How numbers are written, and which ones are refused.
import server/scenarios { CommandResult }
import ../main { referee }

with scenarios

test "a decimal comma doesn't win" {
  input = "Ann: 0,500\nBob: 7\n"
  stdout = """
    Bob wins!

    1. Bob: 7
       That's about 7: level 2, residue 0.665729.

    Refused, on line 1. Ann: 0,500
       Commas only separate thousands, as in 1,000. A half is 0.5.

    """
  expect referee("rank", input) == CommandResult { exit_code: 1, stdout }
}

test "a half with a decimal comma isn't called zero" {
  expect referee("explain 0,5") == CommandResult {
    exit_code: 1,
    stdout: "Refused. Commas only separate thousands, as in 1,000. A half is 0.5.\n",
  }
}

test "commas separate thousands, or are in a name" {
  input = "Ann: 2 * (1234,567)\nBob: that plus one\nCal: 1,000.5\nRoom 0,1: 007\n"
    + "Eve: 1,000,00\nFay: 1e1,000\nGus: 1,500\n"
  stdout = """
    Gus wins!

    1. Gus: 1,500
       That's about 1,500: level 3, residue 0.687975.
       Beats Cal, with a bigger residue on level 3: about 1.499250375 times as big.

    2. Cal: 1,000.5
       That's about 1,000.5: level 3, residue 0.658926.
       Beats Room 0,1, level 3 to level 2: about 142.9285714 times as big.

    3. Room 0,1: 007
       That's about 7: level 2, residue 0.665729.

    Refused, on line 1. Ann: 2 * (1234,567)
       Commas only separate thousands, as in 1,000. A half is 0.5.

    Refused, on line 2. Bob: that plus one
       There's no "that": it needs an accepted boast just before it.

    Refused, on line 5. Eve: 1,000,00
       Commas only separate thousands, as in 1,000. A half is 0.5.

    Refused, on line 6. Fay: 1e1,000
       Commas only separate thousands, as in 1,000. A half is 0.5.

    """
  expect referee("rank", input) == CommandResult { exit_code: 1, stdout }
}

test "--top doesn't count a number with a stray comma as ranked" {
  input = "Ann: 10^^900\nBob: 10^^800\nCal: 012,345\nDee: 12,345\n"
  stdout = """
    Ann wins!

    1. Ann: 10^^900
       That's about a tower of 898 tens topped by 1e10: level 902, residue 0.143602.
       Beats Bob, level 902 to level 802.

    ...and 2 more ranked.

    Refused, on line 3. Cal: 012,345
       Commas only separate thousands, as in 1,000. A half is 0.5.

    """
  expect referee("rank --top 1", input) == CommandResult { exit_code: 1, stdout }
}

test "an exponent may have a plus sign" {
  input =
    "Ann: 1e+21\nBob: 6.02E+23\nCal: 2e+3+1\nDee: 1e+\nEve: 1e +21\nFay: 1e+-3\nGus: 1e+1,000\n"
  stdout = """
    Bob wins!

    1. Bob: 6.02E+23
       That's about 6.02e23: level 4, residue 0.327149.
       Beats Ann, with a bigger residue on level 4: about 602 times as big.

    2. Ann: 1e+21
       That's about 1e21: level 4, residue 0.304142.
       Beats Cal, level 4 to level 3: about 4.997501249e17 times as big.

    3. Cal: 2e+3+1
       That's about 2,001: level 3, residue 0.707214.

    Refused, on line 4. Dee: 1e+
       I don't know what "e" means.

    Refused, on line 5. Eve: 1e +21
       I don't know what "e" means.

    Refused, on line 6. Fay: 1e+-3
       I don't know what "e" means.

    Refused, on line 7. Gus: 1e+1,000
       Commas only separate thousands, as in 1,000. A half is 0.5.

    """
  expect referee("rank", input) == CommandResult { exit_code: 1, stdout }
}

test "a power after doubled takes the whole product" {
  input =
    "Ann: 2 * 3 doubled squared\nBob: that doubled ^ 0.5\nCal: 2^3 squared\nDee: 2^2 hundred\n"
  stdout = """
    Dee wins!

    1. Dee: 2^2 hundred
       That's about 1.606938044e60: level 4, residue 0.467315.
       Beats Ann, level 4 to level 3: about 1.115929197e58 times as big.

    2. Ann: 2 * 3 doubled squared
       That's about 144: level 3, residue 0.472115.
       Beats Cal, with a bigger residue on level 3: about 2.25 times as big.

    3. Cal: 2^3 squared
       That's about 64: level 3, residue 0.354344.
       Beats Bob, with a bigger residue on level 3: about 3.771236166 times as big.

    4. Bob: that doubled ^ 0.5
       That's about 16.97056275: level 3, residue 0.039989.

    """
  expect referee("rank", input) == CommandResult { stdout }
}

test "towers that settle or swing, and numbers below one" {
  input = "Ann: 1\nBob: 1^googol\nCal: 0.1^googol\nDee: 1.25^^googol\nEve: 0.0625^^googol\n"
  stdout = """
    Dee wins!

    1. Dee: 1.25^^googol
       That's about 1.352203514: level 1, residue 0.301735.
       Beats Ann, with a bigger residue on level 1.

    2-3. Ann: 1
       That's exactly 1: level 1, residue 0.000000.
       A dead heat with Bob.

    2-3. Bob: 1^googol
       That's exactly 1: level 1, residue 0.000000.
       Beats Eve, level 1 to level 0.

    4. Eve: 0.0625^^googol
       That's somewhere between 0.249 and 0.501.
       Beats Cal, with a bigger residue on level 0.

    5. Cal: 0.1^googol
       That's about 1/10^1e100: level 0, so it's its own residue.

    """
  expect referee("rank", input) == CommandResult { stdout }
}
