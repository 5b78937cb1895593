// These tests run the real main on a simulated machine.
import server/scenarios { CommandResult, run_command, start_command, write_file }
import ./plain_contest { Results }
import ./samples { any_contest }

with scenarios

fn with_tool(scene: fn()) {
  scenarios.run(main, autostart: false, files: [("boasts", "Ann: 2\r\nBob: 3\r\n")], scene)
}

// Runs one command, on a machine of its own.
pub fn referee(arguments: Str, input: [u8] = []) -> CommandResult {
  var result: CommandResult? = none
  with_tool(() => result = run_command(arguments, input: input))
  result else panic("the scene has run")
}

test "explain gives its reason for a refusal" {
  expect referee("explain 10^^9999") == CommandResult {
    exit_code: 1,
    stdout: "Refused. That tower is too tall for my word, which stops at level 2047.\n",
  }
}

test "a contest, in full" {
  input = "Ann: a googolplex\nBob: that plus one\nCal: infinity\nDee: 9^9^9^9\nEve: 0.5"
  stdout = """
    Dee wins!

    1. Dee: 9^9^9^9
       That's about 10^10^369,693,099.6: level 6, residue 0.101111.
       Beats Ann, level 6 to level 5.

    2-3. Ann: a googolplex
       That's about 10^1e100: level 5, residue 0.527267.
       Too close to call against Bob: on level 5, rounding can hide a factor of 10^1.16e89.

    2-3. Bob: that plus one
       That's about 10^1e100: level 5, residue 0.527267.
       Adding 1 is too small to show: on level 5, rounding can hide a factor of 10^1.16e89.
       Beats Eve, level 5 to level 0.

    4. Eve: 0.5
       That's about 0.5: level 0, so it's its own residue.

    Refused, on line 3. Cal: infinity
       Infinity isn't a number. Nice try.

    """
  expect referee("rank", input) == CommandResult { exit_code: 1, stdout }
}

test "--top shortens the lists but not the ruling" {
  stdout = """
    Too close to call! Any of 2 boasts could be the biggest.

    ...and 3 more ranked.

    ...and 1 more refused.

    """
  expect referee("rank --top 0", "2+2\n4\n3\n0") == CommandResult { exit_code: 1, stdout }
}

test "--tsv prints a row for each boast" {
  stdout = "ranked\t3\tCal\t1\t1\t003a8acf9ac05e53\t003a8acf9ac05e58\n"
    + "ranked\t1\tAnn\t2\t2\t0010000000000000\t0010000000000000\n"
    + "refused\t2\tBob\tZero is nothing to boast about. Positive numbers only.\n"
  expect referee("rank --tsv", "Ann: 1\nBob: 0\nCal: 1000\n")
    == CommandResult { exit_code: 1, stdout }
}

test "a decimal comma doesn't win" {
  input = "Ann: 0,500\nBob: 7\n"
  stdout = """
    Bob wins!

    1. Bob: 7
       That's about 7: level 2, residue 0.665729.

    Refused, on line 1. Ann: 0,500
       Commas only separate thousands, as in 1,000. A half is 0.5.

    """
  expect referee("rank", input) == CommandResult { exit_code: 1, stdout }
}

test "a half with a decimal comma isn't called zero" {
  expect referee("explain 0,5") == CommandResult {
    exit_code: 1,
    stdout: "Refused. Commas only separate thousands, as in 1,000. A half is 0.5.\n",
  }
}

test "commas separate thousands, or are in a name" {
  input = "Ann: 2 * (1234,567)\nBob: that plus one\nCal: 1,000.5\nRoom 0,1: 007\n"
    + "Eve: 1,000,00\nFay: 1e1,000\nGus: 1,500\n"
  stdout = """
    Gus wins!

    1. Gus: 1,500
       That's about 1,500: level 3, residue 0.687975.
       Beats Cal, with a bigger residue on level 3: about 1.499250375 times as big.

    2. Cal: 1,000.5
       That's about 1,000.5: level 3, residue 0.658926.
       Beats Room 0,1, level 3 to level 2: about 142.9285714 times as big.

    3. Room 0,1: 007
       That's about 7: level 2, residue 0.665729.

    Refused, on line 1. Ann: 2 * (1234,567)
       Commas only separate thousands, as in 1,000. A half is 0.5.

    Refused, on line 2. Bob: that plus one
       There's no "that": it needs an accepted boast just before it.

    Refused, on line 5. Eve: 1,000,00
       Commas only separate thousands, as in 1,000. A half is 0.5.

    Refused, on line 6. Fay: 1e1,000
       Commas only separate thousands, as in 1,000. A half is 0.5.

    """
  expect referee("rank", input) == CommandResult { exit_code: 1, stdout }
}

test "--top doesn't count a number with a stray comma as ranked" {
  input = "Ann: 10^^900\nBob: 10^^800\nCal: 012,345\nDee: 12,345\n"
  stdout = """
    Ann wins!

    1. Ann: 10^^900
       That's about a tower of 898 tens topped by 1e10: level 902, residue 0.143602.
       Beats Bob, level 902 to level 802.

    ...and 2 more ranked.

    Refused, on line 3. Cal: 012,345
       Commas only separate thousands, as in 1,000. A half is 0.5.

    """
  expect referee("rank --top 1", input) == CommandResult { exit_code: 1, stdout }
}

test "a carriage return ends a line" {
  input = "Ann: a googolplex\rBob: 7\r"
  stdout = """
    Ann wins!

    1. Ann: a googolplex
       That's about 10^1e100: level 5, residue 0.527267.
       Beats Bob, level 5 to level 2.

    2. Bob: 7
       That's about 7: level 2, residue 0.665729.

    """
  expect referee("rank", input) == CommandResult { stdout }
}

test "a contest may mix its line endings" {
  input = "# Recess\rAnn: 5\r\n\rthat plus one\n\rCal: infinity\r\r\n4"
  stdout = """
    Line 4 wins!

    1. Line 4: that plus one
       That's about 6: level 2, residue 0.583198.
       Beats Ann, with a bigger residue on level 2: about 1.2 times as big.

    2. Ann: 5
       That's about 5: level 2, residue 0.475884.
       Beats Line 8, with a bigger residue on level 2: about 1.25 times as big.

    3. Line 8: 4
       That's about 4: level 2, residue 0.326634.

    Refused, on line 6. Cal: infinity
       Infinity isn't a number. Nice try.

    """
  expect referee("rank", input) == CommandResult { exit_code: 1, stdout }
}

test "a comeback wins on appeal" {
  input = "Ann: a googolplex\nBob: that plus one\nCal: that doubled\nDee: a googol\n"
  stdout = """
    Cal wins on appeal!

    1. Cal: that doubled
       That's about 10^1e100: level 5, residue 0.527267.
       Doubling is too small to show: on level 5, rounding can hide a factor of 10^1.2e89.
       Beats Bob on appeal, with a comeback.

    2. Bob: that plus one
       That's about 10^1e100: level 5, residue 0.527267.
       Adding 1 is too small to show: on level 5, rounding can hide a factor of 10^1.16e89.
       Beats Ann on appeal, with a comeback.

    3. Ann: a googolplex
       That's about 10^1e100: level 5, residue 0.527267.
       Beats Dee, level 5 to level 4.

    4. Dee: a googol
       That's about 1e100: level 4, residue 0.526875.

    """
  expect referee("rank --appeal", input) == CommandResult { stdout }
}

test "equal leaders share the win on appeal" {
  input = "Ann: 2 + 2\nBob: four\nCal: that\nDee: 3\n"
  stdout = """
    A dead heat! 3 boasts share the win.

    1-3. Ann: 2 + 2
       That's about 4: level 2, residue 0.326634.
       A dead heat with Bob.

    1-3. Bob: four
       That's about 4: level 2, residue 0.326634.
       A dead heat with Cal.

    1-3. Cal: that
       That's about 4: level 2, residue 0.326634.
       Beats Dee, with a bigger residue on level 2: about 1.333333333 times as big.

    4. Dee: 3
       That's about 3: level 2, residue 0.094047.

    """
  expect referee("rank --appeal", input) == CommandResult { stdout }
}

test "an appeal counts up to 10^18" {
  input = "Ann: 999,999,999,999,999,000\nBob: a billion squared\nCal: that plus one\nDee: 1e18\n"
  stdout = """
    Cal wins on appeal!

    1. Cal: that plus one
       That's about 1e18: level 4, residue 0.273765.
       Adding 1 is too small to show: on level 4, rounding can hide an added 8.6e5.
       Beats Bob on appeal, with a comeback.

    2-3. Bob: a billion squared
       That's about 1e18: level 4, residue 0.273765.
       A dead heat with Dee.

    2-3. Dee: 1e18
       That's about 1e18: level 4, residue 0.273765.
       Beats Ann on appeal, by exactly 1,000.

    4. Ann: 999,999,999,999,999,000
       That's about 1e18: level 4, residue 0.273765.

    """
  expect referee("rank --appeal", input) == CommandResult { stdout }
}

test "copycats are equal across refusals" {
  input =
    "Ann: a googolplex\nBob: 1 + that\nCal: infinity\nDee: that plus one\nEve: A  GOOGOLPLEX\n"
  stdout = """
    Bob wins on appeal!

    1. Bob: 1 + that
       That's about 10^1e100: level 5, residue 0.527267.
       Adding 1 is too small to show: on level 5, rounding can hide a factor of 10^1.16e89.
       Beats Ann on appeal, with a comeback.

    2-3. Ann: a googolplex
       That's about 10^1e100: level 5, residue 0.527267.
       A dead heat with Eve.

    2-3. Eve: A  GOOGOLPLEX
       That's about 10^1e100: level 5, residue 0.527267.

    Refused, on line 3. Cal: infinity
       Infinity isn't a number. Nice try.

    Refused, on line 4. Dee: that plus one
       There's no "that": it needs an accepted boast just before it.

    """
  expect referee("rank --appeal", input) == CommandResult { exit_code: 1, stdout }
}

test "an appeal leaves other close calls as they were" {
  input = "Ann: a googolplex\nBob: that plus one\nCal: that times 0.5\nDee: a googolplex plus one\n"
  stdout = """
    Too close to call! Any of 3 boasts could be the biggest.

    1-3. Bob: that plus one
       That's about 10^1e100: level 5, residue 0.527267.
       Adding 1 is too small to show: on level 5, rounding can hide a factor of 10^1.16e89.
       Too close to call against Cal: on level 5, rounding can hide a factor of 10^1.22e89.

    1-4. Cal: that times 0.5
       That's about 10^1e100: level 5, residue 0.527267.
       Multiplying by 0.5 is too small to show: on level 5, rounding can hide a factor of 10^1.22e89.
       Too close to call against Dee: on level 5, rounding can hide a factor of 10^1.22e89.

    1-4. Dee: a googolplex plus one
       That's about 10^1e100: level 5, residue 0.527267.
       Adding 1 is too small to show: on level 5, rounding can hide a factor of 10^1.16e89.
       Too close to call against Ann: on level 5, rounding can hide a factor of 10^1.16e89.

    2-4. Ann: a googolplex
       That's about 10^1e100: level 5, residue 0.527267.

    """
  expect referee("rank --appeal", input) == CommandResult { stdout }
}

test "--tsv gives an appeal's order and places" {
  input = "Ann: 9^^9\nBob: that squared\nCal: (that + 1) million\nDee: that^1\nEve: 7\n"
  stdout = "ranked\t3\tCal\t1\t2\t00b19e275ee14196\t00b19e275ee141b9\n"
    + "ranked\t4\tDee\t1\t4\t00b19e275ee14196\t00b19e275ee141b9\n"
    + "ranked\t2\tBob\t2\t3\t00b19e275ee14196\t00b19e275ee141b7\n"
    + "ranked\t1\tAnn\t3\t4\t00b19e275ee14196\t00b19e275ee141b6\n"
    + "ranked\t5\tEve\t5\t5\t002aa6d44d467eda\t002aa6d44d467edf\n"
  expect referee("rank --appeal --tsv", input) == CommandResult { stdout }
}

test "--top lists the start of an appeal's ruling" {
  input = "Ann: 10^^100\nBob: that plus one\nCal: that plus one\nDee: 10 ^^ 100\n"
  stdout = """
    Cal wins on appeal!

    1. Cal: that plus one
       That's about a tower of 98 tens topped by 1e10: level 102, residue 0.143602.
       Adding 1 is too small to show: on level 102, rounding can hide even a squaring.
       Beats Bob on appeal, with a comeback.

    ...and 3 more ranked.

    """
  expect referee("rank --appeal --top 1", input) == CommandResult { stdout }
}

test "equal boasts share a loss by the words" {
  input = "Ann: 2^10\nBob: 1,024\nCal: 1,024.000000000018\n"
  stdout = """
    Cal wins on appeal!

    1. Cal: 1,024.000000000018
       That's about 1,024: level 3, residue 0.660661.
       Beats Ann on appeal.

    2-3. Ann: 2^10
       That's about 1,024: level 3, residue 0.660661.
       A dead heat with Bob.

    2-3. Bob: 1,024
       That's about 1,024: level 3, residue 0.660661.

    """
  expect referee("rank --appeal", input) == CommandResult { stdout }
}

test "ditto is the boast before" {
  input = "Ann: 7\nBob: DITTO\nCal: ditto times ditto\nDee: that plus one\n"
  stdout = "ranked\t4\tDee\t1\t1\t0034f7a6986721fc\t0034f7a69867220d\n"
    + "ranked\t3\tCal\t2\t2\t0034e812dda4d15d\t0034e812dda4d167\n"
    + "ranked\t1\tAnn\t3\t4\t002aa6d44d467eda\t002aa6d44d467edf\n"
    + "ranked\t2\tBob\t3\t4\t002aa6d44d467eda\t002aa6d44d467edf\n"
  expect referee("rank --tsv", input) == CommandResult { stdout }
}

test "each verb makes a phrase" {
  input = "Ann: 5\nBob: double it\nCal: triple it\nDee: square it\nEve: cube it\n"
  stdout = """
    Eve wins!

    1. Eve: cube it
       That's about 729,000,000: level 4, residue 0.098843.
       Beats Dee, level 4 to level 3: about 810,000 times as big.

    2. Dee: square it
       That's about 900: level 3, residue 0.650904.
       Beats Cal, with a bigger residue on level 3: about 30 times as big.

    3. Cal: triple it
       That's about 30: level 3, residue 0.202228.
       Beats Bob, level 3 to level 2: about 3 times as big.

    4. Bob: double it
       That's about 10: level 2, residue 0.834032.
       Beats Ann, with a bigger residue on level 2: about 2 times as big.

    5. Ann: 5
       That's about 5: level 2, residue 0.475884.

    """
  expect referee("rank", input) == CommandResult { stdout }
}

test "a phrase is one operand" {
  input =
    "Ann: 5\nBob: double it plus one\nCal: 3\nDee: double it squared\nEve: 4\nFay: 2 ^ double it\n"
  stdout = """
    Fay wins!

    1. Fay: 2 ^ double it
       That's about 256: level 3, residue 0.538204.
       Beats Dee, with a bigger residue on level 3: about 7.111111111 times as big.

    2. Dee: double it squared
       That's about 36: level 3, residue 0.244000.
       Beats Bob, level 3 to level 2: about 3.272727273 times as big.

    3. Bob: double it plus one
       That's about 11: level 2, residue 0.874591.
       Beats Ann, with a bigger residue on level 2: about 2.2 times as big.

    4. Ann: 5
       That's about 5: level 2, residue 0.475884.
       Beats Eve, with a bigger residue on level 2: about 1.25 times as big.

    5. Eve: 4
       That's about 4: level 2, residue 0.326634.
       Beats Cal, with a bigger residue on level 2: about 1.333333333 times as big.

    6. Cal: 3
       That's about 3: level 2, residue 0.094047.

    """
  expect referee("rank", input) == CommandResult { stdout }
}

test "a phrase is printed as it was said, with its remark" {
  input = "Ann: a googolplex\nBob: Double   IT\n"
  stdout = """
    Too close to call! Any of 2 boasts could be the biggest.

    1-2. Ann: a googolplex
       That's about 10^1e100: level 5, residue 0.527267.
       Too close to call against Bob: on level 5, rounding can hide a factor of 10^1.16e89.

    1-2. Bob: Double   IT
       That's about 10^1e100: level 5, residue 0.527267.
       Doubling is too small to show: on level 5, rounding can hide a factor of 10^1.16e89.

    """
  expect referee("rank", input) == CommandResult { stdout }
}

test "on appeal, ditto is an echo and double it is a comeback" {
  input = "Ann: a googolplex\nBob: ditto\nCal: double it\n"
  stdout = """
    Cal wins on appeal!

    1. Cal: double it
       That's about 10^1e100: level 5, residue 0.527267.
       Doubling is too small to show: on level 5, rounding can hide a factor of 10^1.16e89.
       Beats Ann on appeal.

    2-3. Ann: a googolplex
       That's about 10^1e100: level 5, residue 0.527267.
       A dead heat with Bob.

    2-3. Bob: ditto
       That's about 10^1e100: level 5, residue 0.527267.

    """
  expect referee("rank --appeal", input) == CommandResult { stdout }
}

test "a phrase is refused where that would be" {
  input = "Ann: ditto\nBob: 5\nCal: 5 ditto\nDee: square it\n"
  stdout = """
    Bob wins!

    1. Bob: 5
       That's about 5: level 2, residue 0.475884.

    Refused, on line 1. Ann: ditto
       There's no "that": it needs an accepted boast just before it.

    Refused, on line 3. Cal: 5 ditto
       I didn't expect "ditto" there.

    Refused, on line 4. Dee: square it
       There's no "that": it needs an accepted boast just before it.

    """
  expect referee("rank", input) == CommandResult { exit_code: 1, stdout }
}

test "the words of a phrase are unknown outside it" {
  input = "Ann: 2\nBob: double that\nCal: 3\nDee: it plus one\nEve: 4\nFay: double 5\nGus: 5\nHal: cubeit\n"
  stdout = "ranked\t7\tGus\t1\t1\t00279d3995b9648f\t00279d3995b96494\n"
    + "ranked\t5\tEve\t2\t2\t002539e4d885c20e\t002539e4d885c212\n"
    + "ranked\t3\tCal\t3\t3\t002181384b7dfa1f\t002181384b7dfa25\n"
    + "ranked\t1\tAnn\t4\t4\t001b17217f7d1cf6\t001b17217f7d1cf9\n"
    + "refused\t2\tBob\tI don't know what \"double\" means.\n"
    + "refused\t4\tDee\tI don't know what \"it\" means.\n"
    + "refused\t6\tFay\tI don't know what \"double\" means.\n"
    + "refused\t8\tHal\tI don't know what \"cubeit\" means.\n"
  expect referee("rank --tsv", input) == CommandResult { exit_code: 1, stdout }
}

test "a note with a colon doesn't replace the boast" {
  input = "Ann: a googol # said at 10:45\nBob: 100\n"
  stdout = """
    Bob wins!

    1. Bob: 100
       That's about 100: level 3, residue 0.423422.

    Refused, on line 1. Ann: a googol # said at 10:45
       A line can have only one colon, just after the name.

    """
  expect referee("rank", input) == CommandResult { exit_code: 1, stdout }
}

test "a second colon comes before any other reason, and a comment may have one" {
  input = "# Recess: 10:45\nAnn: 5\nTeam: Bob: 9\nCal: double it\n: zillion: 0,5\nDee:7\n"
  stdout = "ranked\t6\tDee\t1\t1\t002aa6d44d467eda\t002aa6d44d467edf\n"
    + "ranked\t2\tAnn\t2\t2\t00279d3995b9648f\t00279d3995b96494\n"
    + "refused\t3\tTeam\tA line can have only one colon, just after the name.\n"
    + "refused\t4\tCal\tThere's no \"that\": it needs an accepted boast just before it.\n"
    + "refused\t5\tLine 5\tA line can have only one colon, just after the name.\n"
  expect referee("rank --tsv", input) == CommandResult { exit_code: 1, stdout }
}

test "--top doesn't count a line with two colons as ranked" {
  input = "Ann: 10^^900\nBob: 10^^800\nCal: 3:1\nDee: 12\nEve:: 4\n"
  stdout = """
    Ann wins!

    1. Ann: 10^^900
       That's about a tower of 898 tens topped by 1e10: level 902, residue 0.143602.
       Beats Bob, level 902 to level 802.

    ...and 2 more ranked.

    Refused, on line 3. Cal: 3:1
       A line can have only one colon, just after the name.

    ...and 1 more refused.

    """
  expect referee("rank --top 1", input) == CommandResult { exit_code: 1, stdout }
}

test "a comment doesn't win when files with byte-order marks are joined" {
  input = "\u{feff}# Year: 2027\nAnn: 5\n\u{feff}# Year: 2028\n\u{feff}\n\u{feff}that plus one\r\n\u{feff}\u{feff}Bob: double it\n"
  stdout = """
    Bob wins!

    1. Bob: double it
       That's about 12: level 2, residue 0.910235.
       Beats Line 5, with a bigger residue on level 2: about 2 times as big.

    2. Line 5: that plus one
       That's about 6: level 2, residue 0.583198.
       Beats Ann, with a bigger residue on level 2: about 1.2 times as big.

    3. Ann: 5
       That's about 5: level 2, residue 0.475884.

    """
  expect referee("rank", input) == CommandResult { stdout }
}

test "an exponent may have a plus sign" {
  input =
    "Ann: 1e+21\nBob: 6.02E+23\nCal: 2e+3+1\nDee: 1e+\nEve: 1e +21\nFay: 1e+-3\nGus: 1e+1,000\n"
  stdout = """
    Bob wins!

    1. Bob: 6.02E+23
       That's about 6.02e23: level 4, residue 0.327149.
       Beats Ann, with a bigger residue on level 4: about 602 times as big.

    2. Ann: 1e+21
       That's about 1e21: level 4, residue 0.304142.
       Beats Cal, level 4 to level 3: about 4.997501249e17 times as big.

    3. Cal: 2e+3+1
       That's about 2,001: level 3, residue 0.707214.

    Refused, on line 4. Dee: 1e+
       I don't know what "e" means.

    Refused, on line 5. Eve: 1e +21
       I don't know what "e" means.

    Refused, on line 6. Fay: 1e+-3
       I don't know what "e" means.

    Refused, on line 7. Gus: 1e+1,000
       Commas only separate thousands, as in 1,000. A half is 0.5.

    """
  expect referee("rank", input) == CommandResult { exit_code: 1, stdout }
}

test "an exponent with a plus sign is counted on appeal" {
  input = "Ann: 1e+15\nBob: 1,000,000,000,000,000\nCal: 1e+15+1\n"
  stdout = """
    Cal wins on appeal!

    1. Cal: 1e+15+1
       That's about 1e15: level 4, residue 0.234846.
       Adding 1 is too small to show: on level 4, rounding can hide an added 455.
       Beats Ann on appeal, by exactly 1.

    2-3. Ann: 1e+15
       That's about 1e15: level 4, residue 0.234846.
       A dead heat with Bob.

    2-3. Bob: 1,000,000,000,000,000
       That's about 1e15: level 4, residue 0.234846.

    """
  expect referee("rank --appeal", input) == CommandResult { stdout }
}

test "a win's reason goes by the levels that are shown" {
  input = "Ann: 3\nBob: 2.718281828459044\nCal: 0.5*2\nDee: 0.9\n"
  stdout = """
    Ann wins!

    1. Ann: 3
       That's about 3: level 2, residue 0.094047.
       Beats Bob, level 2 to level 1: about 1.103638324 times as big.

    2. Bob: 2.718281828459044
       That's about 2.718281828: level 1, residue 0.999999.
       Beats Cal, with a bigger residue on level 1.

    3. Cal: 0.5*2
       That's about 1: level 1, residue 0.000000.
       Beats Dee, level 1 to level 0.

    4. Dee: 0.9
       That's about 0.9: level 0, so it's its own residue.

    """
  expect referee("rank", input) == CommandResult { stdout }
}

test "a win's reason goes by the level of a rival who isn't listed" {
  input = "Ann: 2.718281828459045\nBob: 2.7\nCal: 2\n"
  stdout = """
    Ann wins!

    1. Ann: 2.718281828459045
       That's about 2.718281828: level 2, residue 0.000000.
       Beats Bob, level 2 to level 1: about 1.006771048 times as big.

    ...and 2 more ranked.

    """
  expect referee("rank --top 1", input) == CommandResult { stdout }
}

test "files, empty input and wrong options" {
  with_tool(() => {
    ranked = run_command("rank boasts")
    expect ranked.exit_code == 0 and ranked.stdout.starts_with("Bob wins!\n")
    expect run_command("rank")
      == CommandResult { stdout: "Nobody made a boast that I can judge.\n" }
    expect run_command("rank x")
      == CommandResult { exit_code: 2, stderr: "referee: \"x\": no such file or folder\n" }
    expect run_command("rank --top -1").exit_code == 2
  })
}

test "a reader that goes away ends the tool with 141" {
  with_tool(() => {
    process = start_command("rank boasts")
    process.close_output()
    expect process.wait_for_exit(1m) == 141
  })
}

fn expect_plain_output(input: [u8]) {
  plain = Results.of(input)
  exit_code = Int(plain.is_any_refused())
  with_tool(() => {
    write_file("contest", input)
    for (options, stdout) in [
      ("", plain.announced(input.size)),
      ("--top 2", plain.announced(2)),
      ("--tsv", plain.tabulated(input.size)),
      ("--tsv --top 2", plain.tabulated(2)),
    ] {
      expect run_command("rank contest {options}") == CommandResult { exit_code, stdout }
    }
  })
}

test "any contest gets the plain referee's results" (lines: u8) {
  expect_plain_output(any_contest(lines % 32))
}

test "a made-up tournament gets the plain referee's results" {
  var input = List<u8>()
  invention.invent(600, 1, line => input.extend(line))
  expect_plain_output(input)
}
