// How a contest's lines are read: their endings, their colons and byte-order marks.
import server/scenarios { CommandResult }
import ../main { referee }

with scenarios

test "a carriage return ends a line" {
  input = "Ann: a googolplex\rBob: 7\r"
  stdout = """
    Ann wins!

    1. Ann: a googolplex
       That's about 10^1e100: level 5, residue 0.527267.
       Beats Bob, level 5 to level 2.

    2. Bob: 7
       That's about 7: level 2, residue 0.665729.

    """
  expect referee("rank", input) == CommandResult { stdout }
}

test "a contest may mix its line endings" {
  input = "# Recess\rAnn: 5\r\n\rthat plus one\n\rCal: infinity\r\r\n4"
  stdout = """
    Line 4 wins!

    1. Line 4: that plus one
       That's about 6: level 2, residue 0.583198.
       Beats Ann, with a bigger residue on level 2: about 1.2 times as big.

    2. Ann: 5
       That's about 5: level 2, residue 0.475884.
       Beats Line 8, with a bigger residue on level 2: about 1.25 times as big.

    3. Line 8: 4
       That's about 4: level 2, residue 0.326634.

    Refused, on line 6. Cal: infinity
       Infinity isn't a number. Nice try.

    """
  expect referee("rank", input) == CommandResult { exit_code: 1, stdout }
}

test "a comment doesn't win when files with byte-order marks are joined" {
  input = "\u{feff}# Year: 2027\nAnn: 5\n\u{feff}# Year: 2028\n\u{feff}\n\u{feff}that plus one\r\n\u{feff}\u{feff}Bob: double it\n"
  stdout = """
    Bob wins!

    1. Bob: double it
       That's about 12: level 2, residue 0.910235.
       Beats Line 5, with a bigger residue on level 2: about 2 times as big.

    2. Line 5: that plus one
       That's about 6: level 2, residue 0.583198.
       Beats Ann, with a bigger residue on level 2: about 1.2 times as big.

    3. Ann: 5
       That's about 5: level 2, residue 0.475884.

    """
  expect referee("rank", input) == CommandResult { stdout }
}

test "a note with a colon doesn't replace the boast" {
  input = "Ann: a googol # said at 10:45\nBob: 100\n"
  stdout = """
    Bob wins!

    1. Bob: 100
       That's about 100: level 3, residue 0.423422.

    Refused, on line 1. Ann: a googol # said at 10:45
       A line can have only one colon, just after the name.

    """
  expect referee("rank", input) == CommandResult { exit_code: 1, stdout }
}

test "a second colon comes before any other reason, and a comment may have one" {
  input = "# Recess: 10:45\nAnn: 5\nTeam: Bob: 9\nCal: double it\n: zillion: 0,5\nDee:7\n"
  stdout = "ranked\t6\tDee\t1\t1\t002aa6d44d467eda\t002aa6d44d467edf\n"
    + "ranked\t2\tAnn\t2\t2\t00279d3995b9648f\t00279d3995b96494\n"
    + "refused\t3\tTeam\tA line can have only one colon, just after the name.\n"
    + "refused\t4\tCal\tThere's no \"that\": it needs an accepted boast just before it.\n"
    + "refused\t5\tLine 5\tA line can have only one colon, just after the name.\n"
  expect referee("rank --tsv", input) == CommandResult { exit_code: 1, stdout }
}

test "--top doesn't count a line with two colons as ranked" {
  input = "Ann: 10^^900\nBob: 10^^800\nCal: 3:1\nDee: 12\nEve:: 4\n"
  stdout = """
    Ann wins!

    1. Ann: 10^^900
       That's about a tower of 898 tens topped by 1e10: level 902, residue 0.143602.
       Beats Bob, level 902 to level 802.

    ...and 2 more ranked.

    Refused, on line 3. Cal: 3:1
       A line can have only one colon, just after the name.

    ...and 1 more refused.

    """
  expect referee("rank --top 1", input) == CommandResult { exit_code: 1, stdout }
}
