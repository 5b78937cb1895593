// These tests run the real main on a simulated machine.
import server/scenarios { CommandResult, run_command, start_command, write_file }
import ./plain_contest { Results }
import ./samples { any_contest }

fn with_tool(scene: fn()) {
  scenarios.run(main, autostart: false, files: [("boasts", "Ann: 2\r\nBob: 3\r\n")], scene)
}

test "explain gives its reason for a refusal" with scenarios {
  with_tool(() => {
    expect run_command("explain 10^^9999") == CommandResult {
      exit_code: 1,
      stdout: "Refused. That tower is too tall for my word, which stops at level 2047.\n",
    }
  })
}

test "a contest, in full" with scenarios {
  input = "Ann: a googolplex\nBob: that plus one\nCal: infinity\nDee: 9^9^9^9\nEve: 0.5"
  stdout = """
    Dee wins!

    1. Dee: 9^9^9^9
       That's about 10^10^369,693,099.6: level 6, residue 0.101111.
       Beats Ann, level 6 to level 5.

    2-3. Ann: a googolplex
       That's about 10^1e100: level 5, residue 0.527267.
       Too close to call against Bob: on level 5, rounding can hide a factor of 10^1.16e89.

    2-3. Bob: that plus one
       That's about 10^1e100: level 5, residue 0.527267.
       Adding 1 is too small to show: on level 5, rounding can hide a factor of 10^1.16e89.
       Beats Eve, level 5 to level 0.

    4. Eve: 0.5
       That's about 0.5: level 0, so it's its own residue.

    Refused, on line 3. Cal: infinity
       Infinity isn't a number. Nice try.

    """
  with_tool(() => {
    expect run_command("rank", input: input) == CommandResult { exit_code: 1, stdout }
  })
}

test "--top shortens the lists but not the ruling" with scenarios {
  stdout = """
    Too close to call! Any of 2 boasts could be the biggest.

    ...and 3 more ranked.

    ...and 1 more refused.

    """
  with_tool(() => {
    expect run_command("rank --top 0", input: "2+2\n4\n3\n0")
      == CommandResult { exit_code: 1, stdout }
  })
}

test "--tsv prints a row for each boast" with scenarios {
  stdout = "ranked\t3\tCal\t1\t1\t003a8acf9ac05e53\t003a8acf9ac05e58\n"
    + "ranked\t1\tAnn\t2\t2\t0010000000000000\t0010000000000000\n"
    + "refused\t2\tBob\tZero is nothing to boast about. Positive numbers only.\n"
  with_tool(() => {
    expect run_command("rank --tsv", input: "Ann: 1\nBob: 0\nCal: 1000\n")
      == CommandResult { exit_code: 1, stdout }
  })
}

test "a decimal comma doesn't win" with scenarios {
  input = "Ann: 0,500\nBob: 7\n"
  stdout = """
    Bob wins!

    1. Bob: 7
       That's about 7: level 2, residue 0.665729.

    Refused, on line 1. Ann: 0,500
       Commas only separate thousands, as in 1,000. A half is 0.5.

    """
  with_tool(() => {
    expect run_command("rank", input: input) == CommandResult { exit_code: 1, stdout }
  })
}

test "a half with a decimal comma isn't called zero" with scenarios {
  with_tool(() => {
    expect run_command("explain 0,5") == CommandResult {
      exit_code: 1,
      stdout: "Refused. Commas only separate thousands, as in 1,000. A half is 0.5.\n",
    }
  })
}

test "commas separate thousands, or are in a name" with scenarios {
  input = "Ann: 2 * (1234,567)\nBob: that plus one\nCal: 1,000.5\nRoom 0,1: 007\n"
    + "Eve: 1,000,00\nFay: 1e1,000\nGus: 1,500\n"
  stdout = """
    Gus wins!

    1. Gus: 1,500
       That's about 1,500: level 3, residue 0.687975.
       Beats Cal, with a bigger residue on level 3: about 1.499250375 times as big.

    2. Cal: 1,000.5
       That's about 1,000.5: level 3, residue 0.658926.
       Beats Room 0,1, level 3 to level 2: about 142.9285714 times as big.

    3. Room 0,1: 007
       That's about 7: level 2, residue 0.665729.

    Refused, on line 1. Ann: 2 * (1234,567)
       Commas only separate thousands, as in 1,000. A half is 0.5.

    Refused, on line 2. Bob: that plus one
       There's no "that": it needs an accepted boast just before it.

    Refused, on line 5. Eve: 1,000,00
       Commas only separate thousands, as in 1,000. A half is 0.5.

    Refused, on line 6. Fay: 1e1,000
       Commas only separate thousands, as in 1,000. A half is 0.5.

    """
  with_tool(() => {
    expect run_command("rank", input: input) == CommandResult { exit_code: 1, stdout }
  })
}

test "--top doesn't count a number with a stray comma as ranked" with scenarios {
  input = "Ann: 10^^900\nBob: 10^^800\nCal: 012,345\nDee: 12,345\n"
  stdout = """
    Ann wins!

    1. Ann: 10^^900
       That's about a tower of 898 tens topped by 1e10: level 902, residue 0.143602.
       Beats Bob, level 902 to level 802.

    ...and 2 more ranked.

    Refused, on line 3. Cal: 012,345
       Commas only separate thousands, as in 1,000. A half is 0.5.

    """
  with_tool(() => {
    expect run_command("rank --top 1", input: input) == CommandResult { exit_code: 1, stdout }
  })
}

test "a carriage return ends a line" with scenarios {
  input = "Ann: a googolplex\rBob: 7\r"
  stdout = """
    Ann wins!

    1. Ann: a googolplex
       That's about 10^1e100: level 5, residue 0.527267.
       Beats Bob, level 5 to level 2.

    2. Bob: 7
       That's about 7: level 2, residue 0.665729.

    """
  with_tool(() => {
    expect run_command("rank", input: input) == CommandResult { stdout }
  })
}

test "a contest may mix its line endings" with scenarios {
  input = "# Recess\rAnn: 5\r\n\rthat plus one\n\rCal: infinity\r\r\n4"
  stdout = """
    Line 4 wins!

    1. Line 4: that plus one
       That's about 6: level 2, residue 0.583198.
       Beats Ann, with a bigger residue on level 2: about 1.2 times as big.

    2. Ann: 5
       That's about 5: level 2, residue 0.475884.
       Beats Line 8, with a bigger residue on level 2: about 1.25 times as big.

    3. Line 8: 4
       That's about 4: level 2, residue 0.326634.

    Refused, on line 6. Cal: infinity
       Infinity isn't a number. Nice try.

    """
  with_tool(() => {
    expect run_command("rank", input: input) == CommandResult { exit_code: 1, stdout }
  })
}

test "files, empty input and wrong options" with scenarios {
  with_tool(() => {
    ranked = run_command("rank boasts")
    expect ranked.exit_code == 0 and ranked.stdout.starts_with("Bob wins!\n")
    expect run_command("rank")
      == CommandResult { stdout: "Nobody made a boast that I can judge.\n" }
    expect run_command("rank x")
      == CommandResult { exit_code: 2, stderr: "referee: \"x\": no such file or folder\n" }
    expect run_command("rank --top -1").exit_code == 2
  })
}

test "a reader that goes away ends the tool with 141" with scenarios {
  with_tool(() => {
    process = start_command("rank boasts")
    process.close_output()
    expect process.wait_for_exit(1m) == 141
  })
}

fn expect_plain_results(input: [u8]) {
  plain = Results.of(input)
  exit_code = Int(plain.is_any_refused())
  write_file("contest", input)
  for (options, stdout) in [
    ("", plain.announced(input.size)),
    ("--top 2", plain.announced(2)),
    ("--tsv", plain.tabulated(input.size)),
    ("--tsv --top 2", plain.tabulated(2)),
  ] {
    expect run_command("rank contest {options}") == CommandResult { exit_code, stdout }
  }
}

test "any contest gets the plain referee's results" (lines: u8) with scenarios {
  input = any_contest(lines % 32)
  with_tool(() => expect_plain_results(input))
}

test "a made-up tournament gets the plain referee's results" with scenarios {
  var input = List<u8>()
  invention.invent(600, 1, line => input.extend(line))
  with_tool(() => expect_plain_results(input))
}
