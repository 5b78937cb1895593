// These tests run the real main on a simulated machine. So do those in cases/, which have worked
// examples of each subject.
import server/scenarios { CommandResult, run_command, start_command, write_file }
import ./plain_contest
import ./samples { any_contest }

with scenarios

fn with_tool(scene: fn()) {
  scenarios.run(main, autostart: false, files: [("boasts", "Ann: 2\r\nBob: 3\r\n")], scene)
}

// Runs one command, on a machine of its own.
pub fn referee(arguments: Str, input: [u8] = []) -> CommandResult {
  var result: CommandResult? = none
  with_tool(() => result = run_command(arguments, input: input))
  result else panic("the scene has run")
}

test "files, empty input and wrong options" {
  with_tool(() => {
    ranked = run_command("rank boasts")
    expect ranked.exit_code == 0 and ranked.stdout.starts_with("Bob wins!\n")
    expect run_command("rank")
      == CommandResult { stdout: "Nobody made a boast that I can judge.\n" }
    expect run_command("rank x")
      == CommandResult { exit_code: 2, stderr: "referee: \"x\": no such file or folder\n" }
    expect run_command("rank missing.txt") == CommandResult {
      exit_code: 2,
      stderr: "referee: \"missing.txt\": no such file or folder\n",
    }

    expect run_command("rank --top -1").exit_code == 2
  })
}

test "a file's refusals each have their reason" {
  input = "Ann: 10^^2045\nBob: 10^^2046\nCal: 2^^2.5\nDee: 1.44466786^^billion\nEve: (1 + 2\nFay: 3 *\nGus: 0\n"
  stdout = """
    Ann wins!

    1. Ann: 10^^2045
       That's about a tower of 2043 tens topped by 1e10: level 2047, residue 0.143602.

    Refused, on line 2. Bob: 10^^2046
       That tower is too tall for my word, which stops at level 2047.

    Refused, on line 3. Cal: 2^^2.5
       A tower's height has to be made of whole numbers.

    Refused, on line 4. Dee: 1.44466786^^billion
       After 100,000 storeys, that tower has neither settled nor taken off.

    Refused, on line 5. Eve: (1 + 2
       A "(" is never closed.

    Refused, on line 6. Fay: 3 *
       Go on, I'm still waiting for a number.

    Refused, on line 7. Gus: 0
       Zero is nothing to boast about. Positive numbers only.

    """
  with_tool(() => {
    write_file("recess.txt", input)
    expect run_command("rank recess.txt") == CommandResult { exit_code: 1, stdout }
  })
}

test "a reader that goes away ends the tool with 141" {
  with_tool(() => {
    process = start_command("rank boasts")
    process.close_output()
    expect process.wait_for_exit(1m) == 141
  })
}

fn expect_plain_output(input: [u8]) {
  plain = plain_contest.Results.of(input)
  exit_code = Int(plain.is_any_refused())
  with_tool(() => {
    write_file("contest", input)
    for (options, stdout) in [
      ("", plain.announced(input.size)),
      ("--top 2", plain.announced(2)),
      ("--tsv", plain.tabulated(input.size)),
      ("--tsv --top 2", plain.tabulated(2)),
    ] {
      expect run_command("rank contest {options}") == CommandResult { exit_code, stdout }
    }
  })
}

test "any contest gets the plain referee's results" (lines: u8) {
  expect_plain_output(any_contest(lines % 32))
}

test "a made-up tournament gets the plain referee's results" {
  var input = List<u8>()
  invention.invent(600, 1, line => input.extend(line))
  expect_plain_output(input)
}
