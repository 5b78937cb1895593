import ./figure { describe }

fn heard(lines: [Str]) -> Contest {
  var contest = Contest()
  for line in lines { contest.hear(line) }
  contest.judge()
  contest
}

fn values(contest: Contest) -> List<Text> { contest.contestants.map(one => describe(one.value)) }

test "names, comments and blank lines" {
  contest = heard(["# Round one", " Ann :\t7 ", "", "8", "Team: Bob: 9", ": 1", "\u{1b}[2J: 2"])
  expect contest.contestants.map(one => one.entry) == [
    Entry { line_number: 2, name: "Ann", boast: "7" },
    Entry { line_number: 4, name: "Line 4", boast: "8" },
    Entry { line_number: 5, name: "Team: Bob", boast: "9" },
    Entry { line_number: 6, name: "Line 6", boast: "1" },
    Entry { line_number: 7, name: "\u{fffd}[2J", boast: "2" },
  ]
}

test "that is the boast just before, and a refusal spoils nothing else" {
  contest = heard(["5", "# a pause", "that plus one", "infinity", "that plus one", "3", "2^^that"])
  expect values(contest) == ["about 5", "about 6", "about 3", "about 16"]
  expect contest.refused.map(one => one.refusal) == [:infinity, :nothing_before]
}

test "any bytes are heard" (line: List<u8>) {
  var contest = Contest()
  contest.hear(line)
  contest.judge()
  is_skipped = line.trim().is_empty() or line.trim().starts_with("#")
  expect contest.contestants.size + contest.refused.size == Int(not is_skipped)
}
