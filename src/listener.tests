import ./contest { Contest, Refused, Seat }
import ./figure { describe }
import ./helpers { contest_in }
import ./plain_contest { past_marks, with_line_feeds }

fn heard(lines: [Str]) -> Contest { contest_in(lines.join("\n")) }

fn Contest.all_seats(self) -> List<Seat> {
  var seats = List<Seat>()
  @each_value(0, @seated_count, (_, seat, _) => seats.push(seat))
  seats
}

fn values(contest: Contest) -> List<Text> {
  contest.all_seats().map(seat => describe(contest.value(seat)))
}

fn entries(contest: Contest) -> List<(Int, Text, Text)> {
  contest.all_seats().map(seat => {
    (text, contestant) = (contest.page(seat).bytes[..], contest.contestant(seat))
    (contestant.line, text_of(text, contestant.said.name), text_of(text, contestant.said.boast))
  })
}

test "names, comments and blank lines" {
  contest = heard(["# Round one", " Ann :\t7 ", "", "8", "Team: Bob: 9", ": 1", "\u{1b}[2J: 2"])
  expect entries(contest) == [(2, "Ann", "7"), (4, "", "8"), (6, "", "1"), (7, "\u{fffd}[2J", "2")]
  expect contest.refused
    == [Refused { line: 5, name: "Team", boast: "Bob: 9", refusal: :second_colon }]
}

test "a page is turned before its lines or its bytes run out" {
  name = "x".repeat(70_000)
  expect entries(heard(["1", "\n".repeat(70_000), "{name}: 2", "3"]))
    == [(1, "", "1"), (70_003, name, "2"), (70_004, "", "3")]
}

test "that carries over from one batch to the next" {
  contest = contest_in("1" + "\nthat + 1".repeat(boasts_per_batch + 1))
  expect describe(contest.value(contest.all_seats()[boasts_per_batch + 1])) == "about 4,098"
}

test "that is the boast just before, and a refusal spoils nothing else" {
  contest = heard(["5", "# a pause", "that plus one", "infinity", "that plus one", "3", "2^^that"])
  expect values(contest) == ["about 5", "about 6", "about 3", "about 16"]
  expect contest.refused.map(one => one.refusal) == [:infinity, :nothing_before]
}

test "any bytes are heard" (text: List<u8>) {
  contest = contest_in(text)
  boasts = with_line_feeds(text)
    .lines()
    .count(line => past_marks(line).trim().first() is some(first) and first != '#')
  expect contest.ranked_count() + contest.refused.size == boasts
}
