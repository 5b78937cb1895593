import sim
import ./helpers { between }
import ./lines { Said }
import ./page { Page }
import ./samples { any_bracket }
import ./span { Span, padding }

// Each contestant's line is its position in the list.
fn contest_of(values: [Bracket]) -> Contest {
  var contest = Contest(), page = Page()
  nothing = Span { start: 0, end: 0 }
  for line, value in values {
    if line % 1000 == 3 { contest.add_page(page.turn()) }
    page.add(line, [u8(0); padding], Said { name: nothing, boast: nothing }, value)
  }

  contest.add_page(page.turn())
  contest
}

fn order(values: [Bracket]) -> List<Int> {
  contest = contest_of(values)
  ranking = Ranking(contest)
  List.filled_by(ranking.size(), position => contest.contestant(ranking.seat(position)).line)
}

fn field_of(values: [Bracket]) -> Field { Ranking(contest_of(values)).field }

const first = Places { best: 1, worst: 1 }

test "a chain of close calls doesn't become one big tie" {
  values = [between(0, 2), between(4, 6), between(9, 9), between(2, 4)]
  expect order(values) == [2, 1, 3, 0]
  expect values.map(value => field_of(values).places(value, first)) == [
    Places { best: 3, worst: 4 },
    Places { best: 2, worst: 3 },
    Places { best: 1, worst: 1 },
    Places { best: 2, worst: 4 },
  ]
}

test "the leaders are those that nobody beats" {
  expect field_of([between(0, 2), between(4, 6), between(2, 4)]).leader_count() == 2
  expect field_of([between(0, 3), between(4, 6)]).leader_count() == 1
  expect field_of([]).leader_count() == 0
}

test "equal boasts stay in the order that they were made" {
  expect order([between(1, 3); 3]) == [0, 1, 2]
  expect order([]).is_empty()
}

fn plain_order(values: [Bracket]) -> List<Int> {
  List.filled_by(values.size, i => i).sorted_by(i => -values[i].middle().altitude())
}

test "everyone is listed once, and never below a contestant that they beat" (count: u8) {
  values = List.filled_by(count % 64, _ => any_bracket())
  listed = order(values)
  expect listed == plain_order(values)
  for i, upper in listed {
    expect listed[i..].all(lower => not values[lower].beats(values[upper]))
  }
}

test "ties are broken across shares" {
  values = List.filled_by(2 * share + 5, i => between((i % 3) << 50, ((i % 3) << 50) + i * 7 % 11))
  expect order(values) == plain_order(values)
}

test "ties are broken however few bits the seats leave" (count: u8) {
  values = List.filled_by(count % 32, _ => any_bracket())
  contest = contest_of(values)
  seat_bits = sim.one_of([31, 32, 33, 48, 57])
  var entries = List<u64>()
  contest.each_value(0, values.size, (_, seat, value) => {
    entries.push(entry(value, seat, seat_bits, 0))
  })

  entries.sort()
  break_ties(contest, edit entries, seat_bits, 0)
  expect entries.map(one => contest.contestant(seat_in(one, seat_bits)).line) == plain_order(values)
}

type Near = Int where 0 <= it <= 6

// A true value, and how far rounding has moved each end of its bracket.
data Contestant { truth: Near, below: Near, above: Near }

test "a contestant's true place is always in its range" (contestants: List<Contestant>, guess: u8) {
  values = contestants.map(one => between(one.truth - one.below, one.truth + one.above))
  field = field_of(values)
  for entry, contestant in contestants {
    places = field.places(values[entry], Places { best: guess, worst: guess })
    expect places.best == 1 + values.count(other => other.beats(values[entry]))
    expect places.worst == values.size - values.count(other => values[entry].beats(other))
    expect places.best <= 1 + contestants.count(other => other.truth > contestant.truth)
    expect places.worst >= contestants.count(other => other.truth >= contestant.truth)
  }
}
