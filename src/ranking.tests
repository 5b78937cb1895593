import ./word { Word }

fn between(low: Int, high: Int) -> Bracket { Bracket { low: Word.at(low), high: Word.at(high) } }

test "a chain of close calls doesn't become one big tie" {
  field = Field([between(0, 2), between(4, 6), between(9, 9), between(2, 4)])
  expect order(field.values) == [2, 1, 3, 0]
  expect field.values.map(value => field.places(value)) == [
    Places { best: 3, worst: 4 },
    Places { best: 2, worst: 3 },
    Places { best: 1, worst: 1 },
    Places { best: 2, worst: 4 },
  ]
}

test "the leaders are those that nobody beats" {
  expect Field([between(0, 2), between(4, 6), between(2, 4)]).leaders() == [1, 2]
  expect Field([between(0, 3), between(4, 6)]).leaders() == [1]
  expect Field([]).leaders().is_empty()
}

test "equal boasts stay in the order that they were made" {
  expect order([between(1, 3); 3]) == [0, 1, 2]
  expect order([]).is_empty()
}

type Near = Int where 0 <= it <= 6

// A true value, and how far rounding has moved each end of its bracket.
data Contestant { truth: Near, below: Near, above: Near }

test "a contestant's true place is always in its range" (contestants: List<Contestant>) {
  field = Field(contestants.map(one => between(one.truth - one.below, one.truth + one.above)))
  for entry, contestant in contestants {
    places = field.places(field.values[entry])
    expect places.best <= 1 + contestants.count(other => other.truth > contestant.truth)
    expect places.worst >= contestants.count(other => other.truth >= contestant.truth)
  }
}
