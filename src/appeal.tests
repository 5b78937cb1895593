import ./helpers { contest_in }
import ./listener { Listener }

// Each contestant's line, best place, worst place and finding.
fn heard(boasts: [Str]) -> List<(Int, Int, Int, Finding?)> {
  contest = contest_in(boasts.join("\n"), Listener.for_appeal())
  hear(contest).map(entry => {
    (contest.contestant(entry.seat).line, entry.places.best, entry.places.worst, entry.finding)
  })
}

test "a comeback beats every copy of the boast before it, but not another comeback" {
  expect heard(["a googol", "that + 1", "A\tGOOGOL", "# A pause", "(that)", "that + 2"]) == [
    (2, 1, 2, none),
    (6, 1, 2, :wins(:carried_over)),
    (1, 3, 5, :dead_heat),
    (3, 3, 5, :dead_heat),
    (5, 3, 5, none),
  ]
}

test "nothing is argued for a sum that's written out, or for two replies with the same text" {
  expect heard(["a googolplex", "a googolplex plus one"]) == [(1, 1, 2, none), (2, 1, 2, none)]
  expect heard(["googolplex", "that * 0.5", "that * 0.5"])
    == [(1, 1, 3, none), (2, 1, 3, none), (3, 1, 3, none)]
}

test "a win carries over from a comeback to counting" {
  expect heard(["999999999999999999", "1e18", "that + 1"])
    == [(3, 1, 1, :wins(:comeback)), (2, 2, 2, :wins(:by_exactly(1))), (1, 3, 3, none)]
}

test "a dead heat by the words shares its losses" {
  expect heard(["1", "1^0.5", "that + 1e-100"])
    == [(3, 1, 1, :wins(:carried_over)), (1, 2, 3, :dead_heat), (2, 2, 3, none)]
}

test "there may be nobody to hear" { expect heard(["infinity", "that"]).is_empty() }
