import ./helpers { lines_in }

fn shortlisted(boasts: [Str], cutoff: Level) -> (List<Int>, Size) {
  var shortlist = Shortlist()
  left_out = shortlist.make(lines_in(boasts.join("\n")), cutoff)
  (shortlist.indexes, left_out)
}

test "a chain is left out only as a whole" {
  expect shortlisted(["7", "that + 1", "10^^999", "that + 1", "8"], 500) == ([2, 3], 3)
  expect shortlisted(["10^^400", "that + 1", "10^^300 * 2^^300"], 500) == ([2], 2)
  expect shortlisted(["7", "# a pause: 9", "", "10^^that", "8"], 500) == ([0, 1, 2, 3], 1)
  expect shortlisted(["that + 1", "7", " # a note: 9"], 500) == ([0], 1)
}

test "a chain that's long enough to reach the cutoff is worked out" {
  boasts: List<Str> = List.filled_by(20, i => if i == 0 { "9" } else { "that^^9" })
  expect shortlisted(boasts, 150).1 == 0
  expect shortlisted(boasts, 2000).1 == 20
}

test "a phrase keeps the boast before it on the list" {
  phrase = each("ditto", "Bob: 2 * DITTO", "double it", "triple it", "(square  it)", "CUBE\tIT")
  expect shortlisted(["6", "7", phrase, "that + 1", "8"], 500) == ([1, 2, 3], 2)
}
