import ./helpers { contest_in }

fn invented(count: Size, seed: u64) -> List<u8> {
  var out = List<u8>()
  invent(count, seed, line => out.extend(line))
  out
}

test "a seed decides the tournament" {
  expect invented(20, 1) == invented(20, 1) and invented(20, 1) != invented(20, 2)
  expect invented(0, 1).is_empty()
}

test "every made-up boast is well formed" (seed: u64) {
  contest = contest_in(invented(20, seed))
  expect contest.ranked_count() + contest.refused.size == 20
  expect contest.refused.all(one => one.refusal is :too_tall | :nothing_before)
}
