import ./contest { Contest }

fn invented(count: Size, seed: u64) -> List<u8> {
  var out = List<u8>()
  invent(count, seed, line => out.extend(line))
  out
}

test "a seed decides the tournament" {
  expect invented(20, 1) == invented(20, 1) and invented(20, 1) != invented(20, 2)
  expect invented(0, 1).is_empty()
}

test "every made-up boast is well formed" (seed: u64) {
  var contest = Contest()
  invent(20, seed, line => contest.hear(line))
  contest.judge()
  expect contest.contestants.size + contest.refused.size == 20
  expect contest.refused.all(one => one.refusal is :too_tall | :nothing_before)
}
