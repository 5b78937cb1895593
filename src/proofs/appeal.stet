// Why an appeal lists everyone, takes no win away, and finds only what's true.
part of appeal

// Each group's bracket is within those of its members.
spec fn is_narrowing(groups: [Group], homes: [Int], values: [Bracket]) -> Bool {
  opaque

  homes.size == values.size and every number, home in homes {
    home == no_home or (0 <= home < groups.size and groups[home].value.is_within(values[number]))
  }
}

spec fn values_of(appellants: [Appellant]) -> [Bracket] { appellants.map(each => each.value) }

spec fn are_first_of(appellants: [Appellant], contest: Contest) -> Bool {
  appellants.size <= min(contest.seats.size, contest.pleas.size)
    and every number, appellant in appellants {
      appellant.seat == contest.seats[number]
        and appellant.value == contest.record(appellant.seat).value
        and appellant.plea == contest.pleas[number]
    }
}

spec fn seats_of(standings: [Standing]) -> [Int] { standings.map(standing => Int(standing.seat)) }

proof fn reordering_loses_nobody(seats: [Int], order: [Int], listed: [Int]) {
  require is_permutation(order, range_list(0, seats.size)), listed.size == order.size
  require every i, number in order { seats.get(number) == listed[i] }

  claim is_permutation(listed, seats)

  prove listed == order.map(number => seats.get(number) else -1)
  prove seats == range_list(0, seats.size).map(number => seats.get(number) else -1)
}

proof fn narrowing_keeps_wins(wide: [Bracket], narrow: [Bracket], was: Bracket, now: Bracket) {
  require narrow.size == wide.size, now.is_within(was)
  require every i, value in narrow { value.is_within(wide[i]) }

  claim best_place(wide, was) <= best_place(narrow, now)
  claim worst_place(narrow, now) <= worst_place(wide, was)

  if wide.size > 0 {
    narrowing_keeps_wins(wide[..wide.size - 1], narrow[..wide.size - 1], was, now)
  }
}

spec fn exact_value_in(contest: Contest, number: Int) -> Tally? {
  value = contest.record(try contest.seats.get(number)).value
  if value.low == one and value.high == one { 1 } else { (try contest.pleas.get(number)).tally }
}

spec fn are_exact_values(exact: [(Tally, Size)], contest: Contest) -> Bool {
  every (tally, number) in exact { exact_value_in(contest, number) == tally }
}

spec fn text_in(contest: Contest, number: Int) -> [u8] {
  bare(contest.record(contest.seats.get(number) else -1).boast)
}

spec fn bare(boast: [u8]) -> [u8] {
  opaque

  boast.map(byte => byte.lower_ascii()).filter(byte => byte != ' ')
}

spec fn is_true(finding: Finding?, number: Int, rival: Int, truths: [Truth]) -> Bool {
  truths.get(number) is some(mine) and truths.get(rival) is some(theirs) and match finding {
    none => true
    some(:dead_heat) => mine == theirs
    some(:wins(_)) => mine.exceeds(theirs)
  }
}

spec fn is_true_of(standing: Standing, rival: Standing, contest: Contest, truths: [Truth]) -> Bool {
  every i, mine in contest.seats, j, theirs in contest.seats {
    if mine == standing.seat and theirs == rival.seat { is_true(standing.finding, i, j, truths) }
  }
}

// The groups' true sizes, given the appellants'.
spec fn Grouping.sizes(self, truths: [Truth]) -> [Truth] {
  @founders.map(number => truths.get(number) else Truth { word: one, excess: 0 })
}

spec fn are_at_home(truths: [Truth], homes: [Int], sizes: [Truth]) -> Bool {
  homes.size == truths.size and every number, home in homes {
    home == no_home or (0 <= home < sizes.size and sizes[home] == truths[number])
  }
}

spec fn Grouping.fits(self, truths: [Truth]) -> Bool {
  opaque

  could_be(@groups, @sizes(truths)) and are_at_home(truths, @homes, @sizes(truths))
}

spec fn Grouping.is_sound_for(self, contest: Contest) -> Bool {
  every truths: List<Truth> {
    if bears_out(truths, contest) { @fits(truths) }
  }
}

spec fn is_sound(pecking: PeckingOrder, homes: [Int], truths: [Truth]) -> Bool {
  any sizes: List<Truth> {
    pecking.agrees_with(sizes) and are_at_home(truths, homes, sizes)
  }
}
