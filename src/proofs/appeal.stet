// Why an appeal lists everyone, and takes no win away.
part of appeal

// Each group's bracket is within those of its members.
spec fn is_narrowing(groups: [Group], homes: [Int], values: [Bracket]) -> Bool {
  homes.size == values.size and every number, home in homes {
    home == no_home or (0 <= home < groups.size and groups[home].value.is_within(values[number]))
  }
}

spec fn values_of(appellants: [Appellant]) -> [Bracket] { appellants.map(each => each.value) }

spec fn are_first_of(appellants: [Appellant], contest: Contest) -> Bool {
  appellants.size <= min(contest.seats.size, contest.pleas.size)
    and every number, appellant in appellants {
      appellant.seat == contest.seats[number]
        and appellant.value == contest.record(appellant.seat).value
        and appellant.plea == contest.pleas[number]
    }
}

spec fn seats_of(standings: [Standing]) -> [Int] { standings.map(standing => Int(standing.seat)) }

proof fn reordering_loses_nobody(seats: [Int], order: [Int], listed: [Int]) {
  require is_permutation(order, range_list(0, seats.size)), listed.size == order.size
  require every i, number in order { seats.get(number) == listed[i] }

  claim is_permutation(listed, seats)

  prove listed == order.map(number => seats.get(number) else -1)
  prove seats == range_list(0, seats.size).map(number => seats.get(number) else -1)
}

proof fn narrowing_keeps_wins(wide: [Bracket], narrow: [Bracket], was: Bracket, now: Bracket) {
  require narrow.size == wide.size, now.is_within(was)
  require every i, value in narrow { value.is_within(wide[i]) }

  claim best_place(wide, was) <= best_place(narrow, now)
  claim worst_place(narrow, now) <= worst_place(wide, was)

  if wide.size > 0 {
    narrowing_keeps_wins(wide[..wide.size - 1], narrow[..wide.size - 1], was, now)
  }
}
