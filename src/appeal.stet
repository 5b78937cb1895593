// Settles close calls by reasoning, and places everyone again. README.md has the grounds.
part proofs/appeal

import ./bracket { Bracket, exactly }
import ./contest { Contest, Seat }
import ./counting { Tally }
import ./pecking { Group, PeckingOrder, Truth, could_be }
import ./plea { Plea }
import ./ranking { Field, Places, best_place, worst_place }
import ./standing { Finding, Standing }
import ./word { one }

// These are numbered in the order that they spoke. An accepted boast that says "that" always refers
// to the appellant before it.
data Appellant { seat: Seat, value: Bracket, plea: Plea }

// `homes` has the number of each appellant's group, or `no_home` until it has one. `founders` has
// each group's first member.
data Grouping {
  groups: List<Group>,
  homes: List<Int>,
  founders: ProofOnly<List<Int>> = proof_only([]),
}

const no_home = -1

// Returns everyone, in the order that they're listed. The contest has to have their pleas.
pub fn hear(contest: Contest) -> List<Standing> {
  // Everyone is listed exactly once, by best place, then worst place, then who spoke first.
  claim is_permutation(seats_of(result), contest.seats)
  claim every j in 0..result.size, i in 0..j { result[i].key() <= result[j].key() }

  // An appeal takes no win away.
  claim every standing in result {
    is_as_narrow(standing.places, contest.values(), contest.record(standing.seat).value)
  }

  // Whoever wins on appeal truly has the bigger number, and boasts in a dead heat are truly equal.
  claim every truths: List<Truth> {
    if bears_out(truths, contest) {
      every i in 1..result.size { is_true_of(result[i - 1], result[i], contest, truths) }
    }
  }

  appellants = appellants_in(contest)
  (homes, pecking) = argue(appellants, contest)
  places = place(homes, pecking, proof_only(contest.values()))
  order = listing_order(places)

  var standings = List<Standing>()
  standings.reserve(order.size)
  for position, number in order {
    invariant standings.size == position and every i, standing in standings {
      standing.seat == contest.seats[order[i]] and standing.places == places[order[i]]
    }

    invariant every truths: List<Truth> {
      if bears_out(truths, contest) {
        every i in 0..min(position, order.size - 1) {
          is_true(standings[i].finding, order[i], order[i + 1], truths)
        }
      }
    }

    finding = if order.get(position + 1) is some(rival) {
      find(number, rival, appellants, homes, pecking)
    } else {
      none
    }

    standings.push(Standing { seat: appellants[number].seat, places: places[number], finding })
  }

  proof reordering_loses_nobody(contest.seats, order, seats_of(standings))
  standings
}

// Whether the contestants could truly have these sizes, if their words and their grounds are right.
spec fn bears_out(truths: [Truth], contest: Contest) -> Bool {
  truths.size == contest.seats.size
    and truths.size == contest.pleas.size
    and (every i, plea in contest.pleas {
      contest.record(contest.seats[i]).value.holds(truths[i].word)
        and (if plea.reply is :echo { i > 0 and truths[i] == truths[i - 1] })
        and (if plea.reply is :comeback { i > 0 and truths[i].exceeds(truths[i - 1]) })
    })
    and (every i in 0..truths.size, j in 0..truths.size {
      if exact_value_in(contest, i) is some(mine) and exact_value_in(contest, j) is some(theirs) {
        (if mine == theirs { truths[i] == truths[j] })
          and (if mine > theirs { truths[i].exceeds(truths[j]) })
      }
    })
    and every i in 0..truths.size, j in 0..truths.size {
      if contest.pleas[i].reply is :fresh
          and contest.pleas[j].reply is :fresh
          and text_in(contest, i) == text_in(contest, j) {
        truths[i] == truths[j]
      }
    }
}

// Whether the places are within the range that the words alone give.
spec fn is_as_narrow(places: Places, values: [Bracket], value: Bracket) -> Bool {
  best_place(values, value) <= places.best and places.worst <= worst_place(values, value)
}

fn appellants_in(contest: Contest) -> List<Appellant> {
  require contest.pleas.size == contest.seated_count

  claim result.size == contest.seated_count and are_first_of(result, contest)

  var appellants = List<Appellant>()
  appellants.reserve(contest.seated_count)
  contest.each_value(0, contest.seated_count, (number, seat, value) => {
    invariant are_first_of(appellants, contest)

    prove number == appellants.size
    appellants.push(Appellant { seat, value, plea: contest.pleas[number] })
  })

  appellants
}

// The words know the number 1 exactly, even in a boast that isn't counted, such as 1^googol.
fn Appellant.exact_value(self) -> Tally? {
  if @value == exactly(one) { 1 } else { @plea.tally }
}

// Returns each appellant's group, and how the groups stand to one another.
fn argue(appellants: [Appellant], contest: Contest) -> (List<Int>, PeckingOrder) {
  proved require appellants.size == contest.seats.size and are_first_of(appellants, contest)

  claim is_narrowing(result.1.groups, result.0, values_of(appellants))
  claim every truths: List<Truth> {
    if bears_out(truths, contest) { is_sound(result.1, result.0, truths) }
  }

  grouping = group_equals(appellants, contest)
  pecking = PeckingOrder(take grouping.groups)

  (take grouping.homes, pecking)
}

fn group_equals(appellants: [Appellant], contest: Contest) -> Grouping {
  proved require appellants.size == contest.seats.size and are_first_of(appellants, contest)

  claim is_narrowing(result.groups, result.homes, values_of(appellants))
  claim result.is_sound_for(contest)

  var grouping = group_exact_values(appellants, proof_only(contest))
  var originals = Map<List<u8>, Size>()
  for number, appellant in appellants {
    invariant is_narrowing(grouping.groups, grouping.homes, values_of(appellants))
    invariant grouping.is_sound_for(contest)
    invariant every text, first in originals {
      first < number and contest.pleas[first].reply is :fresh and text == text_in(contest, first)
    }

    // Whatever these could argue is already settled, by counting or by the words.
    if appellant.exact_value() is not none { continue }
    value = appellant.value
    match appellant.plea.reply {
      :echo => grouping.join(number, value, number - 1)
      :comeback => grouping.start(number, value, grouping.homes[number - 1])
      :other => grouping.start(number, value, none)
      :fresh => {
        first = originals.get_or_insert(bare_text(contest, appellant.seat), number)
        if first < number {
          grouping.join(number, value, first)
        } else {
          grouping.start(number, value, none)
        }
      }
    }
  }

  grouping
}

// Each exact value gets a group, which is directly above the next smaller one's.
fn group_exact_values(appellants: [Appellant], contest: ProofOnly<Contest>) -> Grouping {
  proved require appellants.size == contest.seats.size and are_first_of(appellants, contest)

  claim is_narrowing(result.groups, result.homes, values_of(appellants))
  claim result.is_sound_for(contest)

  var exact = List<(Tally, Size)>()
  for number, appellant in appellants {
    invariant are_exact_values(exact, contest)

    if appellant.exact_value() is some(tally) { exact.push((tally, number)) }
  }

  exact.sort_by_int(((tally, _)) => tally)
  var grouping = Grouping { groups: [], homes: List.filled(appellants.size, no_home) }
  for i, (tally, number) in exact {
    value = appellants[number].value
    match exact.get(i - 1) {
      some((same, equal)) if same == tally => grouping.join(number, value, equal)
      some((_, smaller)) => grouping.start(number, value, grouping.homes[smaller])
      none => grouping.start(number, value, none)
    }
  }

  grouping
}

fn Grouping.start(edit self, number: Size, value: Bracket, below: Size?) {
  claim every values: List<Bracket> {
    if is_narrowing(old @groups, old @homes, values) and values.get(number) == value {
      is_narrowing(@groups, @homes, values)
    }
  }

  claim every truths: List<Truth> {
    if (old self).fits(truths)
        and truths.get(number) is some(truth)
        and value.holds(truth.word)
        and (if below is some(group) {
          (old self).sizes(truths).get(group) is some(less) and truth.exceeds(less)
        }) {
      @fits(truths)
    }
  }

  @founders = proof_only(@founders + [Int(number)])
  @homes[number] = @groups.size
  @groups.push(Group { value, size: 1, below })
}

// Equal boasts are within all of each other's brackets.
fn Grouping.join(edit self, number: Size, value: Bracket, equal: Size) {
  claim every values: List<Bracket> {
    if is_narrowing(old @groups, old @homes, values) and values.get(number) == value {
      is_narrowing(@groups, @homes, values)
    }
  }

  claim every truths: List<Truth> {
    if (old self).fits(truths)
        and truths.get(number) is some(truth)
        and value.holds(truth.word)
        and truths.get(equal) == truth {
      @fits(truths)
    }
  }

  home = @homes[equal]
  @homes[number] = home
  edit group = @groups[home]
  group.size += 1
  group.value = Bracket {
    low: max(group.value.low, value.low),
    high: min(group.value.high, value.high),
  }
}

// The boast without its capitals or its white space. Any tabs have already become spaces.
fn bare_text(contest: Contest, seat: Seat) -> List<u8> {
  claim result == bare(contest.record(seat).boast)

  boast = contest.contestant(seat).said.boast
  var text = contest.page(seat).bytes[boast.start..boast.end].map(byte => byte.lower_ascii())
  text.retain(byte => byte != ' ')
  text
}

// Returns each appellant's range of places. `own` has their brackets from before the appeal.
fn place(homes: [Int], pecking: PeckingOrder, own: ProofOnly<List<Bracket>>) -> List<Places> {
  proved require is_narrowing(pecking.groups, homes, own)
  require every home in homes { home != no_home }

  claim result.size == own.size
  claim every number, places in result { is_as_narrow(places, own, own[number]) }

  values = homes.map(home => pecking.groups[home].value)
  (field, close_calls) = (Field.of(values), pecking.close_calls())
  prove every number in 0..own.size {
    best_place(own, own[number]) <= best_place(values, values[number])
      and worst_place(values, values[number]) <= worst_place(own, own[number])
  } by {
    narrowing_keeps_wins(own, values, own[number], values[number])
  }

  List.filled_by(homes.size, number => {
    clear = field.places(values[number], Places { best: 1, worst: 1 })
    close = close_calls[homes[number]]
    Places { best: clear.best + close.losses, worst: clear.worst - close.wins }
  })
}

fn listing_order(places: [Places]) -> List<Int> {
  claim result.size == places.size and is_permutation(result, range_list(0, places.size))
  claim every number in result { 0 <= number < places.size }
  claim every j in 0..result.size, i in 0..j {
    (upper, lower) = (places[result[i]], places[result[j]])
    (upper.best, upper.worst, result[i]) <= (lower.best, lower.worst, result[j])
  }

  var keys = List.filled_by(places.size, number => {
    (places[number].best, places[number].worst, Int(number))
  })

  prove keys.map(key => key.2) == range_list(0, places.size)
  keys.sort()
  keys.map(key => key.2)
}

fn find(
  number: Size,
  rival: Size,
  appellants: [Appellant],
  homes: [Int],
  pecking: PeckingOrder,
) -> Finding? {
  proved require every home in homes { home != no_home }

  claim every truths: List<Truth> {
    if is_sound(pecking, homes, truths) { is_true(result, number, rival, truths) }
  }

  (mine, theirs) = (appellants[number], appellants[rival])
  if homes[number] == homes[rival] { return :dead_heat }
  if mine.value.beats(theirs.value) or not pecking.beats(homes[number], homes[rival]) {
    return none
  }

  if mine.plea.tally is some(more) and theirs.plea.tally is some(less) {
    return :wins(:by_exactly(more - less))
  }

  :wins(
    if mine.plea.reply is :comeback and rival == number - 1 { :comeback } else { :carried_over }
  )
}
