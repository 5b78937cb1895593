// Puts contestants in order.
//
// "Too close to call" doesn't chain: A may be too close to B, and B to C, while A still beats C. So
// instead of sharing out ties, each contestant gets the range of places that it could truly be in.
part proofs/ranking

import parallel
import sorted/numbers
import ./bracket { Bracket }
import ./contest { Contest, Seat }
import ./word { max_altitude }

// Places count from 1.
pub data Places { best: Int, worst: Int }

// The ends of the seated contestants' brackets, sorted so that places can be found by searching.
pub type Field { lows: List<Int>, highs: List<Int>, pub readonly values: ProofOnly<List<Bracket>> }
  claim @lows.is_sorted() and is_permutation(@lows, @values.map(value => value.low.bits))
  claim @highs.is_sorted() and is_permutation(@highs, @values.map(value => value.high.bits))

// `entries` is in order, from the biggest value down. Each has a seat in its low `seat_bits` bits.
pub type Ranking { pub readonly field: Field, entries: List<u64>, seat_bits: SeatBits }

type SeatBits = Int where 0 <= it <= 57

// How many contestants a core takes at a time.
const share = 1 << 14

// The seats, from the first that's listed to the last.
pub spec fn Ranking.order(self) -> [Int] { seats_in(@entries, @seat_bits) }

pub spec fn Ranking.is_of(self, contest: Contest) -> Bool {
  @field.values == contest.values()
    and is_permutation(@order(), contest.seats)
    and is_in_order(contest, @order())
}

// It goes by the middle of each bracket, and then by who spoke first.
pub spec fn is_in_order(contest: Contest, seats: [Int]) -> Bool {
  every j in 0..seats.size, i in 0..j {
    (upper, lower) = (depth(contest, seats[i]), depth(contest, seats[j]))
    upper < lower or (upper == lower and seats[i] <= seats[j])
  }
}

// How far a contestant's middle is below the last word.
pub spec fn depth(contest: Contest, seat: Int) -> u64 {
  opaque

  u64(max_altitude - contest.record(seat).value.middle().altitude())
}

pub fn Ranking.new(contest: Contest) -> Ranking {
  claim result.is_of(contest)

  // Everyone is listed exactly once.
  claim result.order().size == contest.seated_count
  claim every seat in contest.seats { result.order().count_of(seat) == 1 }

  // Nobody is listed below a contestant that they beat.
  claim every j in 0..result.order().size, i in 0..j {
    not contest.record(result.order()[j]).value.beats(contest.record(result.order()[i]).value)
  }

  count = contest.seated_count
  seat_bits: SeatBits = contest.seat_limit().bit_width()
  var lows = List.filled(count, 0), highs = List.filled(count, 0)
  var entries = List.filled(count, u64(0))
  parallel.each_index(count.ceil_div(share), k => {
    invariant every i in 0..min(k * share, count) {
      is_entered(contest, contest.seats[i], seat_bits, lows[i], highs[i], entries[i])
    }

    edit some_lows = lows.chunk_up_to(k, share)
    edit some_highs = highs.chunk_up_to(k, share)
    edit some_entries = entries.chunk_up_to(k, share)
    enter(contest, k * share, seat_bits, edit some_lows, edit some_highs, edit some_entries)
  })

  prove lows == contest.values().map(value => value.low.bits)
  prove highs == contest.values().map(value => value.high.bits)
  prove seats_in(entries, seat_bits) == contest.seats
  spec unsorted = entries
  _ = parallel.both_complete(
    () => numbers.sort_u64s(edit entries),
    () => parallel.both_complete(
      () => numbers.sort_ints(edit lows),
      () => numbers.sort_ints(edit highs),
    ),
  )

  proof sorting_is_a_rough_order(contest, unsorted, entries, seat_bits, 0)
  break_all_ties(contest, edit entries, seat_bits)
  proof an_ordering_is_fair(contest, seats_in(entries, seat_bits))
  Ranking { field: Field { lows, highs, values: proof_only(contest.values()) }, entries, seat_bits }
}

// Fills in the lists for as many contestants as they have room for, after skipping `skipped`.
inline fn enter(
  contest: Contest,
  skipped: Size,
  seat_bits: SeatBits,
  edit lows: [Int],
  edit highs: [Int],
  edit entries: [u64],
) {
  proved require lows.size == entries.size and highs.size == entries.size
  proved require skipped + entries.size <= contest.seats.size
  proved require every seat in contest.seats { seat < 1 << seat_bits }

  claim every i in 0..entries.size {
    is_entered(contest, contest.seats[skipped + i], seat_bits, lows[i], highs[i], entries[i])
  }

  spec var done = 0
  contest.each_value(skipped, entries.size, (i, seat, value) => {
    invariant 0 <= done <= entries.size and every k in 0..done {
      is_entered(contest, contest.seats[skipped + k], seat_bits, lows[k], highs[k], entries[k])
    }

    prove i == done
    (lows[i], highs[i]) = (value.low.bits, value.high.bits)
    entries[i] = entry(value, seat, seat_bits, 0)
    spec done += 1
  })
}

fn break_all_ties(contest: Contest, edit entries: [u64], seat_bits: SeatBits) {
  proved require is_rough_order(contest, entries, seat_bits, 64 - seat_bits)

  claim is_ordering(contest, seats_in(entries, seat_bits), seats_in(old entries, seat_bits))

  bounds = bounds_between_ties(entries, seat_bits)
  spec rough = entries
  spec var settled = entries
  parallel.parts(edit entries, bounds, (k, edit part) => {
    invariant entries == settled and is_settled(contest, rough, settled, seat_bits, bounds[k])

    spec (from, to) = (bounds[k], bounds[k + 1])
    proof part_is_a_rough_order(contest, rough, seat_bits, 64 - seat_bits, from, to)
    break_ties(contest, edit part, seat_bits, 0)
    proof settles_more(contest, rough, settled, part, seat_bits, 64 - seat_bits, from, to)
    spec settled = settled[..from] + part + settled[to..]
  })
}

// Plain numbers sort fastest, so a contestant's entry is one: as many bits of its value's middle as
// fit, after the first `sorted_bits`, and then its seat.
inline fn entry(value: Bracket, seat: Seat, seat_bits: SeatBits, sorted_bits: Int) -> u64 {
  proved require seat < 1 << seat_bits and 0 <= sorted_bits < 64

  claim seat_part(result, seat_bits) == seat
  claim has_depth(result, u64(max_altitude - value.middle().altitude()), seat_bits, sorted_bits)

  descending = u64.wrap(max_altitude -% value.middle().altitude())
  (((descending <<% sorted_bits) >> seat_bits) << seat_bits) | u64(seat)
}

inline fn seat_in(entry: u64, seat_bits: SeatBits) -> Seat {
  claim result == seat_part(entry, seat_bits) and result < 1 << seat_bits

  Seat(entry & ((u64(1) << seat_bits) - 1))
}

// Cuts sorted entries into shares, but never between two that only their seats tell apart.
fn bounds_between_ties(entries: [u64], seat_bits: SeatBits) -> List<Int> {
  proved require are_ties_together(entries, seat_bits)

  claim result.first() == 0 and result.last() == entries.size
  claim every bound in result { is_between_ties(entries, seat_bits, bound) }

  var bounds: List<Int> = [0]
  for at in share..entries.size by share {
    bounds.push(entries.partition_point(entry => (entry >> seat_bits) < (entries[at] >> seat_bits)))
  }

  bounds.push(entries.size)
  bounds
}

// How far ahead to ask for a contestant's record, so that it's in the cache by the time it's read.
const lookahead = 24

// Takes entries that were made with `sorted_bits` and sorted, and sorts each tie by its next bits.
fn break_ties(contest: Contest, edit entries: [u64], seat_bits: SeatBits, sorted_bits: Int) {
  proved require 0 <= sorted_bits < 64
  proved require is_rough_order(contest, entries, seat_bits, sorted_bits + 64 - seat_bits)

  claim is_ordering(contest, seats_in(entries, seat_bits), seats_in(old entries, seat_bits))

  now_sorted = sorted_bits + 64 - seat_bits
  if now_sorted >= 64 { return }

  var start: Size = 0
  while start < entries.size {
    invariant is_settled(contest, old entries, entries, seat_bits, start)
    invariant is_between_ties(old entries, seat_bits, start)

    spec settled = entries
    var end = start
    tie = entries[start] >> seat_bits
    while end < entries.size and (entries[end] >> seat_bits) == tie {
      invariant start <= end <= entries.size
      invariant entries[..start] == settled[..start] and entries[end..] == settled[end..]
      invariant every i in start..end {
        (old entries)[i] >> seat_bits == tie
          and seat_part(entries[i], seat_bits) == seat_part((old entries)[i], seat_bits)
          and is_entry(contest, entries[i], seat_bits, now_sorted)
      }

      if entries.get(end + lookahead) is some(later) {
        contest.prefetch_value(seat_in(later, seat_bits))
      }

      seat = seat_in(entries[end], seat_bits)
      entries[end] = entry(contest.value(seat), seat, seat_bits, now_sorted)
      end += 1
    }

    edit tied = entries[start..end]
    spec unsorted = tied
    prove seats_in(tied, seat_bits) == seats_in((old entries)[start..end], seat_bits)
    if not tied.is_sorted() { numbers.sort_u64s(edit tied) }
    proof sorting_is_a_rough_order(contest, unsorted, tied, seat_bits, now_sorted)
    proof all_bits_leave_no_ties(contest, tied, seat_bits, now_sorted + 64 - seat_bits)
    if now_sorted + 64 - seat_bits < 64 { break_ties(contest, edit tied, seat_bits, now_sorted) }
    proof settles_more(contest, old entries, settled, tied, seat_bits, now_sorted, start, end)
    start = end
  }
}

pub fn Ranking.size(self) -> Size {
  claim result == @order().size

  @entries.size
}

// Who's listed at this position, counting from 0.
pub inline fn Ranking.seat(self, position: Int) -> Seat {
  claim 0 <= position < @order().size and result == @order()[position]

  seat_in(@entries[position], @seat_bits)
}

// Only sure losses and sure wins narrow a range of places.
pub spec fn best_place(values: [Bracket], value: Bracket) -> Int {
  1 + values.count(other => other.beats(value))
}

pub spec fn worst_place(values: [Bracket], value: Bracket) -> Int {
  values.size - values.count(other => value.beats(other))
}

pub fn Field.of(values: [Bracket]) -> Field {
  claim result.values == values

  var lows: List<Int> = values.map(value => Int(value.low.bits))
  var highs: List<Int> = values.map(value => Int(value.high.bits))
  numbers.sort_ints(edit lows)
  numbers.sort_ints(edit highs)
  Field { lows, highs, values: proof_only(values) }
}

// The range of places for one of the field's values. It's quickest to find if it's near `guess`.
pub fn Field.places(self, value: Bracket, guess: Places) -> Places {
  claim result.best == best_place(@values, value) and result.worst == worst_place(@values, value)

  losses = @lows.size - count_up_to(@lows, value.high.bits, @lows.size + 1 - guess.best)
  prove losses == @lows.count(low => low > value.high.bits)
  prove losses == @values.map(other => other.low.bits).count(low => low > value.high.bits)

  wins = count_up_to(@highs, value.low.bits - 1, @highs.size - guess.worst)
  prove wins == @highs.count(high => high < value.low.bits)
  prove wins == @values.map(other => other.high.bits).count(high => high < value.low.bits)

  Places { best: 1 + losses, worst: @highs.size - wins }
}

pub spec fn is_unbeaten(values: [Bracket], value: Bracket) -> Bool {
  every other in values { not other.beats(value) }
}

pub spec fn leaders_among(values: [Bracket]) -> Int {
  values.count(value => is_unbeaten(values, value))
}

// How many values nobody beats. A lone leader beats everyone else, so it's listed first.
pub fn Field.leader_count(self) -> Size {
  claim result == leaders_among(@values)
  claim (result == 0) == @values.is_empty()

  // A lone leader is announced as the winner, so it has to beat everyone else.
  claim if result == 1 {
    any i, leader in @values {
      every j, other in @values { i == j or leader.beats(other) }
    }
  }

  strongest = @lows.last() else return 0
  leaders = @highs.size - @highs.partition_point(high => high < strongest)
  prove leaders == @highs.count(high => high >= strongest)
  proof leaders_reach_the_strongest(@values, strongest)
  leaders
}

// Counts the sorted numbers that are at most `limit`, by searching outward from a guess.
fn count_up_to(sorted: [Int], limit: Int, guess: Int) -> Size {
  proved require sorted.is_sorted()

  claim result <= sorted.size and every i, number in sorted { (i < result) == (number <= limit) }

  var reach = 2
  loop {
    from = (guess - reach).clamp(0, sorted.size)
    to = (guess + reach).clamp(from, sorted.size)
    if (from == 0 or sorted[from - 1] <= limit) and (to == sorted.size or sorted[to] > limit) {
      return from + sorted[from..to].partition_point(number => number <= limit)
    }

    reach *= 8
  }
}

// So the places and the headline are the same without boasts that a contestant beats.
pub proof fn the_beaten_can_be_left_out(kept: [Bracket], left_out: [Bracket], value: Bracket) {
  require kept.has(value), every other in left_out { value.beats(other) }

  claim best_place(kept + left_out, value) == best_place(kept, value)
  claim worst_place(kept + left_out, value) == worst_place(kept, value)
  claim leaders_among(kept + left_out) == leaders_among(kept)

  spec all = kept + left_out
  prove left_out.count(other => is_unbeaten(all, other)) == 0
}
