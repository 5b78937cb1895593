// Puts contestants in order.
//
// "Too close to call" doesn't chain: A may be too close to B, and B to C, while A still beats C. So
// instead of sharing out ties, each contestant gets the range of places that it could truly be in.
import parallel
import sorted/numbers
import ./bracket { Bracket }
import ./contest { Contest, Seat }
import ./word { max_altitude }

// Places count from 1.
pub data Places { best: Int, worst: Int }

// The ends of the seated contestants' brackets, sorted so that places can be found by searching.
pub type Field { pub readonly lows: List<Int>, pub readonly highs: List<Int> }
  claim @lows.is_sorted() and @highs.is_sorted()

// `entries` is in order, from the biggest value down. Each has a seat in its low `seat_bits` bits.
pub type Ranking { pub readonly field: Field, entries: List<u64>, seat_bits: SeatBits }

type SeatBits = Int where 0 <= it <= 57

// How many contestants a core takes at a time.
const share = 1 << 14

pub fn Ranking.new(contest: Contest) -> Ranking {
  count = contest.seated_count
  seat_bits: SeatBits = contest.seat_limit().bit_width()
  var lows = List.filled(count, 0), highs = List.filled(count, 0)
  var entries = List.filled(count, u64(0))
  parallel.each_index(count.ceil_div(share), k => {
    edit some_lows = lows.chunk_up_to(k, share)
    edit some_highs = highs.chunk_up_to(k, share)
    edit some_entries = entries.chunk_up_to(k, share)
    contest.each_value(k * share, some_entries.size, (i, seat, value) => {
      (some_lows[i], some_highs[i]) = (value.low.bits, value.high.bits)
      some_entries[i] = entry(value, seat, seat_bits, 0)
    })
  })

  _ = parallel.both_complete(
    () => numbers.sort_u64s(edit entries),
    () => parallel.both_complete(
      () => numbers.sort_ints(edit lows),
      () => numbers.sort_ints(edit highs),
    ),
  )

  bounds = bounds_between_ties(entries, seat_bits)
  parallel.parts(
    edit entries,
    bounds,
    (_, edit part) => break_ties(contest, edit part, seat_bits, 0),
  )
  Ranking { field: Field { lows, highs }, entries, seat_bits }
}

// Plain numbers sort fastest, so a contestant's entry is one: as many bits of its value's middle as
// fit, after the first `sorted_bits`, and then its seat.
inline fn entry(value: Bracket, seat: Seat, seat_bits: SeatBits, sorted_bits: Int) -> u64 {
  descending = u64.wrap(max_altitude -% value.middle().altitude())
  (((descending <<% sorted_bits) >> seat_bits) << seat_bits) | u64(seat)
}

inline fn seat_in(entry: u64, seat_bits: SeatBits) -> Seat {
  Seat(entry & ((u64(1) << seat_bits) - 1))
}

// Cuts sorted entries into shares, but never between two that only their seats tell apart.
fn bounds_between_ties(entries: [u64], seat_bits: SeatBits) -> List<Int> {
  var bounds: List<Int> = [0]
  for at in share..entries.size by share {
    bounds.push(entries.partition_point(entry => (entry >> seat_bits) < (entries[at] >> seat_bits)))
  }

  bounds.push(entries.size)
  bounds
}

// How far ahead to ask for a contestant's record, so that it's in the cache by the time it's read.
const lookahead = 24

// Takes entries that were made with `sorted_bits` and sorted, and sorts each tie by its next bits.
fn break_ties(contest: Contest, edit entries: [u64], seat_bits: SeatBits, sorted_bits: Int) {
  now_sorted = sorted_bits + 64 - seat_bits
  if now_sorted >= 64 { return }

  var start: Size = 0
  while start < entries.size {
    var end = start
    tie = entries[start] >> seat_bits
    while end < entries.size and (entries[end] >> seat_bits) == tie {
      if entries.get(end + lookahead) is some(later) {
        contest.prefetch_value(seat_in(later, seat_bits))
      }

      seat = seat_in(entries[end], seat_bits)
      entries[end] = entry(contest.value(seat), seat, seat_bits, now_sorted)
      end += 1
    }

    edit tied = entries[start..end]
    if not tied.is_sorted() { numbers.sort_u64s(edit tied) }
    if now_sorted + 64 - seat_bits < 64 { break_ties(contest, edit tied, seat_bits, now_sorted) }
    start = end
  }
}

pub fn Ranking.size(self) -> Size { @entries.size }

// Who's listed at this position, counting from 0.
pub inline fn Ranking.seat(self, position: Int) -> Seat { seat_in(@entries[position], @seat_bits) }

// The range of places for one of the field's values. It's quickest to find if it's near `guess`.
pub fn Field.places(self, value: Bracket, guess: Places) -> Places {
  // Only sure losses and sure wins narrow the range.
  claim result.best == 1 + @lows.count(low => low > value.high.bits)
  claim result.worst == @highs.size - @highs.count(high => high < value.low.bits)

  losses = @lows.size - count_up_to(@lows, value.high.bits, @lows.size + 1 - guess.best)
  wins = count_up_to(@highs, value.low.bits - 1, @highs.size - guess.worst)
  Places { best: 1 + losses, worst: @highs.size - wins }
}

// How many values nobody beats. A lone leader beats everyone else, so it's listed first.
pub fn Field.leader_count(self) -> Size {
  claim if @lows.last() is some(top) { result == @highs.count(high => high >= top) }

  strongest = @lows.last() else return 0
  @highs.size - @highs.partition_point(high => high < strongest)
}

// Counts the sorted numbers that are at most `limit`, by searching outward from a guess.
fn count_up_to(sorted: [Int], limit: Int, guess: Int) -> Size {
  var reach = 2
  loop {
    from = (guess - reach).clamp(0, sorted.size)
    to = (guess + reach).clamp(from, sorted.size)
    if (from == 0 or sorted[from - 1] <= limit) and (to == sorted.size or sorted[to] > limit) {
      return from + sorted[from..to].partition_point(number => number <= limit)
    }

    reach *= 8
  }
}
