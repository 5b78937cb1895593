// Why sorting entries, and then sorting each tie by its next bits, puts the seats in order.
part of ranking

spec fn seat_part(entry: u64, seat_bits: SeatBits) -> Int {
  Int(entry & ((u64(1) << seat_bits) - 1))
}

spec fn seats_in(entries: [u64], seat_bits: SeatBits) -> [Int] {
  entries.map(entry => seat_part(entry, seat_bits))
}

// Above its seat, the entry has the bits of this depth that come after the first `sorted_bits`.
spec fn has_depth(entry: u64, depth: u64, seat_bits: SeatBits, sorted_bits: Int) -> Bool {
  0 <= sorted_bits < 64 and entry >> seat_bits == (depth <<% sorted_bits) >> seat_bits
}

spec fn is_entry(contest: Contest, entry: u64, seat_bits: SeatBits, sorted_bits: Int) -> Bool {
  has_depth(entry, depth_in(contest, entry, seat_bits), seat_bits, sorted_bits)
}

spec fn depth_in(contest: Contest, entry: u64, seat_bits: SeatBits) -> u64 {
  depth(contest, seat_part(entry, seat_bits))
}

spec fn is_entered(
  contest: Contest,
  seat: Int,
  seat_bits: SeatBits,
  low: Int,
  high: Int,
  entry: u64,
) -> Bool {
  value = contest.record(seat).value
  low == value.low.bits
    and high == value.high.bits
    and seat_part(entry, seat_bits) == seat
    and is_entry(contest, entry, seat_bits, 0)
}

// Whether their first `bits` bits are the same.
spec fn begin_alike(a: u64, b: u64, bits: Int) -> Bool {
  bits <= 0 or if bits >= 64 { a == b } else { a >> (64 - bits) == b >> (64 - bits) }
}

spec fn are_ties_together(entries: [u64], seat_bits: SeatBits) -> Bool {
  every j in 0..entries.size, i in 0..j { entries[i] >> seat_bits <= entries[j] >> seat_bits }
}

// They're in order but for the ties, whose depths begin alike.
spec fn is_rough_order(contest: Contest, entries: [u64], seat_bits: SeatBits, bits: Int) -> Bool {
  are_ties_together(entries, seat_bits) and every j in 0..entries.size, i in 0..j {
    is_roughly_before(contest, entries[i], entries[j], seat_bits, bits)
  }
}

spec fn is_roughly_before(
  contest: Contest,
  a: u64,
  b: u64,
  seat_bits: SeatBits,
  bits: Int,
) -> Bool {
  (upper, lower) = (depth_in(contest, a, seat_bits), depth_in(contest, b, seat_bits))
  if a >> seat_bits != b >> seat_bits { return upper < lower }
  begin_alike(upper, lower, bits) and seat_part(a, seat_bits) <= seat_part(b, seat_bits)
}

spec fn is_between_ties(entries: [u64], seat_bits: SeatBits, at: Int) -> Bool {
  0 <= at <= entries.size and every i in 0..at, j in at..entries.size {
    entries[i] >> seat_bits < entries[j] >> seat_bits
  }
}

spec fn is_ordering(contest: Contest, ordered: [Int], seats: [Int]) -> Bool {
  is_permutation(ordered, seats) and is_in_order(contest, ordered)
}

// The entries before `at` have been put in order, and the rest haven't been touched.
spec fn is_settled(
  contest: Contest,
  rough: [u64],
  now: [u64],
  seat_bits: SeatBits,
  at: Int,
) -> Bool {
  0 <= at <= rough.size
    and now.size == rough.size
    and now[at..] == rough[at..]
    and is_ordering(contest, seats_in(now[..at], seat_bits), seats_in(rough[..at], seat_bits))
}

proof fn entries_compare_as_depths_do(
  a: u64,
  b: u64,
  upper: u64,
  lower: u64,
  seat_bits: SeatBits,
  sorted_bits: Int,
) {
  require has_depth(a, upper, seat_bits, sorted_bits), has_depth(b, lower, seat_bits, sorted_bits)
  require a <= b, begin_alike(upper, lower, sorted_bits)

  claim a >> seat_bits <= b >> seat_bits
  claim if a >> seat_bits != b >> seat_bits { upper < lower }
  claim if a >> seat_bits == b >> seat_bits { seat_part(a, seat_bits) <= seat_part(b, seat_bits) }
  claim if a >> seat_bits == b >> seat_bits {
    begin_alike(upper, lower, sorted_bits + 64 - seat_bits)
  }

  later_bits_decide(upper, lower, sorted_bits)
  if a >> seat_bits == b >> seat_bits { more_bits_are_alike(upper, lower, seat_bits, sorted_bits) }
}

proof fn later_bits_decide(a: u64, b: u64, bits: Int) {
  require 0 <= bits < 64, begin_alike(a, b, bits)

  claim if a <<% bits < b <<% bits { a < b }
}

proof fn more_bits_are_alike(a: u64, b: u64, seat_bits: SeatBits, bits: Int) {
  require 0 <= bits < 64, begin_alike(a, b, bits)
  require (a <<% bits) >> seat_bits == (b <<% bits) >> seat_bits

  claim begin_alike(a, b, bits + 64 - seat_bits)

  alike_bits_cancel(a, b, bits)
  alike_bits_cancel(a <<% bits, b <<% bits, 64 - seat_bits)
  alike_bits_cancel(a, b, bits + 64 - seat_bits)
  zeros_add_up(a ^ b, bits, 64 - seat_bits)
}

proof fn alike_bits_cancel(a: u64, b: u64, bits: Int) {
  claim begin_alike(a, b, bits) == begin_alike(a ^ b, 0, bits)
}

proof fn zeros_add_up(x: u64, bits: Int, more: Int) {
  require 0 <= bits < 64, 0 < more <= 64, begin_alike(x, 0, bits), begin_alike(x <<% bits, 0, more)

  claim begin_alike(x, 0, bits + more)
}

proof fn all_bits_leave_no_ties(contest: Contest, entries: [u64], seat_bits: SeatBits, bits: Int) {
  claim if bits >= 64 and is_rough_order(contest, entries, seat_bits, bits) {
    is_in_order(contest, seats_in(entries, seat_bits))
  }
}

proof fn an_ordering_is_fair(contest: Contest, order: [Int]) {
  require is_ordering(contest, order, contest.seats)

  claim every seat in contest.seats { order.count_of(seat) == 1 }

  claim every j in 0..order.size, i in 0..j {
    not contest.record(order[j]).value.beats(contest.record(order[i]).value)
  }
}

proof fn sorting_is_a_rough_order(
  contest: Contest,
  unsorted: [u64],
  entries: [u64],
  seat_bits: SeatBits,
  sorted_bits: Int,
) {
  require is_permutation(entries, unsorted), entries.is_sorted()
  require every entry in unsorted { is_entry(contest, entry, seat_bits, sorted_bits) }
  require every a in unsorted, b in unsorted {
    begin_alike(depth_in(contest, a, seat_bits), depth_in(contest, b, seat_bits), sorted_bits)
  }

  claim is_rough_order(contest, entries, seat_bits, sorted_bits + 64 - seat_bits)
  claim is_permutation(seats_in(entries, seat_bits), seats_in(unsorted, seat_bits))

  prove every j in 0..entries.size, i in 0..j {
    entries[i] >> seat_bits <= entries[j] >> seat_bits
      and is_roughly_before(
        contest,
        entries[i],
        entries[j],
        seat_bits,
        sorted_bits + 64 - seat_bits,
      )
  } by {
    spec (a, b) = (entries[i], entries[j])
    prove unsorted.has(a) and unsorted.has(b) and a <= b
    spec (upper, lower) = (depth_in(contest, a, seat_bits), depth_in(contest, b, seat_bits))
    entries_compare_as_depths_do(a, b, upper, lower, seat_bits, sorted_bits)
  }
}

proof fn part_is_a_rough_order(
  contest: Contest,
  entries: [u64],
  seat_bits: SeatBits,
  bits: Int,
  from: Int,
  to: Int,
) {
  require is_rough_order(contest, entries, seat_bits, bits), 0 <= from <= to <= entries.size

  claim is_rough_order(contest, entries[from..to], seat_bits, bits)
}

proof fn settles_more(
  contest: Contest,
  rough: [u64],
  now: [u64],
  part: [u64],
  seat_bits: SeatBits,
  bits: Int,
  from: Int,
  to: Int,
) {
  require from <= to <= rough.size, is_rough_order(contest, rough, seat_bits, bits)
  require is_settled(contest, rough, now, seat_bits, from), is_between_ties(rough, seat_bits, from)
  require is_ordering(contest, seats_in(part, seat_bits), seats_in(rough[from..to], seat_bits))

  claim is_settled(contest, rough, now[..from] + part + now[to..], seat_bits, to)

  spec (first, second) = (seats_in(rough[..from], seat_bits), seats_in(rough[from..to], seat_bits))
  spec (above, below) = (seats_in(now[..from], seat_bits), seats_in(part, seat_bits))
  prove every a in first, b in second { depth(contest, a) < depth(contest, b) }
  prove seats_in((now[..from] + part + now[to..])[..to], seat_bits) == above + below
  prove seats_in(rough[..to], seat_bits) == first + second
}

// Whoever has the highest low word beats all that anyone does, and is beaten by nobody.
proof fn leaders_reach_the_strongest(values: [Bracket], strongest: Int) {
  require any value in values { value.low.bits == strongest }
  require every value in values { value.low.bits <= strongest }

  claim values.count(value => is_unbeaten(values, value))
    == values.count(value => value.high.bits >= strongest)
  claim values.count(value => value.high.bits >= strongest) >= 1
  claim if values.count(value => value.high.bits >= strongest) == 1 {
    any i, leader in values {
      every j, other in values { i == j or leader.beats(other) }
    }
  }
}

pub proof fn a_lone_leader_comes_first(contest: Contest, order: [Int]) {
  require is_permutation(order, contest.seats), is_in_order(contest, order)
  require leaders_among(contest.values()) == 1

  claim every position in 1..order.size {
    contest.record(order[0]).value.beats(contest.record(order[position]).value)
  }

  spec (values, listed) = (contest.values(), order.map(seat => contest.record(seat).value))
  an_ordering_is_fair(contest, order)
  prove is_permutation(listed, values)
  count_same(listed, value => is_unbeaten(listed, value), value => is_unbeaten(values, value))
  spec strongest = listed.map(value => value.low.bits).max() else 0
  leaders_reach_the_strongest(listed, strongest)
}
