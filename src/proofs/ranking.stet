// Why the sorted lists stand for the contestants.
part of ranking

spec fn is_entered(contest: Contest, seat: Int, low: Int, high: Int) -> Bool {
  value = contest.record(seat).value
  low == value.low.bits and high == value.high.bits
}

// Whoever has the highest low word beats all that anyone does, and is beaten by nobody.
proof fn leaders_reach_the_strongest(values: [Bracket], strongest: Int) {
  require any value in values { value.low.bits == strongest }
  require every value in values { value.low.bits <= strongest }

  claim values.count(value => is_unbeaten(values, value))
    == values.count(value => value.high.bits >= strongest)
  claim values.count(value => value.high.bits >= strongest) >= 1
  claim if values.count(value => value.high.bits >= strongest) == 1 {
    any i, leader in values {
      every j, other in values { i == j or leader.beats(other) }
    }
  }

  count_same(values, value => is_unbeaten(values, value), value => value.high.bits >= strongest)
}
