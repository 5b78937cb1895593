// Puts contestants in order.
//
// "Too close to call" doesn't chain: A may be too close to B, and B to C, while A still beats C. So
// instead of sharing out ties, each contestant gets the range of places that it could truly be in.
import ./bracket { Bracket }

// Returns the positions of the values, from the biggest value down.
pub fn order(values: [Bracket]) -> List<Int> {
  // Everyone is listed exactly once.
  claim is_permutation(result, range_list(0, values.size))

  // Nobody is listed below a contestant that they beat.
  claim every i in 0..result.size, j in i..result.size {
    not values[result[j]].beats(values[result[i]])
  }

  keys = values.map(value => -value.middle().altitude())
  var entries = List.filled_by(values.size, entry => entry)
  entries.sort_by_int(entry => keys[entry])
  entries
}

// Places count from 1.
pub data Places { best: Int, worst: Int }

// All of a contest's values, with their ends sorted so that places can be found by binary search.
pub type Field { pub readonly values: List<Bracket>, lows: List<Int>, highs: List<Int> }
  claim @lows.is_sorted() and is_permutation(@lows, @values.map(value => value.low.bits))
  claim @highs.is_sorted() and is_permutation(@highs, @values.map(value => value.high.bits))

pub fn Field.new(take values: List<Bracket>) -> Field {
  claim result.values == old values

  var lows = values.map(value => value.low.bits), highs = values.map(value => value.high.bits)
  lows.sort()
  highs.sort()
  Field { values, lows, highs }
}

// The range of places for one of the field's values.
pub fn Field.places(self, value: Bracket) -> Places {
  // Only sure losses and sure wins narrow the range.
  claim result.best == 1 + @values.count(other => other.beats(value))
  claim result.worst == @values.size - @values.count(other => value.beats(other))

  losses = @lows.size - @lows.partition_point(low => low <= value.high.bits)
  prove losses == @lows.count(low => low > value.high.bits)
  prove losses == @values.map(other => other.low.bits).count(low => low > value.high.bits)

  wins = @highs.partition_point(high => high < value.low.bits)
  prove wins == @highs.count(high => high < value.low.bits)
  prove wins == @values.map(other => other.high.bits).count(high => high < value.low.bits)

  Places { best: 1 + losses, worst: @values.size - wins }
}

// The positions of the values that nobody beats.
pub fn Field.leaders(self) -> List<Int> {
  claim every entry, value in @values {
    result.has(entry) == not @values.any(other => other.beats(value))
  }

  // A lone leader is announced as the winner, so it has to beat everyone else.
  claim if result.size == 1 {
    every entry, value in @values { entry == result[0] or @values[result[0]].beats(value) }
  }

  strongest = @values.max_by(value => value.low.bits) else return []
  List.filled_by(@values.size, entry => entry).filter(entry => not strongest.beats(@values[entry]))
}
