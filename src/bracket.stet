// A number that's only known to be between two words. The true value never leaves its bracket,
// because every operation rounds the low end down and the high end up.
import ./arithmetic { log, power, product, sum }
import ./rounding { from_float }
import ./word { TooTall, Word, one }

pub data Bracket { low: Word, high: Word } where low.bits <= high.bits

pub fn exactly(x: Word) -> Bracket { Bracket { low: x, high: x } }

// Takes a float that's exactly the number meant.
pub fn around(x: F64) -> Bracket {
  Bracket { low: from_float(x, :down), high: from_float(x, :up) }
}

pub const ten = around(10.0)

pub fn Bracket.plus(self, other: Bracket) -> Bracket fails TooTall {
  Bracket { low: sum(@low, other.low, :down), high: sum(@high, other.high, :up) }
}

pub fn Bracket.times(self, other: Bracket) -> Bracket fails TooTall {
  Bracket { low: product(@low, other.low, :down), high: product(@high, other.high, :up) }
}

pub fn Bracket.to_the(self, exponent: Bracket) -> Bracket fails TooTall {
  // Below one, a bigger exponent gives a smaller power.
  Bracket {
    low: power(@low, if @low >= one { exponent.low } else { exponent.high }, :down),
    high: power(@high, if @high >= one { exponent.high } else { exponent.low }, :up),
  }
}

// The natural logarithm.
pub fn Bracket.log(self) -> Bracket {
  require @low > one

  Bracket { low: log(@low, :down), high: log(@high, :up) }
}

pub fn Bracket.reciprocal(self) -> Bracket {
  Bracket { low: @high.reciprocal(), high: @low.reciprocal() }
}

pub fn Bracket.holds(self, x: Word) -> Bool { @low <= x <= @high }

pub fn Bracket.is_within(self, outer: Bracket) -> Bool { outer.holds(@low) and outer.holds(@high) }

// The narrowest bracket that covers both.
pub fn Bracket.joined(self, other: Bracket) -> Bracket {
  claim @is_within(result) and other.is_within(result)

  Bracket { low: min(@low, other.low), high: max(@high, other.high) }
}

// The one word that stands for the number where only one can be shown.
pub inline fn Bracket.middle(self) -> Word {
  claim @holds(result)

  // This is half their sum, rounded toward zero, but can't overflow.
  (low, high) = (@low.altitude(), @high.altitude())
  (halves, odd_ones) = ((low >> 1) + (high >> 1), (low & 1) + (high & 1))
  Word.at(halves + ((odd_ones + Int(halves < 0)) >> 1))
}

// Whether this number is sure to be the bigger one.
pub fn Bracket.beats(self, other: Bracket) -> Bool {
  // Wherever in their brackets the two numbers really are, the winner's is the bigger.
  claim if result {
    every mine: Word, theirs: Word {
      if @holds(mine) and other.holds(theirs) { mine > theirs }
    }
  }

  // A win is withheld only if rounding could have swapped them.
  claim if not result {
    @holds(@low) and other.holds(other.high) and @low <= other.high
  }

  @low > other.high
}

pub fn Bracket.is_too_close_to(self, other: Bracket) -> Bool {
  not @beats(other) and not other.beats(self)
}

pub proof fn wins_never_go_in_a_circle(a: Bracket, b: Bracket, c: Bracket) {
  claim not a.beats(a)
  claim if a.beats(b) and b.beats(c) { a.beats(c) }
}
