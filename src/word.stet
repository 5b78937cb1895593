// A positive number in level-index form, packed into one signed 64-bit word.
//
//   bits 63 to 52  the level: how many natural logarithms bring the number below one
//   bits 51 to 0   the residue that's left then, in ticks of 2^-52
//
// That covers the numbers from one up. A number below one is on level 0. Its word is as many ticks
// below one's as its reciprocal's is above, so tiny numbers keep as much detail as huge ones.

pub const residue_bits = 52
pub const ticks_per_level = 1 << residue_bits
pub const max_level = 2047
pub const max_altitude = max_level * ticks_per_level - 1

pub type Level = Int where 0 <= it <= max_level
pub type Residue = Int where 0 <= it < ticks_per_level

// How many ticks a word is above one's word. It's negative for a number below one.
pub type Altitude = Int where -max_altitude <= it <= max_altitude

type Bits = Int where it >= ticks_per_level - max_altitude

pub type Word { pub readonly bits: Bits }

pub Word is Ordered

// A number, or its reciprocal, is past the last level.
pub data TooTall {}

pub const one = Word { bits: ticks_per_level }

pub fn Word.pack(level: Level, residue: Residue) -> Word {
  require level >= 1

  claim result.level() == level and result.residue() == residue

  Word { bits: (level << residue_bits) + residue }
}

pub fn Word.level(self) -> Level { max(@bits >> residue_bits, 0) }

// A number below one is its own residue, which isn't a count of ticks.
pub fn Word.residue(self) -> Residue {
  require @level() >= 1

  @bits & (ticks_per_level - 1)
}

pub fn Word.altitude(self) -> Altitude { @bits - ticks_per_level }

pub fn Word.at(altitude: Altitude) -> Word {
  claim result.altitude() == altitude

  Word { bits: altitude + ticks_per_level }
}

pub fn Word.reciprocal(self) -> Word { Word.at(-@altitude()) }

// Moves the word up by a number of ticks, or down if it's negative.
pub fn Word.moved(self, ticks: Int) -> Word fails TooTall {
  // It's refused exactly when it would leave the 2047 levels, and so it never wraps or sticks.
  claim fails == not (-2047 * (1 << 52) < @altitude() + ticks < 2047 * (1 << 52))
  claim if succeeds { result.bits == @bits + ticks }

  altitude = @altitude().checked_add(ticks) else fail TooTall {}
  Word.at(Altitude.of(altitude) else fail TooTall {})
}

// The level is the first three digits.
pub fn Word.hex(self) -> Text { u64.wrap(@bits).hex(16) }

// The exponential only ever rises, so numbers are in the order of their levels and then their
// residues. Comparing two words as integers gives that same order.
pub proof fn words_are_ordered_by_level_then_residue(a: Word, b: Word) {
  claim (a < b) == (a.bits < b.bits)
  claim if a.level() < b.level() { a < b }
  claim if a.level() == b.level() and a.level() >= 1 { (a < b) == (a.residue() < b.residue()) }
}

// This carries the order over to level 0.
pub proof fn reciprocals_reverse_the_order(a: Word, b: Word) {
  claim (a < b) == (b.reciprocal() < a.reciprocal())
  claim (a.level() == 0) == (a.reciprocal() > one)
  claim a.reciprocal().reciprocal() == a
}
