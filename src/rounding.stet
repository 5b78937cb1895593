// Converts between words and floats. Every step rounds in a stated direction, so each result is a
// bound on the exact answer and not just near it.
import ./word { Word, ticks_per_level }

pub type Rounding = down | up

pub fn Rounding.opposite(self) -> Rounding {
  if self is :down { :up } else { :down }
}

// Turns the result of one float operation into a bound on the exact result, by moving it at least
// one unit in the last place. That's enough for exp and ln, which are off by less than one.
pub fn Rounding.bound(self, x: F64) -> F64 {
  slack = x.abs() * F64.epsilon()
  if self is :down { x - slack } else { x + slack }
}

// Level 5.25, where a number's logarithm is about 1.2e16. From there up, one tick multiplies a
// number by over 1e190, so neither a sum nor a doubling can move it further than the next word.
pub const sky = 4 * ticks_per_level + ticks_per_level / 4

// Whether the number, or its reciprocal, is too high to be worked on through a float logarithm.
pub fn is_sky_high(x: Word) -> Bool { x.altitude().abs() >= sky }

// The number's natural logarithm.
pub fn ln(x: Word, rounding: Rounding) -> F64 {
  require not is_sky_high(x)

  altitude = x.altitude()
  if altitude >= 0 { unfold(altitude, rounding) } else { -unfold(-altitude, rounding.opposite()) }
}

// The word for the number that has this natural logarithm.
pub fn from_ln(log: F64, rounding: Rounding) -> Word {
  Word.at(if log >= 0.0 { fold(log, rounding) } else { -fold(-log, rounding.opposite()) })
}

pub fn from_float(x: F64, rounding: Rounding) -> Word {
  require x > 0.0

  from_ln(rounding.bound(x.ln()), rounding)
}

// It's a bound only if the number is in the range of normal floats.
pub fn to_float(x: Word, rounding: Rounding) -> F64 { rounding.bound(ln(x, rounding).exp()) }

// Reads ticks as a level and a residue, and takes the residue's exponential once for each level.
fn unfold(ticks: Int, rounding: Rounding) -> F64 {
  var x = F64(ticks % ticks_per_level) / F64(ticks_per_level)
  for _ in 0..ticks / ticks_per_level { x = rounding.bound(x.exp()) }
  x
}

// Takes logarithms until the number is below one, and returns the level and residue as ticks.
pub fn fold(x: F64, rounding: Rounding) -> Int {
  require 0.0 <= x <= F64.max_value()

  var residue = x, level = 0
  while residue >= 1.0 {
    residue = rounding.bound(residue.ln())
    level += 1
  }

  scaled = residue * F64(ticks_per_level)
  ticks = if rounding is :down { scaled.floor() } else { scaled.ceil() }
  level * ticks_per_level + (ticks.to_int() else panic("a residue is from 0 to 1"))
}
