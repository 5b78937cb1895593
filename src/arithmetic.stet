// Sums, products and powers of words. Each takes its words as exact, and returns a word that's
// sure to be no more than the true answer, or no less, as `rounding` asks.
//
// All three lean on one fact: from e up, a number's logarithm is the same word one level lower.
import ./rounding { Rounding, fold, from_float, from_ln, is_sky_high, ln, to_float }
import ./word { TooTall, Word, one, ticks_per_level }

pub fn sum(a: Word, b: Word, rounding: Rounding) -> Word fails TooTall {
  // Adding never makes a number smaller.
  claim if succeeds { result >= a and result >= b }

  (large, small) = if a >= b { (a, b) } else { (b, a) }
  if is_sky_high(large) or is_sky_high(small) { return barely_above(large, rounding) }

  // ln(X + Y) is ln X + ln(1 + Y/X).
  (first, second) = (ln(large, rounding), ln(small, rounding))
  (high, low) = if first >= second { (first, second) } else { (second, first) }
  share = rounding.bound(rounding.bound(low - high).exp())
  gain = rounding.bound(rounding.bound(1.0 + share).ln())
  max(large, from_ln(rounding.bound(high + gain), rounding))
}

pub fn product(a: Word, b: Word, rounding: Rounding) -> Word fails TooTall {
  (far, near) = if a.altitude().abs() >= b.altitude().abs() { (a, b) } else { (b, a) }
  if near == one { return far }
  if near == far.reciprocal() { return one }
  if not is_sky_high(far) {
    return from_ln(rounding.bound(ln(far, rounding) + ln(near, rounding)), rounding)
  }

  if far > one {
    tall_product(far, near, rounding)
  } else {
    tall_product(far.reciprocal(), near.reciprocal(), rounding.opposite()).reciprocal()
  }
}

pub fn power(base: Word, exponent: Word, rounding: Rounding) -> Word fails TooTall {
  if base == one or exponent == one { return base }
  if base > one {
    rising_power(base, exponent, rounding)
  } else {
    rising_power(base.reciprocal(), exponent, rounding.opposite()).reciprocal()
  }
}

fn rising_power(base: Word, exponent: Word, rounding: Rounding) -> Word fails TooTall {
  exp(product(log(base, rounding), exponent, rounding), rounding)
}

// The natural logarithm, which has to be positive to have a word.
pub fn log(x: Word, rounding: Rounding) -> Word {
  require x > one

  claim if x.level() >= 2 { result.bits == x.bits - (1 << 52) }

  if x.level() >= 2 { return Word.pack(x.level() - 1, x.residue()) }
  from_float(F64(x.residue()) / F64(ticks_per_level), rounding)
}

pub fn exp(x: Word, rounding: Rounding) -> Word fails TooTall {
  // From one up it adds exactly a level, and is refused only from the last.
  claim fails == (x.level() == 2047)
  claim if succeeds and x >= one { result.bits == x.bits + (1 << 52) }

  if x >= one { return x.moved(ticks_per_level) }
  if is_sky_high(x) { return barely_above(one, rounding) }

  // The float can underflow to zero, but the answer is always above one.
  max(Word.at(fold(to_float(x, rounding), rounding)), barely_above(one, rounding))
}

// Multiplies a sky-high number by one that's nearer to one, by adding their logarithms as words.
fn tall_product(far: Word, near: Word, rounding: Rounding) -> Word fails TooTall {
  if far.altitude() - near.altitude().abs() >= ticks_per_level {
    return if near > one { barely_above(far, rounding) } else { barely_below(far, rounding) }
  }

  // These logarithms are exact, since both numbers are on level 4 or higher.
  total = if near > one {
    sum(log(far, rounding), log(near, rounding), rounding)
  } else {
    tall_difference(log(far, rounding), log(near.reciprocal(), rounding), rounding)
  }

  exp(total, rounding)
}

// Two different words of 1e16 or more have logarithms that are at least this far apart.
pub const least_gap = 3e-14

// Subtracts a smaller number from one that's at least 1e16.
fn tall_difference(large: Word, small: Word, rounding: Rounding) -> Word fails TooTall {
  require large > small

  if is_sky_high(large) { return barely_below(large, rounding) }

  // ln(X - Y) is ln X + ln(1 - Y/X).
  against = rounding.opposite()
  high = ln(large, rounding)
  gap = min(against.bound(ln(small, against) - high), -least_gap)
  loss = rounding.bound(rounding.bound(1.0 - against.bound(gap.exp())).ln())
  from_ln(rounding.bound(high + loss), rounding)
}

// Rounds an answer that's known to be between x and the next word up.
fn barely_above(x: Word, rounding: Rounding) -> Word fails TooTall {
  if rounding is :up { x.moved(1) } else { x }
}

fn barely_below(x: Word, rounding: Rounding) -> Word fails TooTall {
  if rounding is :down { x.moved(-1) } else { x }
}
