// Towers of powers: `a ^^ 3` is `a ^ (a ^ a)`.
import ./bracket { Bracket }
import ./rounding { from_float, is_sky_high, to_float }
import ./word { TooTall, max_level, one, ticks_per_level }

// The base is so near e^(1/e) that the tower has neither settled nor taken off by `max_storeys`.
pub data Unsettled {}

pub const max_storeys = 100_000

// A whole number that's at least `least`. A huge one isn't known exactly, even as odd or even.
pub data Height { least: Int, is_exact: Bool }

const countable = from_float(1e15, :down)

pub fn height_in(whole: Bracket) -> Height {
  least = to_float(min(whole.low, countable), :down).ceil()
  Height {
    least: least.to_int(low: 1) else panic("a whole number's bracket is above zero"),
    is_exact: whole.high < countable and to_float(whole.high, :up) < least + 1.0,
  }
}

// `storeys` has to be the bracket of a whole number.
pub fn tower(base: Bracket, storeys: Bracket) -> Bracket fails TooTall | Unsettled {
  height = height_in(storeys)
  var below = bracket.exactly(one), top = base, built = 1
  while built < min(height.least, max_storeys) {
    left = height.least - built
    if is_soaring(base, top) {
      soared = soar(top, left)
      if height.is_exact { return soared }
      fail Unsettled {}
    }

    next = base.to_the(top)
    if next.is_within(below) {
      // Two more storeys have led back inside `below`, so it and `top` take turns from here on.
      if not height.is_exact { return top.joined(below) }
      return if left % 2 == 0 { top } else { below }
    }

    (below, top) = (top, next)
    built += 1
  }

  if height.is_exact and built == height.least { return top }

  // Below one, every later storey is between two neighboring ones.
  if base.high <= one { return top.joined(below) }
  fail Unsettled {}
}

pub fn is_soaring(base: Bracket, top: Bracket) -> Bool {
  base.low > one and top.low > base.high and is_sky_high(top.low)
}

// Once a tower dwarfs its base, each storey adds just one level. The base shifts the first of them
// by a fraction of a tick, and the later ones by far less, so one tick covers them all.
pub fn soar(top: Bracket, storeys: Int) -> Bracket fails TooTall {
  if storeys > max_level { fail TooTall {} }
  rise = storeys * ticks_per_level
  Bracket { low: top.low.moved(rise - 1), high: top.high.moved(rise + 1) }
}
