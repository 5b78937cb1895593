// Towers of powers: `a ^^ 3` is `a ^ (a ^ a)`.
import ./bracket { Bracket }
import ./rounding { from_float, is_sky_high, to_float }
import ./word { TooTall, max_level, one, ticks_per_level }

// The base is so near e^(1/e) that the tower has neither settled nor taken off by `max_storeys`.
pub data Unsettled {}

pub const max_storeys = 100_000

// A whole number that's at least `least`. A huge one isn't known exactly, even as odd or even.
pub data Height { least: Int, is_exact: Bool }

const countable = from_float(1e15, :down)

pub fn height_in(whole: Bracket) -> Height {
  claim result.least >= 1

  least = to_float(min(whole.low, countable), :down).ceil()
  Height {
    least: least.to_int(low: 1) else panic("a whole number's bracket is above zero"),
    is_exact: whole.high < countable and to_float(whole.high, :up) < least + 1.0,
  }
}

// `storeys` has to be the bracket of a whole number.
pub fn tower(base: Bracket, storeys: Bracket) -> Bracket fails TooTall | Unsettled {
  claim if succeeds { is_tower(base, height_in(storeys), result) }
  claim if fails TooTall(_) { is_too_tall(base, height_in(storeys)) }
  claim if fails Unsettled(_) {
    not height_in(storeys).is_exact or height_in(storeys).least > 100_000
  }

  height = height_in(storeys)
  var below = bracket.exactly(one), top = base, built = 1
  while built < min(height.least, max_storeys) {
    invariant 1 <= built <= height.least
    invariant storey(base, built) == top and storey(base, built - 1) == below

    left = height.least - built
    if is_soaring(base, top) {
      soared = soar(top, left)
      if height.is_exact { return soared }
      fail Unsettled {}
    }

    next = base.to_the(top)
    if next.is_within(below) {
      // Two more storeys have led back inside `below`, so it and `top` take turns from here on.
      if not height.is_exact { return top.joined(below) }
      return if left % 2 == 0 { top } else { below }
    }

    (below, top) = (top, next)
    built += 1
  }

  if height.is_exact and built == height.least { return top }

  // Below one, every later storey is between two neighboring ones.
  if base.high <= one { return top.joined(below) }
  fail Unsettled {}
}

pub fn is_soaring(base: Bracket, top: Bracket) -> Bool {
  base.low > one and top.low > base.high and is_sky_high(top.low)
}

// Once a tower dwarfs its base, each storey adds just one level. The base shifts the first of them
// by a fraction of a tick, and the later ones by far less, so one tick covers them all.
pub fn soar(top: Bracket, storeys: Int) -> Bracket fails TooTall {
  proved require storeys >= 1

  claim fails == is_past_the_last_level(top, storeys)
  claim if succeeds { has_risen(top, storeys, result) }

  // It's never cut down: the result has a level for each storey, give or take its one tick.
  claim if succeeds and top.low > one { result.high.level() >= top.high.level() + storeys }

  if storeys > max_level { fail TooTall {} }
  rise = storeys * ticks_per_level
  Bracket { low: top.low.moved(rise - 1), high: top.high.moved(rise + 1) }
}

// That shortcut is what a power really does, on a base of e or more.
pub proof fn a_soaring_storey_adds_one_level(base: Bracket, top: Bracket) {
  require is_soaring(base, top), base.low.level() >= 2

  claim if base.to_the(top) returns next {
    next.low.bits == top.low.bits + (1 << 52) and next.high.bits <= top.high.bits + (1 << 52) + 1
  }
}

// The tower of this height with no shortcuts, or none if one of its powers is refused.
pub spec fn storey(base: Bracket, height: Int) -> Bracket? {
  if height <= 0 { return bracket.exactly(one) }
  if height == 1 { return base }
  below = try storey(base, height - 1)
  if base.to_the(below) returns top { top } else { none }
}

// The value is the storey at that height, or else comes from a lower one by a shortcut.
pub spec fn is_tower(base: Bracket, height: Height, value: Bracket) -> Bool {
  any built in 1..height.least + 1 { follows_from(base, built, height, value) }
}

pub spec fn follows_from(base: Bracket, built: Int, height: Height, value: Bracket) -> Bool {
  top = storey(base, built) else return false
  left = height.least - built
  if height.is_exact and left == 0 { return value == top }
  if height.is_exact and is_soaring(base, top) { return has_risen(top, left, value) }

  // Otherwise it has to have stopped growing.
  below = storey(base, built - 1) else return false
  is_repeating = storey(base, built + 1) is some(next) and next.is_within(below)
  if is_repeating and height.is_exact and value == (if left % 2 == 0 { top } else { below }) {
    return true
  }

  (is_repeating or base.high <= one) and top.is_within(value) and below.is_within(value)
}

// One of its powers is refused, or it soars with more storeys to go than there are levels.
pub spec fn is_too_tall(base: Bracket, height: Height) -> Bool {
  any built in 1..height.least { fails_after(base, built, height) }
}

pub spec fn fails_after(base: Bracket, built: Int, height: Height) -> Bool {
  top = storey(base, built) else return false
  storey(base, built + 1) is none
    or (is_soaring(base, top) and is_past_the_last_level(top, height.least - built))
}

// Both ends are a level higher for each storey, and then a tick further apart.
pub spec fn has_risen(top: Bracket, storeys: Int, value: Bracket) -> Bool {
  value.low.bits == top.low.bits + storeys * (1 << 52) - 1
    and value.high.bits == top.high.bits + storeys * (1 << 52) + 1
}

pub spec fn is_past_the_last_level(top: Bracket, storeys: Int) -> Bool {
  storeys > 2047 or top.high.bits + storeys * (1 << 52) + 1 >= 2048 * (1 << 52)
}
