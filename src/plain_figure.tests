// A plain way to write figures, which works out each one by itself.
import ./bracket { Bracket, around, exactly, ten }
import ./rounding { Rounding, is_sky_high, ln }
import ./word { Word, one, ticks_per_level }

const most_digits = 10
const fewest_digits = 3
const most_tens_written_out = 4

// From 10^1,000,000 up, a number is written as a power of ten.
const long_number = ten.to_the(around(1e6)).low
const log10_of_e = ten.log().reciprocal()

// From this level up, the natural and common logarithms are within a tick of each other.
const high_level = 8

pub fn describe(value: Bracket) -> Text {
  if value == exactly(one) { return "exactly 1" }
  if precisely(value) is some(figure) { return "about {figure}" }
  "somewhere between {limit(value.low, :down)} and {limit(value.high, :up)}"
}

fn limit(x: Word, rounding: Rounding) -> Text {
  if x == one { return "1" }
  figure = Figure.of(exactly(x)) else panic("one word's logarithms stay close together")
  way = if figure.is_reciprocal { rounding.opposite() } else { rounding }
  log = if way is :down { figure.low_log } else { figure.high_log }
  scaled = way.bound(way.bound(10.0.pow(way.bound(log - log.floor()))) * 100.0)
  mantissa = (if way is :down { scaled.floor() } else { scaled.ceil() }).to_int_clamped(100, 1000)
  exponent = log.floor().to_int() else panic("below the sky, a logarithm fits in an Int")
  figure.topped_by(decimal(mantissa, fewest_digits, exponent))
}

// Returns none if the bracket is too wide for one figure to stand for it.
pub fn precisely(value: Bracket) -> Text? {
  figure = try Figure.of(value)
  for digits in reverse fewest_digits..=most_digits {
    if rounded(figure.low, digits) == rounded(figure.high, digits) { return figure.text(digits) }
  }

  none
}

pub fn roughly(x: Word) -> Text {
  figure = Figure.of(exactly(x)) else panic("one word's logarithms stay close together")
  figure.text(fewest_digits)
}

// A stack of tens, with a top that's between `low` and `high` times 10^`exponent`. The top's
// common logarithm is between `low_log` and `high_log`.
data Figure {
  is_reciprocal: Bool,
  tens: Int,
  low_log: F64,
  high_log: F64,
  low: F64,
  high: F64,
  exponent: Int,
}

fn Figure.of(value: Bracket) -> Figure? {
  is_reciprocal = value.high <= long_number.reciprocal()
  (tens, top) = peel_tens(if is_reciprocal { value.reciprocal() } else { value }) catch _ {
    panic("a logarithm is on a lower level")
  }

  if is_sky_high(top.low) or is_sky_high(top.high) { return none }
  (low, high) = (log10(top.low, :down), log10(top.high, :up))
  exponent = high.floor()
  Figure {
    is_reciprocal,
    tens,
    low_log: low,
    high_log: high,
    low: 10.0.pow(low - exponent),
    high: 10.0.pow(high - exponent),
    exponent: exponent.to_int() else panic("below the sky, a logarithm fits in an Int"),
  }
}

// Takes common logarithms until the number is short enough to write, and counts them.
fn peel_tens(value: Bracket) -> (Int, Bracket) fails word.TooTall {
  var top = value, tens = max(value.low.level() - high_level, 0)
  if tens > 0 {
    fall = tens * ticks_per_level
    top = Bracket { low: top.low.moved(-fall - 1), high: top.high.moved(-fall + 1) }
  }

  while top.low >= long_number {
    top = top.log().times(log10_of_e)
    tens += 1
  }

  (tens, top)
}

fn log10(x: Word, rounding: Rounding) -> F64 {
  rounding.bound(rounding.bound(ln(x, rounding) / 10.0.ln()))
}

fn rounded(mantissa: F64, digits: Int) -> Int {
  (mantissa * F64(10.pow(digits - 1))).round().to_int() else panic("a mantissa is at most ten")
}

fn Figure.text(self, digits: Int) -> Text {
  @topped_by(decimal(rounded(@high, digits), digits, @exponent))
}

fn Figure.topped_by(self, top: Str) -> Text {
  if @tens > most_tens_written_out {
    "{if @is_reciprocal { "one over " } else { "" }}a tower of {@tens} tens topped by {top}"
  } else {
    "{if @is_reciprocal { "1/" } else { "" }}{"10^".repeat(@tens)}{top}"
  }
}

// Writes a mantissa that has been rounded to a number of digits. It never pads a whole number with
// zeros that aren't known.
fn decimal(mantissa: Int, digits: Int, exponent: Int) -> Text {
  if mantissa == 10.pow(digits) { return decimal(mantissa / 10, digits, exponent + 1) }
  if not (-4 <= exponent < digits) { return "{with_point(mantissa, digits - 1)}e{exponent}" }
  with_point(mantissa, digits - 1 - exponent)
}

fn with_point(number: Int, places: Int) -> Text {
  if places == 0 { return number.with_commas() }
  if number % 10 == 0 { return with_point(number / 10, places - 1) }
  unit = 10.pow(places)
  "{(number / unit).with_commas()}.{(number % unit).zero_pad(places)}"
}
