// Reads numbers that are written in digits, such as 7, 1,000,000, 0.25, 6.02e23 and 1e+21. They may
// have any number of digits.
import ./bracket { Bracket, around, ten }
import ./counting { Tally }
import ./rounding { Rounding, from_float }
import ./word { TooTall }

// `is_whole` means that the number is known to be whole, which a bracket alone can't show.
// An optional tally would make every token bigger, and slower to read.
pub data Amount { value: Bracket, is_whole: Bool, tally_or_zero: Int = 0 }

// The exact value of a number as it's written, if an appeal can count it.
pub fn Amount.tally(self) -> Tally? { Tally.of(@tally_or_zero) }

pub fn counted(tally: Tally) -> Amount {
  Amount { value: around(F64(tally)), is_whole: true, tally_or_zero: tally }
}

pub fn uncounted(value: Bracket) -> Amount { Amount { value, is_whole: true } }

pub data Zero {}
pub data StrayComma {}

const digits = ascii_set("0123456789")

// The number is `kept` times 10^`scale`, and a little more if `is_cut`. Its last digit that
// isn't a zero counts 10^`last_place`.
data Decimals { kept: Int = 0, scale: Int = 0, is_cut: Bool = false, last_place: Int = 0 }

// A comma is between two digits here, but doesn't separate the thousands of the number at `start`.
spec fn is_stray_comma(text: [u8], start: Int, comma: Int) -> Bool {
  text.get(comma) == ','
    and has_digit(text, comma - 1)
    and has_digit(text, comma + 1)
    and not separates_thousands(text, start, comma)
}

spec fn separates_thousands(text: [u8], start: Int, comma: Int) -> Bool {
  is_grouped(text, start, comma)
    and has_digit(text, comma + 1)
    and has_digit(text, comma + 2)
    and has_digit(text, comma + 3)
    and not has_digit(text, comma + 4)
}

// Counting back from the end, every fourth byte is a comma. The rest are digits, and the first
// isn't 0.
spec fn is_grouped(text: [u8], start: Int, end: Int) -> Bool {
  text.get(start) is some('1'..='9') and every at in start..end {
    if (end - at) % 4 == 0 { text.get(at) == ',' } else { has_digit(text, at) }
  }
}

spec fn has_digit(text: [u8], at: Int) -> Bool { text.get(at) is some('0'..='9') }

// Reads the number that starts with the digit at `at`, and moves `at` past it.
pub fn read(text: [u8], edit at: Size) -> Amount fails StrayComma | Zero | TooTall {
  proved require has_digit(text, at)

  claim at > old at and not has_digit(text, at)

  // No number is read through a stray comma, or cut short at one.
  claim if succeeds {
    every comma in old at..=at { not is_stray_comma(text, old at, comma) }
  }

  // Nothing else is called a stray comma.
  claim if fails StrayComma(_) { is_stray_comma(text, old at, at) }

  var number = Decimals {}
  first_group = digit_run(text, edit at)
  number.add_whole(first_group)
  takes_commas = first_group.size <= 3 and first_group.first() is some('1'..='9')
  while takes_commas and text.get(at) == ',' and text.skip(at + 1, digits) == at + 4 {
    invariant old at < at
      and has_digit(text, at - 1)
      and takes_commas == is_grouped(text, old at, at)
    invariant every comma in old at..at { not is_stray_comma(text, old at, comma) }

    at += 1
    number.add_whole(digit_run(text, edit at))
  }

  if text.get(at) == '.' and is_digit_at(text, at + 1) {
    at += 1
    number.add_fraction(digit_run(text, edit at))
  }

  var exponent = Decimals {}
  is_negative = text.get(at + 1) == '-'
  exponent_at = at + 1 + Int(text.get(at + 1) is some('+' | '-'))
  if text.get(at) is some('e' | 'E') and is_digit_at(text, exponent_at) {
    at = exponent_at
    exponent.add_whole(digit_run(text, edit at))
  }

  // The comma comes first, since 0,5 isn't zero.
  if text.get(at) == ',' and is_digit_at(text, at + 1) { fail StrayComma {} }
  if number.kept == 0 { fail Zero {} }

  if exponent.scale == 0 {
    return number.amount(if is_negative { -exponent.kept } else { exponent.kept })
  }

  // The exponent is itself too long for an Int.
  shift = ten.to_the(exponent.amount(0).value)
  Amount {
    value: number.amount(0).value.times(if is_negative { shift.reciprocal() } else { shift }),
    is_whole: not is_negative,
  }
}

fn is_digit_at(text: [u8], at: Int) -> Bool { text.get(at) is some('0'..='9') }

fn digit_run(text: [u8], edit at: Size) -> [u8] {
  start = at
  at = text.skip(at, digits)
  text[start..at]
}

// Keeps the first 18 digits that count, which is more than a word can tell apart.
fn Decimals.add_digit(edit self, digit: u8) {
  if @kept < 100_000_000_000_000_000 {
    @kept = @kept * 10 + Int(digit - '0')
  } else {
    @scale += 1
    if digit != '0' { @is_cut = true }
  }

  @last_place = if digit == '0' { @last_place + 1 } else { 0 }
}

fn Decimals.add_whole(edit self, run: [u8]) {
  for digit in run { @add_digit(digit) }
}

fn Decimals.add_fraction(edit self, run: [u8]) {
  @add_whole(run)
  @scale -= run.size
  @last_place -= run.size
}

// The number times 10^`exponent`.
fn Decimals.amount(self, exponent: Int) -> Amount fails TooTall {
  scale = @scale + exponent
  value = if scale.abs() <= 280 {
    @scaled_as_float(scale)
  } else {
    shift = ten.to_the(Decimals { kept: scale.abs() }.scaled_as_float(0))
    @scaled_as_float(0).times(if scale < 0 { shift.reciprocal() } else { shift })
  }

  is_whole = @last_place + exponent >= 0
  Amount { value, is_whole, tally_or_zero: if is_whole { @tally(scale) else 0 } else { 0 } }
}

// `kept` times 10^`scale`, for a number that's whole. If that lost a digit, it's over 10^18.
fn Decimals.tally(self, scale: Int) -> Tally? {
  if @is_cut { return none }
  shift = try 10.checked_pow(scale.abs())
  Tally.of(if scale < 0 { @kept / shift } else { try @kept.checked_mul(shift) })
}

fn Decimals.scaled_as_float(self, scale: Int) -> Bracket {
  // One has a word of its own, and has to get it, so that all of its powers are one.
  if not @is_cut and -18 < scale <= 0 and @kept == 10.pow(-scale) { return around(1.0) }

  low = Rounding.down.bound(F64.from_decimal(@kept, scale))
  high = Rounding.up.bound(F64.from_decimal(@kept + Int(@is_cut), scale))
  Bracket { low: from_float(low, :down), high: from_float(high, :up) }
}
