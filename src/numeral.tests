import ./helpers { Ordinary }
import ./rounding { to_float }
import ./word { one }

fn amount_of(text: Str) -> Amount {
  var at: Size = 0
  amount = read(text, edit at)
  expect at == text.size
  amount
}

fn size_read(text: Str) -> Size {
  var at: Size = 0
  _ = read(text, edit at)
  at
}

test "a numeral's bracket holds its float" (number: Ordinary) {
  x = number.float()
  value = amount_of(each("{number.digits}e{number.exponent}", x.without_exponent())).value
  expect x * (1.0 - 1e-10) <= to_float(value.low, :down) <= x
  expect x <= to_float(value.high, :up) <= x * (1.0 + 1e-10)
}

test "one is exact however it's written" {
  text = each("1", "001", "1.0", "10e-1", "0.001e3", "1." + "0".repeat(40))
  expect amount_of(text) == Amount { value: bracket.exactly(one), is_whole: true, tally_or_zero: 1 }
  expect amount_of("1." + "0".repeat(40) + "1").value.high > one
}

test "numerals go far past the range of floats" {
  expected = ten.to_the(around(5000.0))
  expect amount_of(each("1e5000", "1" + "0".repeat(5000))).value.is_too_close_to(expected)
  expect amount_of("0." + "0".repeat(4999) + "1").value.is_too_close_to(expected.reciprocal())
  expect amount_of("1.000001e5000").value.beats(expected)

  googolplex = ten.to_the(around(1e100))
  expect amount_of("1e1" + "0".repeat(100)).value.is_too_close_to(googolplex)
  expect amount_of("1e-1" + "0".repeat(100)).value.is_too_close_to(googolplex.reciprocal())
}

test "whole numbers are recognized" {
  for text in ["7", "7.00", "1.5e1", "1200e-2", "1,000"] { expect amount_of(text).is_whole }
  for text in ["7.01", "1.55e1", "1200e-3"] { expect not amount_of(text).is_whole }
  expect not amount_of("1" + "0".repeat(30) + ".5").is_whole
}

test "a whole numeral is counted however it's written" (number: Tally, zeros: u8) {
  padding = "0".repeat(zeros)
  for text in [
    number.with_commas(),
    "{padding}{number}.0{padding}",
    "{number}{padding}e-{zeros}",
    "0.{padding}{number.zero_pad(19)}e{Int(zeros) + 19}",
  ] {
    expect amount_of(text).tally() == number
  }

  expect amount_of("{number}.{padding}1").tally() is none
}

test "numerals are counted up to 10^18" {
  for text in ["1e18", "1,000,000,000,000,000,000", "0.1e19", "10000000000000000000e-1"] {
    expect amount_of(text).tally() == 1_000_000_000_000_000_000
  }

  for text in ["1000000000000000001", "1000000000000000010", "1e19", "1e99999999999999999999"] {
    expect amount_of(text).tally() is none
  }
}

test "a numeral ends where it stops making sense" {
  expect size_read("1,234,567 ") == 9
  expect size_read(each("1,", "1, 5", "1.", "1e", "1e-", "1eight")) == 1
}

test "a comma between digits is refused unless it separates thousands" {
  for text in ["0,500", "0,5", "0,000", "012,345", "1234,567", "1,5", "1,2345", "1,000,00"] {
    expect amount_of(text) fails StrayComma {}
  }

  for text in ["0.123,456", "0.0,5", "1e1,000", "1e-1,000", "0e1,000"] {
    expect amount_of(text) fails StrayComma {}
  }

  for text in ["1,500", "1,000.5", "1,000e3", "999,000,001"] {
    expect amount_of(text) == amount_of(text.replace(",", ""))
  }
}

test "zero is refused" { expect amount_of(each("0", "0.000", "0e5")) fails Zero {} }
