import ./rounding { to_float }

fn expect_holds(value: Bracket, x: F64) {
  expect x * (1.0 - 1e-10) <= to_float(value.low, :down) <= x
  expect x <= to_float(value.high, :up) <= x * (1.0 + 1e-10)
}

test "small answers are inside their brackets" {
  expect_holds(around(2.0).plus(around(2.0)), 4.0)
  expect_holds(around(6.0).times(around(7.0)), 42.0)
  expect_holds(around(2.0).to_the(ten), 1024.0)
  expect_holds(around(0.5).to_the(ten), 1.0 / 1024.0)
  expect_holds(around(8.0).reciprocal(), 0.125)
}

test "a power takes its ends from the right corners" {
  base = around(0.5).joined(around(2.0))
  answer = base.to_the(around(1.0).joined(around(3.0)))
  expect answer.low < around(0.1251).low and answer.high > around(7.999).high
  expect answer.is_within(around(0.1249).joined(around(8.001)))
}

test "a tiny number isn't lost on the way to a normal one" {
  (tiny, huge) = (around(0.5).to_the(around(5000.0)), around(2.0).to_the(around(5000.0)))
  answer = tiny.times(huge)
  expect answer.holds(one) and answer.is_within(around(0.999999).joined(around(1.000001)))
}

test "an added one shows on a million but not on a googol" {
  (million, googol) = (around(1e6), ten.to_the(around(100.0)))
  expect million.plus(exactly(one)).beats(million)
  expect googol.plus(exactly(one)).is_too_close_to(googol)
}

test "a doubling shows on a googol but not on a googolplex" {
  googol = ten.to_the(around(100.0))
  googolplex = ten.to_the(googol)
  expect googol.times(around(2.0)).beats(googol)
  expect googolplex.times(around(2.0)).is_too_close_to(googolplex)
  expect googolplex.times(googolplex).beats(googolplex)
}

test "the middle is half the sum of the ends" (a: word.Altitude, b: word.Altitude) {
  for (x, y) in [(a, b), (a % 4, b % 4)] {
    middle = exactly(Word.at(x)).joined(exactly(Word.at(y))).middle()
    expect middle.altitude() == Int((i128(x) + i128(y)) / 2)
  }
}
