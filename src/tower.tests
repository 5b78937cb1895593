import ./bracket { around, ten }

const googol = ten.to_the(around(100.0))

// One power for each storey, with no shortcuts.
fn plain_tower(base: Bracket, storeys: Int) -> Bracket {
  var top = base
  for _ in 1..storeys { top = base.to_the(top) }
  top
}

fn is_near(value: Bracket, x: F64) -> Bool {
  value.is_within(around(x * (1.0 - 1e-9)).joined(around(x * (1.0 + 1e-9))))
}

test "small towers, worked by hand" {
  expect tower(ten, around(1.0)) == ten
  expect is_near(tower(around(2.0), around(4.0)), 65536.0)
  expect is_near(tower(around(3.0), around(3.0)), 7625597484987.0)
  expect tower(around(1.0), googol) == around(1.0)
}

test "the shortcuts agree with building every storey" {
  base = each(around(0.01), around(0.5), around(1.3), around(1.45), around(2.0), ten, googol)
  storeys = each(1, 2, 3, 4, 5, 6, 7, 8, 9, 300, 301, 2000)
  (fast, plain) = (tower(base, around(F64(storeys))), plain_tower(base, storeys))
  expect fast.is_too_close_to(plain)
  expect fast.high.bits - fast.low.bits <= plain.high.bits - plain.low.bits + 20
}

test "a tower on a small base settles, however tall" {
  expect is_near(tower(around(2.0.sqrt()), googol), 2.0)
  expect is_near(tower(around(0.25), around(1e9)), 0.5)
}

test "a tower on a tiny base swings between two values" {
  base = around(0.0625)
  expect is_near(tower(base, around(1e9)), 0.5)
  expect is_near(tower(base, around(1e9 + 1.0)), 0.25)

  either = tower(base, googol)
  expect around(0.251).joined(around(0.499)).is_within(either)
}

test "the tallest tower of tens fits, and the next is refused" {
  expect tower(ten, around(2045.0)).high.level() == max_level
  expect tower(ten, each(around(2046.0), around(1e9), googol)) fails TooTall {}
  expect tower(around(1.4447), around(1e6)) fails TooTall {}
}

test "a tower that's slow to settle is refused or given a wide bracket" {
  expect tower(around(1.44466786), around(1e9)) fails Unsettled {}
  expect tower(around(0.066), around(1e9)).holds(around(0.3679).low)
}

test "every storey of tens is one more level, all the way up" {
  for storeys in 5..=2045 {
    value = tower(ten, around(F64(storeys)))
    expect value.low.level() == storeys + 2 and value.high.level() == storeys + 2
  }
}
