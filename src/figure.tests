import ./boast
import ./helpers { Ordinary }
import ./plain_figure
import ./samples { any_bracket }
import ./word { Altitude }

fn said(text: Str) -> Text { describe(boast.evaluate(text, none).amount.value) }

test "everyday numbers" {
  expect said("1^googol") == "exactly 1"
  expect said("2 + 2") == "about 4"
  expect said("2^^4") == "about 65,536"
  expect said("a million plus one") == "about 1,000,001"
  expect said("1234.5") == "about 1,234.5"
  expect said("0.5^10") == "about 0.0009765625"
  expect said("0.5^20") == "about 9.536743164e-7"
  expect said("9.99999999999") == "about 10"
  expect said("3^^3") == "about 7.625597485e12"
}

// The digits of these are well known.
test "famous big numbers" {
  expect said("googol") == "about 1e100"
  expect said("2^^5") == "about 2.0035299e19728"
  expect said("9^9^9") == "about 10^369,693,099.6"
  expect said("googolplex") == "about 10^1e100"
  expect said("10^10^10^34") == "about 10^10^1e34"
  expect said("10^^6") == "about 10^10^10^10^1e10"
  expect said("10^^2045") == "about a tower of 2043 tens topped by 1e10"
}

test "tiny numbers" {
  expect said("0.1^1000") == "about 1e-1000"
  expect said("0.1^googol") == "about 1/10^1e100"
  expect said("0.1^10^^99") == "about one over a tower of 98 tens topped by 1e10"
}

test "a wide bracket isn't passed off as one number" {
  expect said("0.0625^^googol") == "somewhere between 0.249 and 0.501"
  expect said("googolplex * 0.1^googol").starts_with("somewhere between 1/10^")
}

// A googol is even, so the truth is the higher of 0.01309 and 0.94149.
test "a range doesn't stop short of the true value" {
  expect said("0.01^^googol") == "somewhere between 0.013 and 0.942"
}

// Works a figure out again, as a boast.
fn read_back(figure: Str) -> Bracket {
  if (figure.strip_prefix("1/") else figure.strip_prefix("one over ")) is some(rest) {
    return read_back(rest).reciprocal()
  }

  (tower, some(top)) =
    figure.cut_text(" tens topped by ") else return boast.evaluate(figure, none).amount.value

  tens = tower.trim_prefix("a tower of ").to_int() else panic("a tower's tens are counted")
  read_back("10^".repeat(tens) + top)
}

test "a range reaches both ends of its bracket" (_run: u8) {
  value = any_bracket().joined(any_bracket())
  range = describe(value).strip_prefix("somewhere between ") else return
  (low, some(high)) = range.cut_text(" and ") else panic("a range has two ends")

  // An end that's written outside the last level can't be worked out, so its side is checked.
  expect (read_back(low).low <= value.low) catch :too_tall { low.starts_with("one over ") }
  expect (read_back(high).high >= value.high) catch :too_tall { high.starts_with("a tower ") }
}

test "a figure reads back as nearly the same float" (number: Ordinary) {
  x = number.float()
  figure = precisely(around(x)) else panic("a float's bracket is narrow")
  expect figure.replace(",", "").to_float() == x
}

test "every bracket can be described" (a: Altitude, b: Altitude) {
  expect not describe(exactly(Word.at(a)).joined(exactly(Word.at(b)))).is_empty()
  expect precisely(exactly(Word.at(a))) is not none
}

fn written(values: [Bracket], manner: Manner) -> List<Text> {
  var text = List<u8>()
  write_all(values, manner, edit text).map(span => text_of(text, span))
}

fn expect_plain_figures(values: [Bracket]) {
  expect written(values, :precisely) == values.map(value => plain_figure.precisely(value) else "")
  expect written(values.map(value => exactly(value.low)), :roughly)
    == values.map(value => plain_figure.roughly(value.low))
}

test "a row of figures is what they'd be one by one" (count: u8) {
  expect_plain_figures(List.filled_by(count, _ => any_bracket()))
}

test "points, commas and zeros go where they did" {
  mantissa = each(1.0, 1.2, 1.02, 1.234567891, 1.000000001, 9.9996, 9.99999999996, 5.05)
  spread = each(1.0, 1.0 + 1e-7, 1.0 + 1e-4)
  expect_plain_figures(List.filled_by(20, i => {
    x = mantissa * 10.0.powi(i - 7)
    around(x).joined(around(x * spread))
  }))
}

test "eight digits are split off together" {
  for half in 0..10_000 {
    number = u64(half * 10_000 + 9999 - half)
    expect (eight_digits(number) | 0x3030_3030_3030_3030).le_bytes()[..] == number.zero_pad(8).bytes
  }
}
