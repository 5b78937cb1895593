import ./boast
import ./word

fn remarks(text: Str) -> List<Text> { boast.evaluate(text, none).lost.map(step => remark(step)) }

fn actions(text: Str) -> List<Text> {
  remarks(text).map(line => "{line.cut_text(" is too small to show: ").0}")
}

test "steps that show get no remark" {
  expect remarks(each("a trillion plus one", "googol doubled", "googolplex squared")).is_empty()
}

test "steps that change nothing get no remark" {
  expect remarks(each("googolplex * 1", "1 * googolplex", "googolplex ^ 1", "1 ^ 7")).is_empty()
}

test "each lost step is named, whichever side it's on" {
  expect actions(each("googol + 1", "1 + googol", "2 ^ (googol + 1)")) == ["Adding 1"]
  expect actions(each("googolplex doubled", "2 * googolplex", "0.1^googol * 2")) == ["Doubling"]
  expect actions("googolplex * 1000 + 7") == ["Multiplying by 1,000", "Adding 7"]
  expect actions("googolplexian squared cubed") == ["Squaring", "Raising to the power 3"]
  expect actions("1 + 1e-30") == ["Adding 1e-30"]
}

test "the reason grows with the height" {
  expect remarks("googol + 1")
    == ["Adding 1 is too small to show: on level 4, rounding can hide an added 9.12e88."]
  expect remarks("googolplex doubled")
    == ["Doubling is too small to show: on level 5, rounding can hide a factor of 10^1.16e89."]
  expect remarks("googolplexian squared")
    == ["Squaring is too small to show: on level 6, rounding can hide even a squaring."]
}

type Ticks = Int where 1 <= it <= 1 << 60

test "every blur has an explanation" (start: word.Altitude, ticks: Ticks) {
  low = word.Word.at(start / each(1, 300, 500))
  high = low.moved(ticks) catch _ { return }
  expect blur(Bracket { low, high }).contains("rounding can hide")
}
