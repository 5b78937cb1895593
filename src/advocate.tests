import ./boast { Batch }
import ./helpers { judged, last_tally }
import ./plea { Reply }

test "whole boasts are counted exactly, up to 10^18" {
  expect last_tally(["three hundred thousand doubled + 2 cubed"]) == 600_008
  expect last_tally(["3^^3"]) == 7_625_597_484_987
  expect last_tally(["15^^2 + 1"]) == 437_893_890_380_859_376
  expect last_tally(["a billion squared"]) == 10.pow(18)
  expect last_tally(["1^^1e18 + 1^1e18"]) == 2
  for text in ["1e18 + 1", "1e18 * 1e18", "2^60", "2^^5", "1^googol", "1^(1e18 + 1)", "0.5 * 4"] {
    expect last_tally([text]) is none
  }
}

test "that is counted only if the boast before was" {
  expect last_tally(["2 + 2", "2^^that"]) == 65_536
  expect last_tally(["0.5 * 8", "that + 1"]) is none
}

// It's the same whether or not the boast before is in the same batch.
fn reply_to(before: Str, text: Str) -> Reply {
  var first = judged(Batch(Advocate()), [before])
  _ = first.take_pleas()
  first.restart(first.last_amount())
  var second = judged(first, [text])
  [answer] = second.take_pleas() else panic("the boast is accepted")

  var together = judged(Batch(Advocate()), ["5", "that + 1", before, text])
  expect together.take_pleas().get(3) == answer
  answer.reply
}

test "an echo is that with no step" {
  expect reply_to("googol", each("that", "((THAT))", "a that", "Ditto")) == :echo
  expect reply_to("googol", each("that * 1", "that^1", "that^^1")) == :other
  expect reply_to("googol", "googol") == :fresh
}

test "each kind of comeback" {
  for text in [
    "that + 1e-999",
    "0.5 + that",
    "that * 1.001",
    "1.001 * that",
    "that doubled",
    "double it",
    "2^square it",
    "that million",
    "that * that",
    "that cubed",
    "that^1.001",
    "that^^2",
    "1.71^that",
    "1.71^^that",
    "2^((that + 1) * 3)",
    "that * 0.5 + that",
    "(that + 1) * 0.5 + (that + 2)",
  ] {
    expect reply_to("7", text) == :comeback
  }
}

test "what's no comeback" {
  for text in [
    "that * 0.5",
    "that^0.5",
    "1.7^that",
    "1.7^^that",
    "that * 0.5 + 1",
    "(that + 1) * 0.5",
    "that * 1 + 1",
    "that * (1 + 1e-100)",
    "that * (0.5 * 2)",
    "((that + 1) + (that + 2))^1",
  ] {
    expect reply_to("7", text) == :other
  }

  expect reply_to(each("0.5", "1"), each("that squared", "square it", "that * that", "that^^2"))
    == :other
  expect reply_to("0.5", "(that + 0.1) squared") == :other
  expect reply_to("0.5", "(that + 1) squared") == :comeback
}
