fn explained(text: Str) -> Text { explain(boast.evaluate(text, none)) }

test "a thousand, in full" {
  expect explained("a thousand") == """
    That's about 1,000: level 3, residue 0.658889.
    Its word is 003a8acf9ac05e55, and the truth is between 003a8acf9ac05e53 and 003a8acf9ac05e58.

    Taking logarithms until it's below one:
      after 1: about 6.907755279
      after 2: about 1.932644734
      after 3: about 0.6588893933

    If the next child says...
      "that plus one": they win.
      "that doubled":  they win.
      "that squared":  they win.

    """
}

fn follow_ups(text: Str) -> List<Text> {
  explained(text).lines().last_items(3).map(line => "{line[19..].cut('(').0.trim()}")
}

test "the follow-ups stop working one after another" {
  (win, close) = ("they win.", "too close to call")
  expect follow_ups("googol") == [close, win, win]
  expect follow_ups("googolplex") == [close, close, win]
  expect follow_ups("10^^2045") == [close, close, close]
  expect follow_ups("1") == [win, win, "it's still exactly 1."]
  expect follow_ups("0.5") == [win, win, "they lose."]
}

test "a tall tower's logarithms are counted but not all listed" {
  lines = explained("10^^100").lines().map(line => "{line}")
  expect lines.size < 20 and lines.has("  after 102: about 0.143602289")
}

test "a wide bracket is given no level" {
  expect explained("0.0625^^googol").starts_with("That's somewhere between 0.249 and 0.501.\n")
}
