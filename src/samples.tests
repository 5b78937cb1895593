// Generates boasts and contests. They favor what `invent` lacks: tiny numbers, words, odd spacing,
// odd bytes and mistakes.
import sim
import ./bracket { Bracket }
import ./word { Word, max_altitude, ticks_per_level }

// Mostly from the levels where the methods change, and often right at a change.
pub fn any_bracket() -> Bracket {
  quarter = ticks_per_level / 4
  quarters = if Sim.below(10) == 0 { 4 * 2047 - Sim.below(9) } else { Sim.below(32) }
  low = quarters * quarter + if Sim.below(3) == 0 { Sim.below(5) - 2 } else { Sim.below(quarter) }
  high = min(low, max_altitude - 3 * quarter) + sim.one_of([0, 1, 5, 30, 1 << 30, 3 * quarter])
  value = bracket.exactly(Word.at(min(low, max_altitude))).joined(bracket.exactly(Word.at(high)))
  if Sim.below(4) == 0 { value.reciprocal() } else { value }
}

// Most groups have three digits, and many of the digits are zeros.
fn any_groups(count: Int) -> Text {
  List
    .filled_by(count, _ => {
      size = sim.one_of([1, 2, 3, 3, 3, 3, 4])
      List.filled_by(size, _ => "{sim.one_of([0, 0, 1, 5, 9])}").join("")
    })
    .join(",")
}

// It may have commas between any of its digits, even in its fraction or its exponent.
pub fn any_numeral_with_commas() -> Text {
  var numeral = any_groups(1 + Sim.below(3))
  for separator in [".", sim.one_of(["e", "E", "e-", "e+"])] {
    if Sim.below(3) == 0 { numeral.add("{separator}{any_groups(1 + Sim.below(2))}") }
  }

  numeral
}

fn any_phrase() -> Text {
  verb = sim.one_of(["double", "triple", "Square", "CUBE"])
  "{verb}{sim.one_of([" ", "  ", "\t"])}{sim.one_of(["it", "IT"])}"
}

fn any_number() -> Text {
  // These are rare, since most of them are refused.
  if Sim.below(40) == 39 { return any_numeral_with_commas() }
  if Sim.below(30) == 29 { return any_phrase() }
  match Sim.below(10) {
    0..=2 => "{1 + Sim.below(20)}"
    3 => "{Sim.below(3)}.{1 + Sim.below(999)}"
    4 => {
      exponent = Sim.below(700) - 350
      "{1 + Sim.below(9)}e{if exponent < 0 { "" } else { sim.one_of(["", "+"]) }}{exponent}"
    }
    5 => "{2 + Sim.below(9)}^^{1 + Sim.below(9)}"
    6 => "{sim.one_of(["10", "0.1"])}^{1 + Sim.below(9)}e{sim.one_of([5, 6, 15, 16, 100])}"
    7 => sim.one_of([
      "1", "that", "That", "Ditto", "a googolplex", "two million", "googolplexian", "Ten",
    ])
    8 => "{2 + Sim.below(9)}^^{sim.one_of([40, 300, 2043, 2044, 2045, 2046])}"
    else => sim.one_of([
      "1,000,000", "1.0000000000000000001", "0.0625^^googol", "1.3^^50", "0.5^^7", "2million",
      "123456789012345678901234", "1e1234567890123456789", "0.1^10^^2043", "(1 + 2)^^3",
    ])
  }
}

const operators: List<Text> = [
  " + ", " * ", " ^ ", " + ", " * ", " ^ ", "+", "*", "^", " plus ", " times ", " × ", " to the ",
  " to the power of ", "  +", "^ ",
]

const mistakes: List<Text> = [
  "(", ")", " + ", "^^", "^^2.5", " 0 ", " million", " a ", " to ", "infinity", "é", "-", ",", ".",
  "e", " that ", " double ", " it ", " squared", "7", "\t", ":", "10^^2045^",
]

fn any_expression(depth: Int) -> Text {
  if depth == 0 { return any_number() }
  (left, right) = (any_expression(Sim.below(depth)), any_expression(depth - 1))
  both = "{left}{operators[Sim.below(operators.size)]}{right}"
  match Sim.below(8) {
    0..=3 => "({both})"
    4 => "( {both} ) {sim.one_of(["doubled", "tripled", "squared", "cubed", "thousand"])}"
    else => both
  }
}

// About one in five has a mistake put in.
pub fn any_boast() -> Text {
  var boast = any_expression(Sim.below(4))
  at = Sim.below(boast.size + 1)
  if Sim.below(5) == 0 and boast.is_boundary(at) {
    boast.insert(at, mistakes[Sim.below(mistakes.size)])
  }

  boast
}

fn any_line() -> List<u8> {
  match Sim.below(20) {
    0 => concat([sim.one_of(["", "  ", "# that: 7", " # a note", "Ann:", "\u{c}"])])
    1 => concat([
      sim.one_of(["", ":", " Zoë :\t", " Team: Zoë :\t", "\u{1b}[2J: ", "\u{feff}"]),
      any_boast(),
    ])
    2 => concat([[u8(Sim.below(256))], "x: ", any_boast(), " "])
    3..=5 =>
      concat(["Bob: ", sim.one_of(["that plus one", "THAT squared", "ten to the that", "ditto"])])
    6 => concat([any_phrase()])
    else => concat(["Ann {Sim.below(100)}: ", any_boast()])
  }
}

pub fn any_contest(lines: Int) -> List<u8> {
  var contest = concat([sim.one_of(["", "", "\u{feff}"])])
  only_ending: Str? = sim.one_of(["\n", "\n", "\r\n", "\r", none, none])
  for _ in 0..lines {
    contest.append(any_line())
    contest.extend(only_ending else sim.one_of(["\n", "\r\n", "\r"]))
  }

  if Sim.below(2) == 0 { contest.append(any_line()) }
  contest
}

// The boasts in each of these are near one another. A bar separates them.
const crowds: List<Text> = [
  "googolplex|GOOGOLPLEX|a googolplex|10^googol|10 ^ googol|googolplex + 1|10^1.00000000001e100",
  "1e18|a billion squared|999999999999999999|999,999,999,999,500,000|1000000000000500000|10^18",
  "2^10|1,024|1024.000000000018|1023.999999999982|1024.000000000005|2048 * 0.5|4^5",
  "1|one|1^0.5|1^googol|0.5 * 2|1.0000000000000000001|0.9999999999999999999|0.5|2",
  "9^^9|9 ^^ 9|9^9^^8|9^^(8 + 1)|(1 + 1e-100)^9^^10|1.7|1.7000000000000003",
]

const replies: List<Text> = [
  "that",
  "(That)",
  "ditto",
  "double it",
  "Square  it",
  "that plus one",
  "that + 1e-12",
  "1e-30 + that",
  "that + 300,000",
  "that * 1",
  "that doubled",
  "that * 1.00000000000001",
  "that * 0.99999999999999",
  "that squared",
  "that^1",
  "that^^2",
  "1.7^that",
  "2^that",
  "1^that",
  "2^^that",
  "(that + 1) * 0.5",
  "infinity",
  "# that",
]

// A contest that's full of close calls.
pub fn any_close_contest(lines: Int) -> List<u8> {
  crowd = "{crowds[Sim.below(crowds.size)]}|{crowds[Sim.below(crowds.size)]}"
  boasts = crowd.split('|').list()
  var contest = List<u8>()
  for _ in 0..lines {
    if Sim.below(5) < 2 {
      contest.extend(boasts[Sim.below(boasts.size)])
    } else {
      contest.extend(replies[Sim.below(replies.size)])
    }

    contest.push('\n')
  }

  contest
}
