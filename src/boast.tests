import sim
import ./bracket { Bracket }
import ./helpers { judged, last_tally }
import ./plain_boast
import ./rounding { to_float }
import ./samples { any_boast, any_numeral_with_commas }

fn worth(text: Str) -> Bracket { evaluate(text, none).amount.value }

fn expect_worth(text: Str, x: F64) {
  value = worth(text)
  expect x * (1.0 - 1e-9) <= to_float(value.low, :down) <= x * (1.0 + 1e-13)
  expect x * (1.0 - 1e-13) <= to_float(value.high, :up) <= x * (1.0 + 1e-9)
}

test "operators bind in the usual order" {
  expect_worth("2 + 3 * 4", 14.0)
  expect_worth("2 * 3 + 4", 10.0)
  expect_worth("(2 + 3) × 4", 20.0)
  expect_worth("2 * 3 ^ 2 * 5", 90.0)
  expect_worth("2 ^ 3 ^ 2", 512.0)
  expect_worth("(2 ^ 3) ^ 2", 64.0)
  expect_worth("2 ^^ 2 ^ 2", 65536.0)
  expect_worth("2 ^ 2 ^^ 2 + 1", 17.0)
  expect_worth("2 ^^ (1 + two)", 16.0)
}

test "the playground's words" {
  expect_worth("A Million plus one", 1000001.0)
  expect_worth("three hundred thousand", 3e5)
  expect_worth("2.5 billion times ten", 2.5e10)
  expect_worth("two to the power of ten", 1024.0)
  expect_worth("2 to the 2 hundred", 2.0.pow(200.0))
  expect_worth("a googol squared", 1e200)
  expect_worth("1 + 2 ^ 3 doubled", 17.0)
  expect_worth("5 * 2 ^ 3 squared", 320.0)
  expect_worth("two cubed tripled", 24.0)
  expect worth("googolplexian").is_too_close_to(worth("10^10^10^100"))
  expect worth("10^^5").beats(worth("googolplexian"))
}

test "that is the boast before" {
  expect evaluate("that times that", evaluate("7", none).amount).amount.value
    .is_too_close_to(worth("49"))
}

test "a phrase binds as if it were in parentheses" {
  expect last_tally(["5", "double it plus one"]) == 11
  expect last_tally(["5", "double it squared"]) == 100
  expect last_tally(["5", "2 ^ double it"]) == 1024
  expect last_tally(["5", "2 to the square it"]) == 2.pow(25)
  expect last_tally(["5", "cube it thousand"]) == 125_000
  expect last_tally(["1", "2^^triple it"]) == 16
}

const meanings: List<(Text, Text)> = [
  ("diTTo", "that"),
  ("double it", "(that doubled)"),
  ("TRIPLE   IT", "(that tripled)"),
  ("Square\tit", "(that squared)"),
  ("cube \t               It", "(that cubed)"),
]

test "a phrase is judged as what it stands for, wherever it is" (_run: u8) {
  (phrase, meaning) = meanings[Sim.below(meanings.size)]
  that: Amount? = some(evaluate(any_boast(), none).amount) catch _ { none }
  text = sim.one_of(["@", "@ B", "B @", "@ * B", "B ^ @", "@^B", "2^^@", "B + a @ squared + @"])
    .replace("B", any_boast())
  expected = evaluate(text.replace("@", meaning), that) catch refusal {
    _ = evaluate(text.replace("@", phrase), that) catch given {
      expect given == refusal
        or (given == :misplaced(phrase) and refusal is :misplaced("(" | "that"))
      return
    }

    panic("the phrase was accepted")
  }

  expect evaluate(text.replace("@", phrase), that) == expected
}

test "a phrase that's out of place is quoted as it was said" {
  for (phrase, _) in meanings {
    expect ruling_on("5 {phrase} + 1") == :refused(:misplaced(phrase))
    expect ruling_on(phrase) == :refused(:nothing_before)
  }
}

test "half a phrase is an unknown word, even after the whole one has been heard" {
  for (text, unknown) in [
    ("double that", "double"),
    ("double itself", "double"),
    ("double (it)", "double"),
    ("double", "double"),
    ("doubleit", "doubleit"),
    ("it plus one", "it"),
    ("5 doubled it", "it"),
    ("double it it", "it"),
  ] {
    batch = judged(Batch(), ["5", "double it", text], [" it"])
    expect batch.ruling(1) is :accepted(_) and batch.ruling(2) == :refused(:unknown(unknown))
  }
}

test "each refusal" {
  expect worth(each("10^^2046", "2^^googol", "10^".repeat(3000) + "10")) fails :too_tall
  expect worth("1.44466786^^billion") fails :unsettled
  expect worth("2^^2.5") fails :broken_storey
  expect worth("5 + 0,5") fails :stray_comma
  expect worth("5 + 0") fails :zero
  expect worth("Infinity plus one") fails :infinity
  expect worth("a zillion") fails :unknown("zillion")
  expect worth("-1") fails :unknown("-")
  expect worth("2 to 3") fails :unknown("to")
  expect worth("∞") fails :unknown("∞")
  expect worth("1 2") fails :misplaced("2")
  expect worth("3^^^3") fails :misplaced("^")
  expect worth("(1))") fails :misplaced(")")
  expect worth("2 squared million") fails :misplaced("million")
  expect worth(each("", "1 +", "a")) fails :unfinished
  expect worth("(1") fails :unclosed
  expect worth("5 DITTO") fails :misplaced("DITTO")
  expect worth(each("that plus one", "ditto")) fails :nothing_before
}

// Whether the commas in a numeral, which are all between digits, are as README.md allows.
fn has_only_thousands(numeral: Str) -> Bool {
  (whole_part, rest) = numeral.cut_in(ascii_set(".eE"))
  if rest is some(later) and later.has(',') { return false }
  (first, some(others)) = whole_part.cut(',') else return true
  first.size <= 3 and not first.starts_with("0") and others.split(',').all(group => group.size == 3)
}

fn ruling_on(text: Str) -> Ruling {
  :accepted(evaluate(text, none).amount catch refusal { return :refused(refusal) })
}

test "commas either separate thousands and change nothing, or get the boast refused" (_run: u8) {
  for _ in 0..20 {
    numeral = any_numeral_with_commas()
    text = sim.one_of(["N", "N million", "2 * (N)", "N+1 + a googolplex", "1.1^^N", "2 to the N"])
      .replace("N", numeral)
    if has_only_thousands(numeral) {
      expect ruling_on(text) == ruling_on(text.replace(",", ""))
    } else {
      expect ruling_on(text) == :refused(:stray_comma)
    }
  }
}

// The boasts are read in one batch, for an appeal, so their numerals are remembered and counted.
fn rulings_on(boasts: [Text]) -> (List<Ruling>, List<Plea>) {
  var batch = judged(Batch(Advocate()), boasts, ["+1"])
  (List.filled_by(boasts.size, number => batch.ruling(number)), batch.take_pleas())
}

test "a plus sign in an exponent changes no ruling, wherever the numeral is" (count: u8) {
  var signed = List<Text>(), unsigned = List<Text>()
  for _ in 0..count % 16 {
    start = sim.one_of(["1", "2", "6.02", "1,000", "0.5", "0", "007"]) + sim.one_of(["e", "E"])
    exponent = sim.one_of(["0", "1", "03", "15", "308", "1,000", "9".repeat(30)])
    text = sim.one_of(["N", "N+1", "1+N", "(N) million", "N^N", "2^^N", "that * N", "N + B"])
      .replace("B", any_boast())
    signed.push(text.replace("N", "{start}+{exponent}"))
    unsigned.push(text.replace("N", "{start}{exponent}"))
  }

  expect rulings_on(signed) == rulings_on(unsigned)
}

test "a plus sign is an exponent's only between the e and its digits" {
  text = each("1e+", "1e +21", "1e+ 21", "1 e+21", "1e+-3", "1e-+3", "1e++3", "1e+(3)", "1e3e+3")
  expect rulings_on(["1e+21", text]).0.last() == :refused(:unknown("e"))
}

test "a comma that isn't between two digits is no part of a number" {
  expect worth(
    each("1,", ",5", "1, 000", "1 ,000", "1,,000", "1,000,", "0.5,e1", "1e3,")
  ) fails :unknown(",")
  expect worth("0, 5") fails :zero
}

test "nesting has no limit" {
  expect_worth("(".repeat(100_000) + "7" + ")".repeat(100_000), 7.0)
}

type Tenths = Int where 1 <= it <= 999
type Step = add(Tenths) | multiply(Tenths) | raise(Tenths) | square

test "small boasts agree with floats" (first: Tenths, steps: List<Step>) {
  var x = F64(first) / 10.0, text = "{x}"
  for step in steps.first_items(4) {
    (next, next_text) = match step {
      :add(n) => (x + F64(n) / 10.0, "{text} + {n}e-1")
      :multiply(n) => (x * F64(n) / 10.0, "{n}e-1 * ({text})")
      :raise(n) => (x.pow(F64(n) / 400.0), "({text}) ^ {F64(n) / 400.0}")
      :square => (x * x, "({text}) squared")
    }

    (x, text) = (next, next_text)
    expect_worth(text, x)
  }
}

const pieces: List<Text> = [
  "(", ")", "+", "*", "^", "^^", "^^", " ", "1", "2", "0.5", "0", "9e", "-", ".", ",", "é",
  " googol ", " squared ", " that ", " ditto ", " cube it", " double", " it ", " to the ",
  "10^^2044", "0.1^10^^2043", "1.0000000000000000001",
]

// Reads the boasts as one batch, and expects each to come out as it does when it's taken alone.
fn expect_plain_rulings(boasts: [Text]) {
  for advocate in [none, some(Advocate())] { expect_plain_batch(Batch(advocate), boasts) }
}

fn expect_plain_batch(take empty: Batch, boasts: [Text]) {
  var that: Amount? = evaluate("googolplex", none).amount, pleas = List<Plea>()
  empty.restart(that)
  var batch = judged(empty, boasts, ["", ")", "(", " ", "7", "^", "plex"])
  for number, text in boasts {
    (plain, reply) = plain_boast.plead(text, that) catch refusal {
      expect batch.ruling(number) == :refused(refusal)
      that = none
      continue
    }

    var lost = List<LostStep>()
    batch.each_lost(number, step => lost.push(step))
    expect batch.ruling(number) == :accepted(without_tally(plain.amount)) and lost == plain.lost
    if batch.advocate is not none { pleas.push(Plea { tally: plain.amount.tally(), reply }) }
    that = plain.amount
  }

  expect batch.take_pleas() == pleas
  expect batch.last_amount() == that.map(amount => without_tally(amount))
}

fn without_tally(amount: Amount) -> Amount { Amount { ..amount, tally_or_zero: 0 } }

test "any jumble is either worked out or refused" (picks: List<u8>) {
  expect_plain_rulings([picks.map(pick => pieces[Int(pick) % pieces.size]).join("")])
}

test "a batch rules as if each boast were taken alone" (count: u8) {
  expect_plain_rulings(List.filled_by(count % 40, _ => any_boast()))
}

test "a boast is refused for the first thing that goes wrong" {
  (tall, slow) = ("10^(1 + 10^^2045)", "(1.44466786 * 1)^^billion")
  expect_plain_rulings([
    "{tall} + zillion",
    "{tall} zillion",
    "({tall}) zillion",
    "({tall}",
    "{tall})",
    "{tall} + that",
    "that + {tall}",
    "{slow} + {tall}",
    "{tall} + {slow}",
    "{tall} + 2^^0.5",
    "that",
    "7",
    "that",
  ])
}

test "a long boast has all of its lost steps, in order" {
  count = each(63, 64, 65, 200)
  text = "googol" + List.filled_by(count, i => " + {i + 1}" + " * 2".repeat(i % 3)).join("")
  expect evaluate(text, none).lost.size == count
  expect_plain_rulings([text, "that + 1", text])
}
