import sim
import ./boast
import ./figure
import ./helpers { between }
import ./plain_voice
import ./samples { any_bracket }
import ./word

fn remarks(text: Str) -> List<Text> { boast.evaluate(text, none).lost.map(step => remark(step)) }

fn actions(text: Str) -> List<Text> {
  remarks(text).map(line => "{line.cut_text(" is too small to show: ").0}")
}

test "steps that show get no remark" {
  expect remarks(each("a trillion plus one", "googol doubled", "googolplex squared")).is_empty()
}

test "steps that change nothing get no remark" {
  expect remarks(each("googolplex * 1", "1 * googolplex", "googolplex ^ 1", "1 ^ 7")).is_empty()
}

test "a step that blurs the answer isn't called too small" {
  expect actions("(1 + 1e-100) ^ googol") == ["Adding 1e-100"]
  expect actions("0.5^googolplex * 2^googolplex").is_empty()
  expect actions("10 ^ (googolplex * 0.1^googol)").is_empty()
}

test "each lost step is named, whichever side it's on" {
  expect actions(each("googol + 1", "1 + googol", "2 ^ (googol + 1)")) == ["Adding 1"]
  expect actions(each("googolplex doubled", "2 * googolplex", "0.1^googol * 2")) == ["Doubling"]
  expect actions("googolplex * 1000 + 7") == ["Multiplying by 1,000", "Adding 7"]
  expect actions("googolplexian squared cubed") == ["Squaring", "Raising to the power 3"]
  expect actions("1 + 1e-30") == ["Adding 1e-30"]
}

test "an added one or a doubling that a vague number hides is named" {
  vague = "(googolplex * 0.1^googol)"
  expect actions(each("{vague} doubled", "2 * {vague}")) == ["Doubling"]
  expect actions("0.06^^googol * 2.5 * 2") == ["Multiplying by 2.5", "Doubling"]
  expect actions("{vague} * 0.1^1e88 + 1").last() == "Adding 1"
}

test "a vague number's middle isn't passed off as its value or its level" {
  thousand = "(1000 * googolplex * 0.1^googol)"
  expect actions("googolplexian + {thousand}").last() is some(action)
    and action.starts_with("Adding somewhere between 1/10^")
  expect ruling(thousand, "1e100")
    == "Too close to call against Bob: between levels 0 and 5, rounding can hide even a squaring."
}

test "the reason grows with the height" {
  expect remarks("googol + 1")
    == ["Adding 1 is too small to show: on level 4, rounding can hide an added 9.12e88."]
  expect remarks("googolplex doubled")
    == ["Doubling is too small to show: on level 5, rounding can hide a factor of 10^1.16e89."]
  expect remarks("googolplexian squared")
    == ["Squaring is too small to show: on level 6, rounding can hide even a squaring."]
}

fn verdict(value: Bracket, rival: Bracket, rival_name: Str) -> Text {
  alone(
    (edit book) => Verdict.prepare(value, rival, none, edit book),
    (sentence, book, edit out) => sentence.say(book, edit out, (edit to) => to.extend(rival_name)),
  )
}

fn ruling(text: Str, rival: Str) -> Text {
  verdict(boast.evaluate(text, none).amount.value, boast.evaluate(rival, none).amount.value, "Bob")
}

test "each kind of verdict" {
  expect ruling("googolplex", "googol") == "Beats Bob, level 5 to level 4."
  expect ruling("100", "10") == "Beats Bob, level 3 to level 2: about 10 times as big."
  expect ruling("googol doubled", "googol")
    == "Beats Bob, with a bigger residue on level 4: about 2 times as big."
  expect ruling("trillion + 1", "trillion")
    == "Beats Bob, with a bigger residue on level 4, by a whisker."
  expect ruling("10^^100", "2^^102") == "Beats Bob, level 102 to level 101."
  expect ruling("10^^7", "10^10^10^10^10^10^10")
    == "Too close to call against Bob: on level 9, rounding can hide even a squaring."
  expect ruling("1", "1^googol") == "A dead heat with Bob."
}

type Ticks = Int where 1 <= it <= 1 << 60

test "every blur has an explanation" (start: word.Altitude, ticks: Ticks) {
  low = word.Word.at(start / each(1, 300, 500))
  high = low.moved(ticks) catch _ { return }
  expect blur(Bracket { low, high }).contains("rounding can hide")
}

test "a remark gives one figure or one level only if the whole bracket has it" (_run: u8) {
  (operand, outcome) = (any_bracket(), any_bracket().joined(any_bracket()))
  if outcome.low == outcome.high { return }
  sentence = remark(LostStep { operator: each(Operator.all), operand, outcome })
  (action, some(why)) = sentence.cut_text(": ") else panic("a remark gives its reason")
  expect action.contains("somewhere between") == (figure.precisely(operand) is none)

  levels = why.cut(',').0.words().filter_map(part => part.to_int())
  expect levels.first() == outcome.low.level() and levels.last() == outcome.high.level()
}

// It's near the start of a level, and may reach across it by a few ticks or by too many for a
// figure.
fn any_bracket_near(level: Int) -> Bracket {
  reach = sim.one_of([3, 3, 1 << 30, 1 << 50])
  low = (level - 1) * word.ticks_per_level + Sim.below(4 * reach) - 3 * reach
  between(low, low + Sim.below(3 * reach))
}

const digits = ascii_set("0123456789")

fn levels_in(sentence: Str) -> List<Int> {
  sentence.split_text("level ").list()[1..].filter_map(rest => rest.span(digits).to_int())
}

test "a win's reason has the level that's shown for each boast, if there is one" (_run: u8) {
  level = sim.one_of([1, 2, 3, 4, 5, 6, 900, word.max_level])
  for _ in 0..20 {
    (winner, loser) = (any_bracket_near(level), any_bracket_near(level - Sim.below(2)))
    if not winner.beats(loser) { continue }
    given = levels_in(verdict(winner, loser, "Bob"))
    expect given.first() == (levels_in(measurement(winner)).first() else winner.low.level())
    expect given.last() == (levels_in(measurement(loser)).first() else loser.high.level())
  }
}

test "a boast that's too vague to show a level wins from its lowest, and loses from its highest" {
  expect ruling("(1 + 1e-100)^googol", "0.5") == "Beats Bob, level 1 to level 0."
  expect ruling("googolplex", "(1 + 1e-100)^googol")
    == "Beats Bob, with a bigger residue on level 5."
}

test "every sentence is the plain voice's" (_run: u8) {
  (a, b) = (any_bracket(), any_bracket())
  expect measurement(a) == plain_voice.measurement(a)
  if not b.beats(a) {
    expect verdict(a, b, "Bob") == plain_voice.verdict(a, b, "Bob")
  }

  if b.low < b.high {
    step = LostStep { operator: each(Operator.all), operand: a, outcome: b }
    expect remark(step) == plain_voice.remark(step)
  }
}
