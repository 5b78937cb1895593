import sim
import ./boast
import ./lines { Lines }
import ./numeral { Amount }
import ./samples { any_boast }
import ./word { max_level }

fn glance_at(text: Str) -> Glance {
  var lines = Lines(), skim = Skim()
  lines.load((edit block) => block.extend(text + "\n"))
  skim.read(lines.text)
  skim.glance(lines.all[0])
}

test "the commonest boasts are sure" {
  expect glance_at(each("Ann 1: ((2e73 * 86) + ((10^^5) * 0.08)) ^ Googolplex", "7", "two cubed"))
    == :fresh
  expect glance_at(each("that plus one", "ten to the THAT", "a: that times a million")) == :comeback
  expect glance_at(each("2^^10", "(3^^99999 + 1) * 2^^3")) == :tall
}

test "it's unsure of whatever might be refused, or is hard to bound" {
  text = each(
    "",
    "Ann:",
    "0.00",
    "(1",
    "1)",
    "1.",
    "1e",
    "that^^10",
    "googol^^90 + that",
    "2^^09",
    "2^^9^9",
    "2^^9 hundred",
    "tenn",
  )
  expect glance_at(text) == :unsure
}

// Returns the boast's amount, if it's sure.
fn expect_sound(text: Str, that: Amount?, bytes_before: Size) -> Amount? {
  glance = glance_at(text)
  limit = level_limit(bytes_before + text.size) + extra_levels(text)
  if glance is :unsure or limit > max_level or text.has(':') { return none }
  if glance is :comeback and that is none {
    expect boast.evaluate(text, none) fails :nothing_before
    return none
  }

  amount = boast.evaluate(text, if glance is :comeback { that } else { none }).amount
  expect max(amount.value.high.level(), amount.value.low.reciprocal().level()) < limit
  amount
}

test "a sure boast is accepted, and is below its limit" (_run: u8) {
  var that: Amount? = none, bytes: Size = 0
  for _ in 0..8 {
    text = any_boast()
    that = expect_sound(text, that, bytes)
    bytes = if that is none { 0 } else { bytes + text.size + extra_levels(text) }
  }
}

test "so is every sure boast that a walk through the machine finds" (_run: u8) {
  var text = "", state = start
  for _ in 0..60 {
    choices = "()+*^.-09 abcdefghijklmnopqrstuvwxyz".bytes.filter(
      byte => step(state, symbol_for(byte)) != 0
    )

    // Once a tall boast has said "that", every byte makes the machine unsure.
    if choices.is_empty() { return }
    byte = choices[Sim.below(choices.size)]
    text.push_char(Char(byte))
    state = step(state, symbol_for(byte))
    if glance_after(state) is not :unsure {
      _ = expect_sound(text, boast.evaluate("7", none).amount, 1)
    }
  }
}

test "the boasts that grow fastest are still below their limits" {
  text = each(
    "9^^9",
    "((((9^^9)^^9)^^9)^^9)^^9",
    "9^".repeat(300) + "9",
    "(googolplexian^^999)^^900",
    "1e" + "9".repeat(600),
  )
  expect expect_sound(text, none, 0) is not none
}

test "a line is read whole wherever a part or a round begins" {
  var lines = Lines(), skim = Skim()
  lines.load((edit block) => block.extend("(1 + that) * 7^^3\n".repeat(4000)))
  skim.read(lines.text)
  expect lines.all.all(line => skim.glance(line) is :comeback)
}

test "the whole table is as the proof of `Skim.read` supposes" {
  expect is_a_state(machine.next, 0) and is_a_state(machine.next, start)
  for state in 0..row_limit {
    for symbol in 0..symbols.size {
      expect is_sound_step(machine.next, Row(state), Symbol(symbol))
    }
  }
}
