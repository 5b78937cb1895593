// A plain voice, which works out each sentence by itself.
import ./arithmetic { product }
import ./bracket { Bracket, around, exactly }
import ./lost { LostStep }
import ./plain_figure { describe, precisely, roughly }
import ./rounding { from_float, ln }
import ./word { one }

const two = around(2.0)

// The number, with its level and residue.
pub fn measurement(value: Bracket) -> Text {
  digits = precisely(value) else return describe(value)
  figure = if value == exactly(one) { "exactly 1" } else { "about {digits}" }
  middle = value.middle()
  if middle.level() == 0 { return "{figure}: level 0, so it's its own residue" }

  // The residue is cut short and not rounded, so that it never shows as 1.
  millionths = Int(u64(middle.residue()).mul_high(1_000_000 << (64 - word.residue_bits)))
  "{figure}: level {middle.level()}, residue 0.{millionths.zero_pad(6)}"
}

// Reads the level off what's said of the number.
fn level_shown(value: Bracket) -> Int? {
  (try measurement(value).cut_text(": level ").1).cut(',').0.to_int()
}

// Rules on a number against its rival, which doesn't beat it.
pub fn verdict(value: Bracket, rival: Bracket, rival_name: Str) -> Text {
  require not rival.beats(value)

  if value.beats(rival) {
    level = level_shown(value) else value.low.level()
    rival_level = level_shown(rival) else rival.high.level()
    reason = if level > rival_level {
      "level {level} to level {rival_level}"
    } else {
      "with a bigger residue on level {level}"
    }

    return "Beats {rival_name}, {reason}{margin(value, rival)}."
  }

  both = value.joined(rival)
  if both.low == both.high { return "A dead heat with {rival_name}." }
  "Too close to call against {rival_name}: {blur(both)}."
}

// Says how many times bigger the winner is, unless that's vague or just repeats one of the two.
fn margin(winner: Bracket, loser: Bracket) -> Text {
  ratio = winner.times(loser.reciprocal()) catch _ { return "" }
  if ratio.is_too_close_to(winner) or ratio.is_too_close_to(loser.reciprocal()) { return "" }
  figure = precisely(ratio) else return ""
  if figure == "1" { ", by a whisker" } else { ": about {figure} times as big" }
}

pub fn remark(step: LostStep) -> Text {
  amount = precisely(step.operand) else describe(step.operand)
  is_two = amount == "2"
  action = match step.operator {
    :plus => "Adding {amount}"
    :times => if is_two { "Doubling" } else { "Multiplying by {amount}" }
    :power => if is_two { "Squaring" } else { "Raising to the power {amount}" }
    :tower => "Building {amount} storeys"
  }

  "{action} is too small to show: {blur(step.outcome)}."
}

// Explains how much can go unseen between the two ends of a bracket.
pub fn blur(value: Bracket) -> Text {
  require value.low < value.high

  (low, high) = (value.low.level(), value.high.level())
  height = if low == high { "on level {low}" } else { "between levels {low} and {high}" }
  "{height}, rounding can hide {hidden_change(value)}"
}

fn hidden_change(value: Bracket) -> Text {
  // The ratio is refused only if it's past the last level, which is far more than a squaring.
  squaring = "even a squaring"
  ratio = product(value.high, value.low.reciprocal(), :up) catch _ { return squaring }
  if ratio < two.low {
    excess = from_float(ln(ratio, :up).expm1(), :up)
    gap = product(value.low, excess, :up) catch _ { panic("a narrow bracket is on a low level") }
    return "an added {roughly(gap)}"
  }

  // Squaring multiplies a number by itself.
  nearer = if value.low >= one { value.low } else { value.high.reciprocal() }
  if ratio < nearer { "a factor of {roughly(ratio)}" } else { squaring }
}
