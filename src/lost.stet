// Spots the steps of a boast that are too small to show.
import ./bracket { Bracket, exactly }
import ./operators { Operator }
import ./word { one }

// Applying `operator` with `operand` gave `outcome`, which can't be told from what it started with.
pub data LostStep { operator: Operator, operand: Bracket, outcome: Bracket }

pub inline fn lost_step(
  left: Bracket,
  operator: Operator,
  right: Bracket,
  outcome: Bracket,
) -> LostStep? {
  // A step that shows is never called lost: its outcome can't be told from the number that it
  // started with, and the operand that's blamed is the other one.
  claim if result is some(step) {
    step.operator == operator
      and step.outcome == outcome
      and ((step.operand == right and is_lost_on(left, operator, right, outcome))
        or (step.operand == left
          and operator is not :power
          and is_lost_on(right, operator, left, outcome)))
  }

  // Where one number is plainly the bigger, a step that moves it is never called lost, even if
  // the outcome can't be told from the smaller one.
  claim if is_increase(left, operator, right) and not overlap(outcome, left) { result is none }
  claim if is_increase(right, operator, left) and not overlap(outcome, right) { result is none }

  // Adding to a bigger number, or multiplying it by a smaller one, is reported whenever it's lost.
  claim if is_increase(left, operator, right) and is_unchanged(outcome, left) {
    result == LostStep { operator, operand: right, outcome }
  }

  claim if is_increase(right, operator, left) and is_unchanged(outcome, right) {
    result == LostStep { operator, operand: left, outcome }
  }

  is_left_kept = match operator {
    :plus => left.middle() >= right.middle()
    :times => left.middle().altitude().abs() >= right.middle().altitude().abs()
    :power => true
    :tower => return none
  }

  // A product or a power with exactly one has nothing to lose.
  if operator is not :plus and (left == exactly(one) or right == exactly(one)) { return none }

  (kept, operand) = if is_left_kept { (left, right) } else { (right, left) }
  if looks_like(outcome, kept) { return LostStep { operator, operand, outcome } }

  // A vague number's middle says little, and it can hide a step by one that's further out.
  is_plainly_smaller = kept.beats(operand) and (operator is :plus or operand.low > one)
  if operator is :power or is_plainly_smaller or width(operand) <= width(kept) { return none }
  if looks_like(outcome, operand) { LostStep { operator, operand: kept, outcome } } else { none }
}

// Far more ticks than one step's own rounding adds to a bracket.
const rounding_ticks = 1024

// An outcome that's much vaguer than the number overlaps it too, but that step was big enough to
// blur it. An added one or a doubling never makes a bracket twice as wide, apart from rounding.
inline fn looks_like(outcome: Bracket, kept: Bracket) -> Bool {
  outcome.is_too_close_to(kept) and width(outcome) <= 2 * width(kept) + rounding_ticks
}

inline fn width(value: Bracket) -> i128 { i128(value.high.bits) - value.low.bits }

// Whether it adds `small` to a bigger number, or multiplies a bigger number by one above one.
spec fn is_increase(big: Bracket, operator: Operator, small: Bracket) -> Bool {
  (operator is :plus or (operator is :times and small.low > one)) and big.low > small.high
}

// Whether applying `operand` left `kept` looking the same. In a sum the operand mustn't be surely
// the bigger of the two. In a product it mustn't be surely the further from one, unless it's the
// sharper of the two.
spec fn is_lost_on(kept: Bracket, operator: Operator, operand: Bracket, outcome: Bracket) -> Bool {
  overlap(outcome, kept) and stays_near(outcome, kept) and match operator {
    :plus => operand.low <= kept.high
    :times => {
      nearest = max(operand.low.altitude(), -operand.high.altitude())
      nearest <= max(kept.high.altitude(), -kept.low.altitude())
        or width_of(operand) < width_of(kept)
    }
    :power => true
    :tower => false
  }
}

// Wherever the outcome truly is, it's no further off than rounding could account for.
spec fn stays_near(outcome: Bracket, kept: Bracket) -> Bool {
  reach = 2 * width_of(kept) + 1024
  kept.low.bits - reach <= outcome.low.bits and outcome.high.bits <= kept.high.bits + reach
}

spec fn is_unchanged(outcome: Bracket, kept: Bracket) -> Bool {
  overlap(outcome, kept) and width_of(outcome) <= 2 * width_of(kept) + 1024
}

spec fn width_of(value: Bracket) -> Int { value.high.bits - value.low.bits }

spec fn overlap(a: Bracket, b: Bracket) -> Bool {
  a.low.bits <= b.high.bits and b.low.bits <= a.high.bits
}
