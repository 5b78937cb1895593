// Spots the steps of a boast that are too small to show.
import ./bracket { Bracket, exactly }
import ./tokens { Operator }
import ./word { one }

// Applying `operator` with `operand` gave `outcome`, which can't be told from what it started with.
pub data LostStep { operator: Operator, operand: Bracket, outcome: Bracket }

pub inline fn lost_step(
  left: Bracket,
  operator: Operator,
  right: Bracket,
  outcome: Bracket,
) -> LostStep? {
  // A step that shows is never called lost.
  claim if result is not none { overlap(outcome, left) or overlap(outcome, right) }

  // Adding to a bigger number, or multiplying it by a smaller one, is reported whenever it's lost.
  claim if must_be_reported(left, operator, right, outcome) {
    result == LostStep { operator, operand: right, outcome }
  }

  claim if must_be_reported(right, operator, left, outcome) {
    result == LostStep { operator, operand: left, outcome }
  }

  is_left_kept = match operator {
    :plus => left.middle() >= right.middle()
    :times => left.middle().altitude().abs() >= right.middle().altitude().abs()
    :power => true
    :tower => return none
  }

  // A product or a power with exactly one has nothing to lose.
  if operator is not :plus and (left == exactly(one) or right == exactly(one)) { return none }

  (kept, operand) = if is_left_kept { (left, right) } else { (right, left) }
  if outcome.is_too_close_to(kept) { LostStep { operator, operand, outcome } } else { none }
}

spec fn must_be_reported(
  big: Bracket,
  operator: Operator,
  small: Bracket,
  outcome: Bracket,
) -> Bool {
  is_increase = operator is :plus or (operator is :times and small.low > one)
  is_increase and big.low > small.high and overlap(outcome, big)
}

spec fn overlap(a: Bracket, b: Bracket) -> Bool {
  a.low.bits <= b.high.bits and b.low.bits <= a.high.bits
}
