import ./bracket { around }
import ./helpers { between }
import ./samples { any_bracket }

test "an outcome that only reaches the smaller operand isn't a lost step" {
  (big, small, operator) = (between(50, 60), between(10, 20), each(Operator.plus, :times))
  expect lost_step(big, operator, small, between(15, 30)) is none
  expect lost_step(small, operator, big, between(15, 30)) is none

  outcome = between(55, 70)
  expect lost_step(small, operator, big, outcome) == LostStep { operator, operand: small, outcome }
}

test "an added one or a doubling is named exactly when it doesn't show" (_run: u8) {
  // Joining two makes a vague number, which may reach to both sides of one.
  number = each(any_bracket(), any_bracket().joined(any_bracket()))
  (operator, small) = each((Operator.plus, exactly(one)), (Operator.times, around(2.0)))
  (left, right) = each((number, small), (small, number))
  outcome = (if operator is :plus { left.plus(right) } else { left.times(right) }) catch _ {
    return
  }

  is_named = lost_step(left, operator, right, outcome)?.operand == small
  expect is_named == outcome.is_too_close_to(number)
}
