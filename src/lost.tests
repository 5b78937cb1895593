import ./word { Word }

fn between(low: Int, high: Int) -> Bracket { Bracket { low: Word.at(low), high: Word.at(high) } }

test "an outcome that only reaches the smaller operand isn't a lost step" {
  (big, small, operator) = (between(50, 60), between(10, 20), each(Operator.plus, :times))
  expect lost_step(big, operator, small, between(15, 30)) is none
  expect lost_step(small, operator, big, between(15, 30)) is none

  outcome = between(55, 70)
  expect lost_step(small, operator, big, outcome) == LostStep { operator, operand: small, outcome }
}
