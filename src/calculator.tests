import sim
import ./samples { any_bracket }

type Operation = plus | times | to_the

fn plain_answer(operation: Operation, a: Bracket, b: Bracket) -> Bracket? {
  answer = match operation {
    :plus => a.plus(b)
    :times => a.times(b)
    :to_the => a.to_the(b)
  } catch _ {
    return none
  }

  answer
}

fn Calculator.start(edit self, operation: Operation, a: Bracket, b: Bracket) -> Slot? {
  slot = @new_slot()
  match operation {
    :plus => @plus(a, b, slot)
    :times => @times(a, b, slot)
    :to_the => @to_the(a, b, slot)
  } catch _ {
    return none
  }

  slot
}

test "every answer has the same bits as one that's worked out alone" (count: u8) {
  var calculator = Calculator()
  var expected = List<Bracket?>(), slots = List<Slot?>()
  for _ in 0..count {
    a = any_bracket()
    for b in [any_bracket(), a, a.reciprocal()] {
      operation = Operation.all[Sim.below(3)]
      expected.push(plain_answer(operation, a, b))
      slots.push(calculator.start(operation, a, b))
    }
  }

  calculator.finish()
  expect slots.map(slot => slot.map(at => calculator.bracket(at))) == expected
}
