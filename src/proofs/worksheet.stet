// Why each step is started just once, after its operands, and fills only its own slots.
part of worksheet

pub spec fn is_ready(steps: [Step], fillers: [Int], slot: Int, wave: Int) -> Bool {
  fillers.get(slot) is some(filler)
    and (filler == no_step or (steps.get(filler) is some(step) and step.wave < wave))
}

// Each step has two slots to itself, and its operands are ready by its wave.
spec fn is_schedule(steps: [Step], fillers: [Int]) -> Bool {
  every number, step in steps, end in 0..2 {
    fillers.get(step.outcome + end) == number
      and is_ready(steps, fillers, step.left + end, step.wave)
      and is_ready(steps, fillers, step.right + end, step.wave)
  }
}

spec fn is_in(step: Step, wave: Int, operator: Operator) -> Bool {
  step.wave == wave and step.operator == operator
}

// `number` is the last step before `end` that has this wave and operator, if there's any.
spec fn is_latest(steps: [Step], wave: Int, operator: Operator, end: Int, number: Int) -> Bool {
  no_step <= number < end
    and end <= steps.size
    and (number == no_step or is_in(steps[number], wave, operator))
    and every later in number + 1..end { not is_in(steps[later], wave, operator) }
}

spec fn are_lists_for(steps: [Step], wave: Int, latest: [Int; 4]) -> Bool {
  (every operator: Operator {
    is_latest(steps, wave, operator, steps.size, latest[Int(operator)])
  })
    and every number, step in steps {
      is_latest(steps, step.wave, step.operator, number, step.previous)
    }
}

spec fn are_linked(steps: [Step], latest_steps: [[Int; 4]]) -> Bool {
  (every step in steps { step.wave < latest_steps.size })
    and every wave, latest in latest_steps { are_lists_for(steps, wave, latest) }
}

spec fn are_sums_done(steps: [Step], wave: Int, failures: [Failure], words: [Word]) -> Bool {
  every number, step in steps {
    if step.operator is :plus and step.wave < wave and not has_failed(failures, number) {
      is_at_least_its_operands(step, words)
    }
  }
}

spec fn Wave.fills(self, slot: Int, operator: Operator) -> Bool {
  @fillers.get(slot) is some(filler)
    and @steps.get(filler) is some(step)
    and is_in(step, @number, operator)
}

spec fn is_free(calculator: Calculator, slot: Int) -> Bool {
  slot + 1 < calculator.words.size
    and calculator.is_settled(slot)
    and calculator.is_settled(slot + 1)
}

spec fn will_reach_its_operands(step: Step, words: [Word], calculator: Calculator) -> Bool {
  every end in 0..2 {
    words.get(step.left + end) is some(left)
      and words.get(step.right + end) is some(right)
      and calculator.will_reach(step.outcome + end, max(left, right))
  }
}

// The operator's steps that come after `next` have been started, and nothing else has changed.
spec fn Wave.has_started(
  self,
  next: Int,
  operator: Operator,
  before: Calculator,
  now: Calculator,
  failures: [Failure],
) -> Bool {
  now.words.size == before.words.size
    and (every slot, filler in @fillers {
      if not (@fills(slot, operator) and filler > next) { now.leaves_alone(before, slot) }
    })
    and every number, step in @steps {
      is_started = operator is :plus and is_in(step, @number, :plus) and number > next
      if is_started and not has_failed(failures, number) {
        will_reach_its_operands(step, before.words, now)
      }
    }
}

proof fn one_more_is_started(
  wave: Wave,
  number: Int,
  operator: Operator,
  first: Calculator,
  before: Calculator,
  now: Calculator,
  earlier_failures: [Failure],
  failures: [Failure],
) {
  require 0 <= number < wave.steps.size, is_in(wave.steps[number], wave.number, operator)
  require first.words.size == wave.fillers.size, if operator is :plus { first.is_finished() }
  require wave.has_started(number, operator, first, before, earlier_failures)
  require earlier_failures.is_prefix_of(failures)
  require now.changes_only(before, wave.steps[number].outcome, wave.steps[number].outcome + 2)
  require if operator is :plus and is_free(before, wave.steps[number].outcome) {
    has_failed(failures, number) or will_reach_its_operands(wave.steps[number], before.words, now)
  }

  claim wave.has_started(wave.steps[number].previous, operator, first, now, failures)
}
