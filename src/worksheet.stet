// Holds the steps of many boasts, and works them out in waves. A step's wave comes after those of
// its operands, so all the steps in one wave can be worked out side by side.
part proofs/worksheet

import masks
import ./bracket { Bracket }
import ./calculator { Calculator, Slot }
import ./lost { LostStep, lost_step }
import ./numeral { Amount }
import ./operators { Operator }
import ./towers { Towers }
import ./word { TooTall, Word }

// A number that will be in its slot after `wave` waves.
pub data Operand { slot: Slot, wave: Size, is_whole: Bool }

// `previous` is the step before this one that has the same wave and operator.
pub data Step {
  operator: Operator,
  left: Slot,
  right: Slot,
  outcome: Slot,
  previous: Int,
  wave: ProofOnly<Size>,
}

const no_step = -1

pub data Failure { step: Size, is_too_tall: Bool }

pub type Worksheet {
  pub readonly calculator: Calculator = Calculator(),
  towers: Towers = Towers(),
  pub readonly steps: List<Step> = [],
  latest_steps: List<[Int; 4]> = [],  // For each wave and operator.

  // For each slot, the step that fills it, or `no_step` if it was known from the start.
  pub readonly fillers: ProofOnly<List<Int>> = proof_only([]),
}
  claim @calculator.is_finished() and @fillers.size == @calculator.words.size
  claim is_schedule(@steps, @fillers)
  claim are_linked(@steps, @latest_steps)

// Whether the operand really will be in its slot by its wave.
pub spec fn Worksheet.has(self, operand: Operand) -> Bool {
  is_ready(@steps, @fillers, operand.slot, operand.wave)
    and is_ready(@steps, @fillers, operand.slot + 1, operand.wave)
}

// Whether steps and numbers have only been added since then.
pub spec fn Worksheet.extends(self, before: Worksheet) -> Bool {
  before.steps.size <= @steps.size
    and identical(@steps[..before.steps.size], before.steps)
    and before.calculator.words.is_prefix_of(@calculator.words)
    and every operand: Operand {
      if before.has(operand) { @has(operand) }
    }
}

pub spec fn has_failed(failures: [Failure], step: Int) -> Bool {
  any failure in failures { failure.step == step }
}

// Each end of the outcome is at least that end of each operand.
pub spec fn is_at_least_its_operands(step: Step, words: [Word]) -> Bool {
  every end in 0..2 {
    words.get(step.outcome + end) is some(outcome)
      and words.get(step.left + end) is some(left)
      and outcome >= left
      and words.get(step.right + end) is some(right)
      and outcome >= right
  }
}

pub fn Worksheet.new() -> Worksheet {
  claim result.steps.is_empty()

  Worksheet {}
}

pub fn Worksheet.clear(edit self) {
  claim @steps.is_empty()

  @calculator.clear()
  @steps.clear()
  @latest_steps.clear()
  @fillers = proof_only([])
}

// Steps are numbered in the order that they're added.
pub fn Worksheet.step_count(self) -> Size { @steps.size }

pub inline fn Worksheet.put(edit self, amount: Amount) -> Operand {
  claim @has(result) and @extends(old self) and @steps.size == old @steps.size

  @fillers = proof_only(@fillers + [no_step, no_step])
  Operand { slot: @calculator.put(amount.value), wave: 0, is_whole: amount.is_whole }
}

pub inline fn Worksheet.add_step(
  edit self,
  left: Operand,
  operator: Operator,
  right: Operand,
) -> Operand {
  proved require @has(left) and @has(right)

  claim @has(result) and @extends(old self)

  wave = max(left.wave, right.wave)
  if wave == @latest_steps.size { @latest_steps.push([no_step; 4]) }

  outcome = @calculator.new_slot()
  previous = replace(edit @latest_steps[wave][Int(operator)], @steps.size)
  @fillers = proof_only(@fillers + [@steps.size, @steps.size])
  @steps.push(Step {
    operator,
    left: left.slot,
    right: right.slot,
    outcome,
    previous,
    wave: proof_only(wave),
  })

  Operand { slot: outcome, wave: wave + 1, is_whole: left.is_whole & right.is_whole }
}

// A tower of numbers that are already known is built at once, since it's usually remembered.
pub fn Worksheet.add_tower(edit self, base: Operand, storeys: Operand) -> Operand {
  proved require @has(base) and @has(storeys)

  claim @extends(old self) and if succeeds { @has(result) }

  if max(base.wave, storeys.wave) > 0 { return @add_step(base, :tower, storeys) }
  value = @towers.build(@calculator.bracket(base.slot), @calculator.bracket(storeys.slot))
  @put(Amount { value, is_whole: base.is_whole & storeys.is_whole })
}

// Returns the steps that failed, in order. Later steps carry on from a one in their place.
pub fn Worksheet.work_out(edit self) -> List<Failure> {
  // Adding never makes a number smaller.
  claim every number, step in @steps {
    if step.operator is :plus and not has_failed(result, number) {
      is_at_least_its_operands(step, @calculator.words)
    }
  }

  // No step writes over a number that was known from the start.
  claim every slot, filler in @fillers {
    if filler == no_step { @calculator.words[slot] == (old @calculator.words)[slot] }
  }

  claim identical(@steps, old @steps) and @fillers == old @fillers
  claim every j in 0..result.size, i in 0..j { result[i].step <= result[j].step }

  var failures = List<Failure>()
  for wave in 0..@latest_steps.size {
    invariant are_sums_done(@steps, wave, failures, @calculator.words)

    plan = Wave {
      steps: @steps,
      latest: @latest_steps[wave],
      number: proof_only(wave),
      fillers: @fillers,
    }

    plan.work_out(edit @calculator, edit @towers, edit failures)
  }

  failures.sort_by_int(failure => failure.step)
  failures
}

// The steps that are worked out side by side. `latest` has the last of them for each operator.
type Wave {
  steps: [Step],
  latest: [Int; 4],
  number: ProofOnly<Size>,
  fillers: ProofOnly<List<Int>>,
}
  claim is_schedule(@steps, @fillers) and are_lists_for(@steps, @number, @latest)

inline fn Wave.work_out(
  self,
  edit calculator: Calculator,
  edit towers: Towers,
  edit failures: List<Failure>,
) {
  proved require calculator.is_finished() and calculator.words.size == @fillers.size

  // It leaves alone every number that was ready before it.
  claim calculator.is_finished() and calculator.words.size == @fillers.size
  claim every slot in 0..@fillers.size {
    if is_ready(@steps, @fillers, slot, @number) {
      calculator.words[slot] == (old calculator.words)[slot]
    }
  }

  claim (old failures).is_prefix_of(failures)
  claim every number, step in @steps {
    if is_in(step, @number, :plus) and not has_failed(failures, number) {
      is_at_least_its_operands(step, calculator.words)
    }
  }

  @start_all(:plus, edit calculator, edit towers, edit failures)
  spec after_sums = calculator
  @start_all(:times, edit calculator, edit towers, edit failures)
  @start_all(:power, edit calculator, edit towers, edit failures)
  @start_all(:tower, edit calculator, edit towers, edit failures)
  calculator.finish()
  prove every slot in 0..@fillers.size {
    if is_ready(@steps, @fillers, slot, @number) or @fills(slot, :plus) {
      calculator.leaves_alone(after_sums, slot)
    }
  }
}

// It's inline so that each operator gets a loop of its own.
inline fn Wave.start_all(
  self,
  operator: Operator,
  edit calculator: Calculator,
  edit towers: Towers,
  edit failures: List<Failure>,
) {
  proved require calculator.words.size == @fillers.size
  proved require if operator is :plus { calculator.is_finished() }

  claim @has_started(no_step, operator, old calculator, calculator, failures)
  claim (old failures).is_prefix_of(failures)

  var number = @latest[Int(operator)]
  while number != no_step {
    // The list has only this wave's steps that have this operator.
    invariant number == no_step
      or (0 <= number < @steps.size and is_in(@steps[number], @number, operator))

    // The list runs backward, so the steps that have been started are those after this one.
    invariant @has_started(number, operator, old calculator, calculator, failures)

    step = @steps[number]
    spec (before, earlier_failures) = (calculator, failures)
    start(step, operator, edit calculator, edit towers) catch e {
      calculator.abandon(step.outcome)
      failures.push(Failure { step: number, is_too_tall: e is TooTall(_) })
    }

    proof one_more_is_started(
      self,
      number,
      operator,
      old calculator,
      before,
      calculator,
      earlier_failures,
      failures,
    )
    number = step.previous
  }
}

inline fn start(step: Step, operator: Operator, edit calculator: Calculator, edit towers: Towers) {
  claim calculator.changes_only(old calculator, step.outcome, step.outcome + 2)
  claim if succeeds and operator is :plus and is_free(old calculator, step.outcome) {
    will_reach_its_operands(step, old calculator.words, calculator)
  }

  (left, right) = (calculator.bracket(step.left), calculator.bracket(step.right))
  match operator {
    :plus => calculator.plus(left, right, step.outcome)
    :times => calculator.times(left, right, step.outcome)
    :power => calculator.to_the(left, right, step.outcome)
    :tower => calculator.set(step.outcome, towers.build(left, right))
  }
}

pub fn Worksheet.amount(self, operand: Operand) -> Amount {
  Amount { value: @calculator.bracket(operand.slot), is_whole: operand.is_whole }
}

// Passes on the steps from `first` up to `end` that were too small to show.
pub inline fn Worksheet.each_lost(self, first: Size, end: Size, f: fn(LostStep)) {
  for from in first..end by 64 {
    steps = @steps[from..min(from + 64, end)]
    var suspects = @suspects_among(steps)
    while suspects != 0 {
      step = steps[masks.first_set_bit(suspects)]
      (left, right) = (@calculator.bracket(step.left), @calculator.bracket(step.right))
      if lost_step(left, step.operator, right, @calculator.bracket(step.outcome)) is some(lost) {
        f(lost)
      }

      suspects = masks.clear_first_set_bit(suspects)
    }
  }
}

// A lost step's outcome overlaps an operand. Which ones do is hard to predict, so they're picked
// out without a branch.
inline fn Worksheet.suspects_among(self, steps: [Step]) -> u64 {
  proved require steps.size <= 64

  // No lost step is passed over.
  claim every i, step in steps {
    if @is_lost(step) { has_bit(result, i) }
  }

  var suspects: u64 = 0
  for i, step in steps {
    is_suspect = @overlap(step.outcome, step.left) | @overlap(step.outcome, step.right)
    suspects |= u64(is_suspect) << i
  }

  suspects
}

spec fn Worksheet.is_lost(self, step: Step) -> Bool {
  left = @bracket_in(step.left) else return false
  right = @bracket_in(step.right) else return false
  outcome = @bracket_in(step.outcome) else return false
  lost_step(left, step.operator, right, outcome) is not none
}

spec fn Worksheet.bracket_in(self, slot: Slot) -> Bracket? {
  (low, high) = (try @calculator.words.get(slot), try @calculator.words.get(slot + 1))
  if low <= high { Bracket { low, high } } else { none }
}

inline fn Worksheet.overlap(self, a: Slot, b: Slot) -> Bool {
  (@calculator.word(a) <= @calculator.word(b + 1))
    & (@calculator.word(b) <= @calculator.word(a + 1))
}
