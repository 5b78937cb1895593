// Holds the steps of many boasts, and works them out in waves. A step's wave comes after those of
// its operands, so all the steps in one wave can be worked out side by side.
import masks
import ./bracket { Bracket }
import ./calculator { Calculator, Slot }
import ./lost { LostStep, lost_step }
import ./numeral { Amount }
import ./tokens { Operator }
import ./towers { Towers }
import ./word { TooTall }

// A number that will be in its slot after `wave` waves.
pub data Operand { slot: Slot, wave: Size, is_whole: Bool }

// `previous` is the step before this one that has the same wave and operator.
data Step { operator: Operator, left: Slot, right: Slot, outcome: Slot, previous: Int }

const no_step = -1

pub data Failure { step: Size, is_too_tall: Bool }

pub type Worksheet {
  calculator: Calculator = Calculator(),
  towers: Towers = Towers(),
  steps: List<Step> = [],
  latest_steps: List<[Int; 4]> = [],  // For each wave and operator.
}

pub fn Worksheet.new() -> Worksheet { Worksheet {} }

pub fn Worksheet.clear(edit self) {
  @calculator.clear()
  @steps.clear()
  @latest_steps.clear()
}

// Steps are numbered in the order that they're added.
pub fn Worksheet.step_count(self) -> Size { @steps.size }

pub inline fn Worksheet.put(edit self, amount: Amount) -> Operand {
  Operand { slot: @calculator.put(amount.value), wave: 0, is_whole: amount.is_whole }
}

pub inline fn Worksheet.add_step(
  edit self,
  left: Operand,
  operator: Operator,
  right: Operand,
) -> Operand {
  wave = max(left.wave, right.wave)
  if wave == @latest_steps.size { @latest_steps.push([no_step; 4]) }

  outcome = @calculator.new_slot()
  previous = replace(edit @latest_steps[wave][Int(operator)], @steps.size)
  @steps.push(Step { operator, left: left.slot, right: right.slot, outcome, previous })
  Operand { slot: outcome, wave: wave + 1, is_whole: left.is_whole & right.is_whole }
}

// A tower of numbers that are already known is built at once, since it's usually remembered.
pub fn Worksheet.add_tower(edit self, base: Operand, storeys: Operand) -> Operand {
  if max(base.wave, storeys.wave) > 0 { return @add_step(base, :tower, storeys) }
  value = @towers.build(@calculator.bracket(base.slot), @calculator.bracket(storeys.slot))
  @put(Amount { value, is_whole: base.is_whole & storeys.is_whole })
}

// Returns the steps that failed, in order. Later steps carry on from a one in their place.
pub fn Worksheet.work_out(edit self) -> List<Failure> {
  var failures = List<Failure>()
  for wave in 0..@latest_steps.size {
    latest = @latest_steps[wave]
    @start_all(latest[Int(Operator.plus)], :plus, edit failures)
    @start_all(latest[Int(Operator.times)], :times, edit failures)
    @start_all(latest[Int(Operator.power)], :power, edit failures)
    @start_all(latest[Int(Operator.tower)], :tower, edit failures)
    @calculator.finish()
  }

  failures.sort_by_int(failure => failure.step)
  failures
}

// It's inline so that each operator gets a loop of its own.
inline fn Worksheet.start_all(
  edit self,
  latest: Int,
  operator: Operator,
  edit failures: List<Failure>,
) {
  var number = latest
  while number != no_step {
    step = @steps[number]
    (left, right) = (@calculator.bracket(step.left), @calculator.bracket(step.right))
    {
      match operator {
        :plus => @calculator.plus(left, right, step.outcome)
        :times => @calculator.times(left, right, step.outcome)
        :power => @calculator.to_the(left, right, step.outcome)
        :tower => @calculator.set(step.outcome, @towers.build(left, right))
      }
    } catch e {
      @calculator.abandon(step.outcome)
      failures.push(Failure { step: number, is_too_tall: e is TooTall(_) })
    }

    number = step.previous
  }
}

pub fn Worksheet.amount(self, operand: Operand) -> Amount {
  Amount { value: @calculator.bracket(operand.slot), is_whole: operand.is_whole }
}

// Passes on the steps from `first` up to `end` that were too small to show.
pub inline fn Worksheet.each_lost(self, first: Size, end: Size, f: fn(LostStep)) {
  for from in first..end by 64 {
    // A lost step's outcome overlaps an operand. Which ones do is hard to predict, so they're
    // picked out without a branch.
    steps = @steps[from..min(from + 64, end)]
    var suspects: u64 = 0
    for i, step in steps {
      suspects |= u64(@overlap(step.outcome, step.left) | @overlap(step.outcome, step.right)) << i
    }

    while suspects != 0 {
      step = steps[masks.first_set_bit(suspects)]
      (left, right) = (@calculator.bracket(step.left), @calculator.bracket(step.right))
      if lost_step(left, step.operator, right, @calculator.bracket(step.outcome)) is some(lost) {
        f(lost)
      }

      suspects = masks.clear_first_set_bit(suspects)
    }
  }
}

inline fn Worksheet.overlap(self, a: Slot, b: Slot) -> Bool {
  (@calculator.word(a) <= @calculator.word(b + 1))
    & (@calculator.word(b) <= @calculator.word(a + 1))
}
