// Works out each boast's plea, for an appeal.
//
// A worksheet keeps no exact values, and builds some towers without a step. So the advocate takes
// its own notes as the boasts are read, and goes through them once the batch has been judged.
import ./calculator { Calculator, Slot }
import ./counting { Tally }
import ./operators { Operator }
import ./plea { Part, Plea }

// A step is noted after its two operands. A boast that's read without a mistake ends with its
// number in the batch. A note has only what the parser already holds, so that making one costs
// nothing when there's no advocate.
pub type Note =
  | number(tally_or_zero: Int)
  | that
  | step(left: Slot, Operator, right: Slot)
  | end(boast: Size)

// `last_tally` is that of the last boast that was accepted, which may be in an earlier batch.
pub type Advocate { notes: List<Note> = [], last_tally: Tally? = none }

pub fn Advocate.new() -> Advocate { Advocate {} }

pub fn Advocate.note(edit self, note: Note) { @notes.push(note) }

// Returns the pleas of the boasts that were accepted, and clears the notes for the next batch.
pub fn Advocate.plead(
  edit self,
  calculator: Calculator,
  is_accepted: fn(Size) -> Bool,
) -> List<Plea> {
  // Each operand waits here for its step, with the plea that it would have as a boast by itself.
  // What a refused boast leaves behind stays underneath, and is never used.
  var operands = List<Plea>(), pleas = List<Plea>()
  for note in @notes {
    match note {
      :number(tally_or_zero) =>
        operands.push(Plea { tally: Tally.of(tally_or_zero), reply: :fresh })
      :that => operands.push(Plea { tally: @last_tally, reply: :echo })
      :step(left_slot, operator, right_slot) => {
        right = Part { plea: pop(edit operands), value: calculator.bracket(right_slot) }
        left = Part { plea: pop(edit operands), value: calculator.bracket(left_slot) }
        operands.push(Plea.for_step(left, operator, right))
      }
      :end(boast) => if is_accepted(boast) {
        whole = pop(edit operands)
        pleas.push(whole)
        @last_tally = whole.tally
      }
    }
  }

  @notes.clear()
  pleas
}

inline fn pop(edit operands: List<Plea>) -> Plea {
  operands.pop() else panic("an operand is noted before whatever uses it")
}
