// Why a text can be read in parts that each begin unsure.
part of skim

// The machine's state after it has read this many symbols, one after another.
spec fn state_after(text: [Symbol], count: Int) -> Row {
  if count <= 0 or count > text.size {
    start
  } else {
    step(state_after(text, count - 1), text[count - 1])
  }
}

spec fn is_safe(state: Row, text: [Symbol], count: Int) -> Bool {
  if is_sound(machine.next) { state == 0 or state == state_after(text, count) }
}

// The prover doesn't look inside a table this large, so skim.tests tries all of this.
spec fn is_sound(next: [Row; table_size]) -> Bool {
  is_a_state(next, 0)
    and is_a_state(next, start)
    and every state: Row, symbol: Symbol { is_sound_step(next, state, symbol) }
}

const colon = 1

// A state leads to a state, and only a colon leads out of being unsure.
fn is_sound_step(next: [Row; table_size], state: Row, symbol: Symbol) -> Bool {
  reached = next[Int(state) * unit + symbol]
  not is_a_state(next, state)
    or (is_a_state(next, reached) and (state != 0 or symbol == colon or reached == 0))
}

// From any state, a colon starts the machine afresh.
fn is_a_state(next: [Row; table_size], row: Row) -> Bool {
  row % units_per_row == 0 and next[Int(row) * unit + colon] == start
}

proof fn reading_reaches_a_state(text: [Symbol], count: Int) {
  require is_sound(machine.next)
  decreases count

  claim is_a_state(machine.next, state_after(text, count))

  if 0 < count <= text.size { reading_reaches_a_state(text, count - 1) }
}

proof fn a_step_is_safe(state: Row, text: [Symbol], at: Int) {
  require 0 <= at < text.size, is_safe(state, text, at)

  claim is_safe(step(state, text[at]), text, at + 1)

  if is_sound(machine.next) { reading_reaches_a_state(text, at) }
}
