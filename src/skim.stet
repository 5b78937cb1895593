// Tells whether a line's boast is sure to be accepted, without working it out.
//
// A state machine reads a byte at a time. It knows only the commonest part of the grammar, in which
// nothing can go wrong but for growing too tall, and it's unsure of everything else.
part proofs/skim

import ./lines { Line }
import ./operators { Suffix }
import ./tokens { Count, Scale }
import ./word { max_level }

// A follow-up says "that", so it's accepted only if the boast before it was. A tall boast is a
// fresh one with a tower whose height has more than one digit.
pub type Glance = fresh | tall | follow_up | unsure

// A run of sure boasts that takes this many bytes is below this level, as are all their steps and
// those steps' reciprocals, once the `extra_levels` of a tall one are added. No written number is
// past level 7. A power adds a level and a few ticks in at least two bytes, and a tower of up to
// nine storeys adds eight in three.
pub fn level_limit(bytes: Size) -> Int { 8 + 3 * bytes }

// Each storey adds at most a level and a few ticks. A height that's past the last level is counted
// as just that, since the boast then has to be worked out anyway.
pub fn extra_levels(boast: [u8]) -> Int {
  var levels = 0, rest = boast
  while rest.find_bytes("^^") is some(at) {
    rest = rest[at + 2..]
    levels += rest.span(digits).parse_digits_max(10, max_level) else max_level
  }

  levels
}

const digits = ascii_set("0123456789")

const deepest = 4

// A numeral is `zeros` or `zero_fraction` until it has a digit that isn't zero. After a tower's
// height there mustn't be anything that binds to the height and makes it bigger.
type Place =
  | operand
  | article
  | caret
  | before_height
  | height
  | after_height
  | after_operand
  | zeros
  | whole
  | point
  | zero_fraction
  | fraction
  | e
  | e_sign
  | exponent
  | operand_word(Text)
  | operator_word(Text)

data State { place: Place, depth: Int = 0, kind: Glance = :fresh }

const numbers: List<Text> =
  Scale.all.map(scale => "{scale.name}") + Count.all.map(count => "{count.name}")

const suffixes: List<Text> = Suffix.all.map(suffix => "{suffix.name}")
const operator_words: List<Text> = ["plus", "times", "to the"]

fn State.at(self, take place: Place) -> State { State { ..self, place } }

// A boast that's both tall and a follow-up is too rare to have states of its own.
fn State.as_kind(self, kind: Glance) -> State? {
  if @kind is :fresh or @kind == kind { State { ..self, kind } } else { none }
}

// Returns none if the machine is unsure from here on. A letter has to be in lower case.
fn State.after(self, byte: u8) -> State? {
  is_digit = byte.is_digit()
  match @place {
    :operand => match byte {
      ' ' => self
      '(' if @depth < deepest => State { ..self, depth: @depth + 1 }
      '0' => @at(:zeros)
      '1'..='9' => @at(:whole)
      'a' => @at(:article)
      'b'..='z' => @at(:operand_word("")).after(byte)
      else => none
    }
    :article => if byte == ' ' { @at(:operand) } else { none }
    :caret => if byte == '^' { @at(:before_height) } else { @at(:operand).after(byte) }
    :before_height => if byte is '1'..='9' { @at(:height) } else { none }
    :height => if is_digit { @as_kind(:tall) } else { @at(:after_height).after(byte) }
    :after_height => match byte {
      ' ' => self
      ')' | '+' | '*' => @at(:after_operand).after(byte)
      else => none
    }
    :after_operand => match byte {
      ' ' => self
      ')' if @depth > 0 => State { ..self, depth: @depth - 1 }
      '+' | '*' => @at(:operand)
      '^' => @at(:caret)
      'a'..='z' => @at(:operator_word("")).after(byte)
      else => none
    }
    :zeros | :zero_fraction if byte == '0' => self
    :zeros if byte == '.' => @at(:zero_fraction)
    :zeros => if is_digit { @at(:whole) } else { none }
    :zero_fraction | :point => if is_digit { @at(:fraction) } else { none }
    :whole | :fraction | :exponent if is_digit => self
    :whole if byte == '.' => @at(:point)
    :whole | :fraction if byte == 'e' => @at(:e)
    :whole | :fraction | :exponent => @at(:after_operand).after(byte)
    :e if byte is '+' | '-' => @at(:e_sign)
    :e | :e_sign => if is_digit { @at(:exponent) } else { none }
    :operand_word(word) => {
      if longer(word, byte, numbers + ["that"]) is some(more) { return @at(:operand_word(more)) }
      if byte.is_letter() or not (word == "that" or numbers.has(word)) { return none }
      (if word == "that" { try @as_kind(:follow_up) } else { self }).at(:after_operand).after(byte)
    }
    :operator_word(word) => {
      if longer(word, byte, operator_words + suffixes) is some(more) {
        return @at(:operator_word(more))
      }

      if byte.is_letter() { return none }
      if suffixes.has(word) { return @at(:after_operand).after(byte) }
      if operator_words.has(word) { @at(:operand).after(byte) } else { none }
    }
  }
}

// The word with one more byte, if one of these begins with that.
fn longer(word: Str, byte: u8, words: [Text]) -> Text? {
  more = "{word}{Char(byte)}"
  if words.any(whole => whole.starts_with(more)) { more } else { none }
}

// What a line is if it ends here.
fn State.glance(self) -> Glance {
  end = @after(' ') else return :unsure
  if end.place is not :after_operand | :after_height or end.depth > 0 { return :unsure }
  end.kind
}

// The bytes that the machine tells apart. The first stands for all the others, and the second for
// the two that start it afresh, since a boast comes after its line's colon. The last two only
// fill out a row of the table.
const symbols = "?: ()+*^.-01abcdefghijklmnopqrstuvwxyz??"

type Symbol = u8 where it < symbols.size

// Has the symbols of the 32 bytes from the space up, and then of the 32 that include the capitals.
const symbol_table = build_symbol_table()

fn build_symbol_table() -> [Symbol; 64] {
  var found: [Symbol; 64] = [0; 64]
  for i in 0..64 {
    byte = u8(' ' + i)
    found[i] =
      Symbol(symbols.bytes.find(if byte is '1'..='9' { '1' } else { byte.lower_ascii() }) else 0)
  }

  found
}

inline fn symbol_for(byte: u8) -> Symbol {
  upper = if byte -% 'a' < 26 { byte -% 32 } else { byte }
  index = (if byte == '\n' { ':' } else { upper }) -% ' '
  symbol_table[Int(min(index, 63))]
}

// `next` has a row for each state, with the state that each symbol leads to. A state is known by
// where its row starts, in units that one instruction can scale by. State 0 is unsure.
data Machine { next: [Row; table_size], glances: List<Glance> }

// The table has room for any Row, so that looking one up needs no test.
type Row = u16 where it < row_limit

const row_limit = 12_000
const table_size = row_limit * unit + symbols.size
const unit = 8
const units_per_row = symbols.size / unit
const start = Row(units_per_row)
const machine = build_machine()

fn build_machine() -> Machine {
  var states = [State { place: :operand }].list(), rows = Map.of_pairs([(states[0], start)])
  var next = symbols.bytes.map(symbol => if symbol == ':' { start } else { Row(0) }), explored = 0
  while explored < states.size {
    for symbol in symbols.bytes {
      reached = if symbol == ':' { some(states[0]) } else { states[explored].after(symbol) }
      if reached is some(state) and not rows.has(state) {
        states.push(state)
        rows[state] = Row(states.size * units_per_row)
      }

      next.push(if reached is some(state) { rows[state] } else { 0 })
    }

    explored += 1
  }

  var padded = [Row(0); table_size]
  padded[..next.size].copy_from(next)
  Machine { next: padded, glances: [Glance.unsure].list() + states.map(state => state.glance()) }
}

inline fn step(state: Row, symbol: Symbol) -> Row { machine.next[Int(state) * unit + symbol] }

inline fn glance_after(state: Row) -> Glance { machine.glances[Int(state) / units_per_row] }

// Each step waits for the last, so several parts of a text are read side by side. A part begins
// unsure, so the one before it reads on for a little, to finish the line that they share.
const parts = 8
const part_size = 4160
const overlap = 96
const round_size = parts * part_size

// Has the machine's state after each byte of a text.
pub type Skim { symbols: List<Symbol> = [], states: List<Row> = [] }

pub fn Skim.new() -> Skim { Skim {} }

pub fn Skim.read(edit self, text: [u8]) {
  // Wherever it isn't unsure, it has the state that reading a byte at a time would give. That rests
  // on a fact about the machine's table, which a test checks for every entry.
  claim every at in 0..text.size - 64 { @symbols[at] == symbol_for(text[at]) }
  claim every at in 0..text.size { is_safe(@states[at], @symbols, at + 1) }

  size = text.size.round_up(round_size) + overlap
  @symbols.grow_to(size, 0)
  @states.grow_to(size, 0)
  translate(text, edit @symbols[..text.size])

  // The rounds go backward, so that there too a line's end is last read from its start.
  for round in reverse 0..size / round_size {
    (from, to) = (round * round_size, (round + 1) * round_size + overlap)
    first = if round == 0 { start } else { 0 }
    read_round(
      @symbols[from..to],
      first,
      edit @states[from..to],
      proof_only(@symbols),
      proof_only(from),
    )
  }
}

// It may leave out the last few bytes, which are in the text's padding.
simd fn translate(text: [u8], edit translated: [Symbol]) {
  require translated.size == text.size

  claim every at in 0..text.size - 64 { translated[at] == symbol_for(text[at]) }

  for at in 0..text.size - 63 by 64 {
    var row: [Symbol; 64] = [0; 64]
    for k in 0..64 { row[k] = symbol_for(text[at + k]) }
    translated[at..at + 64].copy_from(row)
  }
}

// `text` is the part of `whole` that begins at `from`.
fn read_round(
  text: [Symbol],
  first: Row,
  edit states: [Row],
  whole: ProofOnly<List<Symbol>>,
  from: ProofOnly<Size>,
) {
  require text.size == round_size + overlap, states.size == text.size
  proved require from + text.size <= whole.size and whole[from..from + text.size] == text
  proved require is_safe(first, whole, from)

  claim every at in 0..states.size { is_safe(states[at], whole, from + at + 1) }

  var latest = [Row(0); parts]
  latest[0] = first
  for at in 0..part_size + overlap {
    invariant every part in 0..parts, done in part * part_size..part * part_size + at {
      is_safe(states[done], whole, from + done + 1)
    }

    for part in 0..parts {
      invariant every other in 0..parts {
        is_safe(latest[other], whole, from + other * part_size + at + Int(other < part))
      }

      invariant every other in 0..parts, done in other * part_size
          ..other * part_size + at + Int(other < part) {
        is_safe(states[done], whole, from + done + 1)
      }

      proof a_step_is_safe(latest[part], whole, from + part * part_size + at)
      latest[part] = step(latest[part], text[part * part_size + at])
      states[part * part_size + at] = latest[part]
    }
  }
}

// The line may still be a comment. The machine has seen only what follows its last colon.
pub inline fn Skim.glance(self, line: Line) -> Glance {
  claim result == @glance_at(line)

  if line.end == line.start or line.has_second_colon { return :unsure }
  glance_after(@states[line.end - 1])
}

pub spec fn Skim.glance_at(self, line: Line) -> Glance {
  claim if line.start == line.end or line.has_second_colon { result is :unsure }

  if line.end == line.start or line.has_second_colon { return :unsure }
  state = @states.get(line.end - 1) else return :unsure
  machine.glances.get(Int(state) / units_per_row) else :unsure
}
