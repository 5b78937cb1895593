// Tells whether a line's boast is sure to be accepted, without working it out.
//
// A state machine reads a byte at a time. It knows only the commonest part of the grammar, in which
// nothing can go wrong but for growing too tall, and it's unsure of everything else.
import ./lines { Line }
import ./tokens { Count, Scale, Suffix }

// A comeback says "that", so it's accepted only if the boast before it was.
pub type Glance = fresh | comeback | unsure

// A run of sure boasts that takes this many bytes is below this level, as are all their steps and
// those steps' reciprocals. No written number is past level 7. A power adds a level and a few
// ticks in at least two bytes, and a tower, which has at most nine storeys, adds eight in three.
pub fn level_limit(bytes: Size) -> Int { 8 + 3 * bytes }

const deepest = 4

// A numeral is `zeros` or `zero_fraction` until it has a digit that isn't zero. After a tower's
// height there mustn't be anything that binds to the height and makes it bigger.
type Place =
  | operand
  | article
  | caret
  | height
  | after_height
  | after_operand
  | zeros
  | whole
  | point
  | zero_fraction
  | fraction
  | e
  | e_minus
  | exponent
  | operand_word(Text)
  | operator_word(Text)

data State { place: Place, depth: Int = 0, says_that: Bool = false }

const numbers: List<Text> =
  Scale.all.map(scale => "{scale.name}") + Count.all.map(count => "{count.name}")

const suffixes: List<Text> = Suffix.all.map(suffix => "{suffix.name}")
const operators: List<Text> = ["plus", "times", "to the"]

fn State.at(self, take place: Place) -> State { State { ..self, place } }

// Returns none if the machine is unsure from here on. A letter has to be in lower case.
fn State.after(self, byte: u8) -> State? {
  is_digit = byte.is_digit()
  match @place {
    :operand => match byte {
      ' ' => self
      '(' if @depth < deepest => State { ..self, depth: @depth + 1 }
      '0' => @at(:zeros)
      '1'..='9' => @at(:whole)
      'a' => @at(:article)
      'b'..='z' => @at(:operand_word("")).after(byte)
      else => none
    }
    :article => if byte == ' ' { @at(:operand) } else { none }
    :caret => if byte == '^' { @at(:height) } else { @at(:operand).after(byte) }
    :height => if byte is '1'..='9' { @at(:after_height) } else { none }
    :after_height => match byte {
      ' ' => self
      ')' | '+' | '*' => @at(:after_operand).after(byte)
      else => none
    }
    :after_operand => match byte {
      ' ' => self
      ')' if @depth > 0 => State { ..self, depth: @depth - 1 }
      '+' | '*' => @at(:operand)
      '^' => @at(:caret)
      'a'..='z' => @at(:operator_word("")).after(byte)
      else => none
    }
    :zeros | :zero_fraction if byte == '0' => self
    :zeros if byte == '.' => @at(:zero_fraction)
    :zeros => if is_digit { @at(:whole) } else { none }
    :zero_fraction | :point => if is_digit { @at(:fraction) } else { none }
    :whole | :fraction | :exponent if is_digit => self
    :whole if byte == '.' => @at(:point)
    :whole | :fraction if byte == 'e' => @at(:e)
    :whole | :fraction | :exponent => @at(:after_operand).after(byte)
    :e if byte == '-' => @at(:e_minus)
    :e | :e_minus => if is_digit { @at(:exponent) } else { none }
    :operand_word(word) => {
      if longer(word, byte, numbers + ["that"]) is some(more) { return @at(:operand_word(more)) }
      if byte.is_letter() or not (word == "that" or numbers.has(word)) { return none }
      State { ..self, place: :after_operand, says_that: @says_that or word == "that" }.after(byte)
    }
    :operator_word(word) => {
      if longer(word, byte, operators + suffixes) is some(more) { return @at(:operator_word(more)) }
      if byte.is_letter() { return none }
      if suffixes.has(word) { return @at(:after_operand).after(byte) }
      if operators.has(word) { @at(:operand).after(byte) } else { none }
    }
  }
}

// The word with one more byte, if one of these begins with that.
fn longer(word: Str, byte: u8, words: [Text]) -> Text? {
  more = "{word}{Char(byte)}"
  if words.any(whole => whole.starts_with(more)) { more } else { none }
}

// What a line is if it ends here.
fn State.glance(self) -> Glance {
  end = @after(' ') else return :unsure
  if end.place is not :after_operand | :after_height or end.depth > 0 { return :unsure }
  if end.says_that { :comeback } else { :fresh }
}

// The bytes that the machine tells apart. The first stands for all the others, and the second for
// the two that start it afresh, since a boast comes after the last colon in its line.
const symbols = "?\n ()+*^.-01abcdefghijklmnopqrstuvwxyz"

fn symbol_for(byte: u8) -> Int {
  like = match byte {
    ':' => '\n'
    '1'..='9' => '1'
    else => byte.lower_ascii()
  }

  symbols.bytes.find(like) else 0
}

// States are numbered, and 0 is unsure. `next` has a column of states for each symbol, and
// `columns` says where each byte's column starts.
data Machine { columns: List<u32>, next: List<u16>, glances: List<Glance> }

const start: u16 = 1
const machine = build_machine()

fn build_machine() -> Machine {
  var states = [State { place: :operand }].list(), numbering = Map<State, u16>()
  var moves = List.filled(symbols.size, [u16(0)].list()), explored = 0
  numbering[states[0]] = start
  moves[1][0] = start
  while explored < states.size {
    for column, symbol in symbols.bytes {
      next = if symbol == '\n' { some(states[0]) } else { states[explored].after(symbol) }
      if next is some(state) and not numbering.has(state) {
        states.push(state)
        numbering[state] = u16(states.size)
      }

      moves[column].push(if next is some(state) { numbering[state] } else { 0 })
    }

    explored += 1
  }

  Machine {
    columns: List.filled_by(256, byte => u32(symbol_for(u8(byte)) * (1 + states.size))),
    next: moves.flatten(),
    glances: [Glance.unsure].list() + states.map(state => state.glance()),
  }
}

// Each step waits for the last, so this many parts of a text are read side by side.
const parts = 6

// Has the machine's state after each byte of a text.
pub type Skim { states: List<u16> = [] }

pub fn Skim.new() -> Skim { Skim {} }

// All parts but the first begin unsure, and so are unsure of their first line.
pub fn Skim.read(edit self, text: [u8]) {
  @states.grow_to(text.size, 0)
  size = text.size / parts
  edit states = @states[..text.size]
  var latest = [u16(0); parts]
  latest[0] = start
  for at in 0..size {
    for part in 0..parts {
      latest[part] = step(latest[part], text[part * size + at])
      states[part * size + at] = latest[part]
    }
  }

  states[parts * size..].fill(0)
}

inline fn step(state: u16, byte: u8) -> u16 {
  machine.next[Int(machine.columns[Int(byte)]) + state]
}

// The line may still be a comment.
pub inline fn Skim.glance(self, line: Line) -> Glance {
  if line.end == line.start { :unsure } else { machine.glances[Int(@states[line.end - 1])] }
}
