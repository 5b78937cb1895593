// Packs contestants into bytes, so that each takes little room and can be read from one place.
//
// A record has the bracket, the line, the sizes of the name and the boast, their text, and then
// the lost steps. A bracket is its low word and then its width. A step has a byte for its operator,
// and then its operand and its outcome. The outcome's low word is counted from the contestant's,
// and takes just one byte if it's that near.
import ./bracket { Bracket }
import ./lines { Said, Span, add_span, margin }
import ./lost { LostStep }
import ./tokens { Operator }
import ./word { Word, ticks_per_level }

const no_more_steps: u8 = 255

// Contestants in the order that they spoke. Each one's line is counted from `first_line`.
pub data Page { first_line: Int = 0, starts: List<u16> = [], bytes: List<u8> = [] }

// A record can be any size, but its start and its line have to fit in 16 bits.
pub fn Page.has_room(self, line: Int) -> Bool {
  @starts.is_empty() or max(@bytes.size, line - @first_line) < 1 << 16
}

// `each_lost` passes on the contestant's lost steps.
pub inline fn Page.add(
  edit self,
  line: Int,
  text: [u8],
  said: Said,
  value: Bracket,
  each_lost: fn(fn(LostStep)),
) {
  if @starts.is_empty() { @first_line = line }
  @starts.push(u16(@bytes.size))
  edit out = @bytes
  put_bracket(edit out, value)
  out.put_le16(u16(line - @first_line))
  put_number(edit out, u64(said.name.size()))
  put_number(edit out, u64(said.boast.size()))
  add_span(edit out, text, said.name)
  add_span(edit out, text, said.boast, margin)
  each_lost(step => put_step(edit out, step, value))
  out.push(no_more_steps)
}

// Returns a copy that has a margin and no spare room, and empties this page to be written again.
pub fn Page.turn(edit self) -> Page {
  @bytes.grow_by(margin, 0)
  full = Page { first_line: @first_line, starts: copy @starts[..], bytes: copy @bytes[..] }
  @clear()
  full
}

pub fn Page.clear(edit self) {
  @starts.clear()
  @bytes.clear()
}

// The spans are in the page's bytes, and the lost steps come straight after the boast.
pub data Contestant { value: Bracket, line: Int, said: Said }

pub inline fn Page.value(self, start: u16) -> Bracket {
  var at: Size = start
  read_bracket(@bytes, edit at)
}

pub inline fn Page.contestant(self, start: u16) -> Contestant {
  var at: Size = start
  value = read_bracket(@bytes, edit at)
  line = @first_line + @bytes.load_le16(at)
  at += 2
  name_size = Size(read_number(@bytes, edit at))
  boast_size = Size(read_number(@bytes, edit at))
  name = Span { start: at, end: at + name_size }
  boast = Span { start: name.end, end: name.end + boast_size }
  Contestant { value, line, said: Said { name, boast } }
}

pub inline fn Page.each_lost(self, contestant: Contestant, f: fn(LostStep)) {
  var at = contestant.said.boast.end
  while @bytes[at] != no_more_steps { f(read_step(@bytes, edit at, contestant.value)) }
}

// Two words can be too far apart for an Int, so the distances between them wrap.

inline fn put_step(edit out: List<u8>, step: LostStep, value: Bracket) {
  offset = step.outcome.low.bits -% value.low.bits
  is_near = offset == i8.wrap(offset)
  out.push(u8(2 * Int(step.operator) + Int(is_near)))
  put_bracket(edit out, step.operand)
  out.put_le_i64(offset)
  out.truncate(out.size - 7 * Int(is_near))
  put_width(edit out, step.outcome)
}

inline fn read_step(bytes: [u8], edit at: Size, value: Bracket) -> LostStep {
  (operator, is_near) = (Operator.all[Int(bytes[at]) / 2], bytes[at] % 2 == 1)
  at += 1
  operand = read_bracket(bytes, edit at)
  eight_bytes = Int.wrap(bytes.load_le64(at))
  offset = if is_near { Int(i8.wrap(eight_bytes)) } else { eight_bytes }
  at += 8 - 7 * Int(is_near)
  LostStep { operator, operand, outcome: read_width(bytes, edit at, value.low.bits +% offset) }
}

inline fn put_bracket(edit out: List<u8>, value: Bracket) {
  out.put_le_i64(value.low.bits)
  put_width(edit out, value)
}

inline fn read_bracket(bytes: [u8], edit at: Size) -> Bracket {
  low = Int.wrap(bytes.load_le64(at))
  at += 8
  read_width(bytes, edit at, low)
}

inline fn put_width(edit out: List<u8>, value: Bracket) {
  put_number(edit out, u64.wrap(value.high.bits -% value.low.bits))
}

inline fn read_width(bytes: [u8], edit at: Size, low: Int) -> Bracket {
  high = low +% Int.wrap(read_number(bytes, edit at))
  Bracket { low: Word.at(low - ticks_per_level), high: Word.at(high - ticks_per_level) }
}

// A number takes one byte if it's less than this, and otherwise this byte and eight more.
const long_number: u8 = 255

inline fn put_number(edit out: List<u8>, number: u64) {
  if number < long_number {
    out.push(u8(number))
  } else {
    out.push(long_number)
    out.put_le64(number)
  }
}

inline fn read_number(bytes: [u8], edit at: Size) -> u64 {
  at += 1
  if bytes[at - 1] != long_number { return u64(bytes[at - 1]) }
  at += 8
  bytes.load_le64(at - 8)
}
