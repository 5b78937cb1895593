// Packs contestants into bytes, so that each takes little room and can be read from one place.
//
// A record has the bracket, the line, the sizes of the name and the boast, their text, and then
// the lost steps. A bracket is its low word and then its width. A step has a byte for its operator,
// and then its operand and its outcome. The outcome's low word is counted from the contestant's,
// and takes just one byte if it's that near.
part proofs/page

import ./bracket { Bracket }
import ./lines { Said }
import ./lost { LostStep }
import ./operators { Operator }
import ./span { Span, add_span, bytes_in, padding }
import ./word { Word, max_altitude, one, ticks_per_level }

const no_more_steps: u8 = 255

// Contestants in the order that they spoke. Each one's line is counted from `first_line`.
pub type Page {
  first_line: Int = 0,
  pub readonly starts: List<u16> = [],
  pub readonly bytes: List<u8> = [],
}
  claim every j in 0..@starts.size, i in 0..j { @starts[i] < @starts[j] }
  claim every start in @starts { boast_end(@bytes, start) < @bytes.size }

// What a page says of a contestant, apart from its lost steps.
pub spec data Record { value: Bracket, line: Int, name: List<u8>, boast: List<u8> }

pub spec fn record_of(value: Bracket, line: Int, text: [u8], said: Said) -> Record {
  Record { value, line, name: said.name.bytes_of(text), boast: said.boast.bytes_of(text) }
}

pub spec fn Page.record(self, start: u16) -> Record {
  opaque

  record_at(@bytes, start).moved_down(@first_line)
}

pub spec fn Page.records(self) -> [Record] { @starts.map(start => @record(start)) }

pub spec fn Record.moved_down(self, lines: Int) -> Record { Record { ..self, line: @line + lines } }

pub fn Page.new() -> Page {
  claim result.starts.is_empty()

  Page {}
}

// Renumbers the contestants, as if this many more lines came before them.
pub fn Page.move_down(edit self, lines: Size) {
  claim @records() == (old self).records().map(record => record.moved_down(lines))

  @first_line += lines
}

// A record can be any size, but its start and its line have to fit in 16 bits.
pub fn Page.has_room(self, line: Int) -> Bool {
  @starts.is_empty() or max(@bytes.size, line - @first_line) < 1 << 16
}

pub inline fn Page.add(edit self, line: Int, text: [u8], said: Said, value: Bracket) {
  // It reads back as it was given, and the earlier contestants are as they were.
  claim @records()
    == (old self).records()
      + [Record { value, line, name: said.name.bytes_of(text), boast: said.boast.bytes_of(text) }]

  if @starts.is_empty() { @first_line = line }
  @starts.push(u16(@bytes.size))
  put_record(edit @bytes, value, u16(line - @first_line), text, said)
  spec written = @bytes
  @bytes.push(no_more_steps)
  proof records_stay(old @bytes, @bytes)
  proof records_stay(written, @bytes)
}

// Adds a step to the latest contestant, whose value this has to be.
pub inline fn Page.add_lost(edit self, step: LostStep, value: Bracket) {
  claim @records() == (old self).records()

  _ = @bytes.pop()
  spec kept = @bytes
  put_step(edit @bytes, step, value)
  @bytes.push(no_more_steps)
  proof records_stay_when_cut(old @bytes, kept)
  proof records_stay(kept, @bytes)
}

// Returns a copy that has padding and no spare room, and empties this page to be written again.
pub fn Page.turn(edit self) -> Page {
  claim result.records() == (old self).records() and @starts.is_empty()

  @bytes.grow_by(padding, 0)
  proof records_stay(old @bytes, @bytes)
  full = Page { first_line: @first_line, starts: copy @starts[..], bytes: copy @bytes[..] }
  @clear()
  full
}

pub fn Page.clear(edit self) {
  claim @starts.is_empty()

  @starts.clear()
  @bytes.clear()
}

// The spans are in the page's bytes, and the lost steps come straight after the boast.
pub data Contestant { value: Bracket, line: Int, said: Said }

pub inline fn Page.value(self, start: u16) -> Bracket {
  claim result == @record(start).value

  var at: Size = start
  read_bracket(@bytes, edit at)
}

pub inline fn Page.contestant(self, start: u16) -> Contestant {
  claim @is_described_by(start, result)

  var at: Size = start
  value = read_bracket(@bytes, edit at)
  line = @first_line + @bytes.load_le16(at)
  at += 2
  name_size = Size(read_number(@bytes, edit at))
  boast_size = Size(read_number(@bytes, edit at))
  name = Span { start: at, end: at + name_size }
  boast = Span { start: name.end, end: name.end + boast_size }
  Contestant { value, line, said: Said { name, boast } }
}

pub spec fn Page.is_described_by(self, start: u16, contestant: Contestant) -> Bool {
  (record, said) = (@record(start), contestant.said)
  contestant.value == record.value
    and contestant.line == record.line
    and said.name.start <= said.name.end
    and said.boast.start <= said.boast.end
    and said.name.bytes_of(@bytes) == record.name
    and said.boast.bytes_of(@bytes) == record.boast
}

pub inline fn Page.each_lost(self, contestant: Contestant, f: fn(LostStep)) {
  var at = contestant.said.boast.end
  while @bytes[at] != no_more_steps { f(read_step(@bytes, edit at, contestant.value)) }
}

inline fn put_record(edit out: List<u8>, value: Bracket, line: u16, text: [u8], said: Said) {
  claim (old out).is_prefix_of(out) and boast_end(out, old out.size) == out.size
  claim record_at(out, old out.size)
    == Record { value, line, name: said.name.bytes_of(text), boast: said.boast.bytes_of(text) }

  put_bracket(edit out, value)
  spec with_value = out
  out.put_le16(line)
  spec with_line = out
  put_number(edit out, u64(said.name.size()))
  spec with_name_size = out
  put_number(edit out, u64(said.boast.size()))
  add_span(edit out, text, said.name)
  add_span(edit out, text, said.boast, padding)
  proof bracket_stays(with_value, out, old out.size)
  proof number_stays(with_name_size, out, with_line.size)
}

// Two words can be too far apart for an Int, so the distances between them wrap.

inline fn put_step(edit out: List<u8>, step: LostStep, value: Bracket) {
  claim (old out).is_prefix_of(out)

  offset = step.outcome.low.bits -% value.low.bits
  is_near = offset == i8.wrap(offset)
  out.push(u8(2 * Int(step.operator) + Int(is_near)))
  put_bracket(edit out, step.operand)
  out.put_le_i64(offset)
  out.truncate(out.size - 7 * Int(is_near))
  put_width(edit out, step.outcome)
}

inline fn read_step(bytes: [u8], edit at: Size, value: Bracket) -> LostStep {
  (operator, is_near) = (Operator.all[Int(bytes[at]) / 2], bytes[at] % 2 == 1)
  at += 1
  operand = read_bracket(bytes, edit at)
  eight_bytes = Int.wrap(bytes.load_le64(at))
  offset = if is_near { Int(i8.wrap(eight_bytes)) } else { eight_bytes }
  at += 8 - 7 * Int(is_near)
  LostStep { operator, operand, outcome: read_width(bytes, edit at, value.low.bits +% offset) }
}

inline fn put_bracket(edit out: List<u8>, value: Bracket) {
  claim (old out).is_prefix_of(out)
  claim bracket_at(out, old out.size) == value and number_end(out, old out.size + 8) == out.size

  out.put_le_i64(value.low.bits)
  put_width(edit out, value)
}

inline fn read_bracket(bytes: [u8], edit at: Size) -> Bracket {
  claim result == bracket_at(bytes, old at) and at == number_end(bytes, old at + 8)

  low = Int.wrap(bytes.load_le64(at))
  at += 8
  read_width(bytes, edit at, low)
}

inline fn put_width(edit out: List<u8>, value: Bracket) {
  put_number(edit out, u64.wrap(value.high.bits -% value.low.bits))
}

inline fn read_width(bytes: [u8], edit at: Size, low: Int) -> Bracket {
  high = low +% Int.wrap(read_number(bytes, edit at))
  Bracket { low: Word.at(low - ticks_per_level), high: Word.at(high - ticks_per_level) }
}

// A number takes one byte if it's less than this, and otherwise this byte and eight more.
const long_number: u8 = 255

inline fn put_number(edit out: List<u8>, number: u64) {
  claim (old out).is_prefix_of(out)
  claim number_at(out, old out.size) == number and number_end(out, old out.size) == out.size

  if number < long_number {
    out.push(u8(number))
  } else {
    out.push(long_number)
    out.put_le64(number)
  }
}

inline fn read_number(bytes: [u8], edit at: Size) -> u64 {
  claim result == number_at(bytes, old at) and at == number_end(bytes, old at)

  at += 1
  if bytes[at - 1] != long_number { return u64(bytes[at - 1]) }
  at += 8
  bytes.load_le64(at - 8)
}
