// Splits a block of input into lines, each with `Name: boast` or just `boast`.
part proofs/lines

import masks
import printf
import ./span { Span, padding }

// Either of these ends a line of input, but a CR LF is one ending.
pub const line_breaks = ascii_set("\r\n")

// The boast starts just after the line's first colon, or at the line's own start if it has none.
pub data Line { start: Size, boast_start: Size, has_second_colon: Bool, end: Size }
  where start <= end

// The name is empty if there's none.
pub data Said { name: Span, boast: Span }

// Every line of `text` ends with a line feed and is safe to print.
pub type Lines {
  pub readonly text: List<u8> = [],
  pub readonly all: List<Line> = [],
  delimiters: List<Int> = [],  // Scratch space, for the positions of colons and line feeds.
}

// They're the first lines of the text, and include all that end before `reach`.
pub spec fn are_lines_of(lines: [Line], text: [u8], reach: Int) -> Bool {
  (every i, line in lines {
    line.start == end_of(lines[..i])
      and is_at(text, line.end, '\n')
      and has_no_feed(text, line.start, line.end)
      and are_colons_of(line.boast_start, line.has_second_colon, text, line.start, line.end)
  }) and has_no_feed(text, end_of(lines), reach)
}

spec fn end_of(lines: [Line]) -> Int {
  if lines.last() is some(last) { last.end + 1 } else { 0 }
}

spec fn has_no_feed(text: [u8], start: Int, end: Int) -> Bool {
  every at in start..end { not is_at(text, at, '\n') }
}

// Whether they're right for the bytes from `start` up to `end`.
spec fn are_colons_of(
  boast_start: Int,
  has_second: Bool,
  text: [u8],
  start: Int,
  end: Int,
) -> Bool {
  if boast_start == start { return not has_second and has_no_colon(text, start, end) }
  start < boast_start <= end
    and is_at(text, boast_start - 1, ':')
    and has_no_colon(text, start, boast_start - 1)
    and has_second != has_no_colon(text, boast_start, end)
}

spec fn has_no_colon(text: [u8], start: Int, end: Int) -> Bool {
  every at in start..end { not is_at(text, at, ':') }
}

pub fn Lines.new() -> Lines { Lines {} }

// Replaces the lines with those of the block that `fill` puts in an empty list.
pub fn Lines.load<E>(edit self, fill: fn(edit List<u8>) fails E) {
  // Each line feed ends one line, and each line starts where the last one ended. Each line
  // knows its first colon, and whether it has another.
  claim if succeeds { are_lines_of(@all, @text, @text.size - padding) }

  @text.clear()
  fill(edit @text)
  if @text.last() is some(last) and last != '\n' { @text.push('\n') }
  size = @text.size
  @text.grow_by(padding, ' ')
  if not find_lines(@text, edit @delimiters, edit @all) {
    @text = made_safe(@text[..size])
    @text.grow_by(padding, ' ')
    _ = find_lines(@text, edit @delimiters, edit @all)
  }
}

inline fn is_plain(byte: u8) -> Bool { (' ' <= byte) & (byte <= '~') }

// Returns whether the text has nothing but line feeds and printable ASCII.
simd fn find_lines(text: [u8], edit delimiters: List<Int>, edit lines: List<Line>) -> Bool {
  claim are_lines_of(lines, text, text.size - 64)

  lines.clear()
  delimiters.grow_to(stretch_size + 64, 0)
  var start: Size = 0, boast_start: Size = 0, has_second_colon = false, odd_bytes: u64 = 0
  spec reach = text.size - text.size % 64
  for from in 0..text.size by stretch_size {
    invariant start == end_of(lines) and start <= from and from % 64 == 0
    invariant are_lines_of(lines, text, min(from, reach))
    invariant are_colons_of(boast_start, has_second_colon, text, start, min(from, reach))

    var count = 0
    spec end = min(from + stretch_size, reach)
    for at in from..min(from + stretch_size, text.size - 63) by 64 {
      invariant at % 64 == 0
        and 0 <= count <= delimiters.size
        and are_delimiters_of(delimiters[..count], text, from, at)

      spec earlier = delimiters[..count]
      window = text[at..at + 64]
      feeds = masks.bitmask_x64(k => window[k] == '\n')
      odd_bytes |= ~(feeds | masks.bitmask_x64(k => is_plain(window[k])))
      found = feeds | masks.bitmask_x64(k => window[k] == ':')
      count += list_bits(found, at, edit delimiters[count..])
      proof more_delimiters(earlier, delimiters[earlier.size..count], found, text, from, at)
    }

    prove are_delimiters_of(delimiters[..count], text, from, end)
    for i, delimiter in delimiters[..count] {
      invariant start == end_of(lines)
        and start <= (if i == 0 { from } else { delimiters[i - 1] + 1 })
      invariant are_lines_of(lines, text, if i < count { delimiters[i] } else { end })
      invariant are_colons_of(
        boast_start,
        has_second_colon,
        text,
        start,
        delimiters[..count].get(i) else end,
      )

      if text[delimiter] == ':' {
        if boast_start == start { boast_start = delimiter + 1 } else { has_second_colon = true }
      } else {
        lines.push(Line { start, boast_start, has_second_colon, end: delimiter })
        (start, boast_start, has_second_colon) = (delimiter + 1, delimiter + 1, false)
      }
    }
  }

  odd_bytes == 0
}

// The colons and line feeds in this many bytes are listed together.
const stretch_size = 2048

// Lists the positions of a mask's bits, and returns how many there are. Writing a few too many
// saves a branch that's hard to predict.
inline fn list_bits(mask: u64, offset: Int, edit positions: [Int]) -> Int {
  claim 0 <= result <= positions.size and are_bits_of(positions[..result], mask, offset, 0)

  var left = mask, at = 0
  spec var listed: [Int] = []
  loop {
    invariant listed.size == at and at <= positions.size and positions[..at] == listed
    invariant are_bits_of(listed, mask, offset, left)
      and listed.size + left.count_ones() == mask.count_ones()

    for k in at..at + 4 {
      invariant listed.size <= k <= positions.size and (left == 0 or listed.size == k)
      invariant positions[..listed.size] == listed and are_bits_of(listed, mask, offset, left)
      invariant listed.size + left.count_ones() == mask.count_ones()

      positions[k] = offset + masks.first_set_bit(left)
      proof one_more_bit(listed, mask, offset, left)
      spec listed = if left == 0 { listed } else { listed + [positions[k]] }
      left = masks.clear_first_set_bit(left)
    }

    if left == 0 { return mask.count_ones() }
    at += 4
  }
}

const byte_order_mark = "\u{feff}"

// What follows the byte-order marks at the very start of a line.
pub spec fn without_byte_order_marks(line: [u8]) -> [u8] {
  decreases line.size

  if line.strip_prefix(byte_order_mark) is some(rest) {
    without_byte_order_marks(rest)
  } else {
    line
  }
}

pub inline fn skip_byte_order_marks(line: [u8]) -> [u8] {
  claim result == without_byte_order_marks(line)

  var rest = line
  while rest.strip_prefix(byte_order_mark) is some(after) { rest = after }

  rest
}

// Each line loses the byte-order marks at its start, and gets a line feed, whichever ending it had.
fn made_safe(text: [u8]) -> List<u8> {
  var safe = List<u8>()
  safe.reserve(text.size + padding)
  var start = 0
  while start < text.size {
    end = start + text[start..].find_in_or_end(line_breaks)
    trimmed = skip_byte_order_marks(text[start..end]).trim()
    if trimmed.count(byte => not is_plain(byte)) == 0 {
      safe.extend(trimmed)
    } else {
      safe.extend(printf.replace_control_chars(trimmed.utf8_lossy().replace("\t", " ")))
    }

    safe.push('\n')
    start = end + if text[end..].starts_with("\r\n") { 2 } else { 1 }
  }

  safe
}

// Whether the line has anything but spaces, and the first such thing isn't a "#".
pub spec fn has_boast(text: [u8], line: Line) -> Bool {
  any first in line.start..line.end {
    first < text.size
      and text[first] != ' '
      and text[first] != '#'
      and every at in line.start..first { text[at] == ' ' }
  }
}

spec fn is_at(text: [u8], at: Int, byte: u8) -> Bool { 0 <= at < text.size and text[at] == byte }

pub spec fn Lines.is_boast(self, index: Int) -> Bool {
  0 <= index < @all.size and has_boast(@text, @all[index])
}

// How many of the lines at these indexes have a boast.
pub spec fn Lines.boasts_among(self, indexes: [Int]) -> Int {
  indexes.count(index => @is_boast(index))
}

pub spec fn Lines.boast_count(self) -> Int { @boasts_among(range_list(0, @all.size)) }

// Returns none for a blank line or a comment.
pub inline fn Lines.said(self, line: Line) -> Said? {
  claim (result is not none) == has_boast(@text, line)

  whole = @trimmed(line.start, line.end)
  if whole.start == whole.end or @text[whole.start] == '#' { return none }
  if line.boast_start == line.start {
    return Said { name: Span { start: 0, end: 0 }, boast: whole }
  }

  colon = line.boast_start - 1
  Said { name: @trimmed(whole.start, colon), boast: @trimmed(line.boast_start, whole.end) }
}

inline fn Lines.trimmed(self, start: Size, end: Size) -> Span {
  claim if start <= end { start <= result.start <= result.end <= end }
  claim every at in start..result.start { is_at(@text, at, ' ') }
  claim every at in result.end..end { is_at(@text, at, ' ') }
  claim if result.start < result.end { result.start < @text.size and @text[result.start] != ' ' }
  claim if result.start == result.end { result.start >= end }

  var from = start, to = end
  while from < to and @text[from] == ' ' { from += 1 }
  while from < to and @text[to - 1] == ' ' { to -= 1 }
  Span { start: from, end: to }
}
