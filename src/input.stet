// Cuts a contest's input into blocks that can be heard separately, and in any order.
//
// A block never begins at a follow-up, which is a boast that says "that" or a phrase that stands
// for it. So none depends on the block before it.
import io
import ./cues { has_cue, scan_for_cue }
import ./lines { line_breaks, skip_byte_order_marks, without_byte_order_marks }
import ./span { bytes_in }

// A long file is read as it's needed. Anything else, such as a pipe, has to be read in first.
type Source = file(io.File, opened_as: io.Stat) | memory(List<u8>)

pub type Input { source: Source, pub readonly size: Size, block_size: Size where it > 0 }

// A block's text, and all that's made from it, should fit in a core's own cache.
const usual_block_size = 1 << 15

// Opens standard input if there's no path.
pub fn Input.open(path: Path?, block_size: Size = usual_block_size) -> Input {
  file = if path is some(name) {
    io.open(name)
  } else {
    io.open_stdin() else return Input.of(io.read_stdin(), block_size)
  }

  stat = file.stat()
  if stat.kind is :file and stat.size > block_size {
    return Input { source: :file(file, stat), size: stat.size, block_size }
  }

  Input.of(file.into_reader().read_all(), block_size)
}

pub fn Input.of(take text: List<u8>, block_size: Size = usual_block_size) -> Input {
  Input { size: text.size, source: :memory(text), block_size }
}

pub fn Input.block_count(self) -> Size {
  claim result * @block_size >= @size

  @size.ceil_div(@block_size)
}

// Blocks that were read from two versions of a file aren't any contest, so call this after the
// last.
pub fn Input.check_unchanged(self) {
  if @source is :file(file, opened_as) and file.stat() != opened_as { fail file.error(:changed) }
}

// Whether these are the input's bytes. For a file, every read so far has to have agreed with them.
pub spec fn Input.holds(self, contents: [u8]) -> Bool {
  contents.size == @size and match @source {
    :memory(all) => all == contents
    :file(file, _) => io.holds(file.name, contents)
  }
}

// A line starts here that isn't blank or a comment, and whose boast has no cue in it.
pub spec fn can_begin_block(contents: [u8], at: Int) -> Bool {
  // So no block begins between a carriage return and its line feed.
  claim if result { 0 < at < contents.size and contents[at] != '\n' }

  0 < at < contents.size
    and contents[at - 1] is '\n' | '\r'
    and is_fresh_line(first_line(contents[at..]))
}

pub spec fn first_line(text: [u8]) -> [u8] {
  text[..text.find_where(byte => byte is '\n' | '\r') else text.size]
}

pub spec fn is_fresh_line(line: [u8]) -> Bool {
  opaque

  without_byte_order_marks(line).trim().first() is some(first)
    and first != '#'
    and not has_cue(without_name(line))
}

spec fn without_name(line: [u8]) -> [u8] {
  if line.find(':') is some(colon) { line[colon + 1..] } else { line }
}

// The first place from here on that can begin a block, or else the end.
pub spec fn next_beginning(contents: [u8], from: Int) -> Int {
  decreases contents.size - from

  claim min(from, contents.size) <= result <= contents.size
  claim result == contents.size or can_begin_block(contents, result)
  claim every at in from..result { not can_begin_block(contents, at) }

  if from >= contents.size { return contents.size }
  if can_begin_block(contents, from) { from } else { next_beginning(contents, from + 1) }
}

pub spec fn block_start(contents: [u8], block_size: Int, number: Int) -> Int {
  if number == 0 { 0 } else { next_beginning(contents, number * block_size) }
}

pub spec fn block(contents: [u8], block_size: Int, number: Int) -> [u8] {
  bytes_in(
    contents,
    block_start(contents, block_size, number),
    block_start(contents, block_size, number + 1),
  )
}

// No byte is lost or repeated, and no follow-up is cut off from the boast before it.
pub proof fn blocks_make_up_the_input(contents: [u8], block_size: Int, count: Int) {
  require block_size > 0, count >= 0

  claim range_list(0, count).flat_map(number => block(contents, block_size, number))
    == bytes_in(contents, 0, block_start(contents, block_size, count))
  claim if count * block_size >= contents.size {
    block_start(contents, block_size, count) == contents.size
  }

  claim if count > 0 and block(contents, block_size, count).size > 0 {
    can_begin_block(contents, block_start(contents, block_size, count))
  }

  if count > 0 { blocks_make_up_the_input(contents, block_size, count - 1) }
}

// Adds a block's lines to an empty list. A block has none if no boast can begin it.
pub fn Input.read_block(self, number: Size, edit text: List<u8>) {
  claim never uses files except [files.read]
  claim every contents: List<u8> {
    if succeeds and @holds(contents) and (old text).is_empty() {
      text == block(contents, @block_size, number)
    }
  }

  (from, until) = (number * @block_size, (number + 1) * @block_size)
  start = if number == 0 { 0 } else { @first_fresh_start(from, until) else return }
  @read(start, @first_fresh_start(until, @size) else @size, edit text)
}

// Finds the first line that starts from `from` up to `until` and could begin a block.
fn Input.first_fresh_start(self, from: Size, until: Size) -> Size? {
  claim every contents: List<u8> {
    if succeeds and @holds(contents) { result == first_beginning(contents, from, until) }
  }

  if from >= @size { return none }
  var reach = 512, window = List<u8>()
  loop {
    // The window begins a byte early, to see whether a line starts right at `from`.
    end = min(from + reach, @size)
    @read(from - 1, end, edit window)
    match @search(window, from, until) {
      :found(start) => return start
      :nothing => return none
      :cut_short => reach *= 2
    }
  }
}

spec fn first_beginning(contents: [u8], from: Int, until: Int) -> Size? {
  start = next_beginning(contents, from)
  if start < min(until, contents.size) { Size.of(start) } else { none }
}

type Search = found(Size) | nothing | cut_short

// Looks for that line in the bytes from just before `from`. It passes over the middle of a CR LF as
// it would a blank line.
fn Input.search(self, window: [u8], from: Size, until: Size) -> Search {
  proved require from >= 1 and window.size >= 1

  claim every contents: List<u8> {
    if contents.size == @size and appears_at(contents, window, from - 1) {
      match result {
        :found(start) => first_beginning(contents, from, until) == start
        :nothing => first_beginning(contents, from, until) is none
        :cut_short => true
      }
    }
  }

  end = from - 1 + window.size
  var start = from + window.find_in_or_end(line_breaks)
  loop {
    invariant from <= start and (start > end or window[start - from] is '\n' | '\r')
    invariant every contents: List<u8> {
      if contents.size == @size and appears_at(contents, window, from - 1) {
        every at in from..start { not can_begin_block(contents, at) }
      }
    }

    if start >= min(until, @size) { return :nothing }
    if start > end { return :cut_short }
    (line, rest) = window[start - from + 1..].cut_in(line_breaks)
    if rest is none and end < @size { return :cut_short }
    prove every contents: List<u8> {
      if contents.size == @size and appears_at(contents, window, from - 1) {
        first_line(contents[start..]) == line
      }
    }

    if is_fresh_start(line) { return :found(start) }
    start += line.size + 1
  }
}

fn is_fresh_start(line: [u8]) -> Bool {
  claim result == is_fresh_line(line)

  boast = line.cut(':').1 else line
  skip_byte_order_marks(line).trim().first() is some(first)
    and first != '#'
    and not scan_for_cue(boast)
}

// Replaces what's in the list.
fn Input.read(self, start: Size, end: Size, edit text: List<u8>) {
  claim if succeeds and start <= end { text.size == end - start }
  claim every contents: List<u8> {
    if succeeds and @holds(contents) and end <= @size { text == bytes_in(contents, start, end) }
  }

  text.clear()
  match @source {
    :memory(all) => text.extend(all[start..end])
    :file(file, _) => {
      text.grow_by(end - start, 0)

      // As an io.Reader does, this takes a file that has shrunk to be in use.
      if file.read_at(start, edit text) < text.size { fail file.error(:busy) }
    }
  }
}
