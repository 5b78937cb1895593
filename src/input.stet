// Cuts a contest's input into blocks that can be heard separately, and in any order.
//
// A block begins at a boast that doesn't say "that", so none depends on the block before it.
import io
import ./lines { might_say_that }

// A long file is read as it's needed. Anything else, such as a pipe, has to be read in first.
type Source = file(io.File) | memory(List<u8>)

pub type Input { source: Source, pub readonly size: Size, block_size: Size where it > 0 }

// A block's text, and all that's made from it, should fit in a core's own cache.
const usual_block_size = 1 << 15

// Opens standard input if there's no path.
pub fn Input.open(path: Path?, block_size: Size = usual_block_size) -> Input {
  file = if path is some(name) {
    io.open(name)
  } else {
    io.open_stdin() else return Input.of(io.read_stdin(), block_size)
  }

  stat = file.stat()
  if stat.kind is :file and stat.size > block_size {
    return Input { source: :file(file), size: stat.size, block_size }
  }

  Input.of(file.into_reader().read_all(), block_size)
}

pub fn Input.of(take text: List<u8>, block_size: Size = usual_block_size) -> Input {
  Input { size: text.size, source: :memory(text), block_size }
}

pub fn Input.block_count(self) -> Size { @size.ceil_div(@block_size) }

const byte_order_mark = "\u{feff}"

// Adds a block's lines to an empty list. A block has none if no boast can begin it.
pub fn Input.read_block(self, number: Size, edit text: List<u8>) {
  (from, until) = (number * @block_size, (number + 1) * @block_size)
  start = if number == 0 { 0 } else { @first_fresh_start(from, until) else return }
  @read(start, @first_fresh_start(until, @size) else @size, edit text)
  if number == 0 and text.starts_with(byte_order_mark) {
    text.remove_range(0, byte_order_mark.size)
  }
}

// Finds the first line that starts from `from` up to `until` and could begin a block.
fn Input.first_fresh_start(self, from: Size, until: Size) -> Size? {
  if from >= @size { return none }
  var reach = 512, window = List<u8>()
  loop {
    // The window begins a byte early, to see whether a line starts right at `from`.
    end = min(from + reach, @size)
    @read(from - 1, end, edit window)
    var start = from + window.find_or_end('\n')
    loop {
      if start >= min(until, @size) { return none }
      if start > end { break }
      (line, rest) = window[start - from + 1..].cut('\n')
      if rest is none and end < @size { break }
      if is_fresh_start(line) { return start }
      start += line.size + 1
    }

    reach *= 2
  }
}

fn is_fresh_start(line: [u8]) -> Bool {
  line.trim().first() is some(first) and first != '#' and not might_say_that(line)
}

// Replaces what's in the list.
fn Input.read(self, start: Size, end: Size, edit text: List<u8>) {
  text.clear()
  match @source {
    :memory(all) => text.extend(all[start..end])
    :file(file) => {
      text.grow_by(end - start, 0)

      // As an io.Reader does, this takes a file that has shrunk to be in use.
      if file.read_at(start, edit text) < text.size { fail file.error(:busy) }
    }
  }
}
