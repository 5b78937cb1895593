import system { FakeDisk }
import tasks
import ./hearing
import ./helpers { printed }
import ./plain_contest
import ./report { Report }
import ./samples { any_contest }

with Fs, Disk, FileInfo, FileControl = FakeDisk.new()

fn blocks(input: Input) -> List<List<u8>> {
  List.filled_by(input.block_count(), number => {
    var text = List<u8>()
    input.read_block(number, edit text)
    text
  })
}

test "the blocks make up the input, and each starts afresh" (lines: u8, block_size: u8) {
  text = any_contest(lines % 32)
  all = blocks(Input.of(text, Int(block_size) + 1)).filter(block => not block.is_empty())
  expect all.flatten() == text
  for i in 1..all.size {
    expect all[i - 1].last() is some('\n' | '\r')
    expect is_fresh_start(plain_contest.with_line_feeds(all[i]).cut('\n').0)
  }
}

test "a block runs on past long lines, comments and follow-ups" {
  reply = each("THAT", "Bob: Ditto", "double it", "A: B: 2^Cube \tIT")
  marks = "\u{feff}".repeat(each(0, 1, 1000))
  first =
    "{"1".repeat(3000)}\n# 2\n \n{marks}# 2\n{marks}\n{marks}{" ".repeat(3000)}{reply}\n".replace(
      "\n",
      each("\n", "\r", "\r\n"),
    )
  expect blocks(Input.of(concat([first, "3"]), 100)).filter(block => not block.is_empty())
    == [concat([first]), concat(["3"])]
}

test "a name doesn't keep a line from beginning a block" {
  line = "{each("Thatcher", "Ditto", "Team Double It")}: 7\n"
  expect blocks(Input.of(concat([line, line]), line.size)) == [concat([line]), concat([line])]
}

test "nor does a boast that's only like a phrase" {
  line =
    "Ann: {each("halve it", "5 items", "double 5", "cubeit", "it plus one", "ditty", "2 cubed")}\n"
  expect blocks(Input.of(concat([line, line]), line.size)) == [concat([line]), concat([line])]
}

test "a file that shrinks isn't taken for a shorter contest" {
  io.save("contest", "1\n2\n3\n4\n")
  input = Input.open("contest", 4)
  expect blocks(input) == [concat(["1\n2\n"]), concat(["3\n4\n"])]

  io.open_to_write("contest").resize(6)
  expect blocks(input) fails io.Error { reason: :busy, .. }
}

// Writes over the file where it is, as `cp` or `>` does, a little after it was last written.
fn rewrite(text: [u8]) {
  _ = tasks.sleep(5s)
  file = io.open_to_write("contest")
  file.resize(0)
  file.write_at(0, text)
}

test "a file that's rewritten while it's in use isn't judged" {
  io.save("contest", "Ann: 1\nBob: 2\n")
  input = Input.open("contest", 4)
  rewrite("Ann: 10\nBob: 20\n")
  expect hearing.judge(input, none) fails io.Error { reason: :changed, .. }
}

test "a ruling is on the file as it was opened, or there's none" (lines: u8, block_size: u8) {
  (text, other) = (any_contest(lines % 16), any_contest(lines / 16))
  io.save("contest", text)
  input = Input.open("contest", Int(block_size) + 1)
  later = each(text, other, concat([text, other]), concat([other, text]), text.reversed())
  if later != text { rewrite(later) }

  top: Size? = each(none, 2)
  results = hearing.judge(input, top) catch io.Error { reason: :changed | :busy, .. } {
    expect later != text
    return
  }

  count = top else text.size
  expect printed(Report(results, count, :rows)) == plain_contest.Results.of(text).tabulated(count)
}
