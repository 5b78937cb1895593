import sim
import ./helpers { printed }
import ./plain_contest { past_marks, with_line_feeds }
import ./report { Report }
import ./samples { any_close_contest, any_contest }

fn expect_same_report(results: Results, plain: plain_contest.Results, top: Size) {
  stretch = 1 + Sim.below(5)
  expect printed(Report(results, top, :prose, stretch)) == plain.announced(top)
  expect printed(Report(results, top, :rows, stretch)) == plain.tabulated(top)
}

fn expect_plain_results(text: [u8], results: Results, top: Size) {
  expect_same_report(results, plain_contest.Results.of(text), top)
}

test "cores that share out the blocks get the plain results" (lines: u8, block_size: u8) {
  text = any_contest(lines % 24)
  top: Size? = sim.one_of([none, 0, 1, 3])
  simulate(() => {
    expect_plain_results(text, judge(Input.of(text, Int(block_size) + 1), top), top else text.size)
  })
}

const scraps: List<Text> = [
  "\r",
  "\n",
  "\r\n",
  "\r",
  "Ann: 2",
  "7",
  "that",
  "#",
  " ",
  "é",
  "\u{feff}",
]

test "any line endings do as line feeds would, wherever a block ends" (picks: List<u8>) {
  text = concat([picks.map(pick => scraps[Int(pick) % scraps.size]).join("")])
  top: Size? = sim.one_of([none, 1])
  results = judge(Input.of(text, 1 + Sim.below(8)), top)
  expect_plain_results(with_line_feeds(text), results, top else text.size)
  expect results.contest.line_count == with_line_feeds(text).lines().size
}

test "byte-order marks at the start of any lines change nothing" (lines: u8, block_size: u8) {
  text = with_line_feeds(each(any_contest(lines % 16), any_close_contest(lines % 16)))
  var marked = List<u8>()
  for line in text.split('\n') {
    for copied in [line, sim.one_of(["", " ", "# Year: 2027"]).bytes] {
      marked.extend(concat(["\u{feff}".repeat(sim.one_of([0, 1, 1, 2, 200])), copied, "\n"]))
    }
  }

  top: Size? = sim.one_of([none, 2])
  unmarked = marked.lines().flat_map(line => concat([past_marks(line), "\n"]))
  expect_plain_results(unmarked, judge(Input.of(marked, Int(block_size) + 1), top), top else 99)
}

test "those who can't make the top are only counted" {
  text = concat(["10^^900\n10^^901\n10^^902\n".repeat(9), "10^^5 + 1\n".repeat(50)])
  results = judge(Input.of(text, 16), 2)
  expect results.contest.outranked_count > 0
  expect_plain_results(text, results, 2)
}

test "a wide bracket at the top is placed against everyone" {
  wide = "10^(10^^2000 * 0.1^10^^1999)"
  text = concat(["10^^90\n".repeat(30), "7\n".repeat(100), wide])
  expect hear(Input.of(text, 16), Listener(2)).outranked_count > 0

  results = judge(Input.of(text, 16), 2)
  expect results.contest.outranked_count == 0
  expect_plain_results(text, results, 2)
}

test "skimming under a tall top changes nothing" (lines: u8) {
  text = concat(["10^^2040\n".repeat(200), any_contest(lines % 32)])
  expect_plain_results(text, judge(Input.of(text, 300), 2), 2)
}

test "a wide bracket that's only the last one's rival is placed against everyone too" {
  wide = "10^(10^^2000 * 0.1^10^^1999)"
  text = concat(["10^^2040\n10^^2041\n", "10^^90\n".repeat(30), "7\n".repeat(100), wide])
  expect_plain_results(text, judge(Input.of(text, 16), 2), 2)
}

test "boasts on the levels around the cutoff are listed as they would be" (levels: List<u8>) {
  text = concat([levels.first_items(24).map(level => "10^^{200 + level % 5}\n").join("")])
  top = Sim.below(5)
  expect_plain_results(text, judge(Input.of(text, 8), top), top)
}

// Each of these would be accepted as the last part of a line, and most are easy to skim.
const line_parts: List<Text> = ["7", " 45", " a googol", "2^^10 ", " that + 1", "ditto", "1,000"]

test "just the lines with more than one colon are refused for it, skimmed or not" (
  colons: List<u8>,
) {
  counts = colons.first_items(12).map(count => Int(count) % 4)
  var text = "10^^2040\n".repeat(200)
  for count in counts {
    text.add(sim.one_of(["", "", "Ann", " ", "x".repeat(Sim.below(2100))]).repeat(min(count, 1)))
    text.add(List.filled_by(count + 1, _ => line_parts[Sim.below(line_parts.size)][..]).join(":"))
    text.add("\n# 10:45:30\n")
  }

  top: Size? = each(none, 2)
  results = judge(Input.of(concat([text]), 300), top)
  refused = results.contest.refused
  expect refused.filter(one => one.refusal is :second_colon).map(one => one.line)
    == List.filled_by(counts.size, i => i).filter(i => counts[i] > 1).map(i => 201 + 2 * i)
  expect results.contest.ranked_count() + refused.size == 200 + counts.size
  expect_plain_results(text, results, 2)
}

fn expect_plain_appeal(text: [u8], block_size: Size) {
  results = judge_on_appeal(Input.of(text, block_size))
  top = sim.one_of([text.size, text.size, 0, 1, 3])
  expect_same_report(results, plain_contest.Results.on_appeal(text), top)
}

test "close calls get the plain appeal's results" (lines: u8, block_size: u8) {
  expect_plain_appeal(any_close_contest(lines % 32), Int(block_size) + 1)
}

test "cores that share out any contest get the plain appeal's results" (lines: u8, block_size: u8) {
  text = any_contest(lines % 24)
  simulate(() => expect_plain_appeal(text, Int(block_size) + 1))
}
