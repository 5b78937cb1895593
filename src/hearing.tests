import sim
import ./plain_contest { Results }
import ./report
import ./samples { any_contest }

test "cores that share out the blocks get the plain results" (lines: u8, block_size: u8) {
  text = any_contest(lines % 24)
  var rows = List<u8>()
  simulate(() => {
    contest = hear(Input.of(text, Int(block_size) + 1))
    report.tabulate(contest, text.size, row => rows.extend(row))
  })

  expect rows == Results.of(text).tabulated(text.size).bytes
}
