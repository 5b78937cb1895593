import sim
import ./plain_contest { Results }
import ./report { Report }
import ./samples { any_contest }

fn printed(report: Report) -> Text {
  report.pieces.flat_map(piece => report.write(piece)).into_text_lossy()
}

test "cores that share out the blocks get the plain results" (lines: u8, block_size: u8) {
  text = any_contest(lines % 24)
  (top, stretch) = (sim.one_of([0, 1, 3, 99]), 1 + Sim.below(5))
  var contest = Contest()
  simulate(() => contest = hear(Input.of(text, Int(block_size) + 1)))

  plain = Results.of(text)
  expect printed(Report(contest, top, :prose, stretch)) == plain.announced(top)
  expect printed(Report(contest, top, :rows, stretch)) == plain.tabulated(top)
}
