// Helpers that several modules' tests share.
import sim
import ./advocate { Advocate }
import ./boast { Batch }
import ./bracket { Bracket }
import ./contest { Contest }
import ./lines { Lines }
import ./listener { Listener }
import ./report { Report }
import ./tokens { Tokens }
import ./word { Word }

type Digits = Int where 1 <= it <= 999_999
type Exponent = Int where -140 <= it <= 140

// A number that can be multiplied by another one directly, as a float.
pub data Ordinary { digits: Digits, exponent: Exponent }

pub fn Ordinary.float(self) -> F64 { F64.from_decimal(@digits, @exponent) }

pub fn between(low: Int, high: Int) -> Bracket {
  Bracket { low: Word.at(low), high: Word.at(high) }
}

// Adds the boasts to the batch, and judges them together. Each is read from a text that goes on
// with one of the `followers`, which should make no difference. If that isn't empty, its tokens are
// looked up and remembered, as they are in a contest.
pub fn judged(take batch: Batch, boasts: [Text], followers: [Str] = [""]) -> Batch {
  for text in boasts {
    batch.read(Tokens.within(text + sim.one_of(followers).repeat(16), 0, text.size))
  }

  batch.judge()
  batch
}

// What an appeal counts the last boast as.
pub fn last_tally(boasts: [Text]) -> Int? {
  var batch = judged(Batch(Advocate()), boasts)
  expect batch.ruling(boasts.size - 1) is :accepted(_)
  (batch.take_pleas().last() else panic("an accepted boast has a plea")).tally
}

pub fn lines_in(text: [u8]) -> Lines {
  var lines = Lines()
  lines.load((edit block) => block.extend(text))
  lines
}

// Hears the text as one block.
pub fn contest_in(text: [u8], take listener: Listener = Listener(none)) -> Contest {
  listener.hear(lines_in(text))
}

pub fn printed(report: Report) -> Text {
  report.pieces.flat_map(piece => report.write(piece)).into_text_lossy()
}
