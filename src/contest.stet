// Hears a contest's boasts, one to a line, each as `Name: boast` or just `boast`.
import printf
import ./boast { Batch, Refusal }
import ./bracket { Bracket }
import ./lost { LostStep }
import ./tokens { Tokens }

pub data Entry { line_number: Int, name: Text, boast: Text }
pub data Contestant { entry: Entry, value: Bracket, lost: List<LostStep> }
pub data Refused { entry: Entry, refusal: Refusal }

const boasts_per_batch = 2000

pub type Contest {
  pub readonly contestants: List<Contestant> = [],
  pub readonly refused: List<Refused> = [],
  lines_heard: Int = 0,
  batch: Batch = Batch(),
  waiting: List<Entry> = [],
}

pub fn Contest.new() -> Contest { Contest {} }

pub fn Contest.hear(edit self, line: [u8]) {
  @lines_heard += 1
  entry = entry_in(line, @lines_heard) else return
  @batch.read(Tokens.within("{entry.boast}{" ".repeat(16)}", 0, entry.boast.size))
  @waiting.push(entry)
  if @waiting.size == boasts_per_batch { @judge() }
}

// Rules on the boasts that have been heard since the last call.
pub fn Contest.judge(edit self) {
  // Every boast is either ranked or refused, and it leaves the earlier ones as they were.
  tested claim @contestants.size + @refused.size
    == old @contestants.size + old @refused.size + old @waiting.size
  tested claim @contestants.starts_with(old @contestants) and @refused.starts_with(old @refused)

  @batch.judge()
  var number = 0
  for entry in take @waiting.take() {
    match @batch.ruling(number) {
      :refused(refusal) => @refused.push(Refused { entry, refusal })
      :accepted(amount) => {
        var lost = List<LostStep>()
        @batch.each_lost(number, step => lost.push(step))
        @contestants.push(Contestant { entry, value: amount.value, lost })
      }
    }

    number += 1
  }

  @batch.restart(@batch.last_amount())
}

// Returns none for a blank line or a comment. The entry's text is safe to print.
fn entry_in(line: [u8], line_number: Int) -> Entry? {
  text = printf.replace_control_chars(line.trim().utf8_lossy().replace("\t", " "))
  if text.is_empty() or text.starts_with("#") { return none }

  (name, boast) = if text.cut_last(':') is (before, some(after)) {
    (before.trim(), after.trim())
  } else {
    ("", text[..])
  }

  Entry { line_number, name: if name.is_empty() { "Line {line_number}" } else { "{name}" }, boast }
}
