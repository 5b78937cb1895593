// Hears a contest's boasts, one to a line, each as `Name: boast` or just `boast`.
import printf
import ./boast { Refusal }
import ./bracket { Bracket }
import ./lost { LostStep }
import ./numeral { Amount }

pub data Entry { line_number: Int, name: Text, boast: Text }
pub data Contestant { entry: Entry, value: Bracket, lost: List<LostStep> }
pub data Refused { entry: Entry, refusal: Refusal }

pub type Contest {
  pub readonly contestants: List<Contestant> = [],
  pub readonly refused: List<Refused> = [],
  lines_heard: Int = 0,
  that: Amount? = none,
}

pub fn Contest.new() -> Contest { Contest {} }

pub fn Contest.hear(edit self, line: [u8]) {
  @lines_heard += 1
  if entry_in(line, @lines_heard) is some(entry) { @judge(entry) }
}

fn Contest.judge(edit self, take entry: Entry) {
  // Every boast is either ranked or refused, and it leaves the earlier ones as they were.
  claim @contestants.size + @refused.size == old @contestants.size + old @refused.size + 1
  claim @contestants.starts_with(old @contestants) and @refused.starts_with(old @refused)

  worth = boast.evaluate(entry.boast, @that) catch refusal {
    @refused.push(Refused { entry, refusal })
    @that = none
    return
  }

  @that = worth.amount
  @contestants.push(Contestant { entry, value: worth.amount.value, lost: take worth.lost })
}

// Returns none for a blank line or a comment. The entry's text is safe to print.
fn entry_in(line: [u8], line_number: Int) -> Entry? {
  text = printf.replace_control_chars(line.trim().utf8_lossy().replace("\t", " "))
  if text.is_empty() or text.starts_with("#") { return none }

  (name, boast) = if text.cut_last(':') is (before, some(after)) {
    (before.trim(), after.trim())
  } else {
    ("", text[..])
  }

  Entry { line_number, name: if name.is_empty() { "Line {line_number}" } else { "{name}" }, boast }
}
