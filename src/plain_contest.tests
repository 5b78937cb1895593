// A plain referee, which hears one line at a time and counts places one rival at a time. The tests
// expect the real one to print the same bytes.
import printf
import ./boast { Refusal }
import ./bracket { Bracket }
import ./lost { LostStep }
import ./numeral { Amount }
import ./plain_boast { evaluate }
import ./plain_voice { measurement, remark, verdict }

data Entry { line_number: Int, name: Text, boast: Text }
data Contestant { entry: Entry, value: Bracket, lost: List<LostStep> }
data Refused { entry: Entry, refusal: Refusal }

// The contestants are in order, from the biggest down.
pub type Results { contestants: List<Contestant> = [], refused: List<Refused> = [] }

pub fn Results.of(input: [u8]) -> Results {
  var results = Results {}
  var that: Amount? = none
  for index, line in with_line_feeds(input.strip_prefix("\u{feff}") else input).lines() {
    entry = entry_in(line, index + 1) else continue
    worth = evaluate(entry.boast, that) catch refusal {
      results.refused.push(Refused { entry, refusal })
      that = none
      continue
    }

    that = worth.amount
    results.contestants.push(Contestant { entry, value: worth.amount.value, lost: worth.lost })
  }

  results.contestants.sort_by(one => -one.value.middle().altitude())
  results
}

// Puts a line feed in place of each line ending.
pub fn with_line_feeds(input: [u8]) -> List<u8> { input.replace("\r\n", "\n").replace("\r", "\n") }

fn entry_in(line: [u8], line_number: Int) -> Entry? {
  text = printf.replace_control_chars(line.trim().utf8_lossy().replace("\t", " "))
  if text.is_empty() or text.starts_with("#") { return none }

  (name, boast) = if text.cut_last(':') is (before, some(after)) {
    (before.trim(), after.trim())
  } else {
    ("", text[..])
  }

  Entry { line_number, name: if name.is_empty() { "Line {line_number}" } else { "{name}" }, boast }
}

pub fn Results.is_any_refused(self) -> Bool { not @refused.is_empty() }

fn Results.places(self, value: Bracket) -> (Int, Int) {
  losses = @contestants.count(other => other.value.beats(value))
  wins = @contestants.count(other => value.beats(other.value))
  (1 + losses, @contestants.size - wins)
}

fn Results.headline(self) -> Text {
  match @contestants.filter(one => @places(one.value).0 == 1) {
    [] => "Nobody made a boast that I can judge."
    [winner] => "{winner.entry.name} wins!"
    leaders => "Too close to call! Any of {leaders.size.with_commas()} boasts could be the biggest."
  }
}

pub fn Results.announced(self, top: Size) -> Text {
  var out = "{@headline()}\n"
  for position, Contestant { entry, value, lost } in @contestants.first_items(top) {
    (best, worst) = @places(value)
    out.add(if best == worst { "\n{best}" } else { "\n{best}-{worst}" })
    out.add(". {entry.name}: {entry.boast}\n   That's {measurement(value)}.\n")
    for step in lost { out.add("   {remark(step)}\n") }
    if @contestants.get(position + 1) is some(rival) {
      out.add("   {verdict(value, rival.value, rival.entry.name)}\n")
    }
  }

  if @contestants.size > top {
    out.add("\n...and {(@contestants.size - top).with_commas()} more ranked.\n")
  }

  for Refused { entry, refusal } in @refused.first_items(top) {
    out.add("\nRefused, on line {entry.line_number}. {entry.name}: {entry.boast}\n")
    out.add("   {refusal.text()}\n")
  }

  if @refused.size > top {
    out.add("\n...and {(@refused.size - top).with_commas()} more refused.\n")
  }

  out
}

pub fn Results.tabulated(self, top: Size) -> Text {
  var out = ""
  for Contestant { entry, value, .. } in @contestants.first_items(top) {
    (best, worst) = @places(value)
    words = "{value.low.hex()}\t{value.high.hex()}"
    out.add("ranked\t{entry.line_number}\t{entry.name}\t{best}\t{worst}\t{words}\n")
  }

  for Refused { entry, refusal } in @refused.first_items(top) {
    out.add("refused\t{entry.line_number}\t{entry.name}\t{refusal.text()}\n")
  }

  out
}
