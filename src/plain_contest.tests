// A plain referee, which hears one line at a time and counts places one rival at a time. The tests
// expect the real one to print the same bytes.
import printf
import ./boast { Refusal, Worth }
import ./bracket { Bracket }
import ./lost { LostStep }
import ./numeral { Amount }
import ./plain_appeal { Appellant, Outcome }
import ./plain_boast { plead }
import ./plain_voice { measurement, remark, verdict }
import ./plea { Reply }

data Entry { line_number: Int, name: Text, boast: Text }
data Contestant { number: Size, entry: Entry, value: Bracket, lost: List<LostStep> }
data Refused { entry: Entry, refusal: Refusal }

// The contestants are in order, from the biggest down. The appellants, and the outcomes of any
// appeal, go by the contestants' numbers.
pub type Results {
  contestants: List<Contestant> = [],
  refused: List<Refused> = [],
  appellants: List<Appellant> = [],
  appeal: List<List<Outcome>>? = none,
}

pub fn Results.of(input: [u8]) -> Results {
  var results = Results {}
  var that: Amount? = none
  for index, line in with_line_feeds(input).lines() {
    entry = entry_in(past_marks(line), index + 1) else continue
    (worth, reply) = entry.plead(that) catch refusal {
      results.refused.push(Refused { entry, refusal })
      that = none
      continue
    }

    that = worth.amount
    number = results.contestants.size
    turn = number + results.refused.size
    results.appellants.push(Appellant { turn, boast: entry.boast, amount: worth.amount, reply })
    results.contestants.push(Contestant {
      number,
      entry,
      value: worth.amount.value,
      lost: worth.lost,
    })
  }

  results.contestants.sort_by(one => -one.value.middle().altitude())
  results
}

pub fn Results.on_appeal(input: [u8]) -> Results {
  var results = Results.of(input)
  results.appeal = plain_appeal.outcomes(results.appellants)
  results.contestants = results.contestants.sorted_by(one => (results.places(one), one.number))
  results
}

// Puts a line feed in place of each line ending.
pub fn with_line_feeds(input: [u8]) -> List<u8> { input.replace("\r\n", "\n").replace("\r", "\n") }

// What follows the byte-order marks at the start of a line.
pub fn past_marks(line: [u8]) -> [u8] {
  if line.starts_with([0xef, 0xbb, 0xbf]) { past_marks(line[3..]) } else { line }
}

fn entry_in(line: [u8], line_number: Int) -> Entry? {
  text = printf.replace_control_chars(line.trim().utf8_lossy().replace("\t", " "))
  if text.is_empty() or text.starts_with("#") { return none }

  (name, boast) = if text.cut(':') is (before, some(after)) {
    (before.trim(), after.trim())
  } else {
    ("", text[..])
  }

  Entry { line_number, name: if name.is_empty() { "Line {line_number}" } else { "{name}" }, boast }
}

fn Entry.plead(self, that: Amount?) -> (Worth, Reply) fails Refusal {
  if @boast.has(':') { fail Refusal.second_colon }
  plead(@boast, that)
}

pub fn Results.is_any_refused(self) -> Bool { not @refused.is_empty() }

fn Results.beats(self, one: Contestant, other: Contestant) -> Bool {
  if @appeal is some(outcomes) { return outcomes[one.number][other.number] is :wins }
  one.value.beats(other.value)
}

fn Results.ties_on_appeal(self, one: Contestant, other: Contestant) -> Bool {
  @appeal is some(outcomes) and outcomes[one.number][other.number] is :ties
}

fn Results.verdict(self, one: Contestant, rival: Contestant) -> Text {
  name = rival.entry.name
  if @ties_on_appeal(one, rival) { return "A dead heat with {name}." }
  if @beats(one, rival) and not one.value.beats(rival.value) {
    return plain_appeal.verdict(@appellants[one.number], @appellants[rival.number], name)
  }

  verdict(one.value, rival.value, name)
}

fn Results.places(self, one: Contestant) -> (Int, Int) {
  losses = @contestants.count(other => @beats(other, one))
  wins = @contestants.count(other => @beats(one, other))
  (1 + losses, @contestants.size - wins)
}

fn Results.headline(self) -> Text {
  match @contestants.filter(one => @places(one).0 == 1) {
    [] => "Nobody made a boast that I can judge."
    [winner] => {
      wins = @contestants.count(other => winner.value.beats(other.value))
      "{winner.entry.name} wins{if wins == @contestants.size - 1 { "" } else { " on appeal" }}!"
    }
    leaders if leaders.all(one => @ties_on_appeal(one, leaders[0])) =>
      "A dead heat! {leaders.size.with_commas()} boasts share the win."
    leaders => "Too close to call! Any of {leaders.size.with_commas()} boasts could be the biggest."
  }
}

pub fn Results.announced(self, top: Size) -> Text {
  var out = "{@headline()}\n"
  for position, one in @contestants.first_items(top) {
    Contestant { entry, value, lost, .. } = one
    (best, worst) = @places(one)
    out.add(if best == worst { "\n{best}" } else { "\n{best}-{worst}" })
    out.add(". {entry.name}: {entry.boast}\n   That's {measurement(value)}.\n")
    for step in lost { out.add("   {remark(step)}\n") }
    if @contestants.get(position + 1) is some(rival) { out.add("   {@verdict(one, rival)}\n") }
  }

  if @contestants.size > top {
    out.add("\n...and {(@contestants.size - top).with_commas()} more ranked.\n")
  }

  for Refused { entry, refusal } in @refused.first_items(top) {
    out.add("\nRefused, on line {entry.line_number}. {entry.name}: {entry.boast}\n")
    out.add("   {refusal.text()}\n")
  }

  if @refused.size > top {
    out.add("\n...and {(@refused.size - top).with_commas()} more refused.\n")
  }

  out
}

pub fn Results.tabulated(self, top: Size) -> Text {
  var out = ""
  for one in @contestants.first_items(top) {
    Contestant { entry, value, .. } = one
    (best, worst) = @places(one)
    words = "{value.low.hex()}\t{value.high.hex()}"
    out.add("ranked\t{entry.line_number}\t{entry.name}\t{best}\t{worst}\t{words}\n")
  }

  for Refused { entry, refusal } in @refused.first_items(top) {
    out.add("refused\t{entry.line_number}\t{entry.name}\t{refusal.text()}\n")
  }

  out
}
