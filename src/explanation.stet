// A close look at one boast: its word, its logarithms, and what it would take to beat it.
import ./boast { Worth }
import ./bracket { Bracket, around, exactly }
import ./figure { describe }
import ./voice
import ./word { one }

// A taller number's logarithms are only listed from this level down.
const first_listed_level = 7

pub fn explain(worth: Worth) -> Text {
  value = worth.amount.value
  var out = "That's {voice.measurement(value)}.\n"
  out.add("Its word is {value.middle().hex()}")
  if value.low < value.high {
    out.add(", and the truth is between {value.low.hex()} and {value.high.hex()}")
  }

  out.add(".\n")
  for step in worth.lost { out.add("{voice.remark(step)}\n") }
  if value.low > one {
    out.add("\nTaking logarithms until it's below one:\n{ladder(value)}")
  }

  two = around(2.0)
  out.add("\nIf the next child says...\n")
  out.add("  \"that plus one\": {follow_up(value, () => value.plus(exactly(one)))}.\n")
  out.add("  \"that doubled\":  {follow_up(value, () => value.times(two))}.\n")
  out.add("  \"that squared\":  {follow_up(value, () => value.to_the(two))}.\n")
  out
}

fn ladder(value: Bracket) -> Text {
  var out = "", count = max(value.low.level() - first_listed_level, 0)

  // Up here, a logarithm only takes one off the level.
  var rung = value
  for _ in 0..count { rung = rung.log() }
  if count > 0 { out.add("  ...\n") }

  while rung.low > one {
    rung = rung.log()
    count += 1
    out.add("  after {count}: {describe(rung)}\n")
  }

  out
}

fn follow_up(value: Bracket, reply: fn() -> Bracket fails word.TooTall) -> Text {
  answer = reply() catch _ { return "it's too tall for my word" }
  if answer.beats(value) { return "they win" }
  if value.beats(answer) { return "they lose" }
  if answer.low == answer.high { return "it's still exactly 1" }
  "too close to call ({voice.blur(answer)})"
}
