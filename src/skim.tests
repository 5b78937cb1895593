import sim
import ./boast
import ./bracket { Bracket }
import ./cues { scan_for_cue }
import ./helpers { lines_in }
import ./numeral { Amount }
import ./samples { any_boast, any_bracket }
import ./word { max_level, ticks_per_level }

fn glances_in(text: Str) -> List<Glance> {
  lines = lines_in(text)
  var skim = Skim()
  skim.read(lines.text)
  lines.all.map(line => skim.glance(line))
}

fn glance_at(text: Str) -> Glance { glances_in(text + "\n")[0] }

test "the commonest boasts are sure" {
  expect glance_at(
    each("Ann 1: ((2e73 * 86) + ((10^^5) * 0.08)) ^ Googolplex", "1e+21", "7", "two cubed")
  ) == :fresh
  expect glance_at(each("that plus one", "ten to the THAT", "a: that times a million"))
    == :follow_up
  expect glance_at(each("2^^10", "(3^^99999 + 1) * 2^^3")) == :tall
}

test "it's unsure of whatever might be refused, or is hard to bound" {
  text = each(
    "",
    "Ann:",
    "0.00",
    "(1",
    "1)",
    "1.",
    "1e",
    "1e+",
    "1e+-3",
    "that^^10",
    "googol^^90 + that",
    "2^^09",
    "2^^9^9",
    "2^^9 hundred",
    "tenn",
  )
  expect glance_at(text) == :unsure
}

// Returns the boast's amount, if it's sure.
fn expect_sound(text: Str, that: Amount?, bytes_before: Size) -> Amount? {
  expect_glance_sound(glance_at(text), text, that, bytes_before)
}

fn expect_glance_sound(glance: Glance, text: Str, that: Amount?, bytes_before: Size) -> Amount? {
  limit = level_limit(bytes_before + text.size) + extra_levels(text)
  if glance is :unsure or limit > max_level or text.has(':') { return none }
  if glance is :follow_up and that is none {
    expect boast.evaluate(text, none) fails :nothing_before
    return none
  }

  amount = boast.evaluate(text, if glance is :follow_up { that } else { none }).amount
  expect max(amount.value.high.level(), amount.value.low.reciprocal().level()) < limit
  amount
}

test "a sure boast is accepted, and is below its limit" (_run: u8) {
  var that: Amount? = none, bytes: Size = 0
  for _ in 0..8 {
    text = any_boast()
    that = expect_sound(text, that, bytes)
    bytes = if that is none { 0 } else { bytes + text.size + extra_levels(text) }
  }
}

// One byte for each symbol that a boast can have. Nine is the digit that grows fastest.
const sample_bytes = "()+*^.-09 abcdefghijklmnopqrstuvwxyz"

test "so is every sure boast that a walk through the machine finds" (_run: u8) {
  var text = "", state = start
  for _ in 0..60 {
    choices = sample_bytes.bytes.filter(byte => step(state, symbol_for(byte)) != 0)

    // Once a tall boast has said "that", every byte makes the machine unsure.
    if choices.is_empty() { return }
    byte = choices[Sim.below(choices.size)]
    text.push_char(Char(byte))
    state = step(state, symbol_for(byte))
    if glance_after(state) is not :unsure {
      _ = expect_sound(text, boast.evaluate("7", none).amount, 1)
    }
  }
}

// For each state, a shortest text that leads there, and one that leads on to a sure boast.
fn ways_through() -> (Map<Row, Text>, Map<Row, Text>) {
  var ways_in: Map<Row, Text> = Map.of_pairs([(start, "")])
  var reached = [start].list(), explored = 0
  var sources = Map<Row, List<(Row, u8)>>()
  while reached.get(explored) is some(state) {
    for byte in sample_bytes.bytes {
      next = step(state, symbol_for(byte))
      if next == 0 { continue }
      sources.get_or_insert(next, []).push((state, byte))
      if ways_in.has(next) { continue }
      ways_in[next] = "{ways_in[state]}{Char(byte)}"
      reached.push(next)
    }

    explored += 1
  }

  var ends = reached.filter(state => glance_after(state) is not :unsure), followed = 0
  var ways_out: Map<Row, Text> = Map.of(ends, state => (state, ""))
  while ends.get(followed) is some(state) {
    for (source, byte) in sources.get_or_insert(state, []) {
      if ways_out.has(source) { continue }
      ways_out[source] = "{Char(byte)}{ways_out[state]}"
      ends.push(source)
    }

    followed += 1
  }

  (ways_in, ways_out)
}

test "every step that the machine can take is part of a boast that's accepted" {
  (ways_in, ways_out) = ways_through()
  expect ways_in.size == machine.glances.size - 1

  seven = boast.evaluate("7", none).amount
  var tried = 0
  for state, way_in in ways_in {
    for byte in sample_bytes.bytes {
      way_out = ways_out.get(step(state, symbol_for(byte))) else continue
      text = "{way_in}{Char(byte)}{way_out}"
      var last = start
      for each_byte in text.bytes { last = step(last, symbol_for(each_byte)) }
      expect (glance_after(last) is :follow_up) == scan_for_cue(text)
      tried += Int(expect_glance_sound(glance_after(last), text, seven, 1) is not none)
    }
  }

  expect tried > 5000
}

test "only a colon or a line feed starts the machine afresh, and other odd bytes make it unsure" {
  for number in 0..256 {
    byte = u8(number)
    expected = match byte {
      '\n' => ':'
      '1'..='9' => '1'
      else => if symbols.bytes.has(byte.lower_ascii()) { byte.lower_ascii() } else { '?' }
    }

    expect symbols[symbol_for(byte)] == expected
  }
}

test "a comma leaves it unsure in every state, so --top never just counts a boast with one" {
  for state in 0..machine.glances.size {
    expect step(Row(state * units_per_row), symbol_for(',')) == 0
  }
}

// How many ticks the number, or its reciprocal, may be above one.
fn reach(value: Bracket) -> Int { max(value.high.altitude(), -value.low.altitude()) }

test "past level 7, only a power adds a level, as `level_limit` supposes" (_run: u8) {
  (a, b) = (any_bracket(), any_bracket())
  most = max(max(reach(a), reach(b)), 6 * ticks_per_level)
  if most >= (max_level - 2) * ticks_per_level { return }
  for other in [a, b, b.reciprocal()] {
    expect max(reach(a.plus(other)), reach(a.times(other))) <= most + 1
    expect reach(a.to_the(other)) <= most + ticks_per_level + 1
  }
}

test "the boasts that grow fastest are still below their limits" {
  text = each(
    "9^^9",
    "((((9^^9)^^9)^^9)^^9)^^9",
    "9^".repeat(300) + "9",
    "(googolplexian^^999)^^900",
    "1e" + "9".repeat(600),
  )
  expect expect_sound(text, none, 0) is not none
}

test "a line is read whole wherever a part or a round begins" {
  expect glances_in("(1 + that) * 7^^3\n".repeat(4000)).all(glance => glance is :follow_up)
}

test "the whole table is as the proof of `Skim.read` supposes" {
  expect is_a_state(machine.next, 0) and is_a_state(machine.next, start)
  for state in 0..row_limit {
    for symbol in 0..symbols.size {
      expect is_sound_step(machine.next, Row(state), Symbol(symbol))
    }
  }
}
