// What a boast has to say for itself on appeal. README.md has the grounds.
import ./bracket { Bracket, exactly }
import ./counting { Tally }
import ./numeral
import ./operators { Operator }
import ./word { one }

// How a boast stands to the one before it.
pub type Reply =
  | fresh     // It doesn't say "that".
  | echo      // It's only "that", so it's equal.
  | comeback  // It's bigger.
  | other     // It says "that", but nothing is argued.

pub data Plea { tally: Tally?, reply: Reply }

// One of a step's operands.
pub data Part { plea: Plea, value: Bracket }

// On a base above this, a power is bigger than its exponent, and a tower than its height.
const steep_base = written("1.7")

fn written(text: Str) -> Bracket {
  require text.get(0) is some('0'..='9')

  var at: Size = 0
  numeral.read(text, edit at).value catch _ { panic("it's an ordinary numeral") }
}

// The plea of a step's outcome.
pub inline fn Plea.for_step(left: Part, operator: Operator, right: Part) -> Plea {
  Plea { tally: count(left.plea, operator, right.plea), reply: reply(left, operator, right) }
}

inline fn count(left: Plea, operator: Operator, right: Plea) -> Tally? {
  counting.step(try left.tally, operator, try right.tally)
}

inline fn reply(left: Part, operator: Operator, right: Part) -> Reply {
  if left.plea.reply is :fresh and right.plea.reply is :fresh { return :fresh }
  if is_comeback(left, operator, right) { :comeback } else { :other }
}

fn is_comeback(left: Part, operator: Operator, right: Part) -> Bool {
  match operator {
    :plus => left.keeps_up() or right.keeps_up()
    :times =>
      (left.keeps_up() and right.is_above_one()) or (right.keeps_up() and left.is_above_one())
    :power | :tower => {
      (left.keeps_up() and left.is_above_one() and right.is_above_one())
        or (right.keeps_up() and left.value.beats(steep_base))
    }
  }
}

// Whether it's "that", or is itself a comeback.
fn Part.keeps_up(self) -> Bool { @plea.reply is :echo | :comeback }

fn Part.is_above_one(self) -> Bool { @value.beats(exactly(one)) }
