// Works out what a boast is worth. README.md has the grammar.
//
// Operators wait on a stack until their turn comes, so a boast can nest as deep as it likes.
import ./lost { LostStep, lost_step }
import ./numeral { Amount }
import ./tokens { Operator, Token, Tokens, Unreadable, whole }
import ./tower
import ./word

pub type Refusal =
  | too_tall
  | unsettled
  | broken_storey
  | zero
  | infinity
  | unknown(Text)
  | misplaced(Text)
  | unfinished
  | unclosed
  | nothing_before

Refusal is Shown {
  fn text(self) -> Text {
    match self {
      :too_tall => "That tower is too tall for my word, which stops at level {word.max_level}."
      :unsettled => "After {tower.max_storeys.with_commas()} storeys, that tower has neither "
        + "settled nor taken off."
      :broken_storey => "A tower's height has to be made of whole numbers."
      :zero => "Zero is nothing to boast about. Positive numbers only."
      :infinity => "Infinity isn't a number. Nice try."
      :unknown(spelling) => "I don't know what \"{spelling}\" means."
      :misplaced(spelling) => "I didn't expect \"{spelling}\" there."
      :unfinished => "Go on, I'm still waiting for a number."
      :unclosed => "A \"(\" is never closed."
      :nothing_before => "There's no \"that\": it needs an accepted boast just before it."
    }
  }
}

// `lost` lists the steps that were too small to show, in the order that they were carried out.
pub data Worth { amount: Amount, lost: List<LostStep> }

// `that` is the amount of the boast before this one, if there was one and it was accepted.
pub fn evaluate(text: Str, that: Amount?) -> Worth fails Refusal {
  read(text, that) catch e {
    fail match e {
      Refusal(refusal) => refusal
      word.TooTall(_) => Refusal.too_tall
      tower.Unsettled(_) => Refusal.unsettled
      numeral.Zero(_) => Refusal.zero
      Unreadable(:infinity) => Refusal.infinity
      Unreadable(:unknown(spelling)) => Refusal.unknown(spelling)
    }
  }
}

// What's waiting for the number that's being read.
type Pending = parenthesis | operation(Amount, Operator)

type Reader { tokens: Tokens, pending: List<Pending> = [], lost: List<LostStep> = [] }

fn read(text: Str, that: Amount?) -> Worth {
  var reader = Reader { tokens: Tokens(text) }
  var latest = reader.operand(that)
  var takes_scale = true
  loop {
    token = reader.tokens.next()
    match token {
      :scale(scale) if takes_scale => latest = reader.apply(latest, :times, scale)
      :operator(operator) => {
        // Powers and towers group from the right, so one never finishes another.
        if operator is :plus | :times { latest = reader.finish(latest, operator.precedence) }
        reader.pending.push(:operation(latest, operator))
        latest = reader.operand(that)
      }
      :suffix(suffix) => {
        latest = reader.finish(latest, suffix.operator.precedence)
        latest = reader.apply(latest, suffix.operator, whole(suffix.operand))
      }
      :close => {
        latest = reader.finish(latest, Operator.plus.precedence)
        if reader.pending.pop() is none { fail Refusal.misplaced(")") }
      }
      :end => {
        latest = reader.finish(latest, Operator.plus.precedence)
        if not reader.pending.is_empty() { fail Refusal.unclosed }
        return Worth { amount: latest, lost: take reader.lost }
      }
      else => fail Refusal.misplaced(reader.tokens.spelling())
    }

    takes_scale = token is not :suffix(_)
  }
}

// Reads any opening parentheses, and then a number.
fn Reader.operand(edit self, that: Amount?) -> Amount {
  loop {
    match @tokens.next() {
      :open => @pending.push(:parenthesis)
      :article => {}
      :number(amount) | :scale(amount) => return amount
      :that => return that else fail Refusal.nothing_before
      :end => fail Refusal.unfinished
      else => fail Refusal.misplaced(@tokens.spelling())
    }
  }
}

// Carries out the waiting operations that bind at least this tightly, back to the last "(".
fn Reader.finish(edit self, latest: Amount, precedence: Int) -> Amount {
  var right = latest
  while @pending.last() is some(:operation(left, operator)) and operator.precedence >= precedence {
    right = @apply(left, operator, right)
    _ = @pending.pop()
  }

  right
}

fn Reader.apply(edit self, left: Amount, operator: Operator, right: Amount) -> Amount {
  value = match operator {
    :plus => left.value.plus(right.value)
    :times => left.value.times(right.value)
    :power => left.value.to_the(right.value)
    :tower => {
      if not right.is_whole { fail Refusal.broken_storey }
      tower.tower(left.value, right.value)
    }
  }

  if lost_step(left.value, operator, right.value, value) is some(step) { @lost.push(step) }
  Amount { value, is_whole: left.is_whole and right.is_whole }
}
