// A plain way to work out a boast, which carries out each step as soon as it has been read.
import ./boast { Refusal, Worth }
import ./counting { Tally }
import ./lost { LostStep, lost_step }
import ./numeral { Amount }
import ./operators { Operator }
import ./plea { Reply }
import ./tokens { Token, Tokens, Unreadable }
import ./tower
import ./word

// `that` is the amount of the boast before this one, if there was one and it was accepted.
pub fn evaluate(text: Str, that: Amount?) -> Worth fails Refusal { plead(text, that).0 }

// This also says how the boast stands to the one before it.
pub fn plead(text: Str, that: Amount?) -> (Worth, Reply) fails Refusal {
  read(text, that) catch e {
    fail match e {
      Refusal(refusal) => refusal
      word.TooTall(_) => Refusal.too_tall
      tower.Unsettled(_) => Refusal.unsettled
      numeral.StrayComma(_) => Refusal.stray_comma
      numeral.Zero(_) => Refusal.zero
      Unreadable(:infinity) => Refusal.infinity
      Unreadable(:unknown(spelling)) => Refusal.unknown(spelling)
    }
  }
}

data Part { amount: Amount, reply: Reply = :fresh }

// What's waiting for the number that's being read.
type Pending = parenthesis | operation(Part, Operator)

type Reader { tokens: Tokens, pending: List<Pending> = [], lost: List<LostStep> = [] }

fn read(text: Str, that: Amount?) -> (Worth, Reply) {
  var reader = Reader { tokens: Tokens(text) }
  var latest = reader.operand(that)
  var takes_scale = true
  loop {
    token = reader.tokens.next()
    match token {
      :number(scale) if scale.is_scale and takes_scale => {
        latest = reader.apply(latest, :times, Part { amount: scale.amount })
      }
      :operator(operator) => {
        // Powers and towers group from the right, so one never finishes another.
        if operator is :plus | :times { latest = reader.finish(latest, operator.precedence) }
        reader.pending.push(:operation(latest, operator))
        latest = reader.operand(that)
      }
      :suffix(suffix) => {
        latest = reader.finish(latest, suffix.operator.precedence)
        latest = reader.apply(latest, suffix.operator, Part { amount: suffix.operand })
      }
      :close => {
        latest = reader.finish(latest, Operator.plus.precedence)
        if reader.pending.pop() is none { fail Refusal.misplaced(")") }
      }
      :end => {
        latest = reader.finish(latest, Operator.plus.precedence)
        if not reader.pending.is_empty() { fail Refusal.unclosed }
        return (Worth { amount: latest.amount, lost: take reader.lost }, latest.reply)
      }
      else => fail Refusal.misplaced(reader.tokens.spelling())
    }

    takes_scale = token is not :suffix(_)
  }
}

// Reads any opening parentheses, and then a number.
fn Reader.operand(edit self, that: Amount?) -> Part {
  loop {
    match @tokens.next() {
      :open => @pending.push(:parenthesis)
      :article => {}
      :number(number) => return Part { amount: number.amount }
      :that(none) => return Part { amount: that else fail Refusal.nothing_before, reply: :echo }
      :that(some(suffix)) => {
        (worth, reply) = plead("(that {suffix.name})", that)
        @lost.extend(worth.lost)
        return Part { amount: worth.amount, reply }
      }
      :end => fail Refusal.unfinished
      else => fail Refusal.misplaced(@tokens.spelling())
    }
  }
}

// Carries out the waiting operations that bind at least this tightly, back to the last "(".
fn Reader.finish(edit self, latest: Part, precedence: Int) -> Part {
  var right = latest
  while @pending.last() is some(:operation(left, operator)) and operator.precedence >= precedence {
    right = @apply(left, operator, right)
    _ = @pending.pop()
  }

  right
}

fn Reader.apply(edit self, left: Part, operator: Operator, right: Part) -> Part {
  Part {
    amount: @work_out(left.amount, operator, right.amount),
    reply: reply(left, operator, right),
  }
}

fn reply(left: Part, operator: Operator, right: Part) -> Reply {
  if left.reply is :fresh and right.reply is :fresh { return :fresh }
  by_left = left.reply is :echo | :comeback and match operator {
    :plus => true
    :times => right.is_above("1")
    :power | :tower => left.is_above("1") and right.is_above("1")
  }

  by_right = right.reply is :echo | :comeback and match operator {
    :plus => true
    :times => left.is_above("1")
    :power | :tower => left.is_above("1.7")
  }

  if by_left or by_right { :comeback } else { :other }
}

fn Part.is_above(self, number: Str) -> Bool {
  var at: Size = 0
  @amount.value.beats(numeral.read(number, edit at).value)
}

fn Reader.work_out(edit self, left: Amount, operator: Operator, right: Amount) -> Amount {
  value = match operator {
    :plus => left.value.plus(right.value)
    :times => left.value.times(right.value)
    :power => left.value.to_the(right.value)
    :tower => {
      if not right.is_whole { fail Refusal.broken_storey }
      tower.tower(left.value, right.value)
    }
  }

  if lost_step(left.value, operator, right.value, value) is some(step) { @lost.push(step) }
  Amount {
    value,
    is_whole: left.is_whole and right.is_whole,
    tally_or_zero: count(left, operator, right) else 0,
  }
}

fn count(left: Amount, operator: Operator, right: Amount) -> Tally? {
  count_by_repeating(try left.tally(), operator, try right.tally())
}

// A tower is repeated powers, and a power is repeated products.
fn count_by_repeating(left: Tally, operator: Operator, right: Tally) -> Tally? {
  if operator is :plus { return Tally.of(left + right) }
  if operator is :times { return Tally.of(i128(left) * right) }
  if left == 1 { return 1 }

  var total = left
  for _ in 1..right {
    total = try count_by_repeating(left, if operator is :tower { :power } else { :times }, total)
  }

  total
}
