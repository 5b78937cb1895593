// What the referee says about a number. Each kind of sentence is first prepared, which asks a
// phrasebook for its figures, and can be said once the phrasebook has worked them out.
import ./bracket { Bracket, exactly }
import ./figure { describe, eight_digits, precisely }
import ./lost { LostStep }
import ./operators { Operator }
import ./phrasebook { Phrasebook }
import ./span { Span, add_span, padding }
import ./standing { Finding, Grounds }
import ./word { Level, Word, one }

// A number, with its level and residue.
pub data Measurement { value: Bracket, figure: Size }

pub inline fn Measurement.prepare(value: Bracket, edit book: Phrasebook) -> Measurement {
  Measurement { value, figure: book.ask_figure(value) }
}

pub inline fn Measurement.say(self, book: Phrasebook, edit out: List<u8>) {
  claim (old out).is_prefix_of(out)

  figure = book.figure(@figure)
  if figure.size() == 0 { return out.extend(describe(@value)) }
  if @value == exactly(one) {
    out.extend("exactly 1")
  } else {
    out.extend("about ")
    add_span(edit out, book.text, figure)
  }

  middle = @value.middle()
  if middle.level() == 0 { return out.extend(": level 0, so it's its own residue") }
  out.extend(": level ")
  say_level(middle.level(), edit out)

  // The residue is cut short and not rounded, so that it never shows as 1.
  millionths = u64(middle.residue()).mul_high(1_000_000 << (64 - word.residue_bits))
  out.extend(", residue ")
  out.extend((eight_digits(millionths) ^ "0.000000".bytes.load_le64(0)).le_bytes())
}

inline fn say_level(level: Level, edit out: List<u8>) {
  claim out == old out + signed_decimal(level)

  if level < 10 { out.push('0' + u8(level)) } else { out.extend_number(level, 10) }
}

// How much can go unseen between the two ends of a bracket.
pub data Blur { low_level: Level, high_level: Level, hidden_change: Size }

pub inline fn Blur.prepare(value: Bracket, edit book: Phrasebook) -> Blur {
  hidden_change = book.ask_hidden_change(value)
  Blur { low_level: value.low.level(), high_level: value.high.level(), hidden_change }
}

pub inline fn Blur.say(self, book: Phrasebook, edit out: List<u8>) {
  claim (old out).is_prefix_of(out)

  if @low_level == @high_level {
    out.extend("on level ")
    say_level(@low_level, edit out)
  } else {
    out.extend("between levels {@low_level} and {@high_level}")
  }

  out.extend(", rounding can hide ")
  add_span(edit out, book.text, book.hidden_change(@hidden_change))
}

// That a step is too small to show.
pub data Remark { operator: Operator, operand: Size, blur: Blur }

pub inline fn Remark.prepare(step: LostStep, edit book: Phrasebook) -> Remark {
  operand = book.ask_common_figure(step.operand)
  Remark { operator: step.operator, operand, blur: Blur.prepare(step.outcome, edit book) }
}

pub inline fn Remark.say(self, book: Phrasebook, edit out: List<u8>) {
  claim (old out).is_prefix_of(out)

  figure = book.figure(@operand)
  if figure.size() > 0 {
    say_action(@operator, book.text, figure, edit out)
  } else {
    range = describe(book.value(@operand))
    padded = range.pad_end(range.size + padding)
    say_action(@operator, padded, Span { start: 0, end: range.size }, edit out)
  }

  out.extend(" is too small to show: ")
  @blur.say(book, edit out)
  out.push('.')
}

inline fn say_action(operator: Operator, text: [u8], amount: Span, edit out: List<u8>) {
  claim (old out).is_prefix_of(out)

  is_two = (amount.size() == 1) & (text[amount.start] == '2')
  match operator {
    :times if is_two => return out.extend("Doubling")
    :power if is_two => return out.extend("Squaring")
    :plus => out.extend("Adding ")
    :times => out.extend("Multiplying by ")
    :power => out.extend("Raising to the power ")
    :tower => out.extend("Building ")
  }

  add_span(edit out, text, amount)
  if operator is :tower { out.extend(" storeys") }
}

// A ruling on a number against its rival.
pub type Verdict = beats(Win) | beats_on_appeal(Grounds) | dead_heat | too_close(Blur)

pub data Win { level: Level, rival_level: Level, margin: Size }

pub spec fn Verdict.is_on(self, value: Bracket, rival: Bracket, finding: Finding?) -> Bool {
  match self {
    :beats_on_appeal(grounds) => finding == :wins(grounds)
    :dead_heat if finding is some(:dead_heat) => true
    _ if finding is not none => false
    :beats(win) => {
      value.beats(rival) and (win.level, win.rival_level) == levels_in_win(value, rival)
    }
    :dead_heat => is_dead_heat(value, rival)
    :too_close(_) => value.is_too_close_to(rival) and not is_dead_heat(value, rival)
  }
}

// A win goes by the levels that are shown. If one isn't, it takes the one that's nearest the other.
spec fn levels_in_win(value: Bracket, rival: Bracket) -> (Level, Level) {
  // So a win that isn't by level is between two numbers on the same one.
  claim if value.beats(rival) { result.0 >= result.1 }

  (shown_level(value) else value.low.level(), shown_level(rival) else rival.high.level())
}

// A number is shown on the level of its middle word, unless it's too vague for a figure.
spec fn shown_level(value: Bracket) -> Level? {
  if precisely(value) is none { none } else { value.middle().level() }
}

// Both are known exactly, and are the same.
spec fn is_dead_heat(value: Bracket, rival: Bracket) -> Bool {
  value == rival and value.low == value.high
}

// What a verdict has to begin with.
pub spec fn ruling_words(value: Bracket, rival: Bracket, finding: Finding?, name: [u8]) -> [u8] {
  if finding is some(found) { return finding_words(found, name) }
  if value.beats(rival) {
    (level, rival_level) = levels_in_win(value, rival)
    return "Beats ".bytes + name + reason(level, rival_level)
  }

  if is_dead_heat(value, rival) { return "A dead heat with ".bytes + name + ".".bytes }
  "Too close to call against ".bytes + name + ": ".bytes
}

spec fn finding_words(finding: Finding, name: [u8]) -> [u8] {
  won = "Beats ".bytes + name + " on appeal".bytes
  match finding {
    :dead_heat => "A dead heat with ".bytes + name + ".".bytes
    :wins(:by_exactly(gap)) => won + ", by exactly ".bytes + decimal_with_commas(gap) + ".".bytes
    :wins(:comeback) => won + ", with a comeback.".bytes
    :wins(:carried_over) => won + ".".bytes
  }
}

pub spec fn reason(level: Int, rival_level: Int) -> [u8] {
  if level <= rival_level {
    return ", with a bigger residue on level ".bytes + signed_decimal(level)
  }

  ", level ".bytes + signed_decimal(level) + " to level ".bytes + signed_decimal(rival_level)
}

pub inline fn Verdict.prepare(
  value: Bracket,
  rival: Bracket,
  finding: Finding?,
  edit book: Phrasebook,
) -> Verdict {
  claim result.is_on(value, rival, finding)

  match finding {
    none => Verdict.by_words(value, rival, edit book)
    some(:dead_heat) => :dead_heat
    some(:wins(grounds)) => :beats_on_appeal(grounds)
  }
}

inline fn Verdict.by_words(value: Bracket, rival: Bracket, edit book: Phrasebook) -> Verdict {
  require not rival.beats(value)

  claim result.is_on(value, rival, none)

  if value.beats(rival) {
    (level, rival_level) = (level_in_win(value, value.low), level_in_win(rival, rival.high))
    return :beats(Win { level, rival_level, margin: book.ask_margin(value, rival) })
  }

  both = value.joined(rival)
  if both.low == both.high { :dead_heat } else { :too_close(Blur.prepare(both, edit book)) }
}

// `end` is the word that's nearest the other number's.
inline fn level_in_win(value: Bracket, end: Word) -> Level {
  // A figure is slow to work out by itself, but it only matters at the edge of a level.
  level = value.middle().level()
  if level == end.level() or precisely(value) is not none { level } else { end.level() }
}

pub inline fn Verdict.say(
  self,
  book: Phrasebook,
  edit out: List<u8>,
  say_rival: fn(edit List<u8>),
) {
  match self {
    :beats(win) => {
      out.extend("Beats ")
      say_rival(edit out)
      win.say(book, edit out)
    }
    :dead_heat => {
      out.extend("A dead heat with ")
      say_rival(edit out)
    }
    :beats_on_appeal(grounds) => {
      out.extend("Beats ")
      say_rival(edit out)
      out.extend(" on appeal")
      if grounds is :by_exactly(gap) { out.extend(", by exactly {gap.with_commas()}") }
      if grounds is :comeback { out.extend(", with a comeback") }
    }
    :too_close(blur) => {
      out.extend("Too close to call against ")
      say_rival(edit out)
      out.extend(": ")
      blur.say(book, edit out)
    }
  }

  out.push('.')
}

inline fn Win.say(self, book: Phrasebook, edit out: List<u8>) {
  claim (old out + reason(@level, @rival_level)).is_prefix_of(out)

  if @level > @rival_level {
    out.extend(", level {@level} to level {@rival_level}")
  } else {
    out.extend(", with a bigger residue on level ")
    say_level(@level, edit out)
  }

  margin = book.margin(@margin)
  if margin.size() == 1 and book.text[margin.start] == '1' {
    out.extend(", by a whisker")
  } else if margin.size() > 0 {
    out.extend(": about ")
    add_span(edit out, book.text, margin)
    out.extend(" times as big")
  }
}

// These are for a sentence that's wanted by itself.

pub fn measurement(value: Bracket) -> Text {
  alone((edit book) => Measurement.prepare(value, edit book), Measurement.say)
}

pub fn remark(step: LostStep) -> Text {
  alone((edit book) => Remark.prepare(step, edit book), Remark.say)
}

pub fn blur(value: Bracket) -> Text {
  alone((edit book) => Blur.prepare(value, edit book), Blur.say)
}

fn alone<T: Plain>(
  prepare: fn(edit Phrasebook) -> T,
  say: fn(T, Phrasebook, edit List<u8>),
) -> Text {
  var book = Phrasebook(), out = List<u8>()
  sentence = prepare(edit book)
  book.work_out()
  say(sentence, book, edit out)
  out.into_text_lossy()
}
