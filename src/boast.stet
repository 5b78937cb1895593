// Works out what boasts are worth. README.md has the grammar.
//
// Operators wait on a stack until their turn comes, so a boast can nest as deep as it likes.
import ./advocate { Advocate, Note }
import ./lost { LostStep }
import ./memo { Memo }
import ./numeral { Amount }
import ./operators { Operator }
import ./plea { Plea }
import ./tokens { Lexicon, Token, Tokens, Unreadable, is_sound }
import ./tower
import ./word
import ./worksheet { Failure, Operand, Worksheet, is_at_least_its_operands }

pub type Refusal =
  | second_colon
  | too_tall
  | unsettled
  | broken_storey
  | stray_comma
  | zero
  | infinity
  | unknown(Text)
  | misplaced(Text)
  | unfinished
  | unclosed
  | nothing_before

Refusal is Shown {
  fn text(self) -> Text {
    match self {
      :second_colon => "A line can have only one colon, just after the name."
      :too_tall => "That tower is too tall for my word, which stops at level {word.max_level}."
      :unsettled => "After {tower.max_storeys.with_commas()} storeys, that tower has neither "
        + "settled nor taken off."
      :broken_storey => "A tower's height has to be made of whole numbers."
      :stray_comma => "Commas only separate thousands, as in 1,000. A half is 0.5."
      :zero => "Zero is nothing to boast about. Positive numbers only."
      :infinity => "Infinity isn't a number. Nice try."
      :unknown(spelling) => "I don't know what \"{spelling}\" means."
      :misplaced(spelling) => "I didn't expect \"{spelling}\" there."
      :unfinished => "Go on, I'm still waiting for a number."
      :unclosed => "A \"(\" is never closed."
      :nothing_before => "There's no \"that\": it needs an accepted boast just before it."
    }
  }
}

// `lost` lists the steps that were too small to show, in the order that they were carried out.
pub data Worth { amount: Amount, lost: List<LostStep> }

// Judges a single boast. `that` is the amount of the one before it, if that was accepted.
pub fn evaluate(text: Str, that: Amount?) -> Worth fails Refusal {
  var batch = Batch()
  batch.restart(that)
  batch.read(Tokens(text))
  batch.judge()
  var lost = List<LostStep>()
  batch.each_lost(0, step => lost.push(step))
  match batch.ruling(0) {
    :accepted(amount) => Worth { amount, lost }
    :refused(refusal) => fail refusal
  }
}

pub type Ruling = accepted(Amount) | refused(Refusal)

// A boast's steps are those from `first_step` up to `end_step`. If it says "that", the ones before
// `that_step` are carried out first. It has an answer unless it was refused as it was read.
data Boast {
  first_step: Size,
  end_step: Size,
  that_step: Size?,
  answer: Operand?,
  refusal: Refusal? = none,
}

// An operation that's waiting for its second operand. Those inside more parentheses bind tighter.
data Pending { left: Operand, operator: Operator, tightness: Int }

// It's more than any operator's precedence.
const parenthesis = 4

// Boasts that were made one after another, and are judged together.
pub type Batch {
  sheet: Worksheet = Worksheet(),
  lexicon: Lexicon = Memo(),
  boasts: List<Boast> = [],
  pending: List<Pending> = [],
  that: Operand? = none,
  that_step: Size? = none,
  advocate: Advocate?,  // Only an appeal has one.
}
  claim every waiting in @pending { @sheet.has(waiting.left) }
  claim if @that is some(operand) { @sheet.has(operand) }
  claim is_sound(@lexicon)
  claim are_in_turn(@boasts) and every boast in @boasts { boast.end_step <= @sheet.steps.size }

spec fn are_in_turn(boasts: [Boast]) -> Bool {
  every j in 0..boasts.size, i in 0..j { boasts[i].end_step <= boasts[j].end_step }
}

// Whether the boasts that had been read by then, and their steps and numbers, are as they were.
spec fn Batch.carries_on_from(self, before: Batch) -> Bool {
  @sheet.extends(before.sheet) and @boasts == before.boasts
}

pub spec fn Batch.size(self) -> Int { @boasts.size }

pub spec fn Batch.is_refused(self, number: Int) -> Bool {
  0 <= number < @boasts.size and @boasts[number].refusal is not none
}

spec fn Batch.keeps_refusals(self, before: Batch) -> Bool {
  every number in 0..before.size() {
    if before.is_refused(number) { @is_refused(number) }
  }
}

pub fn Batch.new(take advocate: Advocate? = none) -> Batch { Batch { advocate } }

// Empties the batch. `that` is the amount of the boast before the next, if that was accepted.
pub fn Batch.restart(edit self, that: Amount?) {
  @sheet.clear()
  @pending.clear()
  @boasts.clear()
  @that = if that is some(amount) { @sheet.put(amount) } else { none }
}

// Adds a boast. They're numbered from 0.
pub fn Batch.read(edit self, take tokens: Tokens) {
  // It leaves the earlier boasts as they were.
  claim @sheet.extends(old @sheet)
  claim @boasts.size == old @boasts.size + 1 and @boasts.starts_with(old @boasts)
  claim @boasts.last() is some(boast)
    and boast.first_step == old @sheet.steps.size
    and boast.end_step == @sheet.steps.size

  // Without a cue, it doesn't refer to the boast before it.
  claim if not (old tokens).has_cue_left() {
    @boasts.last() is some(boast) and boast.that_step is none
  }

  first_step = @sheet.step_count()
  @that_step = none
  answer = @parse(edit tokens) catch e {
    @refuse(first_step, match e {
      Refusal(refusal) => refusal
      word.TooTall(_) => Refusal.too_tall
      tower.Unsettled(_) => Refusal.unsettled
      numeral.StrayComma(_) => Refusal.stray_comma
      numeral.Zero(_) => Refusal.zero
      Unreadable(:infinity) => Refusal.infinity
      Unreadable(:unknown(spelling)) => Refusal.unknown(spelling)
    })

    return
  }

  @note(:end(@boasts.size))
  @that = answer
  @boasts.push(Boast { first_step, end_step: @sheet.step_count(), that_step: @that_step, answer })
}

// Adds a boast that's refused for this reason, whatever it says.
pub fn Batch.refuse_unread(edit self, take refusal: Refusal) {
  claim @size() == (old self).size() + 1 and @keeps_refusals(old self) and @is_refused(@size() - 1)

  @that_step = none
  @refuse(@sheet.step_count(), refusal)
}

fn Batch.refuse(edit self, first_step: Size, take refusal: Refusal) {
  @pending.clear()
  @that = none
  end_step = @sheet.step_count()
  @boasts.push(Boast { first_step, end_step, that_step: @that_step, answer: none, refusal })
}

// Works out the boasts. Each is refused for the first thing that goes wrong in it, so a step that
// fails comes ahead of a mistake that was found in reading on.
pub fn Batch.judge(edit self) {
  // Each sum in a boast that's accepted is at least as big as its operands.
  claim every number, boast in @boasts, at in steps_before(@boasts, number)..boast.end_step {
    if boast.refusal is none and @sheet.steps[at].operator is :plus {
      is_at_least_its_operands(@sheet.steps[at], @sheet.calculator.words)
    }
  }

  claim @keeps_refusals(old self)

  refuse_failures(edit @boasts, @sheet.work_out())
}

spec fn steps_before(boasts: [Boast], number: Int) -> Int {
  boasts.get(number - 1)?.end_step else 0
}

// A boast is refused only for a mistake or a failed step of its own, or for saying "that" straight
// after a refusal. So a bad boast spoils no earlier one, and no later one but its follow-ups.
spec fn is_ruled_on(read: [Boast], ruled: [Boast], failures: [Failure], number: Int) -> Bool {
  0 <= number < min(read.size, ruled.size) and {
    (was, now) = (read[number], ruled[number])
    has_failed = any failure in failures {
      steps_before(read, number) <= failure.step < was.end_step
    }

    is_orphan = was.that_step is some(step)
      and step <= was.end_step
      and ruled.get(number - 1) is some(before)
      and before.refusal is not none
    now == Boast { ..was, refusal: now.refusal }
      and (now.refusal is not none) == (was.refusal is not none or has_failed or is_orphan)
  }
}

fn refuse_failures(edit boasts: [Boast], failures: [Failure]) {
  proved require are_in_turn(boasts)
  proved require every j in 0..failures.size, i in 0..j { failures[i].step <= failures[j].step }

  claim every number in 0..boasts.size { is_ruled_on(old boasts, boasts, failures, number) }

  var next = 0, is_last_refused = false
  for number in 0..boasts.size {
    // Each boast's ruling is final once its turn has passed.
    invariant every done in 0..number { is_ruled_on(old boasts, boasts, failures, done) }
    invariant is_last_refused == (number > 0 and boasts[number - 1].refusal is not none)
    invariant 0 <= next <= failures.size and every i, failure in failures {
      (i < next) == (failure.step < steps_before(old boasts, number))
    }

    edit boast = boasts[number]
    var first_fault = boast.end_step
    if failures.get(next) is some(failure) and failure.step < boast.end_step {
      first_fault = failure.step
      boast.refusal = if failure.is_too_tall { Refusal.too_tall } else { Refusal.unsettled }
      next += failures[next..].partition_point(later => later.step < boast.end_step)
    }

    if is_last_refused and boast.that_step is some(step) and step <= first_fault {
      boast.refusal = Refusal.nothing_before
    }

    is_last_refused = boast.refusal is not none
  }
}

// The rest are for a batch that has been judged.

pub inline fn Batch.ruling(self, boast: Int) -> Ruling {
  if @boasts[boast].refusal is some(refusal) { return :refused(refusal) }
  :accepted(@sheet.amount(@answer(boast)))
}

inline fn Batch.answer(self, boast: Int) -> Operand {
  @boasts[boast].answer else panic("a boast is refused or has an answer")
}

// What "that" means in a boast that follows the batch.
pub fn Batch.last_amount(self) -> Amount? {
  if @boasts.last() is some(last) and last.refusal is not none { return none }
  @sheet.amount(try @that)
}

// The accepted boasts' pleas, or nothing if there's no advocate. Call it before the batch restarts.
pub fn Batch.take_pleas(edit self) -> List<Plea> {
  edit advocate = @advocate else return []
  advocate.plead(@sheet.calculator, number => @boasts[number].refusal is none)
}

pub inline fn Batch.each_lost(self, boast: Int, f: fn(LostStep)) {
  @sheet.each_lost(@boasts[boast].first_step, @boasts[boast].end_step, f)
}

// Puts a boast's steps on the worksheet. `nesting` is `parenthesis` for each one that's open.
inline fn Batch.parse(edit self, edit tokens: Tokens) -> Operand {
  claim @carries_on_from(old self) and if succeeds { @sheet.has(result) }
  claim @that_step == old @that_step or (old tokens).has_cue_left()

  var nesting = 0
  loop {
    invariant @carries_on_from(old self) and tokens.follows(old tokens)
    invariant @that_step == old @that_step or (old tokens).has_cue_left()

    var latest = @operand(edit tokens, edit nesting)

    // What's inside these parentheses binds tighter than whatever comes next, so it can wait.
    nesting -= parenthesis * tokens.skip_run(')', nesting / parenthesis)
    if tokens.is_at_end() and nesting == 0 { return @finish(latest, 0) }
    operator = tokens.spaced_operator() else {
      latest = @finish(latest, nesting + parenthesis)
      @follow(edit tokens, edit latest, edit nesting) else return latest
    }

    // Powers and towers group from the right, so one never finishes another.
    tightness = nesting + operator.precedence
    latest = @finish(latest, tightness + Int(operator is :power | :tower))
    @pending.push(Pending { left: latest, operator, tightness })
  }
}

// Reads what follows a number, and returns the next operator, or none at the end of the boast.
inline fn Batch.follow(
  edit self,
  edit tokens: Tokens,
  edit latest: Operand,
  edit nesting: Int,
) -> Operator? {
  proved require @sheet.has(latest)

  claim @carries_on_from(old self) and @sheet.has(latest)
  claim tokens.follows(old tokens) and @that_step == old @that_step

  var takes_scale = true
  loop {
    tokens.skip_spaces()
    token = tokens.look_up(edit @lexicon)
    match token {
      :operator(operator) => return operator
      :number(scale) if scale.is_scale and takes_scale => {
        latest = @apply(latest, :times, @put(scale.amount))
      }
      :suffix(suffix) => {
        latest = @finish(latest, nesting + suffix.operator.precedence)
        latest = @apply(latest, suffix.operator, @put(suffix.operand))
      }
      :close => {
        latest = @finish(latest, nesting)
        if nesting == 0 { fail Refusal.misplaced(")") }
        nesting -= parenthesis
      }
      :end => {
        latest = @finish(latest, nesting)
        if nesting > 0 { fail Refusal.unclosed }
        return none
      }
      else => fail Refusal.misplaced(tokens.spelling())
    }

    takes_scale = token is not :suffix(_)
  }
}

// Reads any opening parentheses, and then a number or a phrase.
inline fn Batch.operand(edit self, edit tokens: Tokens, edit nesting: Int) -> Operand {
  claim @carries_on_from(old self) and if succeeds { @sheet.has(result) }
  claim tokens.follows(old tokens)

  // It's a new number, unless the boast says "that" or a phrase, and `that_step` records it.
  claim if succeeds and result.slot < old @sheet.calculator.words.size { @that_step is not none }
  claim if @sheet.steps.size > old @sheet.steps.size { @that_step is not none }
  claim @that_step == old @that_step or (old tokens).has_cue_left()

  loop {
    tokens.skip_spaces()
    nesting += parenthesis * tokens.skip_run('(')
    token = tokens.look_up(edit @lexicon)
    if token is :number(number) { return @put(number.amount) }
    match token {
      :open => nesting += parenthesis
      :article => {}
      :that(said) => {
        @that_step = @that_step else @sheet.step_count()
        that = @that else fail Refusal.nothing_before
        @note(:that)
        suffix = said else return that
        return @apply(that, suffix.operator, @put(suffix.operand))
      }
      :end => fail Refusal.unfinished
      else => fail Refusal.misplaced(tokens.spelling())
    }
  }
}

// Applies the waiting operations that bind at least this tightly.
inline fn Batch.finish(edit self, latest: Operand, tightness: Int) -> Operand {
  proved require @sheet.has(latest)

  claim @carries_on_from(old self) and if succeeds { @sheet.has(result) }

  var right = latest
  while @pending.last() is some(waiting) and waiting.tightness >= tightness {
    right = @apply(waiting.left, waiting.operator, right)
    _ = @pending.pop()
  }

  right
}

inline fn Batch.put(edit self, amount: Amount) -> Operand {
  @note(:number(amount.tally_or_zero))
  @sheet.put(amount)
}

inline fn Batch.apply(edit self, left: Operand, operator: Operator, right: Operand) -> Operand {
  proved require @sheet.has(left) and @sheet.has(right)

  claim @carries_on_from(old self) and if succeeds { @sheet.has(result) }
  claim @pending == old @pending

  @note(:step(left.slot, operator, right.slot))
  if operator is not :tower { return @sheet.add_step(left, operator, right) }
  if not right.is_whole { fail Refusal.broken_storey }
  @sheet.add_tower(left, right)
}

inline fn Batch.note(edit self, note: Note) {
  if edit @advocate is some(advocate) { advocate.note(note) }
}
