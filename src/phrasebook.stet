// Collects the figures that a stretch of the report needs, and then works them all out together.
// Each request returns a phrase's number, which can be looked up after `work_out`.
import ./bracket { Bracket, around, exactly }
import ./calculator { Calculator }
import ./figure
import ./memo { Key, Memo }
import ./rounding { sky }
import ./rows { Ways, lanes }
import ./span { Span, add_span, padding }
import ./word { Word, one, ticks_per_level }

const two = around(2.0)

// How much can go unseen between the two ends of a bracket.
table Hidden | wording: Str {
  added      | "an added "
  factor     | "a factor of "
  squaring   | "even a squaring"
}

pub type Phrasebook {
  calculator: Calculator = Calculator(),

  // What has been asked for, and the number of each request that's likely to be repeated.
  values: List<Bracket> = [],
  blurs: List<Bracket> = [],
  wins: List<(Bracket, Bracket)> = [],
  known_values: Memo<Size>,
  known_blurs: Memo<Size>,

  // The phrases, which are spans of `text`.
  pub readonly text: List<u8> = [],
  figures: List<Span> = [],
  hidden_changes: List<Span> = [],
  margins: List<Size?> = [],
}

// `room` is about how many requests of each kind to expect.
pub fn Phrasebook.new(room: Size = 0) -> Phrasebook {
  Phrasebook { known_values: Memo.with_room(room), known_blurs: Memo.with_room(room) }
}

pub inline fn Phrasebook.ask_figure(edit self, value: Bracket) -> Size {
  @values.push(value)
  @values.size - 1
}

pub inline fn Phrasebook.ask_common_figure(edit self, value: Bracket) -> Size {
  if @known_values.find(Key.of(value)) is some(entry) { return @known_values.at(entry) }
  _ = @known_values.add(Key.of(value), @values.size)
  @ask_figure(value)
}

// It's empty if the value is too wide for a figure.
pub fn Phrasebook.figure(self, number: Size) -> Span { @figures[number] }

pub fn Phrasebook.value(self, number: Size) -> Bracket { @values[number] }

// Number 0 is a squaring, which every bracket hides from a level above the sky.
pub inline fn Phrasebook.ask_hidden_change(edit self, value: Bracket) -> Size {
  require value.low < value.high

  if value.low.altitude() >= sky + ticks_per_level { return 0 }
  if @known_blurs.find(Key.of(value)) is some(entry) { return @known_blurs.at(entry) }
  @blurs.push(value)
  _ = @known_blurs.add(Key.of(value), @blurs.size)
  @blurs.size
}

pub fn Phrasebook.hidden_change(self, number: Size) -> Span { @hidden_changes[number] }

pub inline fn Phrasebook.ask_margin(edit self, winner: Bracket, loser: Bracket) -> Size {
  @wins.push((winner, loser))
  @wins.size - 1
}

// How many times bigger the winner is. It's empty if that's vague or just repeats one of the two.
pub fn Phrasebook.margin(self, number: Size) -> Span {
  if @margins[number] is some(ratio) { @figures[ratio] } else { Span { start: 0, end: 0 } }
}

pub fn Phrasebook.work_out(edit self) {
  @work_out_margins()
  @figures = figure.write_all(@values, :precisely, edit @text)
  @work_out_hidden_changes()
  @text.grow_by(padding, ' ')
}

fn Phrasebook.work_out_margins(edit self) {
  ratios = @wins.map(((winner, loser)) => {
    slot = @calculator.new_slot()
    @calculator.times(winner, loser.reciprocal(), slot) catch _ { return none }
    some(slot)
  })

  @calculator.finish()
  @margins = List.filled_by(ratios.size, i => {
    (winner, loser) = @wins[i]
    ratio = @calculator.bracket(try ratios[i])
    if ratio.is_too_close_to(winner) or ratio.is_too_close_to(loser.reciprocal()) { return none }
    some(@ask_figure(ratio))
  })
}

fn Phrasebook.work_out_hidden_changes(edit self) {
  (kinds, amounts) = @measure_blurs()
  var figures = List<u8>(), next = 0
  spans = figure.write_all(amounts, :roughly, edit figures)
  figures.grow_by(padding, ' ')

  @text.extend(Hidden.squaring.wording)
  squaring = Span { start: @text.size - Hidden.squaring.wording.size, end: @text.size }
  @hidden_changes = List.filled(1 + kinds.size, squaring)
  for i, kind in kinds {
    start = @text.size
    match kind {
      :squaring => continue
      :added => @text.extend(Hidden.added.wording)
      :factor => @text.extend(Hidden.factor.wording)
    }

    add_span(edit @text, figures, spans[next])
    next += 1
    @hidden_changes[1 + i] = Span { start, end: @text.size }
  }
}

// Returns what each blur hides, and the amounts of those that aren't squarings.
fn Phrasebook.measure_blurs(edit self) -> (List<Hidden>, List<Bracket>) {
  // The ratio is refused only if it's past the last level, which is far more than a squaring.
  ratios = @blurs.map(value => {
    slot = @calculator.new_slot()
    @calculator.product(value.high, value.low.reciprocal(), :up, slot) catch _ { return none }
    some(slot)
  })

  @calculator.finish()
  var slots = List<Size>(), narrow = List<(Word, Size)>()
  kinds = List.filled_by(ratios.size, i => {
    slot = ratios[i] else return Hidden.squaring
    (value, ratio) = (@blurs[i], @calculator.word(slot))

    // Squaring multiplies a number by itself.
    nearer = if value.low >= one { value.low } else { value.high.reciprocal() }
    if ratio >= max(two.low, nearer) { return Hidden.squaring }
    slots.push(slot)
    if ratio >= two.low { return Hidden.factor }
    narrow.push((value.low, slot))
    Hidden.added
  })

  for row in narrow.chunks(lanes) { @turn_ratios_into_gaps(row) }
  @calculator.finish()
  (kinds, slots.map(slot => exactly(@calculator.word(slot))))
}

// Each slot has the ratio of a bracket's two ends, and gets the gap between them instead.
fn Phrasebook.turn_ratios_into_gaps(edit self, row: [(Word, Size)]) {
  var ratios = [1; lanes]
  for lane, (_, slot) in row {
    ratios[lane] = @calculator.word(slot).altitude()
    if ratios[lane] <= 0 { panic("a bracket's high end is above its low end") }
  }

  excesses = rows.less_one(ratios, Ways.all(:up, row.size))
  for lane, (low, slot) in row {
    @calculator.product(low, Word.at(excesses[lane]), :up, slot) catch _ {
      panic("a narrow bracket is on a low level")
    }
  }
}
