// Does many sums, products and powers at once, with exactly the answers of arithmetic.stet.
//
// An operation that needs float logarithms waits until it has a row of others to be worked out
// with. So each answer goes to a slot, which can be read after `finish`.
import ./arithmetic
import ./bracket { Bracket }
import ./rounding { Rounding, sky }
import ./rows { Altitudes, Method, Ways, lanes }
import ./word { TooTall, Word, one, ticks_per_level }

// Where a word is kept. A bracket's slot is its low word's, and its high word is in the next one.
pub type Slot = Size

// What becomes of an operation's answer: e is raised to it `exps` times, and then that, or its
// reciprocal, goes in the slot.
data Destination { slot: Slot, exps: u8 = 0, is_reciprocal: Bool = false }

type Queue {
  a: Altitudes = [0; lanes],
  b: Altitudes = [0; lanes],
  ways: Ways = Ways {},
  destinations: [Destination; lanes] = [Destination { slot: 0 }; lanes],
}

pub type Calculator { pub readonly words: List<Word> = [], queues: [Queue; 3] = [Queue {}; 3] }

// No operation is waiting to fill this slot.
pub spec fn Calculator.is_settled(self, slot: Int) -> Bool {
  opaque

  every queue in @queues, lane in 0..queue.ways.count { queue.destinations[lane].slot != slot }
}

pub spec fn Calculator.is_finished(self) -> Bool {
  every slot: Int { @is_settled(slot) }
}

// Once the operations that are waiting have been worked out, the slot will have at least this word.
pub spec fn Calculator.will_reach(self, slot: Int, floor: Word) -> Bool {
  opaque

  claim if @is_settled(slot) { result == (@words.get(slot) is some(word) and word >= floor) }

  0 <= slot < @words.size
    and (@words[slot] >= floor or not @is_settled(slot))
    and every method in 0..3, lane in 0..@queues[method].ways.count {
      queue = @queues[method]
      if queue.destinations[lane].slot == slot {
        method == Int(Method.sum)
          and queue.destinations[lane].is_direct()
          and max(queue.a[lane], queue.b[lane]) >= floor.altitude()
      }
    }
}

spec fn Destination.is_direct(self) -> Bool { @exps == 0 and not @is_reciprocal }

// Nothing has happened to the slot since then, unless an operation that was waiting has filled it.
pub spec fn Calculator.leaves_alone(self, before: Calculator, slot: Int) -> Bool {
  (if before.is_settled(slot) {
    @is_settled(slot) and @words.get(slot) == before.words.get(slot)
  })
    and every floor: Word {
      if before.will_reach(slot, floor) { @will_reach(slot, floor) }
    }
}

pub spec fn Calculator.changes_only(self, before: Calculator, first: Int, end: Int) -> Bool {
  @words.size == before.words.size and every slot: Int {
    if not (first <= slot < end) { @leaves_alone(before, slot) }
  }
}

pub fn Calculator.new() -> Calculator {
  claim result.is_finished() and result.words.is_empty()

  Calculator {}
}

// Frees all the slots.
pub fn Calculator.clear(edit self) {
  claim @words.is_empty() and if (old self).is_finished() { @is_finished() }

  @words.clear()
}

pub inline fn Calculator.put(edit self, value: Bracket) -> Slot {
  claim result == old @words.size and @words == old @words + [value.low, value.high]
  claim if (old self).is_finished() { @is_finished() }

  slot = @words.size
  @words.push(value.low)
  @words.push(value.high)
  slot
}

pub inline fn Calculator.new_slot(edit self) -> Slot { @put(bracket.exactly(one)) }

pub fn Calculator.set(edit self, slot: Slot, value: Bracket) {
  claim @changes_only(old self, slot, slot + 2)

  (@words[slot], @words[slot + 1]) = (value.low, value.high)
}

pub fn Calculator.word(self, slot: Slot) -> Word { @words[slot] }

pub fn Calculator.bracket(self, slot: Slot) -> Bracket {
  Bracket { low: @words[slot], high: @words[slot + 1] }
}

// Works out the operations that are still waiting.
pub fn Calculator.finish(edit self) {
  claim @is_finished() and @changes_only(old self, 0, 0)

  for method in Method.all {
    if @queues[Int(method)].ways.count > 0 { @work_out(method) }
  }
}

// Leaves a one in the slot of an operation that failed, whose other end may still be waiting.
pub fn Calculator.abandon(edit self, slot: Slot) {
  claim @changes_only(old self, slot, slot + 2)

  @finish()
  @set(slot, bracket.exactly(one))
}

pub inline fn Calculator.plus(edit self, a: Bracket, b: Bracket, slot: Slot) fails TooTall {
  // Adding never makes a number smaller.
  claim if succeeds
      and (old self).is_settled(slot)
      and (old self).is_settled(slot + 1)
      and slot + 1 < @words.size {
    @will_reach(slot, max(a.low, b.low)) and @will_reach(slot + 1, max(a.high, b.high))
  }

  claim @changes_only(old self, slot, slot + 2)

  @sum(a.low, b.low, :down, slot)
  @sum(a.high, b.high, :up, slot + 1)
}

pub inline fn Calculator.times(edit self, a: Bracket, b: Bracket, slot: Slot) fails TooTall {
  claim @changes_only(old self, slot, slot + 2)

  @multiply(a.low, b.low, :down, Destination { slot })
  @multiply(a.high, b.high, :up, Destination { slot: slot + 1 })
}

pub inline fn Calculator.to_the(edit self, a: Bracket, b: Bracket, slot: Slot) fails TooTall {
  claim @changes_only(old self, slot, slot + 2)

  @power(a.low, if a.low >= one { b.low } else { b.high }, :down, slot)
  @power(a.high, if a.high >= one { b.high } else { b.low }, :up, slot + 1)
}

// Fills just one word.
pub fn Calculator.product(edit self, a: Word, b: Word, rounding: Rounding, slot: Slot)
    fails TooTall {
  @multiply(a, b, rounding, Destination { slot })
}

inline fn Calculator.sum(edit self, a: Word, b: Word, rounding: Rounding, slot: Slot) {
  claim if succeeds and (old self).is_settled(slot) and slot < @words.size {
    @will_reach(slot, max(a, b))
  }

  claim @changes_only(old self, slot, slot + 1)

  if max(a.altitude().abs(), b.altitude().abs()) < sky {
    @enqueue(:sum, a.altitude(), b.altitude(), rounding, Destination { slot })
  } else {
    @words[slot] = max(a, b).moved(Int(rounding is :up))
  }
}

inline fn Calculator.power(edit self, base: Word, exponent: Word, rounding: Rounding, slot: Slot) {
  // A tower that's written out also rises a level for each power, or else is refused.
  claim if base.level() >= 2 and exponent > base and exponent.altitude() >= sky {
    if fails {
      exponent.bits + (1 << 52) + 1 >= 2048 * (1 << 52)
    } else {
      0 <= @words[slot].bits - (exponent.bits + (1 << 52)) <= 1
    }
  }

  claim @changes_only(old self, slot, slot + 1)

  if base == one or exponent == one {
    @words[slot] = base
    return
  }

  is_reciprocal = base < one
  rising = if is_reciprocal { base.reciprocal() } else { base }
  way = if is_reciprocal { rounding.opposite() } else { rounding }
  @multiply(arithmetic.log(rising, way), exponent, way, Destination {
    slot,
    exps: 1,
    is_reciprocal,
  })
}

inline fn Calculator.multiply(edit self, a: Word, b: Word, rounding: Rounding, to: Destination) {
  claim @changes_only(old self, to.slot, to.slot + 1)

  (x, y) = (a.altitude(), b.altitude())
  (far, near) = if x.abs() >= y.abs() { (x, y) } else { (y, x) }
  if near == 0 or near == -far or far <= -sky {
    @deliver(arithmetic.product(a, b, rounding), rounding, to)
  } else if far < sky {
    @enqueue(:product, far, near, rounding, to)
  } else if far - ticks_per_level >= min(sky, near.abs()) {
    // The other number is too near to one, or this one too high, for it to move by a whole tick.
    nudge = Int(rounding is :up) - Int(near < 0)
    @deliver(Word.at(far).moved(nudge), rounding, to)
  } else {
    // Their logarithms are under the sky.
    (high, low) = (far - ticks_per_level, near.abs() - ticks_per_level)
    method = if near > 0 { Method.sum } else { Method.difference }
    @enqueue(method, high, low, rounding, Destination { ..to, exps: to.exps + 1 })
  }
}

inline fn Calculator.enqueue(
  edit self,
  method: Method,
  a: Int,
  b: Int,
  rounding: Rounding,
  to: Destination,
) {
  claim if method is :sum
      and to.is_direct()
      and (old self).is_settled(to.slot)
      and to.slot < @words.size {
    every floor: Word {
      if floor.altitude() <= max(a, b) { @will_reach(to.slot, floor) }
    }
  }

  claim @changes_only(old self, to.slot, to.slot + 1)

  edit queue = @queues[Int(method)]
  lane = queue.ways.count
  (queue.a[lane], queue.b[lane], queue.destinations[lane]) = (a, b, to)
  queue.ways.slack[lane] = rows.slack(rounding)
  queue.ways.count = lane + 1
  prove @changes_only(old self, to.slot, to.slot + 1)
  if lane + 1 == lanes { @work_out(method) }
}

fn Calculator.work_out(edit self, method: Method) {
  claim @changes_only(old self, 0, 0)
  claim every number in 0..3 {
    @queues[number].ways.count
      == if number == Int(method) { 0 } else { (old @queues)[number].ways.count }
  }

  edit queue = @queues[Int(method)]
  answers = rows.work_out(method, queue.a, queue.b, queue.ways)
  for lane in 0..queue.ways.count {
    invariant every slot in 0..@words.size {
      if every done in 0..lane { queue.destinations[done].slot != slot } {
        @words[slot] == (old @words)[slot]
      } else {
        every floor: Word {
          if (old self).will_reach(slot, floor) { @words[slot] >= floor }
        }
      }
    }

    rounding = if queue.ways.slack[lane] < 0.0 { Rounding.down } else { Rounding.up }
    to = queue.destinations[lane]
    @words[to.slot] = to.word_for(Word.at(answers[lane]), rounding) catch _ {
      panic("a float's logarithm is on a low level")
    }
  }

  queue.ways.count = 0
}

inline fn Calculator.deliver(edit self, answer: Word, rounding: Rounding, to: Destination) {
  @words[to.slot] = to.word_for(answer, rounding)
}

inline fn Destination.word_for(self, answer: Word, rounding: Rounding) -> Word fails TooTall {
  claim if @is_direct() { succeeds and result == answer }

  // From one up, each exponential adds exactly a level, and it's refused if there are too few left.
  claim if answer >= one { fails == (answer.level() + @exps > 2047) }
  claim if answer >= one and succeeds {
    result.altitude()
      == (answer.altitude() + @exps * (1 << 52)) * if @is_reciprocal { -1 } else { 1 }
  }

  raised = if answer >= one {
    answer.moved(Int(@exps) * ticks_per_level)
  } else {
    @raised_from_below_one(answer, rounding)
  }

  if @is_reciprocal { raised.reciprocal() } else { raised }
}

fn Destination.raised_from_below_one(self, answer: Word, rounding: Rounding) -> Word {
  var raised = answer
  for _ in 0..@exps { raised = arithmetic.exp(raised, rounding) }
  raised
}
