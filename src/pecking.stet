// Carries rulings over from one group of equal boasts to another, without listing every pair.
//
// The grounds put each group directly above at most one other, so it has one path down. A group is
// bigger than every low word on that path, and everyone on it is smaller than the group's high
// word. Once the brackets are narrowed to say so, they give every win that takes a step by the
// words. The wins that are left are over the first few groups on the winner's own path.
import ./bracket { Bracket }
import ./word { Word }

// `size` boasts that are equal. They beat the group `below`, which has a lower number.
pub data Group { value: Bracket, size: Size, below: Size? }

// Each group's jump is to one further down its path, or to itself if it's at the bottom.
pub type PeckingOrder { pub readonly groups: List<Group>, jumps: List<Size> }

// For claims, a number's true size is the word at or below it, and how far it's above that.
pub data Truth { word: Word, excess: Int }

pub spec fn Truth.exceeds(self, other: Truth) -> Bool {
  @word.bits > other.word.bits or (@word == other.word and @excess > other.excess)
}

// Whether the groups could truly have these sizes.
pub spec fn could_be(groups: [Group], truths: [Truth]) -> Bool {
  truths.size == groups.size and every number, group in groups {
    group.value.holds(truths[number].word)
      and if group.below is some(below) { below < number and truths[number].exceeds(truths[below]) }
  }
}

pub spec fn PeckingOrder.agrees_with(self, truths: [Truth]) -> Bool {
  could_be(@groups, truths) and lead_down(@jumps, truths)
}

spec fn lead_down(jumps: [Size], truths: [Truth]) -> Bool {
  jumps.size <= truths.size and every number, jump in jumps {
    jump == number or (jump < number and truths[number].exceeds(truths[jump]))
  }
}

pub spec fn are_narrowed(groups: [Group], before: [Group]) -> Bool {
  groups.size == before.size
    and every number, group in groups { group.value.is_within(before[number].value) }
}

pub fn PeckingOrder.new(take groups: List<Group>) -> PeckingOrder {
  claim are_narrowed(result.groups, old groups)
  claim every truths: List<Truth> {
    if could_be(old groups, truths) { result.agrees_with(truths) }
  }

  raise_lows(edit groups)
  lower_highs(edit groups)
  jumps = jumps_for(groups)
  PeckingOrder { groups, jumps }
}

fn raise_lows(edit groups: [Group]) {
  claim are_narrowed(groups, old groups)
  claim every truths: List<Truth> {
    if could_be(old groups, truths) { could_be(groups, truths) }
  }

  for number in 0..groups.size {
    below = groups[number].below else continue
    value = groups[number].value
    groups[number].value = Bracket { ..value, low: max(value.low, groups[below].value.low) }
  }
}

fn lower_highs(edit groups: [Group]) {
  claim are_narrowed(groups, old groups)
  claim every truths: List<Truth> {
    if could_be(old groups, truths) { could_be(groups, truths) }
  }

  for number in reverse 0..groups.size {
    below = groups[number].below else continue
    value = groups[below].value
    groups[below].value = Bracket { ..value, high: min(value.high, groups[number].value.high) }
  }
}

// Jumps are 1, 3, 7, 15... groups long, so that searching a path takes logarithmic time.
fn jumps_for(groups: [Group]) -> List<Size> {
  claim every truths: List<Truth> {
    if could_be(groups, truths) { lead_down(result, truths) }
  }

  var jumps = List<Size>(), lengths = List<Size>()
  for number, group in groups {
    (jump, length) = match group.below {
      none => (Size(number), 0)
      some(below) if lengths[below] == lengths[jumps[below]] =>
        (jumps[jumps[below]], 2 * lengths[below] + 1)
      some(below) => (below, 1)
    }

    jumps.push(jump)
    lengths.push(length)
  }

  jumps
}

// The first group on the path from `top` that's low enough. All after it have to be so too.
inline fn PeckingOrder.search(self, top: Size, is_low_enough: fn(Size) -> Bool) -> Size? {
  claim every truths: List<Truth> {
    if @agrees_with(truths) and result is some(found) and found != top {
      found < top < truths.size and truths[top].exceeds(truths[found])
    }
  }

  var at = top
  while not is_low_enough(at) {
    // Each step or jump leads to a group that's truly smaller.
    invariant every truths: List<Truth> {
      if @agrees_with(truths) and at != top {
        at < top < truths.size and truths[top].exceeds(truths[at])
      }
    }

    below = try @groups[at].below
    at = if is_low_enough(@jumps[at]) { below } else { @jumps[at] }
  }

  at
}

pub fn PeckingOrder.beats(self, group: Size, rival: Size) -> Bool {
  claim group < @groups.size and rival < @groups.size
  claim every truths: List<Truth> {
    if result and @agrees_with(truths) { truths[group].exceeds(truths[rival]) }
  }

  @groups[group].value.beats(@groups[rival].value)
    or (rival < group and @search(group, other => other <= rival) == rival)
}

// How many boasts one beats, and loses to, although their narrowed brackets overlap.
pub data CloseCalls { wins: Size, losses: Size }

// Returns them for each group.
pub fn PeckingOrder.close_calls(self) -> List<CloseCalls> {
  // How many boasts are on the path from each group down, with its own.
  var totals = List<Size>()
  for group in @groups { totals.push(group.size + total_from(group.below, totals)) }

  // A group's wins are handed down its path, and taken off again where the brackets take over.
  var handed_down = List.filled(@groups.size, 0)
  var calls = List.filled(@groups.size, CloseCalls { wins: 0, losses: 0 })
  for number, group in reverse @groups {
    clear = @search(number, other => group.value.beats(@groups[other].value))
    wins = total_from(group.below, totals) - total_from(clear, totals)
    calls[number] = CloseCalls { wins, losses: handed_down[number] }
    if group.below is some(below) { handed_down[below] += handed_down[number] + group.size }
    if clear is some(beaten) { handed_down[beaten] -= group.size }
  }

  calls
}

fn total_from(top: Size?, totals: [Size]) -> Size {
  if top is some(group) { totals[group] } else { 0 }
}
