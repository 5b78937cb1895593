// Picks out the lines that have to be worked out, when those below a cutoff level aren't wanted.
//
// A follow-up is a boast that says "that", or a phrase that stands for it, and a chain is a boast
// with its follow-ups. A chain is left out only as a whole, since each of its boasts needs the one
// before.
import ./cues { has_cue, scan_for_cue }
import ./lines { Lines }
import ./skim { Glance, Skim, extra_levels, level_limit }
import ./word { Level }

// Under this cutoff, too few lines could be left out to pay for skimming.
const lowest_useful_level = level_limit(32)

pub type Shortlist { skim: Skim = Skim(), pub readonly indexes: List<Int> = [] }

pub fn Shortlist.new() -> Shortlist { Shortlist {} }

// Lists the lines' indexes, and returns how many boasts it left out. Those are all sure to be
// accepted, and to be below the cutoff.
pub fn Shortlist.make(edit self, lines: Lines, cutoff: Level) -> Size {
  // Each boast is either listed once or counted.
  claim is_rising_below(@indexes, lines.all.size)
  claim result + lines.boasts_among(@indexes) == lines.boast_count()
  claim if cutoff == 0 { result == 0 and @indexes == range_list(0, lines.all.size) }

  // A boast is left out only at the end of a run that the skim is sure of and finds low enough.
  claim every last in 0..lines.all.size {
    if is_left_out(lines, @indexes, last) { ends_a_low_chain(lines, @skim, last, cutoff) }
  }

  claim has_every_second_colon(lines, @indexes, lines.all.size)

  // A listed boast that might say "that" always has the boast before it listed too.
  claim are_chains_whole(lines, @skim, @indexes)

  @indexes.clear()
  if cutoff < lowest_useful_level {
    for index in 0..lines.all.size { @indexes.push(index) }
    return 0
  }

  @skim.read(lines.text)
  spec skim = @skim

  // The latest chain starts at `first`, and its bytes may account for `room` levels.
  var left_out: Size = 0, first: Size = 0, boasts: Size = 0, is_all_sure = false, room = 0
  for index, line in lines.all {
    invariant first <= index and is_rising_below(@indexes, first)
    invariant left_out + lines.boasts_among(@indexes) == lines.boasts_among(range_list(0, first))
    invariant boasts == lines.boasts_among(range_list(first, index))
    invariant every last in 0..first {
      if is_left_out(lines, @indexes, last) { ends_a_low_chain(lines, skim, last, cutoff) }
    }

    invariant has_every_second_colon(lines, @indexes, first)
    invariant identical(@skim, skim) and are_chains_whole(lines, skim, @indexes)
    invariant first == 0 or starts_afresh(lines, skim, first)
    invariant if is_all_sure {
      first < index
        and glance_on(lines, skim, first) is :fresh | :tall
        and every later in first + 1..index {
          if lines.is_boast(later) { glance_on(lines, skim, later) is :follow_up }
        }
    }

    invariant if is_all_sure {
      room == cutoff - tall_levels(lines, skim, first) and every last in first..index {
        if lines.is_boast(last) { is_low_chain(lines, skim, first, last, cutoff) }
      }
    }

    // A comment begins with a space or a "#", and they're both below any name or number.
    glance = if lines.text[line.start] > '#' { @skim.glance(line) } else { :unsure }
    is_fresh = if glance is :unsure {
      said = lines.said(line) else continue
      not scan_for_cue(lines.text[said.boast.start..said.boast.end])
    } else {
      glance is not :follow_up
    }

    prove lines.is_boast(index)
    if is_fresh {
      prove range_list(0, index) == range_list(0, first) + range_list(first, index)
      left_out += @end_chain(first, index, boasts, is_all_sure)
      (first, boasts, is_all_sure, room) = (index, 0, true, cutoff)
      if glance is :tall { room -= extra_levels(lines.text[line.boast_start..line.end]) }
    }

    is_low = level_limit(line.end - lines.all[first].start) <= room
    is_all_sure = is_all_sure & (glance is not :unsure) & is_low
    boasts += 1
  }

  prove range_list(0, lines.all.size) == range_list(0, first) + range_list(first, lines.all.size)
  left_out + @end_chain(first, lines.all.size, boasts, is_all_sure)
}

// Returns how many boasts it left out.
inline fn Shortlist.end_chain(
  edit self,
  first: Size,
  end: Size,
  boasts: Size,
  is_all_sure: Bool,
) -> Size {
  claim result == if is_all_sure { boasts } else { 0 }
  claim @indexes == old @indexes + if is_all_sure { [] } else { range_list(first, end) }
  claim identical(@skim, old @skim)

  if is_all_sure { return boasts }
  for index in first..end { @indexes.push(index) }
  0
}

pub spec fn is_rising_below(indexes: [Int], end: Int) -> Bool {
  (every index in indexes { 0 <= index < end })
    and every j in 0..indexes.size, i in 0..j { indexes[i] < indexes[j] }
}

spec fn is_left_out(lines: Lines, indexes: [Int], index: Int) -> Bool {
  lines.is_boast(index) and not indexes.has(index)
}

// No boast before `end` is left out if its line has a second colon.
spec fn has_every_second_colon(lines: Lines, indexes: [Int], end: Int) -> Bool {
  every index, line in lines.all {
    if index < end and line.has_second_colon { not is_left_out(lines, indexes, index) }
  }
}

spec fn glance_on(lines: Lines, skim: Skim, index: Int) -> Glance {
  line = lines.all.get(index) else return :unsure
  if lines.text.get(line.start) is some(byte) and byte > '#' {
    skim.glance_at(line)
  } else {
    :unsure
  }
}

spec fn starts_afresh(lines: Lines, skim: Skim, index: Int) -> Bool {
  lines.is_boast(index) and match glance_on(lines, skim, index) {
    :fresh | :tall => true
    :follow_up => false
    :unsure =>
      lines.said(lines.all[index]) is some(said) and not has_cue(said.boast.bytes_of(lines.text))
  }
}

spec fn are_chains_whole(lines: Lines, skim: Skim, indexes: [Int]) -> Bool {
  every index in indexes, before in 0..index {
    is_next = lines.is_boast(index)
      and every between in before + 1..index { not lines.is_boast(between) }
    if is_next and is_left_out(lines, indexes, before) { starts_afresh(lines, skim, index) }
  }
}

spec fn ends_a_low_chain(lines: Lines, skim: Skim, last: Int, cutoff: Level) -> Bool {
  any first in 0..last + 1 { is_low_chain(lines, skim, first, last, cutoff) }
}

// A sure boast and then sure follow-ups, with too few bytes among them to reach the cutoff.
spec fn is_low_chain(lines: Lines, skim: Skim, first: Int, last: Int, cutoff: Level) -> Bool {
  if not (0 <= first <= last < lines.all.size) { return false }
  bytes = Size.of(lines.all[last].end - lines.all[first].start) else return false
  glance_on(lines, skim, first) is :fresh | :tall
    and level_limit(bytes) + tall_levels(lines, skim, first) <= cutoff
    and every index in first + 1..last + 1 {
      if lines.is_boast(index) { glance_on(lines, skim, index) is :follow_up }
    }
}

spec fn tall_levels(lines: Lines, skim: Skim, index: Int) -> Int {
  if glance_on(lines, skim, index) is not :tall { return 0 }
  line = lines.all[index]
  extra_levels(lines.text.slice(line.boast_start, line.end) else [])
}
