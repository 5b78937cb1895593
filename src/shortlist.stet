// Picks out the lines that have to be worked out, when those below a cutoff level aren't wanted.
//
// A chain is a boast with the comebacks that follow it. It's left out only as a whole, since each
// of its boasts needs the one before.
import ./lines { Lines, might_say_that }
import ./skim { Skim, extra_levels, level_limit }
import ./word { Level }

// Under this cutoff, too few lines could be left out to pay for skimming.
const lowest_useful_level = level_limit(32)

pub type Shortlist { skim: Skim = Skim(), pub readonly indexes: List<Int> = [] }

pub fn Shortlist.new() -> Shortlist { Shortlist {} }

// Lists the lines' indexes, and returns how many boasts it left out. Those are all sure to be
// accepted, and to be below the cutoff.
pub fn Shortlist.make(edit self, lines: Lines, cutoff: Level) -> Size {
  // Each boast is either listed once or counted.
  claim is_rising_below(@indexes, lines.all.size)
  claim result + lines.boasts_among(@indexes) == lines.boast_count()
  claim if cutoff == 0 { result == 0 and @indexes == range_list(0, lines.all.size) }

  @indexes.clear()
  if cutoff < lowest_useful_level {
    for index in 0..lines.all.size { @indexes.push(index) }
    return 0
  }

  @skim.read(lines.text)

  // The latest chain starts at `first`, and its bytes may account for `room` levels.
  var left_out: Size = 0, first: Size = 0, boasts: Size = 0, is_all_sure = false, room = 0
  for index, line in lines.all {
    invariant first <= index and is_rising_below(@indexes, first)
    invariant left_out + lines.boasts_among(@indexes) == lines.boasts_among(range_list(0, first))
    invariant boasts == lines.boasts_among(range_list(first, index))

    // A comment begins with a space or a "#", and they're both below any name or number.
    glance = if lines.text[line.start] > '#' { @skim.glance(line) } else { :unsure }
    is_fresh = if glance is :unsure {
      said = lines.said(line) else continue
      not might_say_that(lines.text[said.boast.start..said.boast.end])
    } else {
      glance is not :comeback
    }

    prove lines.is_boast(index)
    if is_fresh {
      spec listed = @indexes
      prove range_list(0, index) == range_list(0, first) + range_list(first, index)
      left_out += @end_chain(first, index, boasts, is_all_sure)
      (first, boasts, is_all_sure, room) = (index, 0, true, cutoff)
      if glance is :tall {
        room -= extra_levels(lines.text[max(line.start, line.colon)..line.end])
      }
    }

    is_low = level_limit(line.end - lines.all[first].start) <= room
    is_all_sure = is_all_sure & (glance is not :unsure) & is_low
    boasts += 1
  }

  prove range_list(0, lines.all.size) == range_list(0, first) + range_list(first, lines.all.size)
  left_out + @end_chain(first, lines.all.size, boasts, is_all_sure)
}

// Returns how many boasts it left out.
inline fn Shortlist.end_chain(
  edit self,
  first: Size,
  end: Size,
  boasts: Size,
  is_all_sure: Bool,
) -> Size {
  claim result == if is_all_sure { boasts } else { 0 }
  claim @indexes == old @indexes + if is_all_sure { [] } else { range_list(first, end) }
  claim identical(@skim, old @skim)

  if is_all_sure { return boasts }
  for index in first..end { @indexes.push(index) }
  0
}

pub spec fn is_rising_below(indexes: [Int], end: Int) -> Bool {
  (every index in indexes { 0 <= index < end })
    and every j in 0..indexes.size, i in 0..j { indexes[i] < indexes[j] }
}
