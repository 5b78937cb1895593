// Picks out the lines that have to be worked out, when those below a cutoff level aren't wanted.
//
// A chain is a boast with the comebacks that follow it. It's left out only as a whole, since each
// of its boasts needs the one before.
import ./lines { Lines, might_say_that }
import ./skim { Skim, extra_levels, level_limit }
import ./word { Level }

// Under this cutoff, too few lines could be left out to pay for skimming.
const lowest_useful_level = level_limit(32)

pub type Shortlist { skim: Skim = Skim(), pub readonly indexes: List<Size> = [] }

pub fn Shortlist.new() -> Shortlist { Shortlist {} }

// Lists the lines' indexes, and returns how many boasts it left out. Those are all sure to be
// accepted, and to be below the cutoff.
pub fn Shortlist.make(edit self, lines: Lines, cutoff: Level) -> Size {
  @indexes.clear()
  if cutoff < lowest_useful_level {
    for index in 0..lines.all.size { @indexes.push(index) }
    return 0
  }

  @skim.read(lines.text)

  // The latest chain starts at `first`, and its bytes may account for `room` levels.
  var left_out: Size = 0, first: Size = 0, boasts: Size = 0, is_all_sure = false, room = 0
  for index, line in lines.all {
    // A comment begins with a space or a "#", and they're both below any name or number.
    glance = if lines.text[line.start] > '#' { @skim.glance(line) } else { :unsure }
    is_fresh = if glance is :unsure {
      said = lines.said(line) else continue
      not might_say_that(lines.text[said.boast.start..said.boast.end])
    } else {
      glance is not :comeback
    }

    if is_fresh {
      left_out += @end_chain(first, index, boasts, is_all_sure)
      (first, boasts, is_all_sure, room) = (index, 0, true, cutoff)
      if glance is :tall {
        room -= extra_levels(lines.text[max(line.start, line.colon)..line.end])
      }
    }

    is_low = level_limit(line.end - lines.all[first].start) <= room
    is_all_sure = is_all_sure & (glance is not :unsure) & is_low
    boasts += 1
  }

  left_out + @end_chain(first, lines.all.size, boasts, is_all_sure)
}

// Returns how many boasts it left out.
inline fn Shortlist.end_chain(
  edit self,
  first: Size,
  end: Size,
  boasts: Size,
  is_all_sure: Bool,
) -> Size {
  if is_all_sure { return boasts }
  for index in first..end { @indexes.push(index) }
  0
}
