// When only the top of a contest is listed, most boasts can just be counted. This tracks the level
// below which a boast is sure to lose to everyone who'll be listed.
import ./bracket { Bracket }
import ./word { Level, max_level }

// `counts` has how many contestants have their low word on each level, or is empty with no `top`.
pub type Cutoff { pub readonly level: Level = 0, top: Size, counts: List<Size> }

// With no `top`, it stays at level 0 and excludes nobody.
pub fn Cutoff.is_off(self) -> Bool { @level == 0 and @counts.is_empty() }

pub fn Cutoff.new(top: Size?) -> Cutoff {
  claim result.is_off() == (top is none)

  Cutoff { top: top else 0, counts: List.filled(if top is none { 0 } else { max_level + 1 }, 0) }
}

pub inline fn Cutoff.excludes(self, value: Bracket) -> Bool { value.high.level() < @level }

pub inline fn Cutoff.count(edit self, value: Bracket) {
  claim @level == old @level and @is_off() == (old self).is_off()

  if edit @counts.get(value.low.level()) is some(count) { count += 1 }
}

// Moves up as far as the contestants that have been counted allow. The last one listed needs a
// rival, so one more than `top` have to be above it. A level is left to spare, since a wide bracket
// may be listed above a narrow one that has a higher low word.
pub fn Cutoff.raise(edit self) {
  claim if (old self).is_off() { @is_off() }

  var above = 0
  for level in reverse @level + 1..@counts.size {
    above += @counts[level]
    if above > @top {
      @level = level - 1
      return
    }
  }
}
