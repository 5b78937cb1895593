// Builds the same towers as tower.stet, but remembers the first storeys on each base.
import ./bracket { Bracket }
import ./memo { Key, Memo }
import ./tower { Height, Unsettled, height_in, is_soaring, soar }
import ./word { TooTall, one }

// Most towers have taken off well before this.
const most_storeys_kept = 16
const most_remembered = 4096

// `storeys` has the towers of height 1, 2, 3 and so on for each base.
pub type Towers { heights: Memo<Height> = Memo(), storeys: Memo<List<Bracket>> = Memo() }

pub fn Towers.new() -> Towers { Towers {} }

// `storeys` has to be the bracket of a whole number.
pub fn Towers.build(edit self, base: Bracket, storeys: Bracket) -> Bracket
    fails TooTall | Unsettled {
  height = @height(storeys)
  if base.low <= one or not height.is_exact { return tower.tower(base, storeys) }

  number = @storeys.find(Key.of(base)) else {
    @storeys.forget_if_over(most_remembered)
    @storeys.add(Key.of(base), [base])
  }

  edit built = @storeys.at(number)
  while built.size < height.least {
    top = built[built.size - 1]
    if is_soaring(base, top) { return soar(top, height.least - built.size) }

    next = base.to_the(top)
    below = built.get(built.size - 2) else bracket.exactly(one)
    if next.is_within(below) or built.size == most_storeys_kept {
      return tower.tower(base, storeys)
    }

    built.push(next)
  }

  built[height.least - 1]
}

inline fn Towers.height(edit self, storeys: Bracket) -> Height {
  if @heights.find(Key.of(storeys)) is some(number) { return @heights.at(number) }
  @heights.forget_if_over(most_remembered)
  @heights.at(@heights.add(Key.of(storeys), height_in(storeys)))
}
