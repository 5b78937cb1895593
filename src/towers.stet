// Builds the same towers as tower.stet, but remembers the first storeys on each base.
import ./bracket { Bracket }
import ./memo { Key, Memo }
import ./tower { Height, Unsettled, height_in, is_soaring, is_too_tall, is_tower, soar, storey }
import ./word { TooTall, one }

// Most towers have taken off well before this.
const most_storeys_kept = 16
const most_remembered = 4096

// `storeys` has the towers of height 1, 2, 3 and so on for each base.
pub type Towers { heights: Memo<Height> = Memo(), storeys: Memo<List<Bracket>> = Memo() }
  claim every (key, height) in @heights.entries { is_height_for(key, height) }
  claim every (key, built) in @storeys.entries { are_storeys_for(key, built) }

spec fn is_height_for(key: Key, height: Height) -> Bool {
  every storeys: Bracket {
    if Key.of(storeys) == key { height == height_in(storeys) }
  }
}

spec fn are_storeys_for(key: Key, built: [Bracket]) -> Bool {
  built.size >= 1
    and Key.of(built[0]) == key
    and every i in 0..built.size { storey(built[0], i + 1) == built[i] }
}

pub fn Towers.new() -> Towers { Towers {} }

// `storeys` has to be the bracket of a whole number.
pub fn Towers.build(edit self, base: Bracket, storeys: Bracket) -> Bracket
    fails TooTall | Unsettled {
  claim if succeeds { is_tower(base, height_in(storeys), result) }
  claim if fails TooTall(_) { is_too_tall(base, height_in(storeys)) }
  claim if fails Unsettled(_) {
    not height_in(storeys).is_exact or height_in(storeys).least > 100_000
  }

  height = @height(storeys)
  if base.low <= one or not height.is_exact { return tower.tower(base, storeys) }

  number = @storeys.find(Key.of(base)) else {
    @storeys.forget_if_over(most_remembered)
    @storeys.add(Key.of(base), [base])
  }

  edit built = @storeys.at(number)
  while built.size < height.least {
    invariant built.size >= 1 and built[0] == base and are_storeys_for(Key.of(base), built)

    top = built[built.size - 1]
    if is_soaring(base, top) { return soar(top, height.least - built.size) }

    next = base.to_the(top)
    below = built.get(built.size - 2) else bracket.exactly(one)
    if next.is_within(below) or built.size == most_storeys_kept {
      return tower.tower(base, storeys)
    }

    built.push(next)
  }

  built[height.least - 1]
}

inline fn Towers.height(edit self, storeys: Bracket) -> Height {
  claim result == height_in(storeys)

  if @heights.find(Key.of(storeys)) is some(number) { return @heights.at(number) }
  @heights.forget_if_over(most_remembered)
  @heights.at(@heights.add(Key.of(storeys), height_in(storeys)))
}
