// Keeps the results of a contest, or of a block of its lines: who was accepted, and who was
// refused.
import ./boast { Refusal }
import ./bracket { Bracket }
import ./page { Contestant, Page, Record }
import ./plea { Plea }
import ./word { Level }

// The name is empty if the line has none.
pub data Refused { line: Int, name: Text, boast: Text, refusal: Refusal }

// Where a contestant is kept: its page's number, and then 16 bits for its start in that page.
// Those who spoke earlier have lower seats.
pub type Seat = Size

pub type Contest {
  pages: List<Page> = [],
  counts_before: List<Size> = [],  // For each page, how many contestants are in the earlier ones.
  pub readonly refused: List<Refused> = [],
  pub readonly seated_count: Size = 0,

  // For an appeal, each seated contestant's plea, in the order that they spoke.
  pub readonly pleas: List<Plea> = [],

  // These boasts were accepted, but weren't kept, since they're all below the cutoff level.
  pub readonly outranked_count: Size = 0,
  pub readonly cutoff_level: Level = 0,
  pub readonly line_count: Size = 0,

  // Everyone's seat, in the order that they spoke.
  pub readonly seats: ProofOnly<List<Int>> = proof_only([]),

  // Those of the outranked boasts that were worked out, and not just skimmed.
  pub readonly outranked: ProofOnly<List<Record>> = proof_only([]),
}
  claim @seats.size == @seated_count and are_seats_of(@pages, @counts_before, @seats)
  claim every j in 0..@seats.size, i in 0..j { @seats[i] < @seats[j] }
  claim every seat in @seats { 0 <= seat < @pages.size * 65_536 }
  claim @outranked.size <= @outranked_count
  claim every record in @outranked { record.value.high.level() < @cutoff_level }

spec fn are_seats_of(pages: [Page], counts_before: [Size], seats: [Int]) -> Bool {
  counts_before.size == pages.size
    and (counts_before.first() else seats.size) == 0
    and every number in 0..pages.size {
      (starts, before) = (pages[number].starts, counts_before[number])
      starts.size > 0
        and before + starts.size <= seats.size
        and before + starts.size == (counts_before.get(number + 1) else seats.size)
        and every k in 0..starts.size { seats[before + k] == number * 65_536 + starts[k] }
    }
}

pub spec fn Contest.record(self, seat: Int) -> Record { record_in(@pages, seat) }

spec fn record_in(pages: [Page], seat: Int) -> Record {
  if 0 <= seat and seat / 65_536 < pages.size {
    return pages[seat / 65_536].record(u16(seat % 65_536))
  }

  Record { value: bracket.exactly(word.one), line: 0, name: [], boast: [] }
}

// The seated contestants, in the order that they spoke.
pub spec fn Contest.records(self) -> [Record] { @seats.map(seat => @record(seat)) }

pub spec fn Contest.values(self) -> [Bracket] { @seats.map(seat => @record(seat).value) }

pub fn Contest.new() -> Contest { Contest {} }

// Starts the contest of a block's lines. `skimmed` of its boasts are outranked already.
pub fn Contest.for_block(line_count: Size, cutoff_level: Level, skimmed: Size) -> Contest {
  Contest { line_count, cutoff_level, outranked_count: skimmed }
}

pub fn Contest.ranked_count(self) -> Int { @seated_count + @outranked_count }

pub fn Contest.add_page(edit self, take page: Page) {
  require @pages.size < 1 << 40  // Its seats have to fit in a Seat.

  claim @records() == (old self).records() + (old page).records()

  if page.starts.is_empty() { return }
  @seats = proof_only(@seats + page.starts.map(start => Seat(@pages.size * 65_536 + start)))
  @counts_before.push(@seated_count)
  @seated_count += page.starts.size
  @pages.push(page)
}

// Counts a boast that was worked out, and is below the cutoff.
pub inline fn Contest.add_outranked(edit self, record: ProofOnly<Record>) {
  proved require record.value.high.level() < @cutoff_level

  @outranked_count += 1
  @outranked = proof_only(@outranked + [record])
}

pub fn Contest.add_refused(edit self, take refused: Refused) { @refused.push(refused) }

pub fn Contest.add_pleas(edit self, take pleas: List<Plea>) { @pleas.append(pleas) }

// Adds the contest that was heard in the lines after this one's.
pub fn Contest.append(edit self, take later: Contest) {
  // Everyone in both is kept, and only the later one's line numbers change.
  claim @records() == (old self).records() + moved_down((old later).records(), old @line_count)
  claim @outranked == old @outranked + moved_down(old later.outranked, old @line_count)
  claim @outranked_count == old @outranked_count + old later.outranked_count
  claim @refused.size == old @refused.size + old later.refused.size
  claim @refused.starts_with(old @refused)
  claim every i, was in old later.refused {
    now = @refused[old @refused.size + i]
    now.line == was.line + old @line_count and now == Refused { ..was, line: now.line }
  }

  claim @line_count == old @line_count + old later.line_count

  spec (earlier, added) = (@records(), moved_down(later.records(), @line_count))
  spec outranked = @outranked + moved_down(later.outranked, @line_count)
  spec counts = later.counts_before + [later.seated_count]
  for number, page in take later.pages {
    invariant @records() == earlier + added[..counts[number]]

    var moved = page
    moved.move_down(@line_count)
    prove moved.records() == added[counts[number]..counts[number + 1]]
    @add_page(moved)
  }

  for edit refused in later.refused { refused.line += @line_count }
  @refused.append(take later.refused)
  @pleas.append(take later.pleas)
  @outranked_count += later.outranked_count
  @cutoff_level = max(@cutoff_level, later.cutoff_level)
  @outranked = proof_only(outranked)
  @line_count += later.line_count
}

pub spec fn moved_down(records: [Record], lines: Int) -> [Record] {
  records.map(record => record.moved_down(lines))
}

// Every seat is below this.
pub fn Contest.seat_limit(self) -> Size {
  claim every seat in @seats { seat < result }

  @pages.size << 16
}

pub inline fn Contest.page(self, seat: Seat) -> read Page { @pages[seat >> 16] }

pub inline fn Contest.value(self, seat: Seat) -> Bracket {
  claim result == @record(seat).value

  @page(seat).value(u16.wrap(seat))
}

pub inline fn Contest.contestant(self, seat: Seat) -> Contestant {
  claim @is_described_by(seat, result)

  @page(seat).contestant(u16.wrap(seat))
}

pub spec fn Contest.is_described_by(self, seat: Seat, contestant: Contestant) -> Bool {
  seat / 65_536 < @pages.size
    and @pages[seat / 65_536].is_described_by(u16(seat % 65_536), contestant)
}

pub inline fn Contest.prefetch_value(self, seat: Seat) {
  @page(seat).bytes.prefetch(u16.wrap(seat))
}

// Most records are within three cache lines.
pub inline fn Contest.prefetch_record(self, seat: Seat) {
  (bytes, start) = (@page(seat).bytes[..], Int(u16.wrap(seat)))
  for line in 0..3 { bytes.prefetch(start + 64 * line) }
}

// Visits `count` contestants in the order that they spoke, after skipping `skipped`. `f` gets a
// number that counts from 0.
pub inline fn Contest.each_value(self, skipped: Size, count: Size, f: fn(Int, Seat, Bracket)) {
  proved require skipped + count <= @seats.size

  var number = @counts_before.partition_point(before => before <= skipped) - 1, visited = 0
  while visited < count {
    invariant 0 <= visited
    invariant if 0 <= number < @pages.size and visited < count {
      0 <= skipped + visited - @counts_before[number] <= @pages[number].starts.size
    }

    page = @pages[number]
    unvisited = page.starts[skipped + visited - @counts_before[number]..]
    spec before = visited
    for k, start in unvisited.first_items(count - visited) {
      invariant visited == before + k

      prove skipped + visited < @seats.size and @seats[skipped + visited] == (number << 16) + start
      prove page.record(start) == @record(@seats[skipped + visited])
      page.bytes.prefetch(Int(start) + 2048)
      f(visited, (number << 16) + start, page.value(start))
      visited += 1
    }

    number += 1
  }
}
