// Hears a contest's boasts, a block of lines at a time.
import ./boast { Batch, Refusal }
import ./bracket { Bracket }
import ./cutoff { Cutoff }
import ./lines { Lines, Said }
import ./page { Contestant, Page, Record, record_of }
import ./plea { Plea }
import ./shortlist { Shortlist }
import ./span { text_of }
import ./tokens { Tokens }
import ./word { Level }

// The name is empty if the line has none.
pub data Refused { line: Int, name: Text, boast: Text, refusal: Refusal }

// Where a contestant is kept: its page's number, and then 16 bits for its start in that page.
// Those who spoke earlier have lower seats.
pub type Seat = Size

pub type Contest {
  pages: List<Page> = [],
  counts_before: List<Size> = [],  // For each page, how many contestants are in the earlier ones.
  pub readonly refused: List<Refused> = [],
  pub readonly seated_count: Size = 0,

  // For an appeal, each seated contestant's plea, in the order that they spoke.
  pub readonly pleas: List<Plea> = [],

  // These boasts were accepted, but weren't kept, since they're all below the cutoff level.
  pub readonly outranked_count: Size = 0,
  pub readonly cutoff_level: Level = 0,
  pub readonly line_count: Size = 0,

  // Everyone's seat, in the order that they spoke.
  pub readonly seats: ProofOnly<List<Int>> = proof_only([]),

  // Those of the outranked boasts that were worked out, and not just skimmed.
  pub readonly outranked: ProofOnly<List<Record>> = proof_only([]),
}
  claim @seats.size == @seated_count and are_seats_of(@pages, @counts_before, @seats)
  claim every j in 0..@seats.size, i in 0..j { @seats[i] < @seats[j] }
  claim every seat in @seats { 0 <= seat < @pages.size * 65_536 }
  claim @outranked.size <= @outranked_count
  claim every record in @outranked { record.value.high.level() < @cutoff_level }

spec fn are_seats_of(pages: [Page], counts_before: [Size], seats: [Int]) -> Bool {
  counts_before.size == pages.size
    and (counts_before.first() else seats.size) == 0
    and every number in 0..pages.size {
      (starts, before) = (pages[number].starts, counts_before[number])
      starts.size > 0
        and before + starts.size <= seats.size
        and before + starts.size == (counts_before.get(number + 1) else seats.size)
        and every k in 0..starts.size { seats[before + k] == number * 65_536 + starts[k] }
    }
}

pub spec fn Contest.record(self, seat: Int) -> Record { record_in(@pages, seat) }

spec fn record_in(pages: [Page], seat: Int) -> Record {
  if 0 <= seat and seat / 65_536 < pages.size {
    return pages[seat / 65_536].record(u16(seat % 65_536))
  }

  Record { value: bracket.exactly(word.one), line: 0, name: [], boast: [] }
}

// The seated contestants, in the order that they spoke.
pub spec fn Contest.records(self) -> [Record] { @seats.map(seat => @record(seat)) }

pub spec fn Contest.values(self) -> [Bracket] { @seats.map(seat => @record(seat).value) }

pub fn Contest.new() -> Contest { Contest {} }

pub fn Contest.ranked_count(self) -> Int { @seated_count + @outranked_count }

pub fn Contest.add_page(edit self, take page: Page) {
  require @pages.size < 1 << 40  // Its seats have to fit in a Seat.

  claim @records() == (old self).records() + (old page).records()

  if page.starts.is_empty() { return }
  @seats = proof_only(@seats + page.starts.map(start => Seat(@pages.size * 65_536 + start)))
  @counts_before.push(@seated_count)
  @seated_count += page.starts.size
  @pages.push(page)
}

// Adds the contest that was heard in the lines after this one's.
pub fn Contest.append(edit self, take later: Contest) {
  // Everyone in both is kept, and only the later one's line numbers change.
  claim @records() == (old self).records() + moved_down((old later).records(), old @line_count)
  claim @outranked == old @outranked + moved_down(old later.outranked, old @line_count)
  claim @outranked_count == old @outranked_count + old later.outranked_count
  claim @refused.size == old @refused.size + old later.refused.size
  claim @refused.starts_with(old @refused)
  claim every i, was in old later.refused {
    now = @refused[old @refused.size + i]
    now.line == was.line + old @line_count and now == Refused { ..was, line: now.line }
  }

  claim @line_count == old @line_count + old later.line_count

  spec (earlier, added) = (@records(), moved_down(later.records(), @line_count))
  spec outranked = @outranked + moved_down(later.outranked, @line_count)
  spec counts = later.counts_before + [later.seated_count]
  for number, page in take later.pages {
    invariant @records() == earlier + added[..counts[number]]

    var moved = page
    moved.move_down(@line_count)
    prove moved.records() == added[counts[number]..counts[number + 1]]
    @add_page(moved)
  }

  for edit refused in later.refused { refused.line += @line_count }
  @refused.append(take later.refused)
  @pleas.append(take later.pleas)
  @outranked_count += later.outranked_count
  @cutoff_level = max(@cutoff_level, later.cutoff_level)
  @outranked = proof_only(outranked)
  @line_count += later.line_count
}

pub spec fn moved_down(records: [Record], lines: Int) -> [Record] {
  records.map(record => record.moved_down(lines))
}

// Every seat is below this.
pub fn Contest.seat_limit(self) -> Size {
  claim every seat in @seats { seat < result }

  @pages.size << 16
}

pub inline fn Contest.page(self, seat: Seat) -> read Page { @pages[seat >> 16] }

pub inline fn Contest.value(self, seat: Seat) -> Bracket {
  claim result == @record(seat).value

  @page(seat).value(u16.wrap(seat))
}

pub inline fn Contest.contestant(self, seat: Seat) -> Contestant {
  claim @is_described_by(seat, result)

  @page(seat).contestant(u16.wrap(seat))
}

pub spec fn Contest.is_described_by(self, seat: Seat, contestant: Contestant) -> Bool {
  seat / 65_536 < @pages.size
    and @pages[seat / 65_536].is_described_by(u16(seat % 65_536), contestant)
}

pub inline fn Contest.prefetch_value(self, seat: Seat) {
  @page(seat).bytes.prefetch(u16.wrap(seat))
}

// Most records are within three cache lines.
pub inline fn Contest.prefetch_record(self, seat: Seat) {
  (bytes, start) = (@page(seat).bytes[..], Int(u16.wrap(seat)))
  for line in 0..3 { bytes.prefetch(start + 64 * line) }
}

// Visits `count` contestants in the order that they spoke, after skipping `skipped`. `f` gets a
// number that counts from 0.
pub inline fn Contest.each_value(self, skipped: Size, count: Size, f: fn(Int, Seat, Bracket)) {
  proved require skipped + count <= @seats.size

  var number = @counts_before.partition_point(before => before <= skipped) - 1, visited = 0
  while visited < count {
    invariant 0 <= visited
    invariant if 0 <= number < @pages.size and visited < count {
      0 <= skipped + visited - @counts_before[number] <= @pages[number].starts.size
    }

    page = @pages[number]
    unvisited = page.starts[skipped + visited - @counts_before[number]..]
    spec before = visited
    for k, start in unvisited.first_items(count - visited) {
      invariant visited == before + k

      prove skipped + visited < @seats.size and @seats[skipped + visited] == (number << 16) + start
      prove page.record(start) == @record(@seats[skipped + visited])
      page.bytes.prefetch(Int(start) + 2048)
      f(visited, (number << 16) + start, page.value(start))
      visited += 1
    }

    number += 1
  }
}

const boasts_per_batch = 4096

// Keeps what it has learned, and its scratch space, from one block to the next.
pub type Listener {
  cutoff: Cutoff,
  shortlist: Shortlist = Shortlist(),
  is_appeal: Bool,
  batch: Batch,
  waiting: List<(Int, Said)> = [],
  page: Page = Page(),
}

// If there's a `top`, it only has to keep those who might be listed in the first `top` places.
pub fn Listener.new(top: Size? = none, is_appeal: Bool = false) -> Listener {
  claim result.keeps_everyone() == (top is none)

  Listener { cutoff: Cutoff(top), is_appeal, batch: Batch(is_appeal) }
}

pub spec fn Listener.keeps_everyone(self) -> Bool { @cutoff.is_off() }

// Hears the lines as a contest of their own.
pub fn Listener.hear(edit self, lines: Lines) -> Contest {
  // Every boast is either ranked or refused.
  claim result.ranked_count() + result.refused.size == lines.boast_count()

  // One that isn't skimmed gets exactly one ruling, and no other line gets any.
  claim every index: Int {
    rulings_on(index + 1, result.records(), result.outranked, result.refused)
      == Int(lines.is_boast(index) and @shortlist.indexes.has(index))
  }

  // A boast whose line has a second colon is refused, so it's neither ranked nor just counted.
  claim every index, line in lines.all {
    if lines.is_boast(index) and line.has_second_colon { refuses(result.refused, index + 1) }
  }

  // With no `top`, nobody is skimmed or outranked.
  claim if (old self).keeps_everyone() {
    @keeps_everyone()
      and result.outranked_count == 0
      and @shortlist.indexes == range_list(0, lines.all.size)
  }

  claim result.line_count == lines.all.size

  var contest = Contest { line_count: lines.all.size, cutoff_level: @cutoff.level }
  @batch.restart(none)
  @waiting.clear()
  @page.clear()
  contest.outranked_count = @shortlist.make(lines, @cutoff.level)
  spec (skimmed, indexes) = (contest.outranked_count, @shortlist.indexes)
  for i in 0..@shortlist.indexes.size {
    invariant @ruled_count(contest) + @waiting.size == skimmed + lines.boasts_among(indexes[..i])
    invariant every index: Int {
      @rulings_so_far(contest, index + 1) + times_waiting(@waiting, index + 1)
        == Int(lines.is_boast(index) and indexes[..i].has(index))
    }

    invariant @batch.size() == @waiting.size
    invariant every index in indexes[..i] {
      if lines.is_boast(index) and lines.all[index].has_second_colon {
        refuses(contest.refused, index + 1) or @will_refuse(index + 1)
      }
    }

    index = @shortlist.indexes[i]
    said = lines.said(lines.all[index]) else continue
    if lines.all[index].has_second_colon {
      @batch.refuse_unread(:second_colon)
    } else {
      @batch.read(Tokens.within(lines.text, said.boast.start, said.boast.end))
    }

    @waiting.push((index + 1, said))
    if @waiting.size == boasts_per_batch { @judge(lines.text, edit contest) }
  }

  @judge(lines.text, edit contest)
  contest.add_page(@page.turn())
  @cutoff.raise()
  contest
}

// Rules on the boasts that are waiting.
fn Listener.judge(edit self, text: [u8], edit contest: Contest) {
  proved require contest.cutoff_level == @cutoff.level

  // Each gets one ruling, and the earlier rulings are left as they were.
  claim @ruled_count(contest) == (old self).ruled_count(old contest) + old @waiting.size
  claim every line: Int {
    @rulings_so_far(contest, line + 1)
      == (old self).rulings_so_far(old contest, line + 1) + times_waiting(old @waiting, line + 1)
  }

  claim every line: Int {
    if (old self).will_refuse(line) { refuses(contest.refused, line) }
  }

  claim @carries_on_from(contest, old self, old contest) and @waiting.is_empty()
  claim @batch.size() == 0

  @batch.judge()
  for number in 0..@waiting.size {
    invariant @waiting == old @waiting and @carries_on_from(contest, old self, old contest)
    invariant @ruled_count(contest) == (old self).ruled_count(old contest) + number
    invariant every line: Int {
      @rulings_so_far(contest, line + 1)
        == (old self).rulings_so_far(old contest, line + 1)
          + times_waiting(@waiting[..number], line + 1)
    }

    invariant every k, (line, _) in @waiting {
      if (old @batch).is_refused(k) {
        if k < number { refuses(contest.refused, line) } else { @batch.is_refused(k) }
      }
    }

    (line, said) = @waiting[number]
    prove @waiting[..number + 1] == @waiting[..number] + [(line, said)]
    @record(number, line, text, said, edit contest)
  }

  @waiting.clear()
  @batch.restart(@batch.last_amount())
}

// Records the batch's ruling on one of its boasts.
inline fn Listener.record(
  edit self,
  number: Int,
  line: Int,
  text: [u8],
  said: Said,
  edit contest: Contest,
) {
  proved require contest.cutoff_level == @cutoff.level

  // It goes on the end of just one list, with its own value or its own reason.
  claim match (old @batch).ruling(number) {
    :accepted(amount) => {
      heard = [record_of(amount.value, line, text, said)]
      is_low = amount.value.high.level() < contest.cutoff_level
      @seated(contest) == (old self).seated(old contest) + if is_low { [] } else { heard }
        and contest.outranked == old contest.outranked + if is_low { heard } else { [] }
        and contest.outranked_count == old contest.outranked_count + Int(is_low)
        and contest.refused == old contest.refused
    }
    :refused(refusal) => {
      contest.refused.last() is some(last)
        and last.line == line
        and last.refusal == refusal
        and contest.refused == old contest.refused + [last]
        and @seated(contest) == (old self).seated(old contest)
        and contest.outranked == old contest.outranked
        and contest.outranked_count == old contest.outranked_count
    }
  }

  claim @carries_on_from(contest, old self, old contest) and @waiting == old @waiting

  match @batch.ruling(number) {
    :accepted(amount) if @cutoff.excludes(amount.value) => {
      contest.outranked_count += 1
      contest.outranked =
        proof_only(contest.outranked + [record_of(amount.value, line, text, said)])
    }
    :accepted(amount) => {
      @cutoff.count(amount.value)
      if @is_appeal {
        contest.pleas.push(Plea { tally: amount.tally(), reply: @batch.reply(number) })
      }

      if not @page.has_room(line) { contest.add_page(@page.turn()) }
      @page.add(line, text, said, amount.value)
      spec records = @page.records()
      @batch.each_lost(number, step => {
        invariant @page.records() == records

        @page.add_lost(step, amount.value)
      })
    }
    :refused(refusal) => {
      (name, boast) = (text_of(text, said.name), text_of(text, said.boast))
      contest.refused.push(Refused { line, name, boast, refusal })
    }
  }
}

// Includes those on the page that's still being written.
spec fn Listener.seated(self, contest: Contest) -> [Record] { contest.records() + @page.records() }

spec fn Listener.ruled_count(self, contest: Contest) -> Int {
  @seated(contest).size + contest.outranked_count + contest.refused.size
}

spec fn Listener.rulings_so_far(self, contest: Contest, line: Int) -> Int {
  rulings_on(line, @seated(contest), contest.outranked, contest.refused)
}

spec fn rulings_on(line: Int, seated: [Record], outranked: [Record], refused: [Refused]) -> Int {
  seated.count(one => one.line == line)
    + outranked.count(one => one.line == line)
    + refused.count(one => one.line == line)
}

spec fn refuses(refused: [Refused], line: Int) -> Bool {
  any one in refused { one.line == line }
}

// Whether this line's boast is waiting, and was refused as it was read.
spec fn Listener.will_refuse(self, line: Int) -> Bool {
  any number in 0..@waiting.size { @waiting[number].0 == line and @batch.is_refused(number) }
}

spec fn times_waiting(waiting: [(Int, Said)], line: Int) -> Int {
  waiting.count(one => one.0 == line)
}

// Whether nothing has changed since then, except that rulings have been added.
spec fn Listener.carries_on_from(
  self,
  contest: Contest,
  before: Listener,
  earlier: Contest,
) -> Bool {
  before.seated(earlier).is_prefix_of(@seated(contest))
    and earlier.refused.is_prefix_of(contest.refused)
    and earlier.outranked.is_prefix_of(contest.outranked)
    and contest.line_count == earlier.line_count
    and contest.cutoff_level == earlier.cutoff_level
    and @cutoff.level == before.cutoff.level
    and @shortlist.indexes == before.shortlist.indexes
    and if before.keeps_everyone() {
      @keeps_everyone() and contest.outranked_count == earlier.outranked_count
    }
}
