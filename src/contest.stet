// Hears a contest's boasts, a block of lines at a time.
import ./boast { Batch, Refusal }
import ./bracket { Bracket }
import ./cutoff { Cutoff }
import ./lines { Lines, Said, text_of }
import ./page { Contestant, Page }
import ./shortlist { Shortlist }
import ./tokens { Tokens }
import ./word { Level }

// The name is empty if the line has none.
pub data Refused { line: Int, name: Text, boast: Text, refusal: Refusal }

// Where a contestant is kept: its page's number, and then 16 bits for its start in that page.
// Those who spoke earlier have lower seats.
pub type Seat = Size

pub type Contest {
  pages: List<Page> = [],
  counts_before: List<Size> = [],  // For each page, how many contestants are in the earlier ones.
  pub readonly refused: List<Refused> = [],
  pub readonly seated_count: Size = 0,

  // These boasts were accepted, but weren't kept, since they're all below the cutoff level.
  pub readonly outranked_count: Size = 0,
  pub readonly cutoff_level: Level = 0,
  line_count: Size = 0,
}

pub fn Contest.new() -> Contest { Contest {} }

pub fn Contest.ranked_count(self) -> Int { @seated_count + @outranked_count }

pub fn Contest.add_page(edit self, take page: Page) {
  if page.starts.is_empty() { return }
  @counts_before.push(@seated_count)
  @seated_count += page.starts.size
  @pages.push(page)
}

// Adds the contest that was heard in the lines after this one's.
pub fn Contest.append(edit self, take later: Contest) {
  for edit page in later.pages { page.move_down(@line_count) }
  for page in take later.pages { @add_page(page) }

  for edit refused in later.refused { refused.line += @line_count }
  @refused.append(take later.refused)
  @outranked_count += later.outranked_count
  @cutoff_level = max(@cutoff_level, later.cutoff_level)
  @line_count += later.line_count
}

// Every seat is below this.
pub fn Contest.seat_limit(self) -> Size { @pages.size << 16 }

pub inline fn Contest.page(self, seat: Seat) -> read Page { @pages[seat >> 16] }

pub inline fn Contest.value(self, seat: Seat) -> Bracket { @page(seat).value(u16.wrap(seat)) }

pub inline fn Contest.contestant(self, seat: Seat) -> Contestant {
  @page(seat).contestant(u16.wrap(seat))
}

pub inline fn Contest.prefetch_value(self, seat: Seat) {
  @page(seat).bytes.prefetch(u16.wrap(seat))
}

// Most records are within three cache lines.
pub inline fn Contest.prefetch_record(self, seat: Seat) {
  (bytes, start) = (@page(seat).bytes[..], Int(u16.wrap(seat)))
  for line in 0..3 { bytes.prefetch(start + 64 * line) }
}

// Visits `count` contestants in the order that they spoke, after skipping `skipped`. `f` gets a
// number that counts from 0.
pub inline fn Contest.each_value(self, skipped: Size, count: Size, f: fn(Int, Seat, Bracket)) {
  var number = @counts_before.partition_point(before => before <= skipped) - 1, visited = 0
  while visited < count {
    page = @pages[number]
    unvisited = page.starts[skipped + visited - @counts_before[number]..]
    for start in unvisited.first_items(count - visited) {
      page.bytes.prefetch(Int(start) + 2048)
      f(visited, (number << 16) + start, page.value(start))
      visited += 1
    }

    number += 1
  }
}

const boasts_per_batch = 4096

// Keeps what it has learned, and its scratch space, from one block to the next.
pub type Listener {
  cutoff: Cutoff,
  shortlist: Shortlist = Shortlist(),
  batch: Batch = Batch(),
  waiting: List<(Int, Said)> = [],
  page: Page = Page(),
}

// If there's a `top`, it only has to keep those who might be listed in the first `top` places.
pub fn Listener.new(top: Size? = none) -> Listener { Listener { cutoff: Cutoff(top) } }

// Hears the lines as a contest of their own.
pub fn Listener.hear(edit self, lines: Lines) -> Contest {
  // Every boast is either ranked or refused.
  tested claim result.ranked_count() + result.refused.size
    == lines.all.count(line => lines.said(line) is not none)

  var contest = Contest { line_count: lines.all.size, cutoff_level: @cutoff.level }
  @batch.restart(none)
  @waiting.clear()
  @page.clear()
  contest.outranked_count = @shortlist.make(lines, @cutoff.level)
  for i in 0..@shortlist.indexes.size {
    index = @shortlist.indexes[i]
    said = lines.said(lines.all[index]) else continue
    @batch.read(Tokens.within(lines.text, said.boast.start, said.boast.end))
    @waiting.push((index + 1, said))
    if @waiting.size == boasts_per_batch { @judge(lines.text, edit contest) }
  }

  @judge(lines.text, edit contest)
  contest.add_page(@page.turn())
  @cutoff.raise()
  contest
}

fn Listener.judge(edit self, text: [u8], edit contest: Contest) {
  @batch.judge()
  for number, (line, said) in @waiting {
    match @batch.ruling(number) {
      :accepted(amount) if @cutoff.excludes(amount.value) => contest.outranked_count += 1
      :accepted(amount) => {
        @cutoff.count(amount.value)
        if not @page.has_room(line) { contest.add_page(@page.turn()) }
        @page.add(line, text, said, amount.value)
        @batch.each_lost(number, step => @page.add_lost(step, amount.value))
      }
      :refused(refusal) => {
        (name, boast) = (text_of(text, said.name), text_of(text, said.boast))
        contest.refused.push(Refused { line, name, boast, refusal })
      }
    }
  }

  @waiting.clear()
  @batch.restart(@batch.last_amount())
}
