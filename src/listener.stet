// Hears a block of lines as a contest of its own. The terms in its claims are in proofs/listener.
part proofs/listener

import ./advocate { Advocate }
import ./boast { Batch, Ruling }
import ./contest { Contest, Refused }
import ./cutoff { Cutoff }
import ./lines { Lines, Said }
import ./page { Page, Record, record_of }
import ./shortlist { Shortlist }
import ./span { text_of }
import ./tokens { Tokens }

const boasts_per_batch = 4096

// Keeps what it has learned, and its scratch space, from one block to the next.
pub type Listener {
  cutoff: Cutoff,
  shortlist: Shortlist = Shortlist(),
  batch: Batch,
  waiting: List<(Int, Said)> = [],  // The batch's boasts, each with its line number.
  page: Page = Page(),
}

// If there's a `top`, it only has to keep those who might be listed in the first `top` places.
pub fn Listener.new(top: Size?) -> Listener {
  claim result.keeps_everyone() == (top is none)

  Listener { cutoff: Cutoff(top), batch: Batch() }
}

// This one also gives the contest everyone's plea.
pub fn Listener.for_appeal() -> Listener {
  claim result.keeps_everyone()

  Listener { cutoff: Cutoff(none), batch: Batch(Advocate()) }
}

pub fn Listener.keeps_everyone(self) -> Bool { @cutoff.is_off() }

pub fn Listener.hear(edit self, lines: Lines) -> Contest {
  claim accounts_for(result, lines)
  claim rules_once_on_each(result, lines, @shortlist.indexes)
  claim refuses_second_colons(result, lines)
  claim if (old self).keeps_everyone() { @has_kept_everyone(result, lines) }

  @batch.restart(none)
  @waiting.clear()
  @page.clear()
  skimmed = @shortlist.make(lines, @cutoff.level)
  var contest = Contest.for_block(lines.all.size, @cutoff.level, skimmed)
  for i in 0..@shortlist.indexes.size {
    invariant @has_taken_in(lines, @shortlist.indexes[..i], contest, skimmed)

    @read(lines, @shortlist.indexes[i])
    if @waiting.size == boasts_per_batch { @judge(lines.text, edit contest) }
  }

  @judge(lines.text, edit contest)
  contest.add_page(@page.turn())
  @cutoff.raise()
  contest
}

// Adds a line's boast to the batch, if it has one.
inline fn Listener.read(edit self, lines: Lines, index: Int) {
  line = lines.all[index]
  said = lines.said(line) else return
  if line.has_second_colon {
    @batch.refuse_unread(:second_colon)
  } else {
    @batch.read(Tokens.within(lines.text, said.boast.start, said.boast.end))
  }

  @waiting.push((index + 1, said))
}

// Rules on the boasts that are waiting.
fn Listener.judge(edit self, text: [u8], edit contest: Contest) {
  proved require contest.cutoff_level == @cutoff.level

  // Each gets one ruling, and the earlier rulings are left as they were.
  claim @has_ruled_on(old @waiting, contest, old self, old contest)
  claim every line: Int {
    if (old self).will_refuse(line) { refuses(contest.refused, line) }
  }

  claim @waiting.is_empty() and @batch.size() == 0

  @batch.judge()
  contest.add_pleas(@batch.take_pleas())
  for number in 0..@waiting.size {
    invariant @waiting == old @waiting
    invariant @has_ruled_on(@waiting[..number], contest, old self, old contest)
    invariant @keeps_refusals(old @batch, number, contest)

    (line, said) = @waiting[number]
    prove @waiting[..number + 1] == @waiting[..number] + [(line, said)]
    @record(number, line, text, said, edit contest)
  }

  @waiting.clear()
  @batch.restart(@batch.last_amount())
}

// Records the batch's ruling on one of its boasts.
inline fn Listener.record(
  edit self,
  number: Int,
  line: Int,
  text: [u8],
  said: Said,
  edit contest: Contest,
) {
  proved require contest.cutoff_level == @cutoff.level

  claim @has_recorded((old @batch).ruling(number), line, text, said, contest, old self, old contest)
  claim @carries_on_from(contest, old self, old contest) and @waiting == old @waiting

  match @batch.ruling(number) {
    :accepted(amount) if @cutoff.excludes(amount.value) =>
      contest.add_outranked(proof_only(record_of(amount.value, line, text, said)))
    :accepted(amount) => {
      @cutoff.count(amount.value)
      if not @page.has_room(line) { contest.add_page(@page.turn()) }
      @page.add(line, text, said, amount.value)
      spec records = @page.records()
      @batch.each_lost(number, step => {
        invariant @page.records() == records

        @page.add_lost(step, amount.value)
      })
    }
    :refused(refusal) => {
      (name, boast) = (text_of(text, said.name), text_of(text, said.boast))
      contest.add_refused(Refused { line, name, boast, refusal })
    }
  }
}
