// What a listener promises of a block, and what holds as it works through one.
part of listener

// Every line is counted, and every boast is either ranked or refused.
spec fn accounts_for(contest: Contest, lines: Lines) -> Bool {
  contest.line_count == lines.all.size
    and contest.ranked_count() + contest.refused.size == lines.boast_count()
}

// Each boast at these indexes gets exactly one ruling, and no other line gets any.
spec fn rules_once_on_each(contest: Contest, lines: Lines, indexes: [Int]) -> Bool {
  every index: Int {
    rulings_on(index + 1, contest.records(), contest.outranked, contest.refused)
      == Int(lines.is_boast(index) and indexes.has(index))
  }
}

// A boast whose line has a second colon is refused, so it's neither ranked nor just counted.
spec fn refuses_second_colons(contest: Contest, lines: Lines) -> Bool {
  every index, line in lines.all {
    if lines.is_boast(index) and line.has_second_colon { refuses(contest.refused, index + 1) }
  }
}

// Nobody was skimmed or outranked, and nobody will be in the next block.
spec fn Listener.has_kept_everyone(self, contest: Contest, lines: Lines) -> Bool {
  @keeps_everyone()
    and contest.outranked_count == 0
    and @shortlist.indexes == range_list(0, lines.all.size)
}

// Each boast at these indexes has had its one ruling, or is waiting for it.
spec fn Listener.has_taken_in(
  self,
  lines: Lines,
  indexes: [Int],
  contest: Contest,
  skimmed: Int,
) -> Bool {
  @batch.size() == @waiting.size
    and @ruled_count(contest) + @waiting.size == skimmed + lines.boasts_among(indexes)
    and (every index: Int {
      @rulings_so_far(contest, index + 1) + times_waiting(@waiting, index + 1)
        == Int(lines.is_boast(index) and indexes.has(index))
    })
    and every index in indexes {
      if lines.is_boast(index) and lines.all[index].has_second_colon {
        refuses(contest.refused, index + 1) or @will_refuse(index + 1)
      }
    }
}

// Each of these boasts has had one ruling since then, and nothing else has changed.
spec fn Listener.has_ruled_on(
  self,
  boasts: [(Int, Said)],
  contest: Contest,
  before: Listener,
  earlier: Contest,
) -> Bool {
  @carries_on_from(contest, before, earlier)
    and @ruled_count(contest) == before.ruled_count(earlier) + boasts.size
    and every line: Int {
      @rulings_so_far(contest, line + 1)
        == before.rulings_so_far(earlier, line + 1) + times_waiting(boasts, line + 1)
    }
}

// The boasts that were refused as they were read still are, once `recorded` have been recorded.
spec fn Listener.keeps_refusals(self, as_read: Batch, recorded: Int, contest: Contest) -> Bool {
  every number, (line, _) in @waiting {
    if as_read.is_refused(number) {
      if number < recorded { refuses(contest.refused, line) } else { @batch.is_refused(number) }
    }
  }
}

// The boast has gone on the end of just one list, with its own value or its own reason.
spec fn Listener.has_recorded(
  self,
  ruling: Ruling,
  line: Int,
  text: [u8],
  said: Said,
  contest: Contest,
  before: Listener,
  earlier: Contest,
) -> Bool {
  match ruling {
    :accepted(amount) => {
      heard = [record_of(amount.value, line, text, said)]
      is_low = amount.value.high.level() < contest.cutoff_level
      @seated(contest) == before.seated(earlier) + if is_low { [] } else { heard }
        and contest.outranked == earlier.outranked + if is_low { heard } else { [] }
        and contest.outranked_count == earlier.outranked_count + Int(is_low)
        and contest.refused == earlier.refused
    }
    :refused(refusal) => {
      contest.refused.last() is some(last)
        and last.line == line
        and last.refusal == refusal
        and contest.refused == earlier.refused + [last]
        and @seated(contest) == before.seated(earlier)
        and contest.outranked == earlier.outranked
        and contest.outranked_count == earlier.outranked_count
    }
  }
}

// Includes those on the page that's still being written.
spec fn Listener.seated(self, contest: Contest) -> [Record] { contest.records() + @page.records() }

spec fn Listener.ruled_count(self, contest: Contest) -> Int {
  @seated(contest).size + contest.outranked_count + contest.refused.size
}

spec fn Listener.rulings_so_far(self, contest: Contest, line: Int) -> Int {
  rulings_on(line, @seated(contest), contest.outranked, contest.refused)
}

spec fn rulings_on(line: Int, seated: [Record], outranked: [Record], refused: [Refused]) -> Int {
  seated.count(one => one.line == line)
    + outranked.count(one => one.line == line)
    + refused.count(one => one.line == line)
}

spec fn refuses(refused: [Refused], line: Int) -> Bool {
  any one in refused { one.line == line }
}

// Whether this line's boast is waiting, and was refused as it was read.
spec fn Listener.will_refuse(self, line: Int) -> Bool {
  any number in 0..@waiting.size { @waiting[number].0 == line and @batch.is_refused(number) }
}

spec fn times_waiting(waiting: [(Int, Said)], line: Int) -> Int {
  waiting.count(one => one.0 == line)
}

// Whether nothing has changed since then, except that rulings have been added.
spec fn Listener.carries_on_from(
  self,
  contest: Contest,
  before: Listener,
  earlier: Contest,
) -> Bool {
  before.seated(earlier).is_prefix_of(@seated(contest))
    and earlier.refused.is_prefix_of(contest.refused)
    and earlier.outranked.is_prefix_of(contest.outranked)
    and contest.line_count == earlier.line_count
    and contest.cutoff_level == earlier.cutoff_level
    and @cutoff.level == before.cutoff.level
    and @shortlist.indexes == before.shortlist.indexes
    and if before.keeps_everyone() {
      @keeps_everyone() and contest.outranked_count == earlier.outranked_count
    }
}
