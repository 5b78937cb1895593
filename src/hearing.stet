// Hears a whole input, on all cores.
import cores
import ./appeal
import ./contest { Contest }
import ./input { Input }
import ./lines { Lines }
import ./listener { Listener }
import ./ranking { Ranking }
import ./results { Results }

// Hands out block numbers, so that a core that's held up just hears fewer blocks.
type Counter { next: Size = 0 }

fn Counter.take_number(edit self) -> Size { replace(edit @next, @next + 1) }

locked port Blocks = Counter { take_number }

const huge_input = 16 << 20

// If there's a `top`, only that many places are sure to be right.
pub fn judge(input: Input, top: Size?) -> Results {
  claim if succeeds { result.appeal is none }
  claim if succeeds and top is none { result.contest.outranked_count == 0 }

  // Boasts are left out only if they lose to everyone who's listed, and to the last one's rival.
  claim if succeeds and top is some(count) and result.contest.outranked_count > 0 {
    count < result.ranking.order().size and every position in 0..count + 1 {
      value = result.listed(position).value
      value.low.level() >= result.contest.cutoff_level
        and every record in result.contest.outranked { value.beats(record.value) }
    }
  }

  contest = hear(input, Listener(top))
  ranking = Ranking(contest)

  // A bracket that reaches below the cutoff may be too close to call against some who weren't kept.
  if top is some(count) and contest.outranked_count > 0 {
    for position in 0..count + 1 {
      is_clear = position < ranking.size()
        and contest.value(ranking.seat(position)).low.level() >= contest.cutoff_level
      if not is_clear { return judge(input, none) }
    }
  }

  Results(contest, ranking)
}

// Rulings carry over through anyone, so nobody is left out, however few will be listed.
pub fn judge_on_appeal(input: Input) -> Results {
  claim if succeeds { result.contest.outranked_count == 0 }

  contest = hear(input, Listener.for_appeal())
  (ranking, standings) = (Ranking(contest), appeal.hear(contest))
  Results(contest, ranking, standings)
}

// Each core has its own copy of the listener.
fn hear(input: Input, listener: Listener) -> Contest {
  claim if succeeds and listener.keeps_everyone() { result.outranked_count == 0 }

  // Everyone's record is read again in the order of the ranking, which is all over memory.
  if listener.keeps_everyone() and input.size > huge_input { cores.use_huge_pages() }

  workers = List.filled(min(cores.count(), input.block_count()), 0)
  shares = with Blocks = Counter {} { cores.map(workers, _ => hear_some(input, listener)) }
  input.check_unchanged()

  var heard = List<(Size, Contest)>()
  prove if listener.keeps_everyone() {
    every share in shares { are_all_kept(share) }
  }

  for share in take shares { heard.append(share) }

  heard.sort_by_int(((number, _)) => number)
  join(heard, input.block_count())
}

// Makes one contest of the blocks.
fn join(take heard: List<(Size, Contest)>, block_count: Size) -> Contest {
  require heard.size == block_count, every i, block in heard { block.0 == i }

  claim result.seated_count == (old heard).sum(block => block.1.seated_count)
  claim result.outranked_count == (old heard).sum(block => block.1.outranked_count)
  claim result.refused.size == (old heard).sum(block => block.1.refused.size)

  var contest = Contest()
  for i, (_, block) in take heard {
    invariant contest.seated_count == (old heard)[..i].sum(one => one.1.seated_count)

    contest.append(block)
  }

  contest
}

// Hears blocks until there are none left, and returns each with its number.
fn hear_some(input: Input, take listener: Listener) -> List<(Size, Contest)> {
  claim if succeeds and (old listener).keeps_everyone() { are_all_kept(result) }

  var heard = List<(Size, Contest)>(), lines = Lines()
  loop {
    invariant if (old listener).keeps_everyone() {
      listener.keeps_everyone() and are_all_kept(heard)
    }

    number = Blocks.take_number()
    if number >= input.block_count() { return heard }
    lines.load((edit text) => input.read_block(number, edit text))
    heard.push((number, listener.hear(lines)))
  }
}

spec fn are_all_kept(heard: [(Size, Contest)]) -> Bool {
  every block in heard { block.1.outranked_count == 0 }
}
