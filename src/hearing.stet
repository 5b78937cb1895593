// Hears a whole input, on all cores.
import cores
import ./contest { Contest, Listener }
import ./input { Input }
import ./lines { Lines }
import ./ranking { Ranking }

// Hands out block numbers, so that a core that's held up just hears fewer blocks.
type Counter { next: Size = 0 }

fn Counter.take_number(edit self) -> Size { replace(edit @next, @next + 1) }

locked port Blocks = Counter { take_number }

const huge_input = 16 << 20

pub data Results { contest: Contest, ranking: Ranking }

// If there's a `top`, only that many places are sure to be right.
pub fn judge(input: Input, top: Size?) -> Results {
  contest = hear(input, top)
  ranking = Ranking(contest)

  // A bracket that reaches below the cutoff may be too close to call against some who weren't kept.
  if top is some(count) and contest.outranked_count > 0 {
    for position in 0..count {
      if contest.value(ranking.seat(position)).low.level() < contest.cutoff_level {
        return judge(input, none)
      }
    }
  }

  Results { contest, ranking }
}

fn hear(input: Input, top: Size?) -> Contest {
  // Everyone's record is read again in the order of the ranking, which is all over memory.
  if top is none and input.size > huge_input { cores.use_huge_pages() }

  listeners = List.filled(min(cores.count(), input.block_count()), 0)
  shares = with Blocks = Counter {} { cores.map(listeners, _ => hear_some(input, top)) }

  var heard = List<(Size, Contest)>(), contest = Contest()
  for share in take shares { heard.append(share) }
  heard.sort_by_int(((number, _)) => number)
  for (_, block) in take heard { contest.append(block) }
  contest
}

// Hears blocks until there are none left, and returns each with its number.
fn hear_some(input: Input, top: Size?) -> List<(Size, Contest)> {
  var heard = List<(Size, Contest)>(), lines = Lines(), listener = Listener(top)
  loop {
    number = Blocks.take_number()
    if number >= input.block_count() { return heard }
    lines.load((edit text) => input.read_block(number, edit text))
    heard.push((number, listener.hear(lines)))
  }
}
