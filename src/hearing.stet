// Hears a whole input, on all cores.
import cores
import ./contest { Contest, Listener }
import ./input { Input }
import ./lines { Lines }

// Hands out block numbers, so that a core that's held up just hears fewer blocks.
type Counter { next: Size = 0 }

fn Counter.take_number(edit self) -> Size { replace(edit @next, @next + 1) }

locked port Blocks = Counter { take_number }

pub fn hear(input: Input) -> Contest {
  listeners = List.filled(min(cores.count(), input.block_count()), 0)
  shares = with Blocks = Counter {} { cores.map(listeners, _ => hear_some(input)) }

  var heard = List<(Size, Contest)>(), contest = Contest()
  for share in take shares { heard.append(share) }
  heard.sort_by_int(((number, _)) => number)
  for (_, block) in take heard { contest.append(block) }
  contest
}

// Hears blocks until there are none left, and returns each with its number.
fn hear_some(input: Input) -> List<(Size, Contest)> {
  var heard = List<(Size, Contest)>(), lines = Lines(), listener = Listener()
  loop {
    number = Blocks.take_number()
    if number >= input.block_count() { return heard }
    lines.load((edit text) => input.read_block(number, edit text))
    heard.push((number, listener.hear(lines)))
  }
}
