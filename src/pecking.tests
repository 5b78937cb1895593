import sim
import ./helpers { between }

// Each group is truly at its own number. Most paths are long, and some branch.
fn any_groups(count: Int) -> List<Group> {
  blur = sim.one_of([2, 8, 100])
  List.filled_by(count, number => {
    (low, high) = (number - Sim.below(blur), number + Sim.below(blur))
    Group {
      value: between(low, high),
      size: 1 + Sim.below(3),
      below: Size.of(number - sim.one_of([1, 1, 1, 1, 1, 2, 5, 30])),
    }
  })
}

test "whoever beats a group beats everyone whom that beats, and nobody else" (count: u8) {
  groups = any_groups(count % 40)
  numbers = List.filled_by(groups.size, number => Size(number))
  var beats = groups.map(a => numbers.map(b => a.value.beats(groups[b].value) or a.below == b))
  for middle in numbers {
    for a in numbers {
      for b in numbers {
        if beats[a][middle] and beats[middle][b] { beats[a][b] = true }
      }
    }
  }

  order = PeckingOrder(groups)
  calls = order.close_calls()
  for a in numbers {
    expect numbers.map(b => order.beats(a, b)) == beats[a]

    close = numbers.filter(b => order.groups[a].value.is_too_close_to(order.groups[b].value))
    expect calls[a].wins == close.filter(b => beats[a][b]).sum(b => groups[b].size)
    expect calls[a].losses == close.filter(b => beats[b][a]).sum(b => groups[b].size)
  }
}
