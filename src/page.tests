import sim
import ./helpers { between }
import ./samples { any_bracket }
import ./word { max_altitude }

fn any_width() -> Bracket {
  widest = between(-max_altitude, max_altitude)
  low = sim.one_of([-129, -128, 0, 127, 128])
  narrow = between(low, low + 253 + Sim.below(4))
  sim.one_of([any_bracket(), widest, narrow, narrow])
}

test "a record reads back as it was written" (name: List<u8>, boast_size: u16, steps: u8) {
  boast = List.filled_by(boast_size % 600, i => u8.wrap(i))
  text = concat([name, boast, " ".repeat(padding)])
  said = Said {
    name: Span { start: 0, end: name.size },
    boast: Span { start: name.size, end: name.size + boast.size },
  }

  value = any_width()
  lost = List.filled_by(steps % 5, i => {
    LostStep { operator: Operator.all[i], operand: any_width(), outcome: any_width() }
  })

  var draft = Page {}
  for line in [7, 9] {
    draft.add(line, text, said, value)
    for step in lost { draft.add_lost(step, value) }
  }

  page = draft.turn()
  contestant = page.contestant(page.starts[1])
  var read_back = List<LostStep>()
  page.each_lost(contestant, step => read_back.push(step))
  expect contestant.value == value and contestant.line == 9 and read_back == lost
  expect page.bytes[contestant.said.name.start..contestant.said.name.end] == name
  expect page.bytes[contestant.said.boast.start..contestant.said.boast.end] == boast
}
