// Writes out a contest's results.
import ./contest { Contest, Seat }
import ./lines { text_of }
import ./ranking { Places, Ranking }
import ./voice

// Lists the first `top` contestants with their verdicts, and then the first `top` refusals.
pub fn announce<E>(contest: Contest, top: Size, add: fn([u8]) fails E) {
  ranking = Ranking(contest)
  var places = Places { best: 1, worst: 1 }
  add("{headline(contest, ranking)}\n")
  for position in 0..min(top, ranking.size()) {
    seat = ranking.seat(position)
    (page, contestant) = (contest.page(seat), contest.contestant(seat))
    places = ranking.field.places(contestant.value, places)
    var out = "\n{place_text(places)}. "
    out.add("{name_at(contest, seat)}: {text_of(page.bytes, contestant.said.boast)}\n")
    out.add("   That's {voice.measurement(contestant.value)}.\n")
    page.each_lost(contestant, step => out.add("   {voice.remark(step)}\n"))
    if position + 1 < ranking.size() {
      next = ranking.seat(position + 1)
      rival = name_at(contest, next)
      out.add("   {voice.verdict(contestant.value, contest.value(next), rival)}\n")
    }

    add(out)
  }

  if ranking.size() > top {
    add("\n...and {(ranking.size() - top).with_commas()} more ranked.\n")
  }

  for refused in contest.refused.first_items(top) {
    name = called(refused.name, refused.line)
    add("\nRefused, on line {refused.line}. {name}: {refused.boast}\n")
    add("   {refused.refusal.text()}\n")
  }

  if contest.refused.size > top {
    add("\n...and {(contest.refused.size - top).with_commas()} more refused.\n")
  }
}

// The same results for other programs to read, as tab-separated rows.
pub fn tabulate<E>(contest: Contest, top: Size, add: fn([u8]) fails E) {
  ranking = Ranking(contest)
  var places = Places { best: 1, worst: 1 }
  for position in 0..min(top, ranking.size()) {
    seat = ranking.seat(position)
    contestant = contest.contestant(seat)
    places = ranking.field.places(contestant.value, places)
    Places { best, worst } = places
    words = "{contestant.value.low.hex()}\t{contestant.value.high.hex()}"
    add("ranked\t{contestant.line}\t{name_at(contest, seat)}\t{best}\t{worst}\t{words}\n")
  }

  for refused in contest.refused.first_items(top) {
    name = called(refused.name, refused.line)
    add("refused\t{refused.line}\t{name}\t{refused.refusal.text()}\n")
  }
}

fn called(name: Str, line: Int) -> Text {
  if name.is_empty() { "Line {line}" } else { name }
}

fn name_at(contest: Contest, seat: Seat) -> Text {
  contestant = contest.contestant(seat)
  called(text_of(contest.page(seat).bytes, contestant.said.name), contestant.line)
}

fn headline(contest: Contest, ranking: Ranking) -> Text {
  match ranking.field.leader_count() {
    0 => "Nobody made a boast that I can judge."
    1 => "{name_at(contest, ranking.seat(0))} wins!"
    leaders => "Too close to call! Any of {leaders.with_commas()} boasts could be the biggest."
  }
}

fn place_text(places: Places) -> Text {
  if places.best == places.worst { "{places.best}" } else { "{places.best}-{places.worst}" }
}
