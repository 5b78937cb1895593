// Writes out a contest's results.
import ./contest { Contest, Seat, text_of }
import ./ranking { Field, Places }
import ./voice

// Lists the first `top` contestants with their verdicts, and then the first `top` refusals.
pub fn announce<E>(contest: Contest, top: Size, add: fn([u8]) fails E) {
  (field, order) = ranked(contest)
  add("{headline(contest, field, order)}\n")
  for position, seat in order.first_items(top) {
    (page, contestant) = (contest.page(seat), contest.contestant(seat))
    var out = "\n{place_text(field.places(contestant.value))}. "
    out.add("{name_at(contest, seat)}: {text_of(page.bytes, contestant.said.boast)}\n")
    out.add("   That's {voice.measurement(contestant.value)}.\n")
    page.each_lost(contestant, step => out.add("   {voice.remark(step)}\n"))
    if order.get(position + 1) is some(next) {
      rival = name_at(contest, next)
      out.add("   {voice.verdict(contestant.value, contest.value(next), rival)}\n")
    }

    add(out)
  }

  if order.size > top {
    add("\n...and {(order.size - top).with_commas()} more ranked.\n")
  }

  for refused in contest.refused.first_items(top) {
    name = called(refused.name, refused.line)
    add("\nRefused, on line {refused.line}. {name}: {refused.boast}\n")
    add("   {refused.refusal.text()}\n")
  }

  if contest.refused.size > top {
    add("\n...and {(contest.refused.size - top).with_commas()} more refused.\n")
  }
}

// The same results for other programs to read, as tab-separated rows.
pub fn tabulate<E>(contest: Contest, top: Size, add: fn([u8]) fails E) {
  (field, order) = ranked(contest)
  for seat in order.first_items(top) {
    contestant = contest.contestant(seat)
    Places { best, worst } = field.places(contestant.value)
    words = "{contestant.value.low.hex()}\t{contestant.value.high.hex()}"
    add("ranked\t{contestant.line}\t{name_at(contest, seat)}\t{best}\t{worst}\t{words}\n")
  }

  for refused in contest.refused.first_items(top) {
    name = called(refused.name, refused.line)
    add("refused\t{refused.line}\t{name}\t{refused.refusal.text()}\n")
  }
}

fn ranked(contest: Contest) -> (Field, List<Seat>) {
  seats = contest.seats()
  field = Field(seats.map(seat => contest.value(seat)))
  order = ranking.order(field.values).map(entry => seats[entry])
  (field, order)
}

fn called(name: Str, line: Int) -> Text {
  if name.is_empty() { "Line {line}" } else { name }
}

fn name_at(contest: Contest, seat: Seat) -> Text {
  contestant = contest.contestant(seat)
  called(text_of(contest.page(seat).bytes, contestant.said.name), contestant.line)
}

fn headline(contest: Contest, field: Field, order: [Seat]) -> Text {
  match field.leaders() {
    [] => "Nobody made a boast that I can judge."
    [_] => "{name_at(contest, order[0])} wins!"
    leaders => "Too close to call! Any of {leaders.size.with_commas()} boasts could be the biggest."
  }
}

fn place_text(places: Places) -> Text {
  if places.best == places.worst { "{places.best}" } else { "{places.best}-{places.worst}" }
}
