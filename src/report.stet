// Writes out a contest's results.
import ./contest { Contest, Contestant, Refused }
import ./ranking { Field, Places }
import ./voice

// Lists the first `top` contestants with their verdicts, and then the first `top` refusals.
pub fn announce<E>(contest: Contest, top: Size, add: fn([u8]) fails E) {
  (field, order) = ranked(contest)
  add("{headline(contest.contestants, field)}\n")
  for position, entry in order.first_items(top) {
    contestant = contest.contestants[entry]
    var out = "\n{place_text(field.places(contestant.value))}. "
    out.add("{contestant.entry.name}: {contestant.entry.boast}\n")
    out.add("   That's {voice.measurement(contestant.value)}.\n")
    for step in contestant.lost { out.add("   {voice.remark(step)}\n") }
    if order.get(position + 1) is some(next) {
      rival = contest.contestants[next]
      out.add("   {voice.verdict(contestant.value, rival.value, rival.entry.name)}\n")
    }

    add(out)
  }

  if order.size > top {
    add("\n...and {(order.size - top).with_commas()} more ranked.\n")
  }

  for refused in contest.refused.first_items(top) {
    entry = refused.entry
    add("\nRefused, on line {entry.line_number}. {entry.name}: {entry.boast}\n")
    add("   {refused.refusal.text()}\n")
  }

  if contest.refused.size > top {
    add("\n...and {(contest.refused.size - top).with_commas()} more refused.\n")
  }
}

// The same results for other programs to read, as tab-separated rows.
pub fn tabulate<E>(contest: Contest, top: Size, add: fn([u8]) fails E) {
  (field, order) = ranked(contest)
  for position in order.first_items(top) {
    Contestant { entry, value, .. } = contest.contestants[position]
    Places { best, worst } = field.places(value)
    words = "{value.low.hex()}\t{value.high.hex()}"
    add("ranked\t{entry.line_number}\t{entry.name}\t{best}\t{worst}\t{words}\n")
  }

  for Refused { entry, refusal } in contest.refused.first_items(top) {
    add("refused\t{entry.line_number}\t{entry.name}\t{refusal.text()}\n")
  }
}

fn ranked(contest: Contest) -> (Field, List<Int>) {
  field = Field(contest.contestants.map(contestant => contestant.value))
  order = ranking.order(field.values)
  (field, order)
}

fn headline(contestants: [Contestant], field: Field) -> Text {
  match field.leaders() {
    [] => "Nobody made a boast that I can judge."
    [winner] => "{contestants[winner].entry.name} wins!"
    leaders => "Too close to call! Any of {leaders.size.with_commas()} boasts could be the biggest."
  }
}

fn place_text(places: Places) -> Text {
  if places.best == places.worst { "{places.best}" } else { "{places.best}-{places.worst}" }
}
