// Writes out a contest's results.
import ./contest { Contest, Seat }
import ./lines { add_span, text_of }
import ./page { Contestant }
import ./phrasebook { Phrasebook }
import ./ranking { Places, Ranking }
import ./voice { Measurement, Remark, Verdict }

// How many contestants share a phrasebook.
const stretch = 1024

// How far ahead to ask for a contestant's record, so that it's in the cache by the time it's read.
const lookahead = 12

// What's to be said of a contestant. Its remarks end at `remarks_end` in the stretch's list.
data Paragraph {
  seat: Seat,
  contestant: Contestant,
  places: Places,
  measurement: Measurement,
  remarks_end: Size,
  verdict: Verdict? = none,
}

// The contestants at these positions in the ranking, with their verdicts.
fn verdicts(contest: Contest, ranking: Ranking, first: Size, end: Size) -> List<u8> {
  var book = Phrasebook(end - first), remarks = List<Remark>()
  paragraphs = prepare(contest, ranking, first, end, edit book, edit remarks)
  book.work_out()

  var out = List<u8>(), remarks_said: Size = 0
  out.reserve(256 * (end - first) + 128 * remarks.size)
  for i in 0..end - first {
    paragraph = paragraphs[i]
    out.push('\n')
    say_places(paragraph.places, edit out)
    out.extend(". ")
    say_name(contest, paragraph.seat, paragraph.contestant, edit out)
    out.extend(": ")
    add_span(edit out, contest.page(paragraph.seat).bytes, paragraph.contestant.said.boast)
    out.extend("\n   That's ")
    paragraph.measurement.say(book, edit out)
    out.push('.')
    for remark in remarks[remarks_said..paragraph.remarks_end] {
      out.extend("\n   ")
      remark.say(book, edit out)
    }

    remarks_said = paragraph.remarks_end
    if paragraph.verdict is some(verdict) {
      rival = paragraphs[i + 1]
      out.extend("\n   ")
      verdict.say(
        book,
        edit out,
        (edit to) => say_name(contest, rival.seat, rival.contestant, edit to),
      )
    }

    out.push('\n')
  }

  out
}

// Returns a paragraph for each position, and one more for the last one's rival if it has one.
fn prepare(
  contest: Contest,
  ranking: Ranking,
  first: Size,
  end: Size,
  edit book: Phrasebook,
  edit remarks: List<Remark>,
) -> List<Paragraph> {
  var paragraphs = List<Paragraph>()
  paragraphs.reserve(end - first + 1)
  var places = Places { best: first + 1, worst: first + 1 }
  for position in first..min(end + 1, ranking.size()) {
    if position + lookahead < ranking.size() {
      for offset in [0, 64, 128] { contest.prefetch(ranking.seat(position + lookahead), offset) }
    }

    seat = ranking.seat(position)
    contestant = contest.contestant(seat)
    value = contestant.value

    // Many contestants have just the same value as the one above them.
    measurement = if paragraphs.last() is some(above) and above.contestant.value == value {
      above.measurement
    } else {
      places = ranking.field.places(value, places)
      Measurement.prepare(value, edit book)
    }

    if edit paragraphs.last() is some(above) {
      above.verdict = Verdict.prepare(above.contestant.value, value, edit book)
    }

    if position < end {
      contest.page(seat)
        .each_lost(contestant, step => remarks.push(Remark.prepare(step, edit book)))
    }

    paragraphs.push(Paragraph { seat, contestant, places, measurement, remarks_end: remarks.size })
  }

  paragraphs
}

inline fn say_places(places: Places, edit out: List<u8>) {
  out.extend_number(places.best, 10)
  if places.worst != places.best {
    out.push('-')
    out.extend_number(places.worst, 10)
  }
}

inline fn say_name(contest: Contest, seat: Seat, contestant: Contestant, edit out: List<u8>) {
  if contestant.said.name.size() > 0 {
    add_span(edit out, contest.page(seat).bytes, contestant.said.name)
  } else {
    out.extend("Line ")
    out.extend_number(contestant.line, 10)
  }
}

// Lists the first `top` contestants with their verdicts, and then the first `top` refusals.
pub fn announce<E>(contest: Contest, top: Size, add: fn([u8]) fails E) {
  ranking = Ranking(contest)
  add("{headline(contest, ranking)}\n")
  listed = min(top, ranking.size())
  for first in 0..listed by stretch {
    add(verdicts(contest, ranking, first, min(first + stretch, listed)))
  }

  if ranking.size() > top {
    add("\n...and {(ranking.size() - top).with_commas()} more ranked.\n")
  }

  for refused in contest.refused.first_items(top) {
    name = called(refused.name, refused.line)
    add("\nRefused, on line {refused.line}. {name}: {refused.boast}\n")
    add("   {refused.refusal.text()}\n")
  }

  if contest.refused.size > top {
    add("\n...and {(contest.refused.size - top).with_commas()} more refused.\n")
  }
}

// The same results for other programs to read, as tab-separated rows.
pub fn tabulate<E>(contest: Contest, top: Size, add: fn([u8]) fails E) {
  ranking = Ranking(contest)
  var places = Places { best: 1, worst: 1 }
  for position in 0..min(top, ranking.size()) {
    seat = ranking.seat(position)
    contestant = contest.contestant(seat)
    places = ranking.field.places(contestant.value, places)
    Places { best, worst } = places
    words = "{contestant.value.low.hex()}\t{contestant.value.high.hex()}"
    add("ranked\t{contestant.line}\t{name_at(contest, seat)}\t{best}\t{worst}\t{words}\n")
  }

  for refused in contest.refused.first_items(top) {
    name = called(refused.name, refused.line)
    add("refused\t{refused.line}\t{name}\t{refused.refusal.text()}\n")
  }
}

fn called(name: Str, line: Int) -> Text {
  if name.is_empty() { "Line {line}" } else { name }
}

fn name_at(contest: Contest, seat: Seat) -> Text {
  contestant = contest.contestant(seat)
  called(text_of(contest.page(seat).bytes, contestant.said.name), contestant.line)
}

fn headline(contest: Contest, ranking: Ranking) -> Text {
  match ranking.field.leader_count() {
    0 => "Nobody made a boast that I can judge."
    1 => "{name_at(contest, ranking.seat(0))} wins!"
    leaders => "Too close to call! Any of {leaders.with_commas()} boasts could be the biggest."
  }
}
