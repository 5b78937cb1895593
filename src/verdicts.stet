// Writes a stretch of the ranking, with what the referee has to say about each contestant.
import ./contest { Contest, Seat }
import ./hearing { Results }
import ./lines { add_span, margin }
import ./page { Contestant }
import ./phrasebook { Phrasebook }
import ./ranking { Places }
import ./voice { Measurement, Remark, Verdict }

// How far ahead to ask for a contestant's record, so that it's in the cache by the time it's read.
const lookahead = 12

// What's to be said of a contestant. Its remarks end at `remarks_end` in the stretch's list.
data Paragraph {
  seat: Seat,
  contestant: Contestant,
  places: Places,
  measurement: Measurement,
  remarks_end: Size,
  verdict: Verdict? = none,
}

// The contestants at these positions in the ranking, with their verdicts.
pub fn verdicts(results: Results, first: Size, end: Size) -> List<u8> {
  contest = results.contest
  var book = Phrasebook(end - first), remarks = List<Remark>()
  paragraphs = prepare(results, first, end, edit book, edit remarks)
  book.work_out()

  var out = List<u8>(), remarks_said: Size = 0
  out.reserve(256 * (end - first) + 128 * remarks.size)
  for i in 0..end - first {
    if paragraphs.get(i + 4) is some(later) { contest.prefetch_record(later.seat) }
    paragraph = paragraphs[i]
    out.push('\n')
    say_places(paragraph.places, edit out)
    out.extend(". ")
    say_name(contest, paragraph.seat, paragraph.contestant, edit out)
    out.extend(": ")
    add_span(edit out, contest.page(paragraph.seat).bytes, paragraph.contestant.said.boast, margin)
    out.extend("\n   That's ")
    paragraph.measurement.say(book, edit out)
    out.push('.')
    for remark in remarks[remarks_said..paragraph.remarks_end] {
      out.extend("\n   ")
      remark.say(book, edit out)
    }

    remarks_said = paragraph.remarks_end
    if paragraph.verdict is some(verdict) {
      rival = paragraphs[i + 1]
      out.extend("\n   ")
      verdict.say(
        book,
        edit out,
        (edit to) => say_name(contest, rival.seat, rival.contestant, edit to),
      )
    }

    out.push('\n')
  }

  out
}

// Returns a paragraph for each position, and one more for the last one's rival if it has one.
fn prepare(
  results: Results,
  first: Size,
  end: Size,
  edit book: Phrasebook,
  edit remarks: List<Remark>,
) -> List<Paragraph> {
  (contest, ranking) = (results.contest, results.ranking)
  var paragraphs = List<Paragraph>()
  paragraphs.reserve(end - first + 1)
  var places = Places { best: first + 1, worst: first + 1 }
  for position in first..min(end + 1, ranking.size()) {
    if position + lookahead < ranking.size() {
      contest.prefetch_record(ranking.seat(position + lookahead))
    }

    seat = ranking.seat(position)
    contestant = contest.contestant(seat)
    value = contestant.value

    // Many contestants have just the same value as the one above them.
    measurement = if paragraphs.last() is some(above) and above.contestant.value == value {
      above.measurement
    } else {
      places = ranking.field.places(value, places)
      Measurement.prepare(value, edit book)
    }

    if edit paragraphs.last() is some(above) {
      above.verdict = Verdict.prepare(above.contestant.value, value, edit book)
    }

    if position < end {
      contest.page(seat)
        .each_lost(contestant, step => remarks.push(Remark.prepare(step, edit book)))
    }

    paragraphs.push(Paragraph { seat, contestant, places, measurement, remarks_end: remarks.size })
  }

  paragraphs
}

inline fn say_places(places: Places, edit out: List<u8>) {
  out.extend_number(places.best, 10)
  if places.worst != places.best {
    out.push('-')
    out.extend_number(places.worst, 10)
  }
}

pub inline fn say_name(contest: Contest, seat: Seat, contestant: Contestant, edit out: List<u8>) {
  if contestant.said.name.size() > 0 {
    add_span(edit out, contest.page(seat).bytes, contestant.said.name)
  } else {
    out.extend("Line ")
    out.extend_number(contestant.line, 10)
  }
}
