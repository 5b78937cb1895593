// Writes a stretch of the ranking, with what the referee has to say about each contestant.
import ./contest { Contest, Seat }
import ./page { Contestant }
import ./phrasebook { Phrasebook }
import ./ranking { Places }
import ./results { Results }
import ./span { add_span, padding }
import ./standing { Finding }
import ./voice { Measurement, Remark, Verdict }
import ./wording { heading, is_entry, is_listing, listing_grows, name_of, range_of, verdict_start }
import ./bracket

// What's to be said of a contestant. Its remarks end at `remarks_end` in the stretch's list.
data Paragraph {
  seat: Seat,
  contestant: Contestant,
  places: Places,
  measurement: Measurement,
  remarks_end: Size,
  verdict: Verdict? = none,
}

spec fn Paragraph.is_for(self, results: Results, position: Int) -> Bool {
  results.at(position).seat == @seat
    and @contestant.value == results.listed(position).value
    and results.contest.is_described_by(@seat, @contestant)
    and @places.best == results.at(position).best
    and @places.worst == results.at(position).worst
}

// Each but the last has its verdict against the next.
spec fn are_paragraphs_for(paragraphs: [Paragraph], results: Results, first: Int) -> Bool {
  every i, paragraph in paragraphs {
    paragraph.is_for(results, first + i)
      and if paragraphs.get(i + 1) is some(rival) {
        paragraph.verdict is some(verdict)
          and verdict.is_on(
            paragraph.contestant.value,
            rival.contestant.value,
            results.at(first + i).finding,
          )
      } else {
        paragraph.verdict is none
      }
  }
}

// The contestants at these positions in the ranking, with their verdicts.
pub fn verdicts(results: Results, first: Size, end: Size) -> List<u8> {
  claim is_listing(result, :prose, results, first, end)

  var book = Phrasebook(end - first), remarks = List<Remark>()
  paragraphs = prepare(results, first, end, edit book, edit remarks)
  book.work_out()

  var out = List<u8>(), remarks_said: Size = 0
  out.reserve(256 * (end - first) + 128 * remarks.size)
  for i in 0..end - first {
    // Each turn adds one paragraph to the listing.
    invariant is_listing(out, :prose, results, first, first + i)

    if paragraphs.get(i + 4) is some(later) { results.contest.prefetch_record(later.seat) }
    paragraph = paragraphs[i]
    spec earlier = out
    paragraph.say_heading(results.contest, edit out)
    paragraph.say_value(remarks[remarks_said..paragraph.remarks_end], book, edit out)
    remarks_said = paragraph.remarks_end
    spec described = out
    if paragraph.verdict is some(verdict) {
      say_verdict(verdict, paragraphs[i + 1], results.contest, book, edit out)
      prove (described + verdict_start(results, first + i)).is_prefix_of(out)
    }

    out.push('\n')
    proof wording.makes_an_entry(earlier, described, out, results, first + i)
  }

  out
}

inline fn Paragraph.say_heading(self, contest: Contest, edit out: List<u8>) {
  proved require contest.is_described_by(@seat, @contestant)

  claim out
    == old out
      + "\n".bytes
      + range_of(@places.best, @places.worst)
      + ". ".bytes
      + name_of(contest.record(@seat))
      + ": ".bytes
      + contest.record(@seat).boast
      + "\n   That's ".bytes

  out.push('\n')
  say_places(@places, edit out)
  out.extend(". ")
  say_name(contest, @seat, @contestant, edit out)
  out.extend(": ")
  add_span(edit out, contest.page(@seat).bytes, @contestant.said.boast, padding)
  out.extend("\n   That's ")
}

inline fn Paragraph.say_value(self, remarks: [Remark], book: Phrasebook, edit out: List<u8>) {
  claim (old out).is_prefix_of(out)

  @measurement.say(book, edit out)
  out.push('.')
  for remark in remarks {
    out.extend("\n   ")
    remark.say(book, edit out)
  }
}

inline fn say_verdict(
  verdict: Verdict,
  rival: Paragraph,
  contest: Contest,
  book: Phrasebook,
  edit out: List<u8>,
) {
  proved require contest.is_described_by(rival.seat, rival.contestant)

  claim every value: bracket.Bracket, finding: Finding? {
    if verdict.is_on(value, rival.contestant.value, finding) {
      name = name_of(contest.record(rival.seat))
      words = voice.ruling_words(value, rival.contestant.value, finding, name)
      (old out + "\n   ".bytes + words).is_prefix_of(out)
    }
  }

  out.extend("\n   ")
  verdict.say(book, edit out, (edit to) => say_name(contest, rival.seat, rival.contestant, edit to))
}

// Returns a paragraph for each position, and one more for the last one's rival if it has one.
fn prepare(
  results: Results,
  first: Size,
  end: Size,
  edit book: Phrasebook,
  edit remarks: List<Remark>,
) -> List<Paragraph> {
  claim result.size == max(min(end + 1, results.contest.seated_count) - first, 0)
  claim are_paragraphs_for(result, results, first)

  contest = results.contest
  var paragraphs = List<Paragraph>(), finding_above: Finding? = none
  paragraphs.reserve(end - first + 1)
  with_rival = min(end + 1, results.ranking.size())
  results.each_listed(first, with_rival, (position, standing, contestant) => {
    invariant paragraphs.size == position - first and are_paragraphs_for(paragraphs, results, first)
    invariant paragraphs.is_empty() or finding_above == results.at(position - 1).finding

    (seat, places) = (standing.seat, standing.places)
    value = contestant.value

    // Many contestants have just the same value as the one above them.
    measurement = if paragraphs.last() is some(above) and above.contestant.value == value {
      above.measurement
    } else {
      Measurement.prepare(value, edit book)
    }

    if edit paragraphs.last() is some(above) {
      above.verdict = Verdict.prepare(above.contestant.value, value, finding_above, edit book)
    }

    if position < end {
      contest.page(seat)
        .each_lost(contestant, step => remarks.push(Remark.prepare(step, edit book)))
    }

    paragraphs.push(Paragraph { seat, contestant, places, measurement, remarks_end: remarks.size })
    finding_above = standing.finding
  })

  paragraphs
}

inline fn say_places(places: Places, edit out: List<u8>) {
  claim out == old out + range_of(places.best, places.worst)

  out.extend_number(places.best, 10)
  if places.worst != places.best {
    out.push('-')
    out.extend_number(places.worst, 10)
  }
}

pub inline fn say_name(contest: Contest, seat: Seat, contestant: Contestant, edit out: List<u8>) {
  proved require contest.is_described_by(seat, contestant)

  claim out == old out + name_of(contest.record(seat))

  if contestant.said.name.size() > 0 {
    add_span(edit out, contest.page(seat).bytes, contestant.said.name)
  } else {
    out.extend("Line ")
    out.extend_number(contestant.line, 10)
  }
}
