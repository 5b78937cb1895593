// Writes out a contest's results, in pieces that different cores can work on.
import ./contest { Refused }
import ./hearing { Results }
import ./ranking { Places, leaders_among }
import ./verdicts { say_name, verdicts }
import ./wording { Format, headline_for, is_listing, listing_grows, name_of, row_start }

// The contestants or the refusals from `first` up to `end`.
pub data Stretch { first: Size, end: Size }

pub type Piece = text(Text) | ranked(Stretch) | refused(Stretch)

// A longer stretch repeats fewer figures, but has to fit in a core's own cache.
const usual_stretch = 512

pub type Report { results: Results, format: Format, pub readonly pieces: List<Piece> }

// Lists the first `top` contestants, and then the first `top` refusals.
pub fn Report.new(
  take results: Results,
  top: Size,
  format: Format,
  stretch: Size = usual_stretch,
) -> Report {
  contest = results.contest
  var pieces = List<Piece>()
  if format is :prose { pieces.push(:text("{headline(results)}\n")) }
  each_stretch(min(top, contest.ranked_count()), stretch, part => pieces.push(:ranked(part)))
  if format is :prose {
    pieces.push(:text(rest(contest.ranked_count() - top, "ranked")))
  }

  each_stretch(min(top, contest.refused.size), stretch, part => pieces.push(:refused(part)))
  if format is :prose {
    pieces.push(:text(rest(contest.refused.size - top, "refused")))
  }

  Report { results, format, pieces }
}

fn each_stretch(count: Size, size: Size, f: fn(Stretch)) {
  require size > 0

  for first in 0..count by size { f(Stretch { first, end: min(first + size, count) }) }
}

fn headline(results: Results) -> Text {
  // A name is always valid text, but that's only tested.
  claim if is_utf8(name_of(results.listed(0))) { result.bytes == headline_for(results) }

  // Whoever is announced as the winner beats everyone else.
  claim if leaders_among(results.contest.values()) == 1 {
    every position in 1..results.contest.seated_count {
      results.listed(0).value.beats(results.listed(position).value)
    }
  }

  proof hearing.a_lone_leader_is_listed_first(results)
  (contest, ranking) = (results.contest, results.ranking)
  match ranking.field.leader_count() {
    0 => "Nobody made a boast that I can judge."
    1 => {
      var name = List<u8>()
      say_name(contest, ranking.seat(0), contest.contestant(ranking.seat(0)), edit name)
      "{name.into_text_lossy()} wins!"
    }
    leaders => "Too close to call! Any of {leaders.with_commas()} boasts could be the biggest."
  }
}

fn rest(count: Int, kind: Str) -> Text {
  if count > 0 { "\n...and {count.with_commas()} more {kind}.\n" } else { "" }
}

pub fn Report.is_short(self) -> Bool { @pieces.count(piece => piece is not :text(_)) <= 2 }

pub fn Report.write(self, piece: Piece) -> List<u8> {
  claim if piece is :text(text) { result == text.bytes }
  claim if piece is :ranked(part) { is_listing(result, @format, @results, part.first, part.end) }

  match piece {
    :text(text) => copy text.bytes
    :ranked(part) if @format is :prose => verdicts(@results, part.first, part.end)
    :ranked(part) => @ranked_rows(part)
    :refused(part) => {
      var out = ""
      for refused in @results.contest.refused[part.first..part.end] { out.add(@refusal(refused)) }
      out.into_bytes()
    }
  }
}

fn Report.ranked_rows(self, part: Stretch) -> List<u8> {
  claim is_listing(result, :rows, @results, part.first, part.end)

  var out = List<u8>(), places = Places { best: part.first + 1, worst: part.first + 1 }
  for position in part.first..part.end {
    invariant is_listing(out, :rows, @results, part.first, position)

    spec earlier = out
    seat = @results.ranking.seat(position)
    contestant = @results.contest.contestant(seat)
    value = contestant.value
    places = @results.ranking.field.places(value, places)
    out.extend("ranked\t{contestant.line}\t")
    say_name(@results.contest, seat, contestant, edit out)
    out.extend("\t{places.best}\t{places.worst}\t{value.low.hex()}\t{value.high.hex()}\n")
    prove (earlier + row_start(@results, position)).is_prefix_of(out)
    proof listing_grows(earlier, out, :rows, @results, part.first, position)
  }

  out
}

fn Report.refusal(self, refused: Refused) -> Text {
  name: Text = if refused.name.is_empty() { "Line {refused.line}" } else { refused.name }
  reason = refused.refusal.text()
  match @format {
    :prose => "\nRefused, on line {refused.line}. {name}: {refused.boast}\n   {reason}\n"
    :rows => "refused\t{refused.line}\t{name}\t{reason}\n"
  }
}
