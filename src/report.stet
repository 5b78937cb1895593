// Writes out a contest's results, in pieces that different cores can work on.
import ./contest { Contest, Refused, Seat }
import ./ranking { leaders_among }
import ./results { Results, a_lone_leader_is_listed_first }
import ./verdicts { say_name, verdicts }
import ./wording { Format, headline_for, is_listing, listing_grows, name_of, row_start }

// The contestants or the refusals from `first` up to `end`.
pub data Stretch { first: Size, end: Size }

pub type Piece = text(Text) | ranked(Stretch) | refused(Stretch)

// A longer stretch repeats fewer figures, but has to fit in a core's own cache.
const usual_stretch = 512

pub type Report { results: Results, format: Format, pub readonly pieces: List<Piece> }

// Lists the first `top` contestants, and then the first `top` refusals.
pub fn Report.new(
  take results: Results,
  top: Size,
  format: Format,
  stretch: Size = usual_stretch,
) -> Report {
  // The pieces list each of those once, in order.
  claim result.pieces.flat_map(ranked_in)
    == range_list(0, min(top, (old results).contest.ranked_count()))
  claim result.pieces.flat_map(refused_in)
    == range_list(0, min(top, (old results).contest.refused.size))
  claim if format is :prose and is_utf8(name_of((old results).listed(0))) {
    result.pieces.first() is some(:text(text))
      and text.bytes == headline_for(old results) + "\n".bytes
  }

  contest = results.contest
  var pieces = List<Piece>()
  if format is :prose { pieces.push(:text("{headline(results)}\n")) }
  add_stretches(edit pieces, min(top, contest.ranked_count()), stretch, :ranked)
  if format is :prose {
    pieces.push(:text(rest(contest.ranked_count() - top, "ranked")))
  }

  add_stretches(edit pieces, min(top, contest.refused.size), stretch, :refused)
  if format is :prose {
    pieces.push(:text(rest(contest.refused.size - top, "refused")))
  }

  Report { results, format, pieces }
}

type Section = ranked | refused

fn add_stretches(edit pieces: List<Piece>, count: Size, size: Size, section: Section) {
  require size > 0

  claim goes_on_to(pieces, old pieces, section, count)

  var first: Size = 0
  while first < count {
    part = Stretch { first, end: min(first + size, count) }
    pieces.push(if section is :ranked { :ranked(part) } else { :refused(part) })
    first = part.end
  }
}

// The pieces that come after the earlier ones list the first `count` of one section.
spec fn goes_on_to(pieces: [Piece], earlier: [Piece], section: Section, count: Int) -> Bool {
  (ranked, refused) = if section is :ranked { (count, 0) } else { (0, count) }
  earlier.is_prefix_of(pieces)
    and pieces.flat_map(ranked_in) == earlier.flat_map(ranked_in) + range_list(0, ranked)
    and pieces.flat_map(refused_in) == earlier.flat_map(refused_in) + range_list(0, refused)
}

spec fn ranked_in(piece: Piece) -> [Int] {
  if piece is :ranked(part) { range_list(part.first, part.end) } else { [] }
}

spec fn refused_in(piece: Piece) -> [Int] {
  if piece is :refused(part) { range_list(part.first, part.end) } else { [] }
}

fn headline(results: Results) -> Text {
  // A name is always valid text, but that's only tested.
  claim if is_utf8(name_of(results.listed(0))) { result.bytes == headline_for(results) }

  // Without an appeal, whoever is announced as the winner beats everyone else.
  claim if results.appeal is none and leaders_among(results.contest.values()) == 1 {
    every position in 1..results.contest.seated_count {
      results.listed(0).value.beats(results.listed(position).value)
    }
  }

  proof a_lone_leader_is_listed_first(results)
  match results.outcome() {
    :nobody => "Nobody made a boast that I can judge."
    :win(seat) => "{name_at(results.contest, seat)} wins!"
    :win_on_appeal(seat) => "{name_at(results.contest, seat)} wins on appeal!"
    :shared_win(leaders) => "A dead heat! {leaders.with_commas()} boasts share the win."
    :too_close(leaders) =>
      "Too close to call! Any of {leaders.with_commas()} boasts could be the biggest."
  }
}

fn name_at(contest: Contest, seat: Seat) -> Text {
  claim if is_utf8(name_of(contest.record(seat))) { result.bytes == name_of(contest.record(seat)) }

  var name = List<u8>()
  say_name(contest, seat, contest.contestant(seat), edit name)
  name.into_text_lossy()
}

fn rest(count: Int, kind: Str) -> Text {
  if count > 0 { "\n...and {count.with_commas()} more {kind}.\n" } else { "" }
}

pub fn Report.is_short(self) -> Bool { @pieces.count(piece => piece is not :text(_)) <= 2 }

pub fn Report.write(self, piece: Piece) -> List<u8> {
  claim if piece is :text(text) { result == text.bytes }
  claim if piece is :ranked(part) { is_listing(result, @format, @results, part.first, part.end) }

  match piece {
    :text(text) => copy text.bytes
    :ranked(part) if @format is :prose => verdicts(@results, part.first, part.end)
    :ranked(part) => @ranked_rows(part)
    :refused(part) => {
      var out = ""
      for refused in @results.contest.refused[part.first..part.end] { out.add(@refusal(refused)) }
      out.into_bytes()
    }
  }
}

fn Report.ranked_rows(self, part: Stretch) -> List<u8> {
  claim is_listing(result, :rows, @results, part.first, part.end)

  var out = List<u8>()
  @results.each_listed(part.first, part.end, (position, standing, contestant) => {
    // Each turn adds one row to the listing.
    invariant is_listing(out, :rows, @results, part.first, position)

    spec earlier = out
    (places, value) = (standing.places, contestant.value)
    out.extend("ranked\t{contestant.line}\t")
    say_name(@results.contest, standing.seat, contestant, edit out)
    out.extend("\t{places.best}\t{places.worst}\t{value.low.hex()}\t{value.high.hex()}\n")
    proof listing_grows(earlier, out, :rows, @results, part.first, position)
  })

  out
}

fn Report.refusal(self, refused: Refused) -> Text {
  name: Text = if refused.name.is_empty() { "Line {refused.line}" } else { refused.name }
  reason = refused.refusal.text()
  match @format {
    :prose => "\nRefused, on line {refused.line}. {name}: {refused.boast}\n   {reason}\n"
    :rows => "refused\t{refused.line}\t{name}\t{reason}\n"
  }
}
