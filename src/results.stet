// A contest that has been judged. Whether there was an appeal is dealt with here, so the report is
// written in the same way with or without one.
import ./bracket { Bracket }
import ./contest { Contest, Seat }
import ./page { Contestant, Record }
import ./ranking {
  Places, Ranking, a_lone_leader_comes_first, best_place, leaders_among, worst_place,
}
import ./standing { Finding, Standing, is_shared_win, leader_count }

// The ranking is by the words alone. If there was an appeal, its standings are listed instead.
pub type Results {
  pub readonly contest: Contest,
  pub readonly ranking: Ranking,
  pub readonly appeal: List<Standing>?,
}
  claim @ranking.is_of(@contest)

pub fn Results.new(
  take contest: Contest,
  take ranking: Ranking,
  take appeal: List<Standing>? = none,
) -> Results {
  proved require ranking.is_of(contest)

  Results { contest, ranking, appeal }
}

// How the contest came out.
pub type Outcome =
  | nobody
  | win(Seat)
  | win_on_appeal(Seat)
  | shared_win(leaders: Size)
  | too_close(leaders: Size)

pub fn Results.outcome(self) -> Outcome {
  by_words = @ranking.field.leader_count()
  if by_words == 0 { return :nobody }
  if @appeal is some(standings) { return outcome_on_appeal(standings, by_words) }
  if by_words == 1 { :win(@ranking.seat(0)) } else { :too_close(by_words) }
}

// `by_words` is how many leaders there were before the appeal.
fn outcome_on_appeal(standings: [Standing], by_words: Size) -> Outcome {
  (leaders, first) = (leader_count(standings), standings[0].seat)
  if leaders == 1 {
    return if by_words == 1 { :win(first) } else { :win_on_appeal(first) }
  }

  if is_shared_win(standings) { :shared_win(leaders) } else { :too_close(leaders) }
}

// How far ahead to ask for a contestant's record, so that it's in the cache by the time it's read.
const lookahead = 12

// Visits those who are listed from `first` up to `end`, counting from 0. Without an appeal, their
// places are found on the way, since the records are all over memory and it's slow to fetch each
// twice. It's inline so that `f` gets a loop of its own for each kind of list.
pub inline fn Results.each_listed(self, first: Size, end: Size, f: fn(Int, Standing, Contestant)) {
  if @appeal is some(standings) {
    for position in first..end {
      if standings.get(position + lookahead) is some(later) { @contest.prefetch_record(later.seat) }
      standing = standings[position]
      contestant = @contest.contestant(standing.seat)
      prove @lists(position, standing, contestant)
      f(position, standing, contestant)
    }

    return
  }

  var places = Places { best: first + 1, worst: first + 1 }, above: Bracket? = none
  for position in first..end {
    invariant if above is some(value) {
      places.best == best_place(@contest.values(), value)
        and places.worst == worst_place(@contest.values(), value)
    }

    if position + lookahead < @ranking.size() {
      @contest.prefetch_record(@ranking.seat(position + lookahead))
    }

    seat = @ranking.seat(position)
    contestant = @contest.contestant(seat)

    // Many contestants have just the same value as the one above them.
    if above != contestant.value { places = @ranking.field.places(contestant.value, places) }
    above = contestant.value
    standing = Standing { seat, places }
    prove @lists(position, standing, contestant)
    f(position, standing, contestant)
  }
}

// The rest is for claims.

// What the list has to have at one position.
pub spec data Listing { seat: Int, best: Int, worst: Int, finding: Finding? }

pub spec fn Results.at(self, position: Int) -> Listing {
  if @appeal is some(standings) and standings.get(position) is some(standing) {
    (best, worst) = (standing.places.best, standing.places.worst)
    return Listing { seat: standing.seat, best, worst, finding: standing.finding }
  }

  seat = @ranking.order().get(position) else -1
  (values, value) = (@contest.values(), @contest.record(seat).value)
  Listing {
    seat,
    best: best_place(values, value),
    worst: worst_place(values, value),
    finding: none,
  }
}

// Whoever is listed at this position.
pub spec fn Results.listed(self, position: Int) -> Record { @contest.record(@at(position).seat) }

pub spec fn Results.lists(self, position: Int, standing: Standing, contestant: Contestant) -> Bool {
  listing = @at(position)
  standing.seat == listing.seat
    and standing.places.best == listing.best
    and standing.places.worst == listing.worst
    and standing.finding == listing.finding
    and contestant.value == @listed(position).value
    and @contest.is_described_by(standing.seat, contestant)
}

pub proof fn a_lone_leader_is_listed_first(results: Results) {
  claim if results.appeal is none and leaders_among(results.contest.values()) == 1 {
    every position in 1..results.contest.seated_count {
      results.listed(0).value.beats(results.listed(position).value)
    }
  }

  if leaders_among(results.contest.values()) == 1 {
    a_lone_leader_comes_first(results.contest, results.ranking.order())
  }
}
