// Where a contestant stands in the list.
import ./contest { Seat }
import ./counting { Tally }
import ./ranking { Places }

// The finding is against the next contestant. If there's none, their own words give the verdict.
pub data Standing { seat: Seat, places: Places, finding: Finding? = none }

// What an appeal finds of a contestant and its rival: they're equal, or it wins where their words
// don't.
pub type Finding = dead_heat | wins(Grounds)
pub type Grounds = by_exactly(Tally) | comeback | carried_over

// An appeal lists everyone in this order.
pub spec fn Standing.key(self) -> (Int, Int, Int) { (@places.best, @places.worst, @seat) }

pub fn leader_count(standings: [Standing]) -> Size {
  standings.count(standing => standing.places.best == 1)
}

// Whether there are several leaders, who are all equal. They're listed first.
pub fn is_shared_win(standings: [Standing]) -> Bool {
  leaders = leader_count(standings)
  leaders > 1 and standings[..leaders - 1].all(standing => standing.finding is some(:dead_heat))
}
