// A plain appeal, which keeps a ruling for every pair and carries them over through every boast.
import ./numeral { Amount }
import ./plea { Reply }

// `turn` counts the boasts, refused or not.
pub data Appellant { turn: Int, boast: Text, amount: Amount, reply: Reply }

pub type Outcome = wins | ties | neither

// How each appellant does against each other.
pub fn outcomes(appellants: [Appellant]) -> List<List<Outcome>> {
  var all = appellants.map(a => appellants.map(b => direct_outcome(a, b)))
  for middle in 0..all.size {
    for a in 0..all.size {
      for b in 0..all.size {
        match (all[a][middle], all[middle][b]) {
          (:neither, _) | (_, :neither) => {}
          (:ties, :ties) => all[a][b] = :ties
          else => all[a][b] = :wins
        }
      }
    }
  }

  all
}

fn direct_outcome(a: Appellant, b: Appellant) -> Outcome {
  (mine, theirs) = (a.amount.value, b.amount.value)
  if mine.beats(theirs) or a.is_comeback_to(b) { return :wins }
  if a.lead_over(b) is some(lead) and lead >= 0 {
    return if lead == 0 { :ties } else { :wins }
  }

  is_equal = a.turn == b.turn
    or (mine == theirs and mine.low == mine.high)
    or (a.reply is :fresh and b.reply is :fresh and a.bare_text() == b.bare_text())
    or (a.reply is :echo and a.turn == b.turn + 1)
    or (b.reply is :echo and b.turn == a.turn + 1)
  if is_equal { :ties } else { :neither }
}

fn Appellant.bare_text(self) -> Text { @boast.lower_ascii().replace(" ", "") }

fn Appellant.is_comeback_to(self, other: Appellant) -> Bool {
  @reply is :comeback and @turn == other.turn + 1
}

fn Appellant.lead_over(self, other: Appellant) -> Int? {
  (try @amount.tally()) - (try other.amount.tally())
}

// For a win that the pair's own words don't give.
pub fn verdict(winner: Appellant, loser: Appellant, name: Str) -> Text {
  if winner.lead_over(loser) is some(lead) {
    return "Beats {name} on appeal, by exactly {lead.with_commas()}."
  }

  if winner.is_comeback_to(loser) { return "Beats {name} on appeal, with a comeback." }
  "Beats {name} on appeal."
}
