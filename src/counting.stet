// Exact arithmetic, for the boasts that are small enough to be counted on appeal.
import ./tokens { Operator }

pub type Tally = Int where 1 <= it <= 1_000_000_000_000_000_000

// Returns none if the outcome is too big to count.
pub fn step(left: Tally, operator: Operator, right: Tally) -> Tally? {
  claim if result is some(tally) { tally == outcome(left, operator, right) }
  claim (result is none) == (outcome(left, operator, right) > 10.power(18))

  match operator {
    :plus => Tally.of(left + right)
    :times => Tally.of(try left.checked_mul(right))
    :power => power(left, right)
    :tower => tower(left, right)
  }
}

fn power(base: Tally, exponent: Tally) -> Tally? { Tally.of(try base.checked_pow(exponent)) }

fn tower(base: Tally, height: Tally) -> Tally? {
  // On any other base, it's too big by the fifth storey.
  if base == 1 { return 1 }

  var top = base
  for built in 1..height {
    invariant top == true_tower(base, built)

    top = try power(base, top)
  }

  top
}

spec fn outcome(left: Int, operator: Operator, right: Int) -> Int {
  match operator {
    :plus => left + right
    :times => left * right
    :power => left.power(right)
    :tower => true_tower(left, right)
  }
}

spec fn true_tower(base: Int, height: Int) -> Int {
  if height <= 1 { base } else { base.power(true_tower(base, height - 1)) }
}
