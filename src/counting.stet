// Exact arithmetic, for the boasts that are small enough to be counted on appeal.
import ./operators { Operator }

pub type Tally = Int where 1 <= it <= 1_000_000_000_000_000_000

// Returns none if the outcome is too big to count.
pub fn step(left: Tally, operator: Operator, right: Tally) -> Tally? {
  claim if result is some(tally) { tally == outcome(left, operator, right) }
  claim (result is none) == (outcome(left, operator, right) > 10.power(18))

  match operator {
    :plus => Tally.of(left + right)
    :times => Tally.of(try left.checked_mul(right))
    :power => power(left, right)
    :tower => tower(left, right)
  }
}

fn power(base: Tally, exponent: Tally) -> Tally? { Tally.of(try base.checked_pow(exponent)) }

fn tower(base: Tally, height: Tally) -> Tally? {
  claim if result is some(tally) { tally == true_tower(base, height) }
  claim (result is none) == (true_tower(base, height) > 10.power(18))

  // On any other base, it's too big by the fifth storey.
  if base == 1 { return 1 }

  var top = base
  for built in 1..height {
    invariant top == true_tower(base, built)

    proof towers_grow(base, built + 1, height)
    top = try power(base, top)
  }

  top
}

spec fn outcome(left: Int, operator: Operator, right: Int) -> Int {
  match operator {
    :plus => left + right
    :times => left * right
    :power => left.power(right)
    :tower => true_tower(left, right)
  }
}

spec fn true_tower(base: Int, height: Int) -> Int {
  claim if base >= 1 { result >= 1 }
  claim if base == 1 { result == 1 }

  if height <= 1 { base } else { base.power(true_tower(base, height - 1)) }
}

proof fn towers_grow(base: Int, lower: Int, higher: Int) {
  require base >= 2, 1 <= lower <= higher
  decreases higher

  claim true_tower(base, lower) <= true_tower(base, higher)

  if lower < higher {
    towers_grow(base, lower, higher - 1)
    a_power_exceeds_its_exponent(base, true_tower(base, higher - 1))
  }
}

proof fn a_power_exceeds_its_exponent(base: Int, exponent: Int) {
  require base >= 2, exponent >= 0
  decreases exponent

  claim base.power(exponent) > exponent

  if exponent > 0 { a_power_exceeds_its_exponent(base, exponent - 1) }
}
