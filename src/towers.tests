import sim
import ./bracket { around }
import ./samples { any_bracket }

type Outcome = built(Bracket) | too_tall | unsettled

fn outcome(build: fn() -> Bracket fails TooTall | Unsettled) -> Outcome {
  Outcome.built(build()) catch e {
    if e is TooTall(_) { :too_tall } else { :unsettled }
  }
}

test "a remembered tower is the one that would be built afresh" (count: u8) {
  var towers = Towers()
  bases = [0.5, 1.0, 1.00001, 1.3, 1.45, 1.6, 2.0, 10.0].map(around) + [any_bracket()]
  for _ in 0..count % 32 {
    base = bases[Sim.below(bases.size)]
    storeys = around(F64(sim.one_of([1 + Sim.below(20), 1 + Sim.below(20), 2045, 2046, 1 << 60])))
    expect outcome(() => towers.build(base, storeys)) == outcome(() => tower.tower(base, storeys))
  }
}
