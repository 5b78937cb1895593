// The float work of rounding.stet and arithmetic.stet, done for a whole row of numbers at once with
// vector instructions. Each lane takes the same steps as they do, so it gets the same bits.
import ./arithmetic { least_gap }
import ./rounding { Rounding }
import ./word { ticks_per_level }

pub const lanes = 64
const lanes_per_vector = 8

pub type Lane = Int where 0 <= it < lanes
pub type Floats = [F64; lanes]
pub type Altitudes = [Int; lanes]

// Which way each of the first `count` lanes rounds, as the share of itself that a result moves by.
// A few lanes past those are worked on too, so they have to hold numbers that are under the sky.
pub data Ways { count: Int where 0 <= it <= lanes = 0, slack: Floats = [0.0; lanes] }

pub fn slack(rounding: Rounding) -> F64 {
  if rounding is :down { -F64.epsilon() } else { F64.epsilon() }
}

pub inline fn Ways.all(rounding: Rounding, count: Int) -> Ways {
  Ways { count, slack: [slack(rounding); lanes] }
}

pub inline fn bound(x: F64, slack: F64) -> F64 { x + x.abs() * slack }

pub inline fn Ways.each_lane(self, f: fn(Lane)) {
  for vector in 0..(@count + lanes_per_vector - 1) / lanes_per_vector {
    for k in 0..lanes_per_vector { f(vector * lanes_per_vector + k) }
  }
}

// From 2^52 to 2^53, a float's last place is one, so its low bits are a whole number.
const whole_floats = F64(ticks_per_level)

inline fn magnitude(altitude: Int) -> Int { max(altitude, 0 -% altitude) }

// `rounding.ln` for each lane.
pub simd fn lns(words: Altitudes, ways: Ways, edit logs: Floats) {
  var tallest = 0
  ways.each_lane(k => {
    ticks = magnitude(words[k])
    residue = u64.wrap(ticks & (ticks_per_level - 1))
    logs[k] = F64.from_bits(1.0.bits() | residue) - 1.0
    tallest = max(tallest, ticks)
  })

  for level in 1..=tallest / ticks_per_level {
    ways.each_lane(k => {
      raised = bound(logs[k].exp(), if words[k] < 0 { -ways.slack[k] } else { ways.slack[k] })
      logs[k] = if magnitude(words[k]) >= level * ticks_per_level { raised } else { logs[k] }
    })
  }

  ways.each_lane(k => logs[k] = if words[k] < 0 { -logs[k] } else { logs[k] })
}

// `rounding.from_ln` for each lane.
pub simd fn from_lns(logs: Floats, ways: Ways, edit words: Altitudes) {
  var residues = [0.0; lanes], slacks = [0.0; lanes], unfinished = 0
  ways.each_lane(k => {
    residues[k] = logs[k].abs()
    slacks[k] = if logs[k] < 0.0 { -ways.slack[k] } else { ways.slack[k] }
    words[k] = 0
    unfinished |= Int(residues[k] >= 1.0)
  })

  while unfinished != 0 {
    unfinished = 0
    ways.each_lane(k => {
      is_whole_level = residues[k] >= 1.0
      lowered = bound(residues[k].ln(), slacks[k])
      residues[k] = if is_whole_level { lowered } else { residues[k] }
      words[k] +%= if is_whole_level { ticks_per_level } else { 0 }
      unfinished |= Int(residues[k] >= 1.0)
    })
  }

  ways.each_lane(k => {
    scaled = residues[k] * whole_floats
    rounded = if slacks[k] < 0.0 { scaled.floor() } else { scaled.ceil() }
    ticks = words[k] +% Int.wrap((rounded + whole_floats).bits() -% whole_floats.bits())
    words[k] = if logs[k] < 0.0 { 0 -% ticks } else { ticks }
  })
}

// The operations that go through float logarithms. A difference takes the larger number first.
pub type Method = sum | product | difference

// Works out each lane's `a` with its `b`, as arithmetic.stet does for words that are under the sky.
pub simd fn work_out(method: Method, a: Altitudes, b: Altitudes, ways: Ways) -> Altitudes {
  // Adding never makes a number smaller.
  claim if method is :sum {
    every k in 0..ways.count { result[k] >= a[k] and result[k] >= b[k] }
  }

  var first = [0.0; lanes], second = [0.0; lanes], answers = [0; lanes]
  lns(a, ways, edit first)
  match method {
    :product => {
      lns(b, ways, edit second)
      ways.each_lane(k => first[k] = bound(first[k] + second[k], ways.slack[k]))
      from_lns(first, ways, edit answers)
    }
    :sum => {
      lns(b, ways, edit second)
      ways.each_lane(k => {
        is_first_higher = first[k] >= second[k]
        high = if is_first_higher { first[k] } else { second[k] }
        low = if is_first_higher { second[k] } else { first[k] }
        first[k] = high
        second[k] = bound(bound(low - high, ways.slack[k]).exp(), ways.slack[k])
      })

      add_ln_of_one_plus(second, ways, edit first)
      from_lns(first, ways, edit answers)
      ways.each_lane(k => answers[k] = max(answers[k], max(a[k], b[k])))
    }
    :difference => {
      var against = Ways { count: ways.count }
      ways.each_lane(k => against.slack[k] = -ways.slack[k])
      lns(b, against, edit second)
      ways.each_lane(k => {
        gap = min(bound(second[k] - first[k], against.slack[k]), -least_gap)
        second[k] = -bound(gap.exp(), against.slack[k])
      })

      add_ln_of_one_plus(second, ways, edit first)
      from_lns(first, ways, edit answers)
    }
  }

  answers
}

simd fn add_ln_of_one_plus(shares: Floats, ways: Ways, edit logs: Floats) {
  ways.each_lane(k => {
    gain = bound(bound(1.0 + shares[k], ways.slack[k]).ln(), ways.slack[k])
    logs[k] = bound(logs[k] + gain, ways.slack[k])
  })
}

// Subtracts one from words that are above one.
pub simd fn less_one(words: Altitudes, ways: Ways) -> Altitudes {
  var logs = [0.0; lanes], answers = [0; lanes]
  lns(words, ways, edit logs)
  ways.each_lane(k => logs[k] = bound(logs[k].expm1().ln(), ways.slack[k]))
  from_lns(logs, ways, edit answers)
  answers
}
