import ./contest { Contest, Listener }
import ./lines { Lines }

type Digits = Int where 1 <= it <= 999_999
type Exponent = Int where -140 <= it <= 140

// A number that can be multiplied by another one directly, as a float.
pub data Ordinary { digits: Digits, exponent: Exponent }

pub fn Ordinary.float(self) -> F64 { F64.from_decimal(@digits, @exponent) }

// Hears the text as one block.
pub fn contest_in(text: [u8], is_appeal: Bool = false) -> Contest {
  var lines = Lines(), listener = Listener(none, is_appeal)
  lines.load((edit block) => block.extend(text))
  listener.hear(lines)
}
