import ./helpers { Ordinary }
import ./word { one }

fn level_and_residue(x: F64) -> Text {
  packed = from_float(x, :down)
  "{packed.level()} {(F64(packed.residue()) / F64(ticks_per_level)).to_fixed(6)}"
}

test "levels and residues, worked by hand" {
  expect level_and_residue(2.0) == "1 0.693147"
  expect level_and_residue(10.0) == "2 0.834032"
  expect level_and_residue(1e6) == "3 0.965383"
  expect level_and_residue(1e100) == "4 0.526876"
  expect from_float(0.5, :down) == from_float(2.0, :up).reciprocal()
}

test "one is exact" { expect from_float(1.0, each(Rounding.all)) == one }

test "a float is between its two words, and they're close" (number: Ordinary) {
  x = number.float()
  (low, high) = (from_float(x, :down), from_float(x, :up))
  expect 0 <= high.bits - low.bits <= 10
  expect x * (1.0 - 1e-10) <= to_float(low, :down) <= x
  expect x <= to_float(high, :up) <= x * (1.0 + 1e-10)
}

test "words are in the order of their numbers" (a: Ordinary, b: Ordinary) {
  (x, y) = (a.float(), b.float())
  if x < y { expect from_float(x, :up) < from_float(y, :down) }
  if from_float(x, :up) < from_float(y, :down) { expect x < y }
}

test "just below the sky, one tick is already far more than a doubling" {
  (top, below) = (Word.at(sky - 1), Word.at(sky - 101))
  expect not is_sky_high(top) and is_sky_high(top.moved(1))
  expect (ln(top, :down) - ln(below, :up)) / 100.0 > 400.0
}
