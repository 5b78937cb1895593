import ./helpers { Ordinary }
import ./word { Residue, max_level }

// Expects the two roundings of an operation to be on either side of a directly computed answer,
// and within one part in 10^10 of it. The float itself may be off by 1e-15.
fn expect_encloses(direct: F64, operation: fn(Rounding) -> Word fails TooTall) {
  (low, high) = (to_float(operation(:down), :down), to_float(operation(:up), :up))
  expect direct * (1.0 - 1e-10) <= low <= direct * (1.0 + 1e-15)
  expect direct * (1.0 - 1e-15) <= high <= direct * (1.0 + 1e-10)
}

test "sums and products agree with floats" (a: Ordinary, b: Ordinary) {
  (x, y) = (a.float(), b.float())
  expect_encloses(x + y, way => sum(from_float(x, way), from_float(y, way), way))
  expect_encloses(x * y, way => product(from_float(x, way), from_float(y, way), way))
}

test "powers agree with floats" {
  x = each(1e-3, 0.5, 0.999, 1.0, 1.001, 2.0, 2.718281828, 10.0, 999.0)
  y = each(1e-300, 1e-9, 0.5, 1.0, 2.0, 3.0, 99.5)
  expect_encloses(x.pow(y), way => {
    exponent = from_float(y, if x >= 1.0 { way } else { way.opposite() })
    power(from_float(x, way), exponent, way)
  })
}

type LowLevel = Int where 1 <= it <= 9

// A word from the levels where the methods change.
data Sample { level: LowLevel, residue: Residue, is_tiny: Bool }

fn Sample.word(self) -> Word {
  packed = Word.pack(@level, @residue)
  if @is_tiny { packed.reciprocal() } else { packed }
}

test "rounding down never gives more than rounding up" (a: Sample, b: Sample) {
  (x, y) = (a.word(), b.word())
  expect sum(x, y, :down) <= sum(x, y, :up)
  expect product(x, y, :down) <= product(x, y, :up)
  expect power(x, y, :down) <= power(x, y, :up)
}

test "the bounds of equal expressions overlap at every height" (a: Sample) {
  x = a.word()
  two = (from_float(2.0, :down), from_float(2.0, :up))
  expect sum(x, x, :down) <= product(x, two.1, :up)
  expect product(x, two.0, :down) <= sum(x, x, :up)

  (less, more) = if x >= one { two } else { (two.1, two.0) }
  expect product(x, x, :down) <= power(x, more, :up)
  expect power(x, less, :down) <= product(x, x, :up)
}

test "a tall number over its neighbor is still above one" {
  x = Word.pack(each(5, 6, 7, 100), ticks_per_level / 4 + each(0, 1, 1 << 51))
  divisor = x.moved(-1).reciprocal()
  expect one < product(x, divisor, :down) <= product(x, divisor, :up)
  expect product(x, x.reciprocal(), each(Rounding.all)) == one
}

test "a power past the last level is refused" {
  ten = from_float(10.0, :up)
  expect power(ten, Word.pack(max_level - 1, 5), :down) == Word.pack(max_level, 5)
  expect power(each(ten, ten.reciprocal()), Word.pack(max_level, 0), :down) fails TooTall {}
}
