test "the layout, worked by hand" {
  expect one.hex() == "0010000000000000"
  expect Word.pack(5, ticks_per_level / 2).hex() == "0058000000000000"
  expect Word.pack(max_level, ticks_per_level - 1).hex() == "7fffffffffffffff"
  expect Word.pack(3, 0).reciprocal().hex() == "fff0000000000000"
}

test "a full residue carries into the level" {
  expect Word.pack(3, ticks_per_level - 1).moved(1) == Word.pack(4, 0)
  expect one.moved(-1).level() == 0
}

test "there's no word past either end" {
  top = Word.pack(max_level, ticks_per_level - 1)
  expect top.moved(1) fails TooTall {}
  expect top.moved(Int.max_value()) fails TooTall {}
  expect top.reciprocal().moved(-1) fails TooTall {}
}
