// What a page's bytes mean, and why adding more bytes doesn't change that.
part of page

// The line is counted from the page's first.
spec fn record_at(bytes: [u8], start: Int) -> Record {
  line_at = number_end(bytes, start + 8)
  name_at = number_end(bytes, number_end(bytes, line_at + 2))
  boast_at = name_at + number_at(bytes, line_at + 2)
  Record {
    value: bracket_at(bytes, start),
    line: byte_at(bytes, line_at) + 256 * byte_at(bytes, line_at + 1),
    name: bytes_in(bytes, name_at, boast_at),
    boast: bytes_in(bytes, boast_at, boast_end(bytes, start)),
  }
}

spec fn boast_end(bytes: [u8], start: Int) -> Int {
  claim result > start

  first = number_end(bytes, start + 8) + 2
  second = number_end(bytes, first)
  number_end(bytes, second) + number_at(bytes, first) + number_at(bytes, second)
}

spec fn bracket_at(bytes: [u8], at: Int) -> Bracket {
  low = Int.wrap(word_at(bytes, at))
  high = low + number_at(bytes, at + 8)
  if low < ticks_per_level - max_altitude or high > ticks_per_level + max_altitude {
    return bracket.exactly(one)
  }

  Bracket { low: Word.at(low - ticks_per_level), high: Word.at(high - ticks_per_level) }
}

spec fn number_at(bytes: [u8], at: Int) -> u64 {
  if byte_at(bytes, at) == long_number { word_at(bytes, at + 1) } else { u64(byte_at(bytes, at)) }
}

spec fn number_end(bytes: [u8], at: Int) -> Int {
  at + if byte_at(bytes, at) == long_number { 9 } else { 1 }
}

spec fn byte_at(bytes: [u8], at: Int) -> u8 {
  if 0 <= at < bytes.size { bytes[at] } else { 0 }
}

spec fn word_at(bytes: [u8], at: Int) -> u64 {
  if 0 <= at <= bytes.size - 8 { bytes[at..at + 8].load_le64(0) } else { 0 }
}

proof fn number_stays(bytes: [u8], longer: [u8], at: Int) {
  require bytes.is_prefix_of(longer), 0 <= at, number_end(bytes, at) <= bytes.size

  claim number_at(longer, at) == number_at(bytes, at)
  claim number_end(longer, at) == number_end(bytes, at)
}

proof fn bracket_stays(bytes: [u8], longer: [u8], at: Int) {
  require bytes.is_prefix_of(longer), 0 <= at, number_end(bytes, at + 8) <= bytes.size

  claim bracket_at(longer, at) == bracket_at(bytes, at)
  claim number_end(longer, at + 8) == number_end(bytes, at + 8)
}

proof fn record_stays(bytes: [u8], longer: [u8], start: u16) {
  require bytes.is_prefix_of(longer), boast_end(bytes, start) <= bytes.size

  claim record_at(longer, start) == record_at(bytes, start)
  claim boast_end(longer, start) == boast_end(bytes, start)

  bracket_stays(bytes, longer, start)
}

proof fn records_stay(bytes: [u8], longer: [u8]) {
  require bytes.is_prefix_of(longer)

  claim every start: u16 {
    if boast_end(bytes, start) <= bytes.size {
      record_at(longer, start) == record_at(bytes, start)
        and boast_end(longer, start) == boast_end(bytes, start)
    }
  } by {
    record_stays(bytes, longer, start)
  }
}

proof fn records_stay_when_cut(bytes: [u8], shorter: [u8]) {
  require shorter.is_prefix_of(bytes)

  claim every start: u16 {
    if boast_end(bytes, start) <= shorter.size {
      record_at(shorter, start) == record_at(bytes, start)
        and boast_end(shorter, start) == boast_end(bytes, start)
    }
  } by {
    spec first = number_end(bytes, start + 8) + 2
    number_stays(shorter, bytes, first)
  }
}
