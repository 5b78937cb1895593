// Why the masks find every line feed and colon.
part of lines

spec fn is_delimiter(text: [u8], at: Int) -> Bool { is_at(text, at, '\n') or is_at(text, at, ':') }

spec fn is_rising(numbers: [Int]) -> Bool {
  every j in 0..numbers.size, i in 0..j { numbers[i] < numbers[j] }
}

// They're all the colons and line feeds from `from` up to `end`, in order.
spec fn are_delimiters_of(delimiters: [Int], text: [u8], from: Int, end: Int) -> Bool {
  is_rising(delimiters)
    and (every delimiter in delimiters {
      from <= delimiter < end and is_delimiter(text, delimiter)
    })
    and every at in from..end {
      if is_delimiter(text, at) { delimiters.has(at) }
    }
}

// They're the mask's lowest bits, in order, and the others are in `left`.
spec fn are_bits_of(positions: [Int], mask: u64, offset: Int, left: u64) -> Bool {
  is_rising(positions)
    and (every position in positions {
      0 <= position - offset < 64
        and has_bit(mask, position - offset)
        and every k in 0..position - offset + 1 { not has_bit(left, k) }
    })
    and every k in 0..64 {
      has_bit(mask, k) == (has_bit(left, k) or positions.has(offset + k))
    }
}

proof fn one_more_bit(positions: [Int], mask: u64, offset: Int, left: u64) {
  require are_bits_of(positions, mask, offset, left)

  claim masks.clear_first_set_bit(left).count_ones() == left.count_ones() - Int(left != 0)
  claim if left != 0 {
    are_bits_of(
      positions + [offset + masks.first_set_bit(left)],
      mask,
      offset,
      masks.clear_first_set_bit(left),
    )
  }
}

proof fn more_delimiters(earlier: [Int], later: [Int], mask: u64, text: [u8], from: Int, at: Int) {
  require from <= at, are_delimiters_of(earlier, text, from, at), are_bits_of(later, mask, at, 0)
  require every k in 0..64 { has_bit(mask, k) == is_delimiter(text, at + k) }

  claim are_delimiters_of(earlier + later, text, from, at + 64)
}
