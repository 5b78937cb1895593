// Why no cue is missed, whether in a text, in a part of one or in a copy.
part of cues

// Where it has its "at" or "it", if it's said from `start` up to `end`.
spec fn Cue.anchor_in(self, start: Int, end: Int) -> Int {
  if @form is :alone(anchor) { start + anchor } else { end - 2 }
}

spec fn is_anchor(text: [u8], at: Int) -> Bool {
  1 <= at < text.size - 1 and text[at] is 'a' | 'A' | 'i' | 'I' and text[at + 1] is 't' | 'T'
}

pub proof fn a_copy_is_a_cue(text: [u8], start: Int, end: Int, other: [u8], at: Int) {
  require is_cue(text, start, end), 0 <= start <= end <= text.size
  require 0 <= at <= other.size - (end - start)
  require every k in 0..end - start { other[at + k] == text[start + k] }

  claim is_cue(other, at, at + end - start)
}

pub proof fn a_part_keeps_its_cue(text: [u8], from: Int, to: Int, start: Int, end: Int) {
  require 0 <= from <= start, end <= to <= text.size, is_cue(text, start, end)

  claim has_cue(bytes_in(text, from, to))

  a_copy_is_a_cue(text, start, end, bytes_in(text, from, to), start - from)
}
