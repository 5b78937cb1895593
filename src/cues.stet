// The ways that a boast can refer to the one before it: "that", and the phrases that stand for it.
//
// To add a phrase, add a row to the table. The grammar reads it from there, and so does the scan
// that keeps such a boast with the one before it. The skim is unsure of words that it doesn't know,
// so it needs no change.
part proofs/cues

import ./operators { Suffix }
import ./span { bytes_in }

// A cue stands for "that" with its suffix, if it has one, so "double it" is "(that doubled)".
pub table Cue | word: Str | form: Form | suffix: Suffix? {
  that        | "that"    | :alone(2)  | none
  ditto       | "ditto"   | :alone(1)  | none
  double_it   | "double"  | :before_it | :doubled
  triple_it   | "triple"  | :before_it | :tripled
  square_it   | "square"  | :before_it | :squared
  cube_it     | "cube"    | :before_it | :cubed
}

// The scan looks for "at" or "it", which is a cue's anchor. So a word that's a cue by itself has to
// have one of those, `anchor` letters from its start.
pub type Form = alone(anchor: Size) | before_it

pub spec fn has_cue(text: [u8]) -> Bool {
  any start in 0..text.size, end in 0..text.size + 1 { is_cue(text, start, end) }
}

// A cue's letters count even if they're part of a longer word.
pub spec fn is_cue(text: [u8], start: Int, end: Int) -> Bool {
  any cue: Cue { cue.is_at(text, start, end) }
}

pub spec fn Cue.is_at(self, text: [u8], start: Int, end: Int) -> Bool {
  word_end = start + @word.size
  is_word_at(text, start, @word) and match @form {
    :alone(_) => end == word_end
    :before_it => is_gap(text, word_end, end - 2) and is_word_at(text, end - 2, "it")
  }
}

pub spec fn is_word_at(text: [u8], at: Int, word: Str) -> Bool {
  0 <= at <= text.size - word.size
    and every k in 0..word.size { text[at + k].lower_ascii() == word[k].lower_ascii() }
}

spec fn is_gap(text: [u8], start: Int, end: Int) -> Bool {
  0 <= start < end <= text.size and every at in start..end { text[at] is ' ' | '\t' }
}

// The claims share the table with the code, so this says what it has to hold whatever is added.
pub proof fn that_and_ditto_are_cues(text: [u8], at: Int) {
  claim if is_word_at(text, at, "that") { is_cue(text, at, at + 4) }
  claim if is_word_at(text, at, "ditto") { is_cue(text, at, at + 5) }
}

// Whether the text has a cue anywhere. This is much quicker than reading it as a boast.
pub fn scan_for_cue(text: [u8]) -> Bool {
  claim result == has_cue(text)

  // A new row of the table is refused here if its anchor is wrong.
  prove every cue in Cue.all, start in 0..text.size, end in 0..text.size + 1 {
    if cue.is_at(text, start, end) { is_anchor(text, cue.anchor_in(start, end)) }
  }

  for at in 1..text.size - 1 {
    invariant every cue in Cue.all, start in 0..text.size, end in 0..text.size + 1 {
      if cue.is_at(text, start, end) { cue.anchor_in(start, end) >= at }
    }

    // Apart from their case, "at" and "it" differ by one bit.
    if (text.load_le16(at) | 0x2028) == "it".bytes.load_le16(0) and is_in_cue(text, at) {
      return true
    }
  }

  false
}

// Whether a cue has its anchor here.
fn is_in_cue(text: [u8], at: Size) -> Bool {
  claim if result { has_cue(text) }
  claim every cue in Cue.all, start in 0..text.size, end in 0..text.size + 1 {
    if cue.is_at(text, start, end) and cue.anchor_in(start, end) == at { result }
  }

  var gap = at
  while gap > 0 and text[gap - 1] is ' ' | '\t' { gap -= 1 }
  has_it = gap < at and says(text, at, "it")
  prove every cue in Cue.all {
    match cue.form {
      :alone(anchor) => if is_word_at(text, at - anchor, cue.word) {
        cue.is_at(text, at - anchor, at - anchor + cue.word.size)
      }
      :before_it => if has_it and is_word_at(text, gap - cue.word.size, cue.word) {
        cue.is_at(text, gap - cue.word.size, at + 2)
      }
    }
  }

  Cue.all.any(cue => match cue.form {
    :alone(anchor) => says(text, at - anchor, cue.word)
    :before_it => has_it and says(text, gap - cue.word.size, cue.word)
  })
}

// On words this short, a loop is quicker than a call of `equals_no_case_ascii`.
inline fn says(text: [u8], at: Int, word: Str) -> Bool {
  proved require every letter in word.bytes { letter is 'a'..='z' }

  claim result == is_word_at(text, at, word)

  said = text.slice(at, at + word.size) else return false
  for k, letter in word.bytes {
    if (said[k] | 0x20) != letter { return false }
  }

  true
}
