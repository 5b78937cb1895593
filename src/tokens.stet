// Splits a boast into numbers, operators and the playground's words for them.
import masks
import ./bracket { Bracket, around, ten }
import ./cues { Cue, has_cue, is_cue }
import ./memo { Key, Memo }
import ./numeral { Amount, counted, uncounted }
import ./operators { Operator, Suffix }
import ./span { bytes_in }

// A scale is a name such as "million", which multiplies a number that it follows.
pub data Number { amount: Amount, is_scale: Bool = false }

pub type Token =
  | number(Number)
  | operator(Operator)
  | suffix(Suffix)
  | article
  | that(Suffix?)
  | open
  | close
  | end

pub type Unreadable = infinity | unknown(Text)

const googol = ten_to_the(around(100.0))
const googolplex = ten_to_the(googol)

pub table Scale | amount: Amount {
  hundred       | counted(100)
  thousand      | counted(1_000)
  million       | counted(1_000_000)
  billion       | counted(1_000_000_000)
  trillion      | counted(1_000_000_000_000)
  quadrillion   | counted(1_000_000_000_000_000)
  googol        | uncounted(googol)
  googolplex    | uncounted(googolplex)
  googolplexian | uncounted(ten_to_the(googolplex))
}

pub type Count = one | two | three | four | five | six | seven | eight | nine | ten

const counts: List<Amount> = List.filled_by(10, i => counted(i + 1))

fn ten_to_the(exponent: Bracket) -> Bracket {
  ten.to_the(exponent) catch _ { panic("every named number fits in a word") }
}

const spaces = ascii_set(" \t")
const letters = ascii_set_where(c => c is 'a'..='z' | 'A'..='Z')

// The numerals and words that have been read before, by their spelling.
pub type Lexicon = Memo<Token>

const most_remembered = 1 << 14

// Each spelling that it has for "that" begins with a cue.
pub spec fn is_sound(lexicon: Lexicon) -> Bool {
  every (key, token) in lexicon.entries {
    if token is :that(_) { begins_with_cue(key) }
  }
}

spec fn begins_with_cue(key: Key) -> Bool {
  any end in 0..17 { is_cue(bytes_of(key), 0, end) }
}

// A spelling, with zeros after it.
spec fn bytes_of(key: Key) -> [u8] { key.first.le_bytes() + key.second.le_bytes() }

// The boast ends at `end`. Any text after that is never part of a token, but lets tokens near the
// end be read several bytes at a time.
pub type Tokens { text: [u8], start: Size, at: Size, end: Size }

// Whether what's left of the boast has a cue.
pub spec fn Tokens.has_cue_left(self) -> Bool {
  any start in @at..@end, end in 0..@end + 1 { is_cue(@text, start, end) }
}

pub spec fn Tokens.follows(self, before: Tokens) -> Bool {
  @text == before.text and @end == before.end and @at >= before.at
}

pub fn Tokens.new(text: [u8]) -> Tokens { Tokens.within(text, 0, text.size) }

pub fn Tokens.within(text: [u8], start: Size, end: Size) -> Tokens {
  claim if end <= text.size and result.has_cue_left() { has_cue(bytes_in(text, start, end)) }

  prove every from in start..end, to in 0..end + 1 {
    if end <= text.size and is_cue(text, from, to) { has_cue(bytes_in(text, start, end)) }
  } by {
    cues.a_part_keeps_its_cue(text, start, end, from, to)
  }

  Tokens { text, start, at: start, end }
}

// How the latest token was written.
pub fn Tokens.spelling(self) -> Text { @text[@start..@at].utf8_lossy() }

pub fn Tokens.is_at_end(self) -> Bool { @at == @end }

// The next eight bytes, with the first one lowest, or zeros if the text doesn't have that many.
inline fn Tokens.ahead(self) -> u64 { @text.le64(@at) else 0 }

// Moves past some or all of a run of this symbol, but no more than `most`, and returns how many.
pub inline fn Tokens.skip_run(edit self, symbol: u8, most: Size = 8) -> Int {
  claim @follows(old self)

  run = (@ahead() ^ (u64(symbol) * 0x0101_0101_0101_0101)).trailing_zeros() >> 3
  count = Size(min(run, min(most, @end - @at)))
  @at += count
  count
}

const symbols: List<Operator?> = List.filled_by(256, byte => match byte {
  0x2b => Operator.plus
  0x2a => Operator.times
  0x5e => Operator.power
  else => none
})

// Reads the next token only if it's "+", "*" or "^" between two spaces, as most operators are.
pub inline fn Tokens.spaced_operator(edit self) -> Operator? {
  bytes = @ahead()
  if (bytes & 0xff_00ff) != 0x20_0020 or @at + 3 > @end { return none }
  operator = try symbols[Int(u8.wrap(bytes >> 8))]
  @at += 3
  operator
}

// For each size, the key with that many bytes of ones.
const key_masks: List<Key> = List.filled_by(16, size => Key {
  first: if size < 8 { (u64(1) << (8 * size)) - 1 } else { u64.max_value() },
  second: (u64(1) << (8 * max(size - 8, 0))) - 1,
})

// Reads the next token, by looking it up if it can.
pub inline fn Tokens.look_up(edit self, edit lexicon: Lexicon) -> Token {
  proved require is_sound(lexicon)

  claim is_sound(lexicon) and @follows(old self)
  claim if succeeds and result is :that(_) { (old self).has_cue_left() }

  window = @text.slice(@at, @at + 16) else return @next()

  // A token that goes on past a space or an operator, such as "double it" or 1e+21, is never
  // remembered. No other numeral or word depends on what follows one.
  stops = masks.bitmask_x16(k => (window[k] < ',') | (window[k] == '^'))
  size = min(stops.trailing_zeros(), @end - @at)
  if size == 0 or size == 16 { return @next() }

  mask = key_masks[size]
  key = Key { first: window.load_le64(0) & mask.first, second: window.load_le64(8) & mask.second }

  proof a_key_has_its_spelling(window, size, key)
  proof a_key_begins_as_its_text_does(@text, @at, size, key)
  number = lexicon.find(key) else return @learn(key, size, edit lexicon)
  (@start, @at) = (@at, @at + size)
  lexicon.at(number)
}

spec fn is_key_for(key: Key, text: [u8], at: Int, size: Int) -> Bool {
  0 <= at <= text.size - 16 and 0 < size < 16 and every k in 0..16 {
    bytes_of(key)[k] == if k < size { text[at + k] } else { 0 }
  }
}

proof fn a_key_has_its_spelling(window: [u8], size: Int, key: Key) {
  require window.size == 16, 0 < size < 16
  require key.first == (window.load_le64(0) & key_masks[size].first)
  require key.second == (window.load_le64(8) & key_masks[size].second)

  claim is_key_for(key, window, 0, size)
}

proof fn a_key_begins_as_its_text_does(text: [u8], at: Int, size: Int, key: Key) {
  require is_key_for(key, text, at, size)

  claim if is_cue(text, at, at + size) { begins_with_cue(key) }
  claim if begins_with_cue(key) {
    any end in at..at + size + 1 { is_cue(text, at, end) }
  }

  prove every end in 0..17 {
    if is_cue(bytes_of(key), 0, end) { end <= size and is_cue(text, at, at + end) }
  } by {
    cues.a_copy_is_a_cue(bytes_of(key), 0, end, text, at)
  }
}

fn Tokens.learn(edit self, key: Key, size: Int, edit lexicon: Lexicon) -> Token {
  proved require is_sound(lexicon) and @text.get(@at) is not some(' ' | '\t')
  proved require if is_cue(@text, @at, @at + size) { begins_with_cue(key) }

  claim is_sound(lexicon) and @follows(old self)
  claim if succeeds and result is :that(_) { (old self).has_cue_left() }

  token = @next()
  if @at == @start + size {
    lexicon.forget_if_over(most_remembered)
    _ = lexicon.add(key, token)
  }

  token
}

pub inline fn Tokens.skip_spaces(edit self) {
  while @at < @end and @text[@at] is ' ' | '\t' { @at += 1 }
}

pub fn Tokens.next(edit self) -> Token {
  claim @follows(old self)
  claim if succeeds and result is :that(_) {
    old @at <= @start and @at <= @end and is_cue(@text, @start, @at)
  }

  claim if @text.get(old @at) is not some(' ' | '\t') { @start == old @at }

  @skip_spaces()
  @start = @at
  boast = @text[..@end]
  first = boast.get(@at) else return :end
  if first.is_digit() {
    return :number(Number { amount: numeral.read(boast, edit @at) })
  }

  if letters.has(first) { return @word() }
  if boast[@at..].starts_with("^^") {
    @at += 2
    return :operator(:tower)
  }

  (symbol, size) = boast.decode_char(@at) else panic("a boast is made of whole characters")
  @at += size
  match symbol {
    '+' => :operator(:plus)
    '*' | '×' => :operator(:times)
    '^' => :operator(:power)
    '(' => :open
    ')' => :close
    else => fail Unreadable.unknown(@spelling())
  }
}

fn Tokens.word(edit self) -> Token {
  proved require @start == @at

  claim @follows(old self) and @start == old @start
  claim if succeeds and result is :that(_) { @at <= @end and is_cue(@text, @start, @at) }

  @at = @text[..@end].skip(@at, letters)
  name = @spelling().lower_ascii()
  if Scale.from_name(name) is some(scale) {
    return :number(Number { amount: scale.amount, is_scale: true })
  }

  if Count.from_name(name) is some(count) { return :number(Number { amount: counts[Int(count)] }) }

  if Suffix.from_name(name) is some(suffix) { return :suffix(suffix) }
  match name {
    "a" => :article
    "plus" => :operator(:plus)
    "times" => :operator(:times)
    "infinity" => fail Unreadable.infinity
    "to" => {
      if not @eat("the") { fail Unreadable.unknown(@spelling()) }
      if @eat("power") { _ = @eat("of") }
      :operator(:power)
    }
    else => {
      for cue in Cue.all {
        if name != cue.word { continue }
        if cue.form is :before_it and not @eat("it") { continue }

        // What has been read is this row's cue, so the scan would find it too.
        prove cues.is_word_at(@text, @start, cue.word) and cue.is_at(@text, @start, @at)
        return :that(cue.suffix)
      }

      fail Unreadable.unknown(@spelling())
    }
  }
}

// Moves past the next word if it's this one.
fn Tokens.eat(edit self, expected: Str) -> Bool {
  from = @text[..@end].skip(@at, spaces)
  to = @text[..@end].skip(from, letters)
  is_next = @text[from..to].equals_no_case_ascii(expected)
  if is_next { @at = to }
  is_next
}
