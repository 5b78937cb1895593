// Splits a boast into numbers, operators and the playground's words for them.
import ./bracket { Bracket, around, ten }
import ./numeral { Amount }

pub table Operator | precedence: Int {
  plus             | 1
  times            | 2
  power            | 3
  tower            | 3
}

// A word that follows a number and stands for an operator and its second operand.
pub table Suffix | operator: Operator | operand: Bracket {
  doubled        | :times             | around(2.0)
  tripled        | :times             | around(3.0)
  squared        | :power             | around(2.0)
  cubed          | :power             | around(3.0)
}

pub type Token =
  | number(Amount)
  | scale(Amount)  // A name such as "million", which multiplies a number that it follows.
  | operator(Operator)
  | suffix(Suffix)
  | article
  | that
  | open
  | close
  | end

pub type Unreadable = infinity | unknown(Text)

const googol = ten_to_the(around(100.0))
const googolplex = ten_to_the(googol)

table Scale     | value: Bracket {
  hundred       | around(1e2)
  thousand      | around(1e3)
  million       | around(1e6)
  billion       | around(1e9)
  trillion      | around(1e12)
  quadrillion   | around(1e15)
  googol        | googol
  googolplex    | googolplex
  googolplexian | ten_to_the(googolplex)
}

type Count = one | two | three | four | five | six | seven | eight | nine | ten

const counts: List<Bracket> = List.filled_by(10, i => around(F64(i + 1)))

fn ten_to_the(exponent: Bracket) -> Bracket {
  ten.to_the(exponent) catch _ { panic("every named number fits in a word") }
}

const spaces = ascii_set(" \t")
const letters = ascii_set_where(c => c is 'a'..='z' | 'A'..='Z')

pub type Tokens { text: Str, start: Size = 0, at: Size = 0 }

pub fn Tokens.new(text: Str) -> Tokens { Tokens { text } }

// How the latest token was written.
pub fn Tokens.spelling(self) -> Str { @text[@start..@at] }

pub fn Tokens.next(edit self) -> Token {
  @at = @text.bytes.skip(@at, spaces)
  @start = @at
  first = @text.get(@at) else return :end
  if first.is_digit() { return :number(numeral.read(@text, edit @at)) }
  if letters.has(first) { return @word() }
  if @text[@at..].starts_with("^^") {
    @at += 2
    return :operator(:tower)
  }

  (symbol, size) = @text.bytes.decode_char(@at) else panic("a Str is made of whole characters")
  @at += size
  match symbol {
    '+' => :operator(:plus)
    '*' | '×' => :operator(:times)
    '^' => :operator(:power)
    '(' => :open
    ')' => :close
    else => fail Unreadable.unknown(@spelling())
  }
}

fn Tokens.word(edit self) -> Token {
  @at = @text.bytes.skip(@at, letters)
  name = @spelling().lower_ascii()
  if Scale.from_name(name) is some(scale) { return :scale(whole(scale.value)) }
  if Count.from_name(name) is some(count) { return :number(whole(counts[Int(count)])) }
  if Suffix.from_name(name) is some(suffix) { return :suffix(suffix) }
  match name {
    "a" => :article
    "that" => :that
    "plus" => :operator(:plus)
    "times" => :operator(:times)
    "infinity" => fail Unreadable.infinity
    else => {
      if name != "to" or not @eat("the") { fail Unreadable.unknown(@spelling()) }
      if @eat("power") { _ = @eat("of") }
      :operator(:power)
    }
  }
}

// Moves past the next word if it's this one.
fn Tokens.eat(edit self, expected: Str) -> Bool {
  from = @text.bytes.skip(@at, spaces)
  to = @text.bytes.skip(from, letters)
  is_next = @text[from..to].equals_no_case_ascii(expected)
  if is_next { @at = to }
  is_next
}

pub fn whole(value: Bracket) -> Amount { Amount { value, is_whole: true } }
