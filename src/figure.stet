// Writes a number in a few characters, such as 65,536, 2.0035299e19728 or 10^10^1e10. A figure has
// only as many digits as the two ends of its bracket agree on.
import ./bracket { Bracket, around, exactly, ten }
import ./calculator { Calculator, Slot }
import ./rounding { Rounding, is_sky_high }
import ./rows { Ways, lanes }
import ./span { Span, text_of }
import ./word { Word, one, ticks_per_level }

const most_digits = 10
const fewest_digits = 3
const most_tens_written_out = 4

// From 10^1,000,000 up, a number is written as a power of ten.
const long_number = ten.to_the(around(1e6)).low
const log10_of_e = ten.log().reciprocal()

// From this level up, the natural and common logarithms are within a tick of each other.
const high_level = 8

pub fn describe(value: Bracket) -> Text {
  if value == exactly(one) { return "exactly 1" }
  if precisely(value) is some(figure) { return "about {figure}" }
  "somewhere between {limit(value.low, :down)} and {limit(value.high, :up)}"
}

// Returns none if the bracket is too wide for one figure to stand for it.
pub fn precisely(value: Bracket) -> Text? {
  figure = write_one(value, :precisely)
  if figure.is_empty() { none } else { figure }
}

// A figure that's no more than the word, or no less.
fn limit(x: Word, rounding: Rounding) -> Text {
  if x == one { return "1" }
  way = if is_written_as_reciprocal(exactly(x)) { rounding.opposite() } else { rounding }
  write_one(exactly(x), :rounded(way))
}

inline fn is_written_as_reciprocal(value: Bracket) -> Bool {
  value.high <= long_number.reciprocal()
}

fn write_one(value: Bracket, manner: Manner) -> Text {
  var text = List<u8>()
  spans = write_all([value], manner, edit text)
  text_of(text, spans[0])
}

// The last two are for a bracket of one word, and have the fewest digits. The number on top of the
// stack goes to the nearest in a rough figure, and the stated way in a rounded one.
pub type Manner = precisely | roughly | rounded(Rounding)

// Adds a figure for each value to `text`, and returns where they are. A value that's too wide for
// one gets an empty span.
pub fn write_all(values: [Bracket], manner: Manner, edit text: List<u8>) -> List<Span> {
  var calculator = Calculator(), spans = List<Span>()
  spans.reserve(values.size)
  stacks = peel_tens(values, edit calculator) catch _ { panic("a logarithm is on a lower level") }
  for row in stacks.chunks(lanes) {
    var lows = [0; lanes], highs = [0; lanes], is_short = [false; lanes]
    for lane, stack in row {
      top = calculator.bracket(stack.top)
      if not is_sky_high(top.low) and not is_sky_high(top.high) {
        (lows[lane], highs[lane], is_short[lane]) = (top.low.altitude(), top.high.altitude(), true)
      }
    }

    var tops = Tops {}
    if manner is :rounded(way) {
      tops.round(if way is :down { lows } else { highs }, row.size, way)
    } else {
      tops.measure(lows, highs, row.size, manner)
    }

    for lane, stack in row {
      start = text.size
      if not is_short[lane] {
        if manner is not :precisely { panic("one word's logarithms stay close together") }
      } else if tops.digits[lane] > 0.0 {
        stack.write(edit text)
        (mantissa, digits) = (whole(tops.mantissas[lane]), whole(tops.digits[lane]))
        write_decimal(mantissa, digits, whole(tops.exponents[lane]), edit text)
      }

      spans.push(Span { start, end: text.size })
    }
  }

  spans
}

inline fn whole(x: F64) -> Int {
  x.to_int() else panic("below the sky, a logarithm fits in an Int")
}

// A stack of tens, with a number on top that's short enough to write.
data Stack { is_reciprocal: Bool, tens: Int, top: Slot }

// Takes common logarithms until each number is short enough to write, and counts them.
fn peel_tens(values: [Bracket], edit calculator: Calculator) -> List<Stack> fails word.TooTall {
  var stacks = List<Stack>()
  stacks.reserve(values.size)
  for value in values {
    is_reciprocal = is_written_as_reciprocal(value)
    var top = if is_reciprocal { value.reciprocal() } else { value }
    tens = max(top.low.level() - high_level, 0)
    if tens > 0 {
      fall = tens * ticks_per_level
      top = Bracket { low: top.low.moved(-fall - 1), high: top.high.moved(-fall + 1) }
    }

    stacks.push(Stack { is_reciprocal, tens, top: calculator.put(top) })
  }

  var long = List.filled_by(stacks.size, i => i)
  loop {
    long.retain(i => calculator.word(stacks[i].top) >= long_number)
    if long.is_empty() { return stacks }
    for i in long {
      edit stack = stacks[i]
      calculator.times(calculator.bracket(stack.top).log(), log10_of_e, stack.top)
      stack.tens += 1
    }

    calculator.finish()
  }
}

inline fn Stack.write(self, edit text: List<u8>) {
  if @tens > most_tens_written_out {
    if @is_reciprocal { text.extend("one over ") }
    text.extend("a tower of ")
    text.extend_number(@tens, 10)
    text.extend(" tens topped by ")
  } else {
    if @is_reciprocal { text.extend("1/") }
    end = text.size + 3 * @tens
    text.extend("10^10^10^10^    ")
    text.truncate(end)
  }
}

// A row of numbers in scientific notation. Each mantissa is a whole number with that many digits,
// and there are no digits if too few are known.
data Tops {
  mantissas: rows.Floats = [0.0; lanes],
  digits: rows.Floats = [0.0; lanes],
  exponents: rows.Floats = [0.0; lanes],
}

const powers_of_ten: List<Int> = List.filled_by(most_digits + 1, n => 10.pow(n))

simd fn Tops.measure(
  edit self,
  lows: rows.Altitudes,
  highs: rows.Altitudes,
  count: Int,
  manner: Manner,
) {
  var low = [0.0; lanes], high = [0.0; lanes]
  up = Ways.all(:up, count)
  log10s(highs, up, edit high)
  up.each_lane(k => {
    @exponents[k] = high[k].floor()
    high[k] = 10.0.pow(high[k] - @exponents[k])
  })

  if manner is :roughly {
    low = copy high
  } else {
    log10s(lows, Ways.all(:down, count), edit low)
    up.each_lane(k => low[k] = 10.0.pow(low[k] - @exponents[k]))
  }

  for digits in fewest_digits..=(if manner is :roughly { fewest_digits } else { most_digits }) {
    scale = F64(powers_of_ten[digits - 1])
    up.each_lane(k => {
      mantissa = (high[k] * scale).round()
      is_known = mantissa == (low[k] * scale).round()
      @mantissas[k] = if is_known { mantissa } else { @mantissas[k] }
      @digits[k] = if is_known { F64(digits) } else { @digits[k] }
    })
  }
}

fn Tops.round(edit self, words: rows.Altitudes, count: Int, way: Rounding) {
  var logs = [0.0; lanes]
  log10s(words, Ways.all(way, count), edit logs)
  scale = F64(powers_of_ten[fewest_digits - 1])
  for k in 0..count {
    @exponents[k] = logs[k].floor()
    scaled = way.bound(way.bound(10.0.pow(way.bound(logs[k] - @exponents[k]))) * scale)

    // The bounds may overshoot, but ten to a fraction is really from one to ten.
    mantissa = if way is :down { scaled.floor() } else { scaled.ceil() }
    @mantissas[k] = mantissa.clamp(scale, 10.0 * scale)
    @digits[k] = F64(fewest_digits)
  }
}

inline fn log10s(words: rows.Altitudes, ways: Ways, edit logs: rows.Floats) {
  rows.lns(words, ways, edit logs)
  ways.each_lane(k => {
    logs[k] = rows.bound(rows.bound(logs[k] / 10.0.ln(), ways.slack[k]), ways.slack[k])
  })
}

// Writes a mantissa that has been rounded to a number of digits. It never pads a whole number with
// zeros that aren't known.
inline fn write_decimal(mantissa: Int, digits: Int, rounded_exponent: Int, edit text: List<u8>) {
  is_ten = mantissa == powers_of_ten[digits]
  exponent = rounded_exponent + Int(is_ten)
  spelled = Digits.of(
    if is_ten {
      powers_of_ten[most_digits - 1]
    } else {
      mantissa * powers_of_ten[most_digits - digits]
    }
  )

  if not (-4 <= exponent < digits) {
    spelled.write(0, 1, edit text)
    spelled.write_fraction(1, edit text)
    text.push('e')
    text.extend_number(exponent, 10)
  } else if exponent < 0 {
    text.extend("0.000".bytes[..1 - exponent])
    spelled.write(0, spelled.significant, edit text)
  } else {
    first_group = exponent % 3 + 1
    spelled.write(0, first_group, edit text)
    for at in first_group..exponent by 3 {
      text.push(',')
      spelled.write(at, at + 3, edit text)
    }

    spelled.write_fraction(exponent + 1, edit text)
  }
}

// Ten digits in ASCII, with the first lowest. After the first `significant`, they're all zeros.
data Digits { bytes: i128, significant: Int }

inline fn Digits.of(number: Int) -> Digits {
  (first_two, last_eight) = (u64(number) / 100_000_000, eight_digits(u64(number) % 100_000_000))
  (first, second) = (first_two / 10, first_two % 10)
  zeros = last_eight.leading_zeros() / 8 + Int((last_eight == 0) & (second == 0))
  bytes = i128(first | (second << 8) | 0x3030) | (i128(last_eight | 0x3030_3030_3030_3030) << 16)
  Digits { bytes, significant: most_digits - zeros }
}

// Returns one digit in each byte, with the first lowest. It splits the number into halves, quarters
// and eighths, and divides all the parts at once by multiplying.
pub inline fn eight_digits(number: u64) -> u64 {
  halves = (number / 10_000) | ((number % 10_000) << 32)
  hundreds = ((halves *% 10_486) >> 20) & 0x7f_0000_007f
  quarters = hundreds | ((halves -% hundreds *% 100) <<% 16)
  tens = ((quarters *% 103) >> 10) & 0x000f_000f_000f_000f
  tens | ((quarters -% tens *% 10) <<% 8)
}

inline fn Digits.write(self, from: Int, to: Int, edit text: List<u8>) {
  end = text.size + to - from
  rest = @bytes >> (8 * from)
  text.extend(u64.wrap(rest).le_bytes())
  text.extend(u16.wrap(rest >> 64).le_bytes())
  text.truncate(end)
}

// Writes nothing, not even the point, if the digits from here on are all zeros.
inline fn Digits.write_fraction(self, from: Int, edit text: List<u8>) {
  end = text.size + if @significant > from { 1 + @significant - from } else { 0 }
  text.push('.')
  @write(from, most_digits, edit text)
  text.truncate(end)
}
