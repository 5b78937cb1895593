// Makes up a tournament of boasts.
import random { Rng }

const children: List<Text> = [
  "Ada", "Ben", "Cleo", "Dev", "Esme", "Finn", "Gita", "Hugo", "Ines", "Jin", "Kofi", "Lena",
]

const big_names: List<Text> = [
  "thousand", "million", "billion", "trillion", "googol", "googolplex", "googolplexian",
]

const follow_ups: List<Text> = [
  "that plus one",
  "that doubled",
  "that squared",
  "that times a million",
  "ten to the that",
]

// The same seed always gives the same tournament.
pub fn invent<E>(count: Size, seed: u64, add: fn([u8]) fails E) {
  var rng = random.new(seed)
  for number in 1..count + 1 {
    name = pick(edit rng, children)
    is_follow_up = number > 1 and rng.chance(0.2)
    boast = if is_follow_up { pick(edit rng, follow_ups) } else { expression(edit rng, 3) }
    add("{name} {number}: {boast}\n")
  }
}

fn expression(edit rng: Rng, depth: Int) -> Text {
  if depth == 0 or rng.chance(0.15) { return number(edit rng) }

  (left, right) = (expression(edit rng, depth - 1), expression(edit rng, depth - 1))
  operator = ["+", "*", "^"][rng.below(3)]
  "{grouped(left)} {operator} {grouped(right)}"
}

fn grouped(text: Str) -> Text {
  if text.has(' ') or text.has('^') { "({text})" } else { text }
}

fn number(edit rng: Rng) -> Text {
  match rng.below(100) {
    0..=44 => "{rng.between(1, 99)}"
    45..=59 => "{rng.between(0, 9)}.{rng.between(1, 99)}"
    60..=69 => "{rng.between(1, 9)}e{rng.between(3, 999)}"
    70..=89 => pick(edit rng, big_names)
    90..=98 => "{rng.between(2, 10)}^^{rng.between(2, 6)}"

    // Now and then, one of these is too tall.
    else => "{rng.between(2, 10)}^^{rng.between(7, 2100)}"
  }
}

fn pick(edit rng: Rng, choices: [Text]) -> Text { choices[rng.below(choices.size)] }
