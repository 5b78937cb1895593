// What the report has to say, given the contestants' values. It's only for claims, and leaves out
// the figures.
import ./page { Record }
import ./ranking { leaders_among }
import ./results { Results }
import ./standing { is_shared_win, leader_count }
import ./voice { ruling_words }

pub spec fn name_of(record: Record) -> [u8] {
  if record.name.size > 0 { record.name } else { "Line ".bytes + signed_decimal(record.line) }
}

pub spec fn headline_for(results: Results) -> [u8] {
  by_words = leaders_among(results.contest.values())
  leaders = if results.appeal is some(standings) { leader_count(standings) } else { by_words }
  if results.contest.seated_count == 0 { return "Nobody made a boast that I can judge.".bytes }
  if leaders == 1 and by_words == 1 { return name_of(results.listed(0)) + " wins!".bytes }
  if leaders == 1 { return name_of(results.listed(0)) + " wins on appeal!".bytes }
  if results.appeal is some(standings) and is_shared_win(standings) {
    return "A dead heat! ".bytes + decimal_with_commas(leaders) + " boasts share the win.".bytes
  }

  "Too close to call! Any of ".bytes
    + decimal_with_commas(leaders)
    + " boasts could be the biggest.".bytes
}

// Rows are tab-separated, for other programs to read.
pub type Format = prose | rows

// The text is made of an entry for each of these positions, in order.
pub spec fn is_listing(text: [u8], format: Format, results: Results, first: Int, end: Int) -> Bool {
  decreases end - first

  if end <= first { return text.size == 0 }
  any cut in 0..text.size + 1 {
    is_listing(text[..cut], format, results, first, end - 1)
      and is_entry(text[cut..], format, results, end - 1)
  }
}

pub spec fn is_entry(text: [u8], format: Format, results: Results, position: Int) -> Bool {
  if format is :rows { return row_start(results, position).is_prefix_of(text) }
  heading(results, position).is_prefix_of(text)
    and if position + 1 < results.contest.seated_count {
      any at in 0..text.size + 1 { verdict_start(results, position).is_prefix_of(text[at..]) }
    }
}

pub spec fn heading(results: Results, position: Int) -> [u8] {
  record = results.listed(position)
  "\n".bytes
    + range_of(results.at(position).best, results.at(position).worst)
    + ". ".bytes
    + name_of(record)
    + ": ".bytes
    + record.boast
    + "\n   That's ".bytes
}

pub spec fn range_of(best: Int, worst: Int) -> [u8] {
  signed_decimal(best) + if worst == best { [] } else { "-".bytes + signed_decimal(worst) }
}

pub spec fn verdict_start(results: Results, position: Int) -> [u8] {
  (value, rival) = (results.listed(position).value, results.listed(position + 1))
  "\n   ".bytes + ruling_words(value, rival.value, results.at(position).finding, name_of(rival))
}

pub spec fn row_start(results: Results, position: Int) -> [u8] {
  record = results.listed(position)
  "ranked\t".bytes
    + signed_decimal(record.line)
    + "\t".bytes
    + name_of(record)
    + "\t".bytes
    + signed_decimal(results.at(position).best)
    + "\t".bytes
    + signed_decimal(results.at(position).worst)
    + "\t".bytes
}

pub proof fn listing_grows(
  text: [u8],
  longer: [u8],
  format: Format,
  results: Results,
  first: Int,
  end: Int,
) {
  require first <= end, is_listing(text, format, results, first, end), text.is_prefix_of(longer)
  require is_entry(longer[text.size..], format, results, end)

  claim is_listing(longer, format, results, first, end + 1)
}

pub proof fn makes_an_entry(
  earlier: [u8],
  described: [u8],
  text: [u8],
  results: Results,
  position: Int,
) {
  require (earlier + heading(results, position)).is_prefix_of(described),
    described.is_prefix_of(text)
  require if position + 1 < results.contest.seated_count {
    (described + verdict_start(results, position)).is_prefix_of(text)
  }

  claim earlier.is_prefix_of(text) and is_entry(text[earlier.size..], :prose, results, position)

  spec entry = text[earlier.size..]
  prove if position + 1 < results.contest.seated_count {
    verdict_start(results, position).is_prefix_of(entry[described.size - earlier.size..])
  }
}
