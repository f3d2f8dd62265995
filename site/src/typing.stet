// Reads what the clerk types. Any field takes a sum, such as "20+20+7" for three piles of coins.
import ./cash { Count }
import ./money { Amount, Rand }

// Returns none unless the text is a whole number of notes or coins. A blank is 0.
pub fn read_count(text: Str) -> Count? { Count.of(try read_sum(text, read_whole)) }

// Reads "1234.5", "R1 234,50" or "1,234.50". South Africans use both a comma and a point for the
// cents, so "1,234" could be a thousands mark or a slip of the finger, and is refused. A blank
// is 0.
pub fn read_amount(text: Str) -> Amount? { Amount.of(Rand.units(try read_sum(text, read_cents))) }

fn read_sum(text: Str, read_term: fn(Str) -> Int?) -> Int? {
  plain = text.replace("\u{a0}", " ").replace("\u{202f}", " ")
  if plain.is_blank() { return 0 }

  var total = 0
  for term in plain.split('+') { total = try total.checked_add(try read_term(term.trim())) }

  total
}

fn read_cents(text: Str) -> Int? {
  number = (text.strip_prefix("R") else text.strip_prefix("r") else text).trim()
  (whole, fraction) = if number.has('.') { number.cut('.') } else { number.cut(',') }
  decimals = fraction else ""
  if decimals.size > 2 or (whole.is_empty() and decimals.is_empty()) { return none }

  rands = if whole.is_empty() { 0 } else { try read_whole(whole.replace(",", " ")) }
  cents = try read_whole(decimals.pad_end(2, fill: '0'))
  (try rands.checked_mul(100)).checked_add(cents)
}

// Spaces may only set off thousands, so that "12 50" isn't taken for 1 250.
fn read_whole(text: Str) -> Int? {
  groups = text.split(' ').list()
  if groups.size > 1 {
    if not (1 <= groups[0].size <= 3) or groups[1..].any(it => it.size != 3) { return none }
  }

  groups.join("").parse_digits(10)
}
