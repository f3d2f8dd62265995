// Sums of money, and how they're written.

pub type Rand = Decimal(2)

// A figure that the clerk enters. The limit is far above a day's trade at one till, so it only
// stops a key that has stuck.
pub type Amount = Rand where 0 <= it <= 9_999_999.99

// This space doesn't break, so an amount is never split over two lines.
const thousands_mark = "\u{a0}"

// Writes an amount as a field shows it, such as "12 450.30".
pub fn digits(amount: Rand) -> Text {
  cents = amount.units.abs()
  whole = (cents / 100).with_commas().replace(",", thousands_mark)
  "{whole}.{(cents % 100).zero_pad(2)}"
}

// Writes an amount such as "R12 450.30" or "−R35.00".
pub fn rand(amount: Rand) -> Text {
  if amount < 0 { "−R{digits(amount)}" } else { "R{digits(amount)}" }
}

// A difference is always put in words, since a minus sign is easy to miss.
pub fn difference_text(difference: Rand) -> Text {
  if difference == 0 { return "Balanced" }
  "{rand(difference.abs())} {if difference < 0 { "short" } else { "over" }}"
}

expect digits(0.05) == "0.05"
expect rand(1_234_567.80) == "R1\u{a0}234\u{a0}567.80"
expect rand(-35) == "−R35.00"
expect difference_text(-0.10) == "R0.10 short"
expect difference_text(180) == "R180.00 over"
expect difference_text(0) == "Balanced"
