// The mistakes that the form looks for.
import json { Json }

// The likeliest come first. `needs_exact_match` marks those that could be made to fit almost any
// difference if they were allowed to leave a little over.
pub table Cause      | title: Str                                 | needs_exact_match: Bool {
  wrong_till         | "Transfer recorded against the wrong till" | false
  entered_twice      | "Transfer entered twice"                   | false
  unlisted_bag       | "Bag in the safe that no till lists"       | false
  bag_amount         | "Transfer's amount isn't its bag's"        | false
  missing_bag        | "Transfer with no bag in the safe"         | false
  swapped_totals     | "Two tills' totals swapped"                | false
  cash_back_twice    | "Cash back is also in the card total"      | false
  forgotten_float    | "Opening float left out"                   | false
  card_refunds       | "Refunds went back to a card"              | true
  swapped_digits     | "Two digits swapped"                       | true
  slipped_point      | "Decimal point in the wrong place"         | true
  swapped_counts     | "Two counts in each other's place"         | true
  stray_piece        | "A note or coin in the wrong slot"         | true
  miscounted         | "Count out by one"                         | true
  forgotten_rounding | "Cash rounding left out"                   | true
  unlisted_transfer  | "Transfer not written down"                | true
}

pub Cause is Json

// Whether checking the safe is what shows it, and not just the size of a drawer's difference.
pub fn Cause.is_shown_by_safe(self) -> Bool { self is :unlisted_bag | :bag_amount | :missing_bag }
