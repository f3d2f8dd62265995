// Puts tills and corrections into words, for the screens and the slip alike.
import time
import ./cash { Denomination }
import ./cause { Cause }
import ./correction { Correction }
import ./entry { Entry }
import ./money { difference_text, rand }
import ./outcome { Outcome }
import ./record/accepted { Accepted }
import ./repeats
import ./safe { Mismatch }
import ./sheet { Sheet }
import ./slip { Drawer }
import ./till { Transfer }
import ./till_edit { Edit }

pub fn till_name(position: Size) -> Text { "Till {position + 1}" }

// South Africans put the day first, whatever language the browser happens to be set to.
pub fn date_text(date: time.Date) -> Text { "{date.day} {months[date.month - 1]} {date.year}" }

pub fn month_text(month: time.YearMonth) -> Text { "{months[month.month - 1]} {month.year}" }

const months: List<Text> = [
  "January", "February", "March", "April", "May", "June", "July", "August", "September", "October",
  "November", "December",
]

// A drawer's outcome is worded in three ways. This is the label beside a till's name, on Count and
// Explain, which says what a half-entered till lacks.
pub fn outcome_label(outcome: Outcome) -> Text {
  match outcome.status {
    :blank => "Nothing entered"
    :idle => "Not used"
    :uncounted => "Not counted yet"
    :without_sales => "No sales entered"
    :balanced | :short | :over => difference_text(outcome.difference)
  }
}

// This is the figure under the heading "Difference", on Count and the slip. A half-entered till has
// its amount there too, but an idle one mustn't read as balanced.
pub fn outcome_figure(outcome: Outcome) -> Text {
  if outcome.status == :idle { outcome_label(outcome) } else { difference_text(outcome.difference) }
}

// This is the sentence at the foot of the slip, and in the question before closing.
pub fn outcome_sentence(position: Size, drawer: Drawer) -> Text {
  claim result.starts_with("{till_name(position)}: ")
  claim if drawer.is_idle {
    result.ends_with(
      "Not used. Its float of {rand(drawer.till.figures.opening_float)} wasn't counted."
    )
  }

  text = "{till_name(position)}: {outcome_label(drawer.outcome())}."
  if not drawer.is_idle { return text }
  "{text} Its float of {rand(drawer.till.figures.opening_float)} wasn't counted."
}

pub fn bag_name(transfer: Transfer) -> Text {
  if transfer.number.is_empty() { "unnumbered bag" } else { "bag {transfer.number}" }
}

// Warns of the entries that share a number, which is spelled as the first of them has it.
pub fn repeat_text(entries: [Entry]) -> Text {
  require not entries.is_empty()
  claim result.starts_with("Bag {entries[0].bag.number} ")
  claim every it in entries {
    result.contains("{rand(it.bag.amount)} on {till_name(it.till)}")
  }

  places = entries.map(it => "{rand(it.bag.amount)} on {till_name(it.till)}")
  "Bag {entries[0].bag.number} is listed more than once: {places.join(", ")}."
}

pub fn safe_repeat_text(bags: [Transfer]) -> Text {
  require not bags.is_empty()
  claim result.starts_with("Bag {bags[0].number} is in the safe ")
  claim every bag in bags { result.contains(rand(bag.amount)) }

  times = if bags.size == 2 { "twice" } else { "{bags.size} times" }
  "Bag {bags[0].number} is in the safe {times}: {bags.map(bag => rand(bag.amount)).join(", ")}."
}

// The warnings on the slip and in the question before closing: the tills', and then the safe's.
pub fn repeat_warnings(sheet: Sheet) -> List<Text> {
  repeats.find(sheet.tills).map((_, entries) => repeat_text(entries))
    + sheet.safe.repeats().map((_, bags) => safe_repeat_text(bags))
}

pub fn mismatch_text(mismatch: Mismatch) -> Text {
  claim match mismatch {
    :missing(entry) => result.starts_with(
      "Missing: {bag_name(entry.bag)}, {rand(entry.bag.amount)}"
    ) and result.contains(till_name(entry.till))
    :unlisted(bag) => result.starts_with("Unlisted: {bag_name(bag)}, {rand(bag.amount)}")
    :unequal(entry, bag) => result.starts_with(difference_text(bag.amount - entry.bag.amount))
      and result.contains("{bag_name(bag)} is {rand(bag.amount)} in the safe")
      and result.ends_with("{till_name(entry.till)} lists {rand(entry.bag.amount)}.")
  }

  match mismatch {
    :missing(entry) => "Missing: {bag_name(entry.bag)}, {rand(entry.bag.amount)}, is on {till_name(entry.till)}'s list, but not in the safe."
    :unlisted(bag) =>
      "Unlisted: {bag_name(bag)}, {rand(bag.amount)}, is in the safe, but on no till's list."
    :unequal(entry, bag) => "{difference_text(mismatch.difference())}: {bag_name(bag)} is {rand(bag.amount)} in the safe, but {till_name(entry.till)} lists {rand(entry.bag.amount)}."
  }
}

const safe_agrees = "The safe was checked, and agrees with the tills."
const safe_unchecked = "The safe wasn't checked."

// All that there is to say about the safe, which is nothing if it's unchecked on a day with no
// bags.
pub fn safe_lines(sheet: Sheet) -> List<Text> {
  spec has_a_bag = (any bag in sheet.safe.bags { bag.amount > 0 })
    or any till in sheet.tills { till.transfers.any(bag => bag.amount > 0) }

  claim sheet.safe.is_checked or result == if has_a_bag { [safe_unchecked] } else { [] }
  claim if sheet.safe.is_checked and sheet.mismatches().is_empty() { result == [safe_agrees] }
  claim sheet.mismatches().is_empty() or result == sheet.mismatches().map(mismatch_text)

  if sheet.safe.is_checked {
    mismatches = sheet.mismatches()
    return if mismatches.is_empty() { [safe_agrees] } else { mismatches.map(mismatch_text) }
  }

  bags = sheet.safe.bags + sheet.tills.flat_map(till => till.transfers)
  if bags.any(bag => bag.amount > 0) { [safe_unchecked] } else { [] }
}

// Names every figure that the edit would alter.
pub fn edit_text(change: Edit) -> Text {
  claim match change {
    :figure(figure, from, to) => result.contains("{figure.label}: {rand(from)} → {rand(to)}")
    :count(from, to) => every it: Denomination {
      from.count(it) == to.count(it)
        or result.contains("{it.plural()}: {from.count(it)} → {to.count(it)}")
    }
    :transfer(some(from), some(to)) => result.starts_with("Change {bag_name(from)}")
      and result.contains("{rand(from.amount)} → ")
      and result.ends_with(rand(to.amount))
      and (to.number == from.number or result.ends_with("{bag_name(to)}, {rand(to.amount)}"))
    :transfer(some(bag), none) =>
      result.starts_with("Remove {bag_name(bag)}") and result.ends_with(rand(bag.amount))
    :transfer(none, some(bag)) =>
      result.starts_with("Add {bag_name(bag)}") and result.ends_with(rand(bag.amount))
    :transfer(none, none) => true
  }

  match change {
    :figure(figure, from, to) => "{figure.label}: {rand(from)} → {rand(to)}"
    :count(from, to) => Denomination.all
      .filter(it => from.count(it) != to.count(it))
      .map(it => "{it.plural()}: {from.count(it)} → {to.count(it)}")
      .join(", ")
    :transfer(some(from), some(to)) if from.number == to.number =>
      "Change {bag_name(from)}: {rand(from.amount)} → {rand(to.amount)}"
    :transfer(some(from), some(to)) =>
      "Change {bag_name(from)}, {rand(from.amount)} → {bag_name(to)}, {rand(to.amount)}"
    :transfer(some(from), none) => "Remove {bag_name(from)}, {rand(from.amount)}"
    :transfer(none, some(to)) => "Add {bag_name(to)}, {rand(to.amount)}"
    :transfer(none, none) => "No change"
  }
}

pub fn correction_text(correction: Correction) -> Text {
  correction.fixes.map(fix => "{till_name(fix.till)} – {edit_text(fix.change)}.").join(" ")
}

const changed_since = "Its figures have been changed again since."

// An accepted correction stays on the record when the clerk enters its figures again, but it's not
// passed off as what the tills now hold.
pub fn record_text(accepted: Accepted, sheet: Sheet) -> Text {
  claim result.starts_with(correction_text(accepted.as_accepted()))
  claim accepted.is_in_force(sheet) or result.ends_with(changed_since)

  text = correction_text(accepted.as_accepted())
  if accepted.is_in_force(sheet) { text } else { "{text} {changed_since}" }
}

// What the clerk reads before saying yes to a suggestion.
pub fn confirmation_text(suggestion: Correction) -> Text {
  claim every fix in suggestion.fixes {
    result.contains("{till_name(fix.till)} – {edit_text(fix.change)}.")
  }

  "{how_to_check(suggestion.cause)}\n\n{correction_text(suggestion)}\n\nThis will be listed on the deposit slip."
}

// The sums can only show that a mistake is possible. This is how the clerk can tell if it was made.
pub table how_to_check(cause: Cause) -> Str {
  :wrong_till                       => "Find the bag in the safe, and see which cashier signed it."
  :entered_twice                    => "Count this till's bags in the safe. There should be one fewer than is listed."
  :swapped_totals                   => "See which till's number is printed on each report."
  :cash_back_twice                  => "See whether the card machine's total includes the cash back."
  :forgotten_float                  => "Look up what was left in this drawer on the last deposit slip."
  :card_refunds                     => "See on the refund slips whether the money went back to a card."
  :swapped_digits or :slipped_point => "Read the figure again from its printed report or its bag."
  :swapped_counts or :stray_piece   => "Count both slots again."
  :miscounted                       => "Count that slot again."
  :forgotten_rounding               => "Look for this amount on the Z report's line for rounding."
  :unlisted_transfer                => "Look in the safe for a bag of this amount that isn't on any till's list."
  :unlisted_bag                     => "See which cashier signed this bag."
  :bag_amount                       => "Read the amount on the bag again, and ask the cashier what went into it."
  :missing_bag                      => "Ask the cashier whether this bag was ever sealed. If it was, it's lost, and its entry should stay."
}

expect edit_text(:figure(:card, 81, 18)) == "Card total: R81.00 → R18.00"

expect edit_text(:transfer(Transfer { amount: 5 }, Transfer { amount: 50 }))
  == "Change unnumbered bag: R5.00 → R50.00"

expect edit_text(:transfer(Transfer { number: "7", amount: 5 }, Transfer { amount: 5 }))
  == "Change bag 7, R5.00 → unnumbered bag, R5.00"

expect edit_text(
  :count(
    cash.Cash { pieces: [1, 2, 3, 0, 0, 0, 0, 0, 0, 0, 0] },
    cash.Cash { pieces: [2, 1, 3, 0, 0, 0, 0, 0, 0, 0, 0] },
  )
) == "R200 notes: 1 → 2, R100 notes: 2 → 1"
