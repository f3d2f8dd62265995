// Lists the mistakes that could have been made at a till or between two. These are only guesses,
// and explain.stet decides which of them fit the differences.
import ./cash { Cash, Count, Denomination }
import ./cause { Cause }
import ./correction { Correction, Fix }
import ./money { Amount, Rand }
import ./safe { Mismatch }
import ./till { Figure, Till, Transfer, times_listed }
import ./till_edit { Edit }

pub type Guess = (Cause, Edit)

// `usual_float` is what a drawer normally begins the day with.
pub fn at_one_till(tills: [Till], position: Size, usual_float: Amount) -> List<Guess> {
  till = tills[position]
  misread_totals(till, usual_float)
    + typing_slips(till)
    + counting_slips(till.counted)
    + transfer_slips(till, tills)
}

// How a till's list could be made to agree with the safe. An unlisted bag could be any till's.
pub fn from_safe(mismatch: Mismatch, position: Size) -> Guess? {
  match mismatch {
    :unlisted(bag) => (:unlisted_bag, :transfer(none, bag))
    :unequal(entry, bag) if entry.till == position =>
      (:bag_amount, :transfer(entry.bag, Transfer { ..entry.bag, amount: bag.amount }))
    :missing(entry) if entry.till == position => (:missing_bag, :transfer(entry.bag, none))
    else => none
  }
}

// Once the safe is checked, there's no need to guess which bags there are, or what's in them.
pub fn is_settled_by_safe(guess: Guess) -> Bool {
  guess is (:unlisted_transfer | :swapped_digits | :slipped_point, :transfer(_, _))
}

pub fn between(tills: [Till], first: Size, second: Size) -> List<Correction> {
  claim every guess in result { guess.is_exchange() }
  claim every guess in result {
    every fix in guess.fixes { fix.till == first or fix.till == second }
  }

  var found = List<Correction>()
  for transfer in tills[first].transfers {
    taken = Fix { till: first, change: :transfer(transfer, none) }
    given = Fix { till: second, change: :transfer(none, transfer) }
    found.push(Correction { cause: :wrong_till, fixes: [taken, given] })
  }

  // A swap is the same from either side, so it's only listed once.
  if first > second { return found }
  for figure in Figure.all {
    (a, b) = (tills[first].figures.get(figure), tills[second].figures.get(figure))
    fixes = [
      Fix { till: first, change: :figure(figure, a, b) },
      Fix { till: second, change: :figure(figure, b, a) },
    ]
    found.push(Correction { cause: :swapped_totals, fixes })
  }

  found
}

// Rounding gives up at most 9c a sale, so it can't explain much more than this in a day.
const most_rounding: Rand = 20

fn misread_totals(till: Till, usual_float: Amount) -> List<Guess> {
  figures = till.figures
  var found: List<Guess> = [(:card_refunds, :figure(:refunds, figures.refunds, 0))]
  if Amount.of(figures.card - figures.cash_back) is some(goods_only) {
    found.push((:cash_back_twice, :figure(:card, figures.card, goods_only)))
  }

  if figures.opening_float == 0 {
    found.push((:forgotten_float, :figure(:opening_float, 0, usual_float)))
  }

  // Odd cents are the sign of this, since no drawer can hold them.
  has_odd_cents = till.expected().units % 10 != 0
  if figures.rounding == 0 and has_odd_cents and till.outcome().shortage() <= most_rounding {
    found.push((:forgotten_rounding, :figure(:rounding, 0, till.outcome().shortage())))
  }

  found
}

fn typing_slips(till: Till) -> List<Guess> {
  var found = List<Guess>()
  for figure in Figure.all {
    typed = till.figures.get(figure)
    for (cause, meant) in mistyped(typed) { found.push((cause, :figure(figure, typed, meant))) }
  }

  for transfer in till.transfers {
    for (cause, meant) in mistyped(transfer.amount) {
      found.push((cause, :transfer(transfer, Transfer { ..transfer, amount: meant })))
    }
  }

  found
}

// The amounts that might have been meant by this one.
fn mistyped(typed: Amount) -> List<(Cause, Amount)> {
  cents = typed.units
  var meant = List<(Cause, Int)>()
  var place = 1
  while place * 10 <= cents {
    (right, left) = (cents / place % 10, cents / (place * 10) % 10)
    meant.push((:swapped_digits, cents + (right - left) * 9 * place))
    place *= 10
  }

  for factor in [10, 100] {
    meant.push((:slipped_point, cents * factor))
    if cents % factor == 0 { meant.push((:slipped_point, cents / factor)) }
  }

  meant.filter_map(((cause, units)) => (cause, try Amount.of(Rand.units(units))))
}

fn counting_slips(counted: Cash) -> List<Guess> {
  var recounts = List<(Cause, Cash?)>()
  for position, slot in Denomination.all {
    for step in [-1, 1] { recounts.push((:miscounted, added(counted, slot, step))) }

    neighbor = Denomination.all.get(position + 1) else continue
    gap = counted.count(slot) - counted.count(neighbor)
    recounts.push((:swapped_counts, moved(counted, slot, neighbor, gap)))
    for step in [-1, 1] {
      if step != gap {
        recounts.push((:stray_piece, moved(counted, slot, neighbor, step)))
      }
    }
  }

  recounts.filter_map(((cause, recount)) => (cause, Edit.count(counted, try recount)))
}

fn added(take cash: Cash, slot: Denomination, pieces: Int) -> Cash? {
  cash.set(slot, try Count.of(cash.count(slot) + pieces))
  cash
}

fn moved(cash: Cash, from: Denomination, to: Denomination, pieces: Int) -> Cash? {
  added(try added(cash, from, -pieces), to, pieces)
}

// Cash goes to the safe as a bundle of notes, in round hundreds.
const smallest_transfer: Rand = 500

fn transfer_slips(till: Till, tills: [Till]) -> List<Guess> {
  var found = List<Guess>()
  for position, transfer in till.transfers {
    // Only its number shows that a bag is also on another till's list.
    if not transfer.number.is_empty() and times_listed(tills, transfer) > 1 {
      found.push((:entered_twice, :transfer(transfer, none)))
    }

    for earlier in till.transfers[..position] {
      if not may_be_entered_twice(earlier, transfer) { continue }

      // The entry that has the bag's number is the one to keep.
      spare = if earlier.number.is_empty() { earlier } else { transfer }
      found.push((:entered_twice, :transfer(spare, none)))
    }
  }

  amount = Amount.of(till.outcome().shortage()) else return found
  if amount >= smallest_transfer and amount.units % 10_000 == 0 {
    found.push((:unlisted_transfer, :transfer(none, Transfer { amount })))
  }

  found
}

// Whether two entries on one till may be a single bag. Unlike pairing, this goes by the capitals.
fn may_be_entered_twice(a: Transfer, b: Transfer) -> Bool {
  a.amount == b.amount and (a.number == b.number or a.number.is_empty() or b.number.is_empty())
}
