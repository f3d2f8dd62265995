// Bags can look alike, so each correction keeps the spot where its own is, as rows come and go.
import json { Json }
import ../correction { Correction }
import ../entry { Entry }
import ../sheet { Sheet }
import ../till { Till, Transfer }
import ../till_edit { Side }
import ./accepted { Accepted, record_of }
import ./tally { Tally, times_entered }

// Each bag that has left the lists has a `serial` of its own, in case it comes back.
pub type Spot = listed(till: Size, row: Size) | removed(serial: Int)
pub Spot is Json

pub fn Spot.row(self) -> Size? {
  if self is :listed(_, row) { row } else { none }
}

// Where this spot's bag is, once the bag at `from` has gone to `to`. Those below it move up.
pub fn Spot.after(self, from: Spot, to: Spot) -> Spot {
  if self == from { return to }
  match (self, from) {
    (:listed(till, row), :listed(left_till, left_row))
      if from != to and till == left_till and row > left_row => :listed(till, row - 1)
    else => self
  }
}

// Whether a correction's bag is as it left it, and hasn't been entered again where it came from.
pub fn is_untouched(sheet: Sheet, accepted: Accepted) -> Bool {
  has_its_bag(sheet, accepted)
    and accepted.tallies.all(it => it.has_its_till(sheet) and it.recount(sheet) <= it.entries)
}

// Whether the very bag that a correction put on a list is at its spot, unchanged.
pub fn has_its_bag(sheet: Sheet, accepted: Accepted) -> Bool {
  given = accepted.correction().entry_on(:given) else return true
  some(:listed(till, row)) = accepted.spot else return false
  till == given.till
    and till < sheet.tills.size
    and sheet.tills[till].transfers.get(row) == given.bag
}

// The list that a correction takes its bag off has no row to follow, so only a tally can show that
// the bag has been entered there again.
pub fn tallies_for(sheet: Sheet, correction: Correction) -> List<Tally> {
  require correction.fixes.all(fix => fix.till < sheet.tills.size)
  claim every it in result {
    it.till < sheet.tills.size and times_entered(sheet, it.till, it.bag) == it.entries
  }

  claim every fix in correction.fixes {
    if fix.change is :transfer(some(bag), none) {
      result.has(Tally { till: fix.till, bag, entries: times_entered(sheet, fix.till, bag) })
    }
  }

  correction.fixes.filter_map(fix => {
    :transfer(some(bag), none) = fix.change else return none
    Tally { till: fix.till, bag, entries: times_entered(sheet, fix.till, bag) }
  })
}

fn has_corrected(sheet: Sheet, spot: Spot) -> Bool { sheet.accepted.any(it => it.spot == spot) }

// Which of several look-alike bags a new correction should take, where that isn't the top one.
pub fn row_for(sheet: Sheet, correction: Correction) -> Size? {
  require correction.fits(sheet.tills)

  taken = try correction.entry_on(:taken)
  bags = sheet.tills[taken.till].transfers

  // Entries are paired from the top, so a missing one is below any look-alike that has a bag.
  if correction.cause == :missing_bag { return bags.find_last_where(it => it == taken.bag) }

  for row, bag in bags {
    if bag == taken.bag and not has_corrected(sheet, :listed(taken.till, row)) { return row }
  }

  none
}

// A spot for one more bag that leaves the lists.
pub fn spot_aside(sheet: Sheet) -> Spot {
  claim result is :removed(_)

  serials =
    sheet.accepted.filter_map(it => if it.spot is some(:removed(serial)) { serial } else { none })
  :removed((serials.max() else 0) + 1)
}

// Keeps each correction with its own bag, when the one at `from` goes to `to`.
pub fn follow(edit sheet: Sheet, from: Spot, to: Spot) {
  claim identical(sheet, Sheet { ..old sheet, accepted: sheet.accepted })
  claim sheet.accepted.size == old sheet.accepted.size
  claim every place, accepted in old sheet.accepted {
    sheet.accepted[place]
      == Accepted { ..accepted, spot: accepted.spot.map(it => it.after(from, to)) }
  }

  claim every position in 0..sheet.tills.size {
    every bag: Transfer {
      times_entered(sheet, position, bag) == times_entered(old sheet, position, bag)
    }
  }

  sheet.accepted = sheet.accepted.map(accepted => Accepted {
    ..accepted,
    spot: accepted.spot.map(it => it.after(from, to)),
  })
}

// Follows the bags through a correction that's about to be made, and returns where its own will be.
// A bag that it brings back to the lists comes from `aside`.
pub fn follow_edits(
  edit sheet: Sheet,
  correction: Correction,
  chosen: Size?,
  aside: Spot?,
) -> Spot? {
  require correction.fits(sheet.tills)
  claim identical(sheet, Sheet { ..old sheet, accepted: sheet.accepted })
  claim record_of(sheet.accepted) == record_of(old sheet.accepted)
  claim correction.entry_on(:given) is none
    or result == spot_on(:given, correction, sheet.tills, chosen)
  claim every position in 0..sheet.tills.size {
    every bag: Transfer {
      times_entered(sheet, position, bag) == times_entered(old sheet, position, bag)
    }
  }

  source = spot_on(:taken, correction, sheet.tills, chosen) else aside
  destination =
    spot_on(:given, correction, sheet.tills, chosen) else source.map(_ => spot_aside(sheet))
  if (source, destination) is (some(from), some(to)) { follow(edit sheet, from, to) }
  destination
}

// Where a correction would find its bag, or leave it.
fn spot_on(side: Side, correction: Correction, tills: [Till], chosen: Size?) -> Spot? {
  require correction.fits(tills)

  fix = try correction.fix_on(side)
  :listed(fix.till, fix.row(tills, chosen))
}

// Takes a bag that has just been entered for a correction's own, if the clerk removed one like it.
pub fn notice_return(edit sheet: Sheet, position: Size, row: Size) {
  require position < sheet.tills.size and row < sheet.tills[position].transfers.size
  claim identical(sheet, Sheet { ..old sheet, accepted: sheet.accepted })
  claim sheet.accepted.size == old sheet.accepted.size
  claim every place, accepted in old sheet.accepted {
    now = sheet.accepted[place]
    now == Accepted { ..accepted, spot: now.spot }
      and if accepted.is_in_force(old sheet) { now.is_in_force(sheet) }
  }

  here = Spot.listed(position, row)
  if has_corrected(sheet, here) { return }
  if removed_like(sheet, position, row) is some(spot) { follow(edit sheet, spot, here) }
}

// It's the latest correction of a bag that says where it was listed, and as what.
fn removed_like(sheet: Sheet, position: Size, row: Size) -> Spot? {
  claim result is none or result is some(:removed(_))

  entry = Entry { till: position, bag: sheet.tills[position].transfers[row] }
  for place, accepted in reverse sheet.accepted {
    if accepted.spot is some(:removed(_))
        and accepted.correction().entry_on(:given) == entry
        and sheet.accepted[place + 1..].all(later => later.spot != accepted.spot) {
      return accepted.spot
    }
  }

  none
}
