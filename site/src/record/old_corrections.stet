// This file is only for the corrections that earlier versions of the page saved, which have no
// spot. Such a correction has a tally of each bag that it names, or in the very first versions,
// none. Once its bag is numbered it gets a spot, and is no longer dealt with here.
import ../entry { Entry }
import ../sheet { Sheet }
import ./accepted { Accepted }
import ./following

// It can't tell its bag from a look-alike, so adding or removing any of them is a change.
pub fn is_untouched(sheet: Sheet, accepted: Accepted) -> Bool {
  accepted.tallies.all(it => it.has_its_till(sheet) and it.recount(sheet) == it.entries)
}

// Take back chooses among look-alikes as a new correction would, and may choose the wrong one.
pub fn row_to_take_back(sheet: Sheet, accepted: Accepted) -> Size? {
  following.row_for(sheet, accepted.correction().reversed())
}

// Most bags join the bottom of their till's list, so its own is told from look-alikes by how many
// of them came after it.
pub fn is_at(
  sheet: Sheet,
  accepted: Accepted,
  position: Size,
  row: Size,
  later: [Accepted],
) -> Bool {
  till = sheet.tills[position]
  entry = Entry { till: position, bag: till.transfers[row] }
  if accepted.correction().entry_on(:given) != entry or has_lost_a_till(sheet, accepted) {
    return false
  }

  tally = accepted.tallies.first_where(it => it.till == position and it.bag == entry.bag)
  by_hand = tally.map(it => it.entered_since(sheet)) else 0
  by_corrections = later.count(it => it.correction().entry_on(:given) == entry)
  till.times_below(row, entry.bag) == by_hand + by_corrections
}

// A till that shared a correction could once be removed.
fn has_lost_a_till(sheet: Sheet, accepted: Accepted) -> Bool {
  accepted.correction().fixes.any(fix => fix.till >= sheet.tills.size)
}
