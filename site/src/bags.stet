// The clerk's own changes to the bags on a till's list, through which each correction keeps hold
// of its own.
import ./entry { Entry }
import ./money { Amount }
import ./sheet { Accepted, Sheet }
import ./spot { Spot }

pub fn set_amount(edit sheet: Sheet, position: Size, row: Size, amount: Amount) {
  require position < sheet.tills.size and row < sheet.tills[position].transfers.size

  // No correction loses its bag because another is changed, and none goes on as if its own wasn't.
  claim every place, accepted in old sheet.accepted {
    if (old sheet).has_bag_of(accepted) and accepted.correction().entry_on(:given) is some(given) {
      sheet.has_bag_of(sheet.accepted[place])
        == (accepted.spot != Spot.listed(position, row) or amount == given.bag.amount)
    }
  }

  was = copy sheet.tills[position].transfers[row]
  sheet.tills[position].transfers[row].amount = amount

  // An unnumbered bag that already had an amount is another bag, whatever it comes to look like.
  if was.amount == 0 or not was.number.is_empty() { notice_return(edit sheet, position, row) }
}

pub fn remove(edit sheet: Sheet, position: Size, row: Size) {
  require position < sheet.tills.size and row < sheet.tills[position].transfers.size

  // The same goes for removing a bag.
  claim every place, accepted in old sheet.accepted {
    if (old sheet).has_bag_of(accepted) and accepted.correction().entry_on(:given) is not none {
      sheet.has_bag_of(sheet.accepted[place]) == (accepted.spot != Spot.listed(position, row))
    }
  }

  _ = sheet.tills[position].transfers.remove(row)
  sheet.follow(:listed(position, row), sheet.spot_aside())
}

// Takes a bag that has just been entered for a correction's own, if the clerk removed one like it.
pub fn notice_return(edit sheet: Sheet, position: Size, row: Size) {
  require position < sheet.tills.size and row < sheet.tills[position].transfers.size
  claim identical(sheet, Sheet { ..old sheet, accepted: sheet.accepted })
  claim sheet.accepted.size == old sheet.accepted.size
  claim every place, accepted in old sheet.accepted {
    now = sheet.accepted[place]
    now == Accepted { ..accepted, spot: now.spot }
      and if (old sheet).is_in_force(accepted) { sheet.is_in_force(now) }
  }

  here = Spot.listed(position, row)
  if sheet.has_corrected(here) { return }
  if removed_like(sheet, position, row) is some(spot) { sheet.follow(spot, here) }
}

// It's the latest correction of a bag that says where it was listed, and as what.
fn removed_like(sheet: Sheet, position: Size, row: Size) -> Spot? {
  claim result is none or result is some(:removed(_))

  entry = Entry { till: position, bag: sheet.tills[position].transfers[row] }
  for place, accepted in reverse sheet.accepted {
    if accepted.spot is some(:removed(_))
        and accepted.correction().entry_on(:given) == entry
        and sheet.accepted[place + 1..].all(later => later.spot != accepted.spot) {
      return accepted.spot
    }
  }

  none
}
