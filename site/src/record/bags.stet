// The clerk's own changes to the bags on a till's list, through which each correction keeps hold
// of its own.
import ../money { Amount }
import ../sheet { Sheet }
import ./following { Spot }

pub fn set_amount(edit sheet: Sheet, position: Size, row: Size, amount: Amount) {
  require position < sheet.tills.size and row < sheet.tills[position].transfers.size

  // No correction loses its bag because another is changed, and none goes on as if its own wasn't.
  claim every place, accepted in old sheet.accepted {
    if following.has_its_bag(old sheet, accepted)
        and accepted.correction().entry_on(:given) is some(given) {
      following.has_its_bag(sheet, sheet.accepted[place])
        == (accepted.spot != Spot.listed(position, row) or amount == given.bag.amount)
    }
  }

  // One that has no spot is left as it is.
  claim every place, accepted in old sheet.accepted {
    accepted.spot is not none or sheet.accepted[place] == accepted
  }

  was = copy sheet.tills[position].transfers[row]
  sheet.tills[position].transfers[row].amount = amount

  // An unnumbered bag that already had an amount is another bag, whatever it comes to look like.
  if was.amount == 0 or not was.number.is_empty() {
    following.notice_return(edit sheet, position, row)
  }
}

pub fn remove(edit sheet: Sheet, position: Size, row: Size) {
  require position < sheet.tills.size and row < sheet.tills[position].transfers.size

  // The same goes for removing a bag.
  claim every place, accepted in old sheet.accepted {
    if following.has_its_bag(old sheet, accepted)
        and accepted.correction().entry_on(:given) is not none {
      following.has_its_bag(sheet, sheet.accepted[place])
        == (accepted.spot != Spot.listed(position, row))
    }
  }

  claim every place, accepted in old sheet.accepted {
    accepted.spot is not none or sheet.accepted[place] == accepted
  }

  _ = sheet.tills[position].transfers.remove(row)
  following.follow(edit sheet, :listed(position, row), following.spot_aside(sheet))
}
