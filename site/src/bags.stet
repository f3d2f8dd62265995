// The clerk's own changes to the bags on a till's list.
import ./money { Amount }
import ./sheet { Sheet }

pub fn set_amount(edit sheet: Sheet, position: Size, row: Size, amount: Amount) {
  require position < sheet.tills.size and row < sheet.tills[position].transfers.size

  sheet.tills[position].transfers[row].amount = amount
}

pub fn remove(edit sheet: Sheet, position: Size, row: Size) {
  require position < sheet.tills.size and row < sheet.tills[position].transfers.size

  _ = sheet.tills[position].transfers.remove(row)
}
