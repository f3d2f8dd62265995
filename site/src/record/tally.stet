// Counts the bags that the clerk has entered on a list by hand.
import json { Json }
import ../sheet { Sheet }
import ../till { Transfer }

// How many times the clerk had entered a bag on a till's list.
pub data Tally { till: Size, bag: Transfer, entries: Int }
pub Tally is Json

// How many times the till would list the bag if no correction had been accepted. So only the
// clerk's own entries change this.
pub fn times_entered(sheet: Sheet, position: Size, bag: Transfer) -> Int {
  claim result
    == sheet.tills[position].transfers.count_of(bag)
      - sheet.accepted.sum(it => it.correction().listings_added(position, bag))

  sheet.tills[position].transfers.count(it => it == bag)
    - sheet.accepted.sum(it => it.correction().listings_added(position, bag))
}
