// A tally answers one question: how many entries of a bag has the clerk made since it was taken?
import json { Json }
import ../sheet { Sheet }
import ../till { Transfer }

// How many times the clerk had entered a bag on a till's list.
pub data Tally { till: Size, bag: Transfer, entries: Int }
pub Tally is Json

pub fn Tally.has_its_till(self, sheet: Sheet) -> Bool { @till < sheet.tills.size }

// What `entries` would be if the tally were taken now.
pub fn Tally.recount(self, sheet: Sheet) -> Int {
  require @has_its_till(sheet)

  times_entered(sheet, @till, @bag)
}

// This is negative if the clerk has removed more than they've added.
pub fn Tally.entered_since(self, sheet: Sheet) -> Int { @recount(sheet) - @entries }

// How many times the till would list the bag if no correction had been accepted. So only the
// clerk's own entries change this.
pub fn times_entered(sheet: Sheet, position: Size, bag: Transfer) -> Int {
  require position < sheet.tills.size
  claim never panics
  claim result
    == sheet.tills[position].transfers.count_of(bag)
      - sheet.accepted.sum(it => it.correction().listings_added(position, bag))

  sheet.tills[position].transfers.count(it => it == bag)
    - sheet.accepted.sum(it => it.correction().listings_added(position, bag))
}
