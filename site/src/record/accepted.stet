// A correction that's on the record, and whether it still stands.
import format
import json { Json }
import ../correction { Correction }
import ../sheet { Sheet }
import ./following { Spot }
import ./tally { Tally, times_entered }

pub data Accepted {
  suggestion: format.Flat<Correction>,
  // Where its bag is now. Earlier versions saved no spot, and tallied each bag that it names.
  spot: Spot? = none,
  // Only a tally can show that a bag which it took off a list has been entered there again.
  tallies: List<Tally> = [],
  // If its bag has been numbered since, `suggestion` has that number, and this is how it was
  // before.
  before_numbering: Correction? = none,
}

pub Accepted is Json

pub fn Accepted.correction(self) -> read Correction { @suggestion.value }

// The correction that the clerk said yes to.
pub fn Accepted.as_accepted(self) -> Correction { @before_numbering else @correction() }

pub fn Accepted.keeps_to(self, sheet: Sheet, tally: Tally) -> Bool {
  if tally.till >= sheet.tills.size { return false }
  entries = times_entered(sheet, tally.till, tally.bag)
  if @spot is none { entries == tally.entries } else { entries <= tally.entries }
}

// Whether the very bag that a correction put on a list is still there, as it left it.
pub fn Accepted.has_its_bag(self, sheet: Sheet) -> Bool {
  spot = @spot else return true
  given = @correction().entry_on(:given) else return true
  :listed(till, row) = spot else return false
  till == given.till
    and till < sheet.tills.size
    and sheet.tills[till].transfers.get(row) == given.bag
}

// Whether the tills still hold what an accepted correction left in them.
pub fn Accepted.is_in_force(self, sheet: Sheet) -> Bool {
  @correction().is_reversible(sheet.tills)
    and @has_its_bag(sheet)
    and @tallies.all(tally => @keeps_to(sheet, tally))
}

// What the record says, without where its bags have since gone.
pub spec fn record_of(record: [Accepted]) -> [Accepted] {
  record.map(it => Accepted { ..it, spot: none })
}
