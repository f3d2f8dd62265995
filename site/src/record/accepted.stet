// A correction that's on the record, and whether it still stands.
import format
import json { Json }
import ../correction { Correction }
import ../sheet { Sheet }
import ./following { Spot }
import ./old_corrections
import ./tally { Tally }

pub data Accepted {
  suggestion: format.Flat<Correction>,
  // Where its bag is now.
  spot: Spot? = none,
  // The entries that the clerk had made when it was accepted.
  tallies: List<Tally> = [],
  // If its bag has been numbered since, `suggestion` has that number, and this is how it was
  // before.
  before_numbering: Correction? = none,
}

pub Accepted is Json

pub fn Accepted.correction(self) -> read Correction { @suggestion.value }

// The correction that the clerk said yes to.
pub fn Accepted.as_accepted(self) -> Correction { @before_numbering else @correction() }

// How a correction tells its bag from those that look like it. Only the three methods below choose
// between the ways, which are in following.stet and old_corrections.stet.
type Hold = no_bag | by_spot(Spot) | by_old_tallies

fn Accepted.hold(self) -> Hold {
  if @spot is some(spot) { return :by_spot(spot) }
  if @correction().concerns_a_bag() { :by_old_tallies } else { :no_bag }
}

// Whether the tills still hold what the correction left in them.
pub fn Accepted.is_in_force(self, sheet: Sheet) -> Bool {
  @correction().is_reversible(sheet.tills) and match @hold() {
    :no_bag => true
    :by_spot(_) => following.is_untouched(sheet, self)
    :by_old_tallies => old_corrections.is_untouched(sheet, self)
  }
}

// Which of several look-alike bags Take back should change, where that isn't the top one.
pub fn Accepted.row_to_take_back(self, sheet: Sheet) -> Size? {
  match @hold() {
    :no_bag => none
    :by_spot(spot) => spot.row()
    :by_old_tallies => old_corrections.row_to_take_back(sheet, self)
  }
}

// Whether this row has the correction's bag. `later` has those that were accepted after it.
pub fn Accepted.is_at(self, sheet: Sheet, position: Size, row: Size, later: [Accepted]) -> Bool {
  match @hold() {
    :no_bag => false
    :by_spot(spot) => spot == :listed(position, row)
    :by_old_tallies => old_corrections.is_at(sheet, self, position, row, later)
  }
}

// What the record says, without where its bags have since gone.
pub spec fn record_of(record: [Accepted]) -> [Accepted] {
  record.map(it => Accepted { ..it, spot: none })
}
