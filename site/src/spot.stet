// Where a bag is. Bags can look alike, so this is how a correction knows its own.
import json { Json }

// Each bag that has left the lists has a `serial` of its own, in case it comes back.
pub type Spot = listed(till: Size, row: Size) | removed(serial: Int)
pub Spot is Json

pub fn Spot.row(self) -> Size? { if self is :listed(_, row) { row } else { none } }

// Where this spot's bag is, once the bag at `from` has gone to `to`. Those below it move up.
pub fn Spot.after(self, from: Spot, to: Spot) -> Spot {
  if self == from { return to }
  match (self, from) {
    (:listed(till, row), :listed(left_till, left_row))
      if from != to and till == left_till and row > left_row => :listed(till, row - 1)
    else => self
  }
}
