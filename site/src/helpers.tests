// Builds the days that the tests of the rules share.
import time
import ./cash { Cash, Count, Denomination }
import ./sheet { Sheet }
import ./till { Till }

pub fn cash_of(pieces: [(Denomination, Count)]) -> Cash {
  var cash = Cash {}
  for (denomination, count) in pieces { cash.set(denomination, count) }

  cash
}

pub fn sheet_of(tills: List<Till>) -> Sheet {
  Sheet { date: time.Date.of(2027, 1, 8) else panic("that's a date"), tills }
}
