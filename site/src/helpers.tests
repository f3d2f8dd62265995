// Builds the days that the tests of the rules share.
import random
import time
import ./cash { Cash, Count, Denomination }
import ./money { Amount }
import ./sheet { Sheet }
import ./till { Till, Transfer }

pub fn cash_of(pieces: [(Denomination, Count)]) -> Cash {
  var cash = Cash {}
  for (denomination, count) in pieces { cash.set(denomination, count) }

  cash
}

pub fn sheet_of(tills: List<Till>) -> Sheet {
  Sheet { date: time.Date.of(2027, 1, 8) else panic("that's a date"), tills }
}

const numbers: List<Text> = ["", "", "43", "44", "a7", "A7"]
const amounts: List<Amount> = [0, 500, 500, 500, 1_050, 1_500]

// There are few numbers and amounts to choose from, so that many of the bags look alike.
pub fn random_bags(edit rng: random.Rng, most: Size) -> List<Transfer> {
  List.filled_by(rng.below(most + 1), _ => Transfer {
    bag: numbers[rng.below(numbers.size)],
    amount: amounts[rng.below(amounts.size)],
  })
}
