// Pairs the tills' entries with the bags that are in the safe.
import ./money { Amount }
import ./repeats { Listing, key_of, listings_of }
import ./till { Till, Transfer }

// A bag in the safe, with the entry that's taken to be its own.
pub data Found { bag: Transfer, entry: Listing? = none }

// `missing` has the entries that have no bag.
pub data Pairing { found: List<Found>, missing: List<Listing> }

type Round = same_number_and_amount | same_number | same_amount

pub fn pair(tills: [Till], bags: [Transfer]) -> Pairing {
  // Each bag is there once, as it was entered, and each entry either has one bag or is missing.
  claim result.found.map(it => it.bag) == bags.filter(bag => bag.amount > 0)
  claim every entry: Listing {
    result.found.count(it => it.entry == entry) + result.missing.count_of(entry)
      == if entry.bag.amount > 0 { listings_of(tills).count_of(entry) } else { 0 }
  }

  // A bag never stands in for one with another number, and nothing is left over that could pair.
  claim every it in result.found {
    if it.entry is some(entry) { could_be_one_bag(entry.bag, it.bag) }
  }

  claim every entry in result.missing {
    every it in result.found {
      it.entry is not none or not could_be_one_bag(entry.bag, it.bag)
    }
  }

  var found = bags.filter(bag => bag.amount > 0).map(bag => Found { bag })
  var waiting = listings_of(tills).filter(entry => entry.bag.amount > 0)
  for round in Round.all { waiting = pair_round(round, waiting, edit found) }

  Pairing { found, missing: waiting }
}

spec fn could_be_one_bag(entry: Transfer, bag: Transfer) -> Bool {
  if entry.bag.is_empty() or bag.bag.is_empty() { return entry.amount == bag.amount }
  key_of(entry) == key_of(bag)
}

// Gives each entry in turn the first free bag that fits, and returns those that get none.
fn pair_round(round: Round, entries: [Listing], edit found: List<Found>) -> List<Listing> {
  labels = found.map(it => label_of(it.bag))
  var left = List<Listing>()
  for entry in entries {
    if first_free(round, label_of(entry.bag), labels, found) is some(row) {
      found[row].entry = entry
    } else {
      left.push(entry)
    }
  }

  left
}

fn first_free(round: Round, entry: Label, labels: [Label], found: [Found]) -> Size? {
  for row, label in labels {
    if found[row].entry is none and round.fits(entry, label) { return row }
  }

  none
}

// What a bag or an entry is compared by.
data Label { number: Text?, amount: Amount }

fn label_of(bag: Transfer) -> Label { Label { number: key_of(bag), amount: bag.amount } }

fn Round.fits(self, entry: Label, bag: Label) -> Bool {
  are_numbered = entry.number is not none and bag.number is not none
  match self {
    :same_number_and_amount => are_numbered and entry == bag
    :same_number => are_numbered and entry.number == bag.number and entry.amount != bag.amount
    :same_amount => not are_numbered and entry.amount == bag.amount
  }
}
