// Pairs the tills' entries with the bags that are in the safe.
import ./entry { Entry, entries_on }
import ./money { Amount, Rand }
import ./till { Till, Transfer }

// A bag in the safe, with the entry that's taken to be its own.
pub data Found { bag: Transfer, entry: Entry? = none }

// The amount that a till has for this bag.
pub spec fn Found.listed_at(self) -> Rand { @entry?.bag.amount else 0 }

// `missing` has the entries that have no bag.
pub data Pairing { found: List<Found>, missing: List<Entry> }

type Round = same_number_and_amount | same_number | same_amount

pub fn pair(tills: [Till], bags: [Transfer]) -> Pairing {
  // Each bag is there once, as it was entered, and each entry either has one bag or is missing.
  claim result.found.map(it => it.bag) == bags.filter(bag => bag.amount > 0)
  claim every entry: Entry {
    result.found.count(it => it.entry == entry) + result.missing.count_of(entry)
      == if entry.bag.amount > 0 { entries_on(tills).count_of(entry) } else { 0 }
  }

  claim result.found.sum(it => it.bag.amount) == bags.sum(bag => bag.amount)
  claim result.found.sum(it => it.listed_at()) + result.missing.sum(it => it.bag.amount)
    == tills.sum(till => till.transferred())

  claim every entry in result.missing { entry.bag.amount > 0 }

  // A bag never stands in for one with another number, and nothing is left over that could pair.
  claim every it in result.found {
    if it.entry is some(entry) { can_pair(entry.bag, it.bag) }
  }

  claim every entry in result.missing {
    every it in result.found { it.entry is not none or not can_pair(entry.bag, it.bag) }
  }

  var found = bags.filter(bag => bag.amount > 0).map(bag => Found { bag })
  entries = entries_on(tills).filter(entry => entry.bag.amount > 0)
  after_first = pair_round(:same_number_and_amount, entries, edit found)
  spec first = found
  after_second = pair_round(:same_number, after_first, edit found)
  spec second = found
  missing = pair_round(:same_amount, after_second, edit found)

  // What's left over at the end was left over in every round.
  prove every entry in missing { after_second.has(entry) and after_first.has(entry) }
  prove every row, it in found {
    it.entry is not none or (first[row] == it and second[row] == it)
  }

  Pairing { found, missing }
}

// Whether a bag in the safe could be this entry's.
spec fn can_pair(entry: Transfer, bag: Transfer) -> Bool {
  if entry.number.is_empty() or bag.number.is_empty() { return entry.amount == bag.amount }
  entry.number_key() == bag.number_key()
}

// The round in which two that can pair are paired.
spec fn round_for(entry: Transfer, bag: Transfer) -> Round {
  if entry.number.is_empty() or bag.number.is_empty() { return :same_amount }
  if entry.amount == bag.amount { :same_number_and_amount } else { :same_number }
}

// Gives each entry in turn the first free bag that fits, and returns those that get none.
fn pair_round(round: Round, entries: [Entry], edit found: List<Found>) -> List<Entry> {
  proved require entries.all(it => it.bag.amount > 0) and found.all(it => it.bag.amount > 0)
  claim found.size == old found.size
  claim every row, was in old found {
    found[row].bag == was.bag and match found[row].entry {
      none => was.entry is none
      some(entry) => was.entry == entry or can_pair(entry.bag, was.bag)
    }
  }

  claim every entry: Entry {
    found.count(it => it.entry == entry) + result.count_of(entry)
      == old found.count(it => it.entry == entry) + entries.count_of(entry)
  }

  claim found.sum(it => it.listed_at()) + result.sum(it => it.bag.amount)
    == old found.sum(it => it.listed_at()) + entries.sum(it => it.bag.amount)

  claim every entry in result {
    entries.has(entry) and every it in found {
      it.entry is not none
        or round != round_for(entry.bag, it.bag)
        or not can_pair(entry.bag, it.bag)
    }
  }

  labels = found.map(it => label_of(it.bag))
  var left = List<Entry>()
  for entry in entries {
    if first_free(round, label_of(entry.bag), labels, found) is some(row) {
      found[row].entry = entry
    } else {
      left.push(entry)
    }
  }

  left
}

fn first_free(round: Round, entry: Label, labels: [Label], found: [Found]) -> Size? {
  for row, label in labels {
    if found[row].entry is none and round.fits(entry, label) { return row }
  }

  none
}

// What a bag or an entry is compared by.
data Label { number: Text?, amount: Amount }

fn label_of(bag: Transfer) -> Label { Label { number: bag.number_key(), amount: bag.amount } }

fn Round.fits(self, entry: Label, bag: Label) -> Bool {
  are_numbered = entry.number is not none and bag.number is not none
  match self {
    :same_number_and_amount => are_numbered and entry == bag
    :same_number => are_numbered and entry.number == bag.number and entry.amount != bag.amount
    :same_amount => not are_numbered and entry.amount == bag.amount
  }
}
