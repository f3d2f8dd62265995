// Finds the bag numbers that are listed more than once, since a number belongs to one bag.
import unicode
import ./till { Till, Transfer }

// One entry on a till's list. `till` is a position in the sheet's list.
pub data Listing { till: Size, bag: Transfer }

// What a bag's number is compared by. An entry with no number or no amount isn't compared.
pub fn key_of(bag: Transfer) -> Text? {
  claim (result is none) == (bag.number.is_empty() or bag.amount == 0)

  if bag.number.is_empty() or bag.amount == 0 { none } else { unicode.name_key(bag.number) }
}

// Returns all the entries of each repeated number, by its key.
pub fn find(tills: [Till]) -> Map<Text, List<Listing>> {
  // Two entries never share a number unnoticed, whether they're on one till or on two.
  claim every key: Text {
    result.has(key) == (tills.sum(till => till.transfers.count(bag => key_of(bag) == key)) > 1)
  }

  claim every key, listings in result {
    listings == listings_of(tills).filter(it => key_of(it.bag) == key)
  }

  repeated(listings_of(tills), it => key_of(it.bag))
}

// The same for one list of bags, such as the safe's.
pub fn find_among(bags: [Transfer]) -> Map<Text, List<Transfer>> {
  claim every key: Text {
    result.has(key) == (bags.count(bag => key_of(bag) == key) > 1)
  }

  claim every key, alike in result { alike == bags.filter(bag => key_of(bag) == key) }

  repeated(bags, bag => key_of(bag))
}

fn repeated<T: Equal + Copy>(all: [T], key_for: pure fn(T) -> Text?) -> Map<Text, List<T>> {
  var found = Map<Text, List<T>>()
  for done, item in all {
    invariant every key: Text {
      (found.get(key) else []) == all[..done].filter(it => key_for(it) == key)
    }

    if key_for(item) is some(key) { found.get_or_insert(key, []).push(item) }
  }

  found.retain((_, items) => items.size > 1)
  found
}

pub fn listings_of(tills: [Till]) -> List<Listing> {
  claim every it in result {
    tills.get(it.till) is some(till) and till.transfers.has(it.bag)
  }

  claim every key: Text {
    result.count(it => key_of(it.bag) == key)
      == tills.sum(till => till.transfers.count(bag => key_of(bag) == key))
  }

  claim every position, till in tills {
    every bag in till.transfers { result.has(Listing { till: position, bag }) }
  }

  claim result.sum(it => it.bag.amount) == tills.sum(till => till.transferred())

  var all = List<Listing>()
  for position, till in tills {
    all.append(till.transfers.map(bag => Listing { till: position, bag }))
  }

  all
}
