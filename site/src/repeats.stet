// Finds the bag numbers that are listed more than once, since a number belongs to one bag.
import ./entry { Entry, entries_on }
import ./till { Till, Transfer }

// Returns all the entries of each repeated number, by its key.
pub fn find(tills: [Till]) -> Map<Text, List<Entry>> {
  // Two entries never share a number unnoticed, whether they're on one till or on two.
  claim every key: Text {
    result.has(key) == (tills.sum(till => till.transfers.count(bag => bag.number_key() == key)) > 1)
  }

  claim every key, entries in result {
    entries == entries_on(tills).filter(it => it.bag.number_key() == key)
  }

  repeated(entries_on(tills), it => it.bag.number_key())
}

// The same for one list of bags, such as the safe's.
pub fn find_among(bags: [Transfer]) -> Map<Text, List<Transfer>> {
  claim every key: Text {
    result.has(key) == (bags.count(bag => bag.number_key() == key) > 1)
  }

  claim every key, alike in result { alike == bags.filter(bag => bag.number_key() == key) }

  repeated(bags, bag => bag.number_key())
}

fn repeated<T: Equal + Copy>(all: [T], key_for: pure fn(T) -> Text?) -> Map<Text, List<T>> {
  var found = Map<Text, List<T>>()
  for done, item in all {
    invariant every key: Text {
      (found.get(key) else []) == all[..done].filter(it => key_for(it) == key)
    }

    if key_for(item) is some(key) { found.get_or_insert(key, []).push(item) }
  }

  found.retain((_, items) => items.size > 1)
  found
}
