// An entry is a bag on a till's list, as opposed to the bag itself in the safe.
import ./till { Till, Transfer }

// `till` is a position in the sheet's list.
pub data Entry { till: Size, bag: Transfer }

// All the tills' entries, by till and then from the top.
pub fn entries_on(tills: [Till]) -> List<Entry> {
  claim every it in result {
    tills.get(it.till) is some(till) and till.transfers.has(it.bag)
  }

  claim every key: Text {
    result.count(it => it.bag.number_key() == key)
      == tills.sum(till => till.transfers.count(bag => bag.number_key() == key))
  }

  claim every position, till in tills {
    every bag in till.transfers { result.has(Entry { till: position, bag }) }
  }

  claim result.sum(it => it.bag.amount) == tills.sum(till => till.transferred())

  var all = List<Entry>()
  for position, till in tills {
    all.append(till.transfers.map(bag => Entry { till: position, bag }))
  }

  all
}
