// The bags that the clerk has found in the safe, and where they don't agree with the tills.
import json { Json }
import ./entry { Entry }
import ./money { Rand }
import ./pairing { Found, pair }
import ./repeats
import ./till { Till, Transfer }

// `is_checked` is the clerk's tick to say that the list is complete.
pub data Safe { bags: List<Transfer> = [], is_checked: Bool = false }
pub Safe is Json

// The bags of each number that's in the safe more than once, by its key.
pub fn Safe.repeats(self) -> Map<Text, List<Transfer>> {
  if @is_checked { repeats.find_among(@bags) } else { Map() }
}

// The bags that a till's entry is taken to be, which are none until the safe is checked.
pub fn Safe.paired_bags(self, tills: [Till]) -> List<Transfer> {
  claim if @is_checked {
    every it in pair(tills, @bags).found { it.entry is none or result.has(it.bag) }
  }

  if not @is_checked { return [] }
  pair(tills, @bags).found.filter(it => it.entry is not none).map(it => it.bag)
}

pub type Mismatch =
  | missing(entry: Entry)
  | unlisted(bag: Transfer)
  | unequal(entry: Entry, bag: Transfer)

// This is negative for a shortage, and positive for a surplus.
pub fn Mismatch.difference(self) -> Rand {
  match self {
    :missing(entry) => -entry.bag.amount
    :unlisted(bag) => bag.amount
    :unequal(entry, bag) => bag.amount - entry.bag.amount
  }
}

pub fn Safe.mismatches(self, tills: [Till]) -> List<Mismatch> {
  spec paired = pair(tills, @bags)

  claim @is_checked or result.is_empty()
  claim every it in result { it.difference() != 0 }

  // Every entry or bag that doesn't agree is among them.
  claim if @is_checked {
    (every entry in paired.missing { result.has(:missing(entry)) }) and every it in paired.found {
      match it.entry {
        none => result.has(:unlisted(it.bag))
        some(entry) => entry.bag.amount == it.bag.amount or result.has(:unequal(entry, it.bag))
      }
    }
  }

  // They account for every rand between what the tills list and what's there.
  claim if @is_checked {
    tills.sum(till => till.transferred()) + result.sum(it => it.difference())
      == @bags.sum(bag => bag.amount)
  }

  if not @is_checked { return [] }
  pairing = pair(tills, @bags)
  proof gaps_add_up(pairing.found)
  missing = pairing.missing.map(entry => Mismatch.missing(entry))
  prove missing.sum(it => it.difference()) == -pairing.missing.sum(it => it.bag.amount)
  missing + pairing.found.filter_map(mismatch_of)
}

proof fn gaps_add_up(found: [Found]) {
  claim found.filter_map(mismatch_of).sum(it => it.difference())
    == found.sum(it => it.bag.amount) - found.sum(it => it.listed_at())

  if found.size > 0 { gaps_add_up(found[..found.size - 1]) }
}

fn mismatch_of(found: Found) -> Mismatch? {
  entry = found.entry else return :unlisted(found.bag)
  if entry.bag.amount == found.bag.amount { none } else { :unequal(entry, found.bag) }
}
