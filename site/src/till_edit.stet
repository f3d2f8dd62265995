// One change to one till: to a figure, to its count or to its list of bags.
import json { Json }
import ./cash { Cash, Denomination }
import ./money { Amount, Rand }
import ./till { Figure, Till, Transfer, max_transfers }

// Each edit says what it expects to find, so it can't be made to a figure that has since changed.
// A transfer that's added has no `from`, and one that's removed has no `to`. A count concerns only
// the slots in which the two differ.
pub type Edit =
  | figure(figure: Figure, from: Amount, to: Amount)
  | count(from: Cash, to: Cash)
  | transfer(from: Transfer?, to: Transfer?)

pub Edit is Json

pub fn Edit.fits(self, till: Till) -> Bool {
  match self {
    :figure(figure, from, _) => till.figures.get(figure) == from
    :count(from, to) => till.counted.is_ready_for(from, to)
    :transfer(some(from), _) => till.transfers.has(from)
    :transfer(none, _) => till.transfers.size < max_transfers
  }
}

// What the edit adds to a till's gap.
pub fn Edit.effect(self) -> Rand {
  match self {
    :figure(figure, from, to) => if figure.adds_cash { from - to } else { to - from }
    :count(from, to) => to.value() - from.value()
    :transfer(from, to) => (to?.amount else 0) - (from?.amount else 0)
  }
}

// A bag is `taken` off a list, `given` to one, or both.
pub type Side = taken | given

pub fn Edit.bag_on(self, side: Side) -> Transfer? {
  :transfer(from, to) = self else return none
  if side == :taken { from } else { to }
}

// What the edit adds to the number of times that a till lists this bag.
pub fn Edit.listings_added(self, bag: Transfer) -> Int {
  :transfer(from, to) = self else return 0
  (if to == bag { 1 } else { 0 }) - (if from == bag { 1 } else { 0 })
}

// Whether two edits would be read out alike, whatever else their drawers held.
pub spec fn Edit.reads_as(self, other: Edit) -> Bool {
  (:count(from, to), :count(other_from, other_to)) = (self, other) else return self == other
  every slot: Denomination {
    if from.count(slot) != to.count(slot) or other_from.count(slot) != other_to.count(slot) {
      from.count(slot) == other_from.count(slot) and to.count(slot) == other_to.count(slot)
    }
  }
}

// The same edit, with nothing in the slots that it doesn't concern.
pub fn Edit.trimmed(self) -> Edit {
  :count(from, to) = self else return self
  :count(from.where_unlike(to), to.where_unlike(from))
}

// Whether the edit is the whole difference between the two tills, apart from the order of the bags.
pub spec fn Edit.turns(self, earlier: Till, later: Till) -> Bool {
  if later.cashier != earlier.cashier or later.remark != earlier.remark { return false }
  match self {
    :figure(figure, from, to) => later.counted == earlier.counted
      and later.transfers == earlier.transfers
      and earlier.figures.get(figure) == from
      and later.figures.get(figure) == to
      and every other: Figure {
        other == figure or later.figures.get(other) == earlier.figures.get(other)
      }
    :count(from, to) => later.figures == earlier.figures
      and later.transfers == earlier.transfers
      and every slot: Denomination {
        (was, now) = (earlier.counted.count(slot), later.counted.count(slot))
        if from.count(slot) == to.count(slot) {
          now == was
        } else {
          was == from.count(slot) and now == to.count(slot)
        }
      }
    :transfer(from, to) => later.figures == earlier.figures
      and later.counted == earlier.counted
      and later.transferred() - earlier.transferred() == (to?.amount else 0) - (from?.amount else 0)
      and every bag: Transfer {
        later.transfers.count_of(bag) - earlier.transfers.count_of(bag)
          == (if to == bag { 1 } else { 0 }) - (if from == bag { 1 } else { 0 })
      }
  }
}

// The bags that a list has once the edit is made at this row.
pub spec fn Edit.made_at(self, bags: [Transfer], row: Size) -> [Transfer] {
  match self {
    :transfer(some(_), some(to)) => bags[..row] + [to] + bags[row + 1..]
    :transfer(some(_), none) => bags.without(row)
    :transfer(none, some(to)) => bags + [to]
    else => bags
  }
}

pub fn Edit.apply(self, edit till: Till, row: Size) {
  require @fits(till)
  require if self is :transfer(some(from), _) {
    till.transfers.get(row) == from
  } else {
    row == till.transfers.size
  }

  claim till.transfers == @made_at(old till.transfers, row)
  claim @turns(old till, till)
  claim till.gap() == old till.gap() + @effect()
  claim every bag: Transfer {
    till.transfers.count_of(bag) == old till.transfers.count_of(bag) + @listings_added(bag)
  }

  match self {
    :figure(figure, _, to) => till.figures.set(figure, to)
    :count(from, to) => till.counted = till.counted.recounted(from, to)
    :transfer(from, to) => {
      if from is not none { _ = till.transfers.remove(row) }
      if to is some(transfer) { till.transfers.insert(row, transfer) }
    }
  }
}

pub fn Edit.reversed(self) -> Edit {
  claim result.effect() == -@effect()

  match self {
    :figure(figure, from, to) => :figure(figure, to, from)
    :count(from, to) => :count(to, from)
    :transfer(from, to) => :transfer(to, from)
  }
}

pub fn Edit.numbered(self, number: Str) -> Edit {
  :transfer(from, to) = self else return self
  :transfer(
    from.map(it => Transfer { ..it, number: number }),
    to.map(it => Transfer { ..it, number: number }),
  )
}
