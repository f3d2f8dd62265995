// South Africa's notes and coins, and a pile of them.
import json { Json }
import ./money { Rand }

// These run from the largest to the smallest, as they do in a drawer and on a deposit slip.
pub table Denomination | label: Str | value: Rand | is_note: Bool {
  r200                 | "R200"     | 200         | true
  r100                 | "R100"     | 100         | true
  r50                  | "R50"      | 50          | true
  r20                  | "R20"      | 20          | true
  r10                  | "R10"      | 10          | true
  r5                   | "R5"       | 5           | false
  r2                   | "R2"       | 2           | false
  r1                   | "R1"       | 1           | false
  c50                  | "50c"      | 0.50        | false
  c20                  | "20c"      | 0.20        | false
  c10                  | "10c"      | 0.10        | false
}

pub Denomination is Json

// A note or coin is worth what its slot's label says.
claim every piece: Denomination {
  cents = piece.value.units
  piece.label == if cents % 100 == 0 { "R{cents / 100}" } else { "{cents}c" }
}

pub fn Denomination.plural(self) -> Text { "{@label} {if @is_note { "notes" } else { "coins" }}" }

// How many of one denomination a drawer holds.
pub type Count = Int where 0 <= it <= 9_999

// `pieces` has a count for each denomination, in their order.
pub data Cash { pieces: [Count; 11] = [0; 11] }
pub Cash is Json

pub fn Cash.count(self, denomination: Denomination) -> Count { @pieces[Int(denomination)] }

pub fn Cash.set(edit self, denomination: Denomination, count: Count) {
  claim @value() == old @value() + denomination.value * (count - old @count(denomination))

  @pieces[Int(denomination)] = count
}

pub fn Cash.value_of(self, denomination: Denomination) -> Rand {
  denomination.value * @count(denomination)
}

pub fn Cash.value(self) -> Rand {
  // The values are written out again here, in cents, so that a slip in the table can't hide.
  spec notes = 20_000 * @count(:r200)
    + 10_000 * @count(:r100)
    + 5_000 * @count(:r50)
    + 2_000 * @count(:r20)
    + 1_000 * @count(:r10)
  spec coins = 500 * @count(:r5)
    + 200 * @count(:r2)
    + 100 * @count(:r1)
    + 50 * @count(:c50)
    + 20 * @count(:c20)
    + 10 * @count(:c10)
  claim result.units == notes + coins

  Denomination.all.sum(it => @value_of(it))
}

pub spec fn Cash.is_part_of(self, whole: Cash) -> Bool {
  every denomination: Denomination { @count(denomination) <= whole.count(denomination) }
}

pub fn Cash.without(self, part: Cash) -> Cash {
  proved require part.is_part_of(self)
  claim every it: Denomination { result.count(it) == @count(it) - part.count(it) }
  claim result.value() == @value() - part.value()

  var rest = Cash {}
  for it in Denomination.all { rest.set(it, @count(it) - part.count(it)) }

  rest
}

// Whether it has what `from` has, in each slot where `to` differs from that.
pub fn Cash.is_ready_for(self, from: Cash, to: Cash) -> Bool {
  claim result == every it: Denomination {
    from.count(it) == to.count(it) or @count(it) == from.count(it)
  }

  Denomination.all.all(it => from.count(it) == to.count(it) or @count(it) == from.count(it))
}

pub fn Cash.recounted(self, from: Cash, to: Cash) -> Cash {
  require @is_ready_for(from, to)
  claim every it: Denomination {
    result.count(it) == @count(it) + to.count(it) - from.count(it)
  }

  claim result.value() == @value() + to.value() - from.value()

  var cash = Cash {}
  for it in Denomination.all {
    cash.set(it, if from.count(it) == to.count(it) { @count(it) } else { to.count(it) })
  }

  cash
}

// Just the slots in which the two piles differ.
pub fn Cash.where_unlike(self, other: Cash) -> Cash {
  claim every it: Denomination {
    result.count(it) == if @count(it) == other.count(it) { 0 } else { @count(it) }
  }

  var unlike = Cash {}
  for it in Denomination.all {
    if @count(it) != other.count(it) { unlike.set(it, @count(it)) }
  }

  unlike
}

expect Cash {}.value() == 0
expect Cash { pieces: [1; 11] }.value() == 388.80
expect Cash { pieces: [1, 2, 3, 4, 5, 6, 7, 8, 9, 10, 11] }.value() == 739.60
