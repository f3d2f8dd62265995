// Chooses the notes and coins that stay in a drawer for the morning.
import json { Json }
import ./cash { Cash, Count, Denomination }
import ./money { Rand }
import ./reach { Pile }

// The search takes longer for a larger float, so there's a limit, well above what a drawer holds.
pub const max_target: Rand = 20_000

pub type Target = Rand where 0 <= it <= max_target

type Share = Int where 0 <= it <= 1_000

// `shares` is the part of the float that each denomination should make up, in thousandths.
pub table Mix | label: Str   | hint: Str                           | shares: [Share; 11] {
  everyday    | "Everyday"   | "A spread of small notes and coins" | [0, 100, 200, 240, 200, 125, 80, 35, 12, 5, 3]
  coins       | "More coins" | "For bread, milk and taxi fare"     | [0, 0, 100, 200, 250, 225, 130, 60, 22, 9, 4]
  payday      | "Payday"     | "For breaking R200 notes on paydays and grant days" | [0, 300, 300, 180, 110, 60, 30, 12, 5, 2, 1]
}

pub Mix is Json

claim every mix: Mix { mix.shares.sum() == 1_000 }

// The float that the store wants in each drawer.
pub data Plan { target: Target = 1_000, mix: Mix = :everyday }
pub Plan is Json

// The fewest pieces with which a float isn't running low.
fn Plan.enough(self, denomination: Denomination) -> Size {
  wanted = @target.units * @mix.shares[Int(denomination)] / 1_000 / denomination.value.units
  wanted.ceil_div(2)
}

// The denominations of which there's less than half of what the mix asks for.
pub fn Plan.scarce_in(self, cash: Cash) -> List<Denomination> {
  claim every it: Denomination {
    wanted = @target.units * @mix.shares[Int(it)] / 1_000 / it.value.units
    result.has(it) == (cash.count(it) * 2 < wanted)
  }

  Denomination.all.filter(it => cash.count(it) < @enough(it))
}

// Whether a drawer could be left with this much, which has to include the change that it needs.
spec fn Plan.allows(self, kept: Cash, counted: Cash) -> Bool {
  kept.is_part_of(counted) and kept.value() <= @target and every it: Denomination {
    it.value < 1 or kept.count(it) == counted.count(it) or kept.count(it) >= @enough(it)
  }
}

// The pieces that stay even if the float then falls short.
fn Plan.change_in(self, counted: Cash) -> Cash {
  claim never panics
  claim every it: Denomination {
    result.count(it) == if it.value < 1 { 0 } else { min(counted.count(it), @enough(it)) }
  }

  claim result.value() <= @target and result.count(:r200) == 0

  var change = Cash {}
  for it in Denomination.all {
    if it.value >= 1 { change.set(it, min(counted.count(it), @enough(it))) }
  }

  change
}

// Keeps the change first, and then comes as close to the target as it can from below.
pub fn Plan.choose(self, counted: Cash) -> Cash {
  claim never panics
  claim @allows(result, counted)
  claim every other: Cash {
    if @allows(other, counted) { other.value() <= result.value() }
  }

  // An R200 note is no change for anything, so one stays only if the amount needs it.
  claim every other: Cash {
    if @allows(other, counted) and other.value() == result.value() {
      result.count(:r200) <= other.count(:r200)
    }
  }

  change = @change_in(counted)
  spare = counted.without(change)
  banked = spare.without(@top_up(change, spare))

  prove every other: Cash {
    if @allows(other, counted) {
      change.is_part_of(other) and other.without(change).is_part_of(spare)
    }
  }

  counted.without(banked)
}

// The most that a drawer could leave if it didn't have to keep the change.
pub fn Plan.closest_amount(self, counted: Cash) -> Rand {
  claim result <= @target
  claim any part: Cash { part.is_part_of(counted) and part.value() == result }
  claim every other: Cash {
    if other.is_part_of(counted) and other.value() <= @target { other.value() <= result }
  }

  closest = if counted.value() <= @target { counted } else { @follow_mix(Cash {}, counted) }
  closest.value()
}

// Chooses the spare pieces that bring the change closest to the target.
fn Plan.top_up(self, change: Cash, spare: Cash) -> Cash {
  proved require change.value() <= @target
  spec room = @target - change.value()

  claim never panics
  claim result.is_part_of(spare) and result.value() <= room
  claim every other: Cash {
    if other.is_part_of(spare) and other.value() <= room { other.value() <= result.value() }
  }

  claim every other: Cash {
    if other.is_part_of(spare) and other.value() == result.value() {
      result.count(:r200) <= other.count(:r200)
    }
  }

  closest = @follow_mix(change, spare)
  var allowed = copy spare
  allowed.set(:r200, 0)
  fewest = (closest.value() - allowed.value()).units.ceil_div(Denomination.r200.value.units)
  for notes in max(fewest, 0)..closest.count(:r200) {
    invariant every it: Denomination { it == :r200 or allowed.count(it) == spare.count(it) }
    invariant every other: Cash {
      if other.is_part_of(spare) and other.count(:r200) < notes { other.value() != closest.value() }
    }

    allowed.set(:r200, notes)
    added = @follow_mix(change, allowed)
    if added.value() == closest.value() { return added }
  }

  closest
}

// Starts with the smallest coins. Where they run out, the larger ones make good the lack.
fn Plan.follow_mix(self, change: Cash, spare: Cash) -> Cash {
  proved require change.value() <= @target
  spec room = @target - change.value()

  claim never panics
  claim result.is_part_of(spare) and result.value() <= room
  claim every other: Cash {
    if other.is_part_of(spare) and other.value() <= room { other.value() <= result.value() }
  }

  piles = piles_of(spare)
  rows = reach.tabulate(piles, (@target - change.value()).units / 10)
  proof any_part_can_be_made(Cash {}, spare)
  prove rows[piles.size][0]
  total = rows[piles.size].find_last_where(is_made => is_made) else panic("0 can always be made")

  prove every other: Cash {
    if other.is_part_of(spare) {
      reach.can_make(piles, 11, other.value().units / 10) and other.value().units % 10 == 0
    }
  } by {
    any_part_can_be_made(other, spare)
  }

  var added = Cash {}, left = total
  for place, denomination in reverse Denomination.all {
    invariant 0 <= left <= total and reach.can_make(piles, place, left)
    invariant added.is_part_of(spare) and added.value().units == (total - left) * 10
    invariant every larger in 0..place { added.pieces[larger] == 0 }

    wish = @mix.still_wanted(place, change, total) - (total - left)
    taken = nearest_count(piles[place], wish, left, rows[place])
    added.set(denomination, taken)
    left -= taken * piles[place].value
  }

  added
}

// How much of a top-up should be in the denomination at this place and the smaller ones. That's
// their share of the whole float, less what the change has of them.
fn Mix.still_wanted(self, place: Size, change: Cash, top_up: Size) -> Int {
  proved require place < 11 and change.value() <= max_target and top_up <= 200_000
  claim never panics
  claim result.abs() <= 5_000_000

  whole = change.value().units / 10 + top_up
  in_change = Denomination.all[place..].sum(it => change.value_of(it)).units / 10
  whole * @shares[place..].sum() / 1_000 - in_change
}

fn piles_of(cash: Cash) -> List<Pile> {
  Denomination.all.map(it => Pile { value: it.value.units / 10, count: cash.count(it) })
}

proof fn any_part_can_be_made(part: Cash, whole: Cash) {
  require part.is_part_of(whole)
  claim reach.can_make(piles_of(whole), 11, part.value().units / 10)
  claim part.value().units % 10 == 0

  reach.can_make_any_part(piles_of(whole), piles_of(part))
}

// Returns how many pieces to take from a pile to come nearest to the `wish`, while leaving an
// amount that the larger denominations can make.
fn nearest_count(pile: Pile, wish: Int, left: Size, larger_can_make: [Bool]) -> Count {
  proved require left < larger_can_make.size and wish.abs() <= 10_000_000
  proved require any taken in 0..=pile.count {
    taken * pile.value <= left and larger_can_make[left - taken * pile.value]
  }

  claim result <= pile.count and result * pile.value <= left
  claim larger_can_make[left - result * pile.value]

  var best: Count? = none
  for taken in 0..=min(pile.count, left / pile.value) {
    invariant best is not none
      or every fewer in 0..taken { not larger_can_make[left - fewer * pile.value] }

    if not larger_can_make[left - taken * pile.value] { continue }
    miss = (taken * pile.value - wish).abs()
    if best is some(other) and (other * pile.value - wish).abs() <= miss { continue }
    best = taken
  }

  best else panic("this pile and the larger ones can make what's left")
}
