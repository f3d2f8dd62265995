// A correction is a description of a change to some tills. It's only data, so finding one and
// showing it can't alter a figure.
import json { Json }
import ./cash { Denomination }
import ./cause { Cause }
import ./entry { Entry }
import ./money { Rand }
import ./till { Till, Transfer, max_transfers, times_listed }
import ./till_edit { Edit, Side }

// `till` is a position in the sheet's list.
pub data Fix { till: Size, change: Edit }
pub Fix is Json

pub fn Fix.fits(self, tills: [Till]) -> Bool { @till < tills.size and @change.fits(tills[@till]) }

// The row that the fix is made at. Of several bags that look alike, it takes the one in the
// `chosen` row, or else the top one. A bag that's added joins the bottom of the list.
pub fn Fix.row(self, tills: [Till], chosen: Size?) -> Size {
  require @fits(tills)

  bags = tills[@till].transfers
  :transfer(some(from), _) = @change else return bags.size
  if chosen is some(row) and bags.get(row) == from { return row }
  bags.find(from) else panic("a fix that fits has its bag listed")
}

// Whether it brings its own till nearer to balancing, whatever happens to the others.
pub fn Fix.helps(self, tills: [Till]) -> Bool {
  @fits(tills) and @left_over(tills).abs() < tills[@till].outcome().difference.abs()
}

// The gap that the till would be left with.
pub fn Fix.left_over(self, tills: [Till]) -> Rand {
  require @till < tills.size
  claim never panics

  tills[@till].gap() + @change.effect()
}

// A mistake is either in one till or between two.
pub data Correction { cause: Cause, fixes: List<Fix> }
  where fixes.size == 1 or (fixes.size == 2 and fixes[0].till != fixes[1].till)

pub Correction is Json

// Whether one till gets just what another gives up: the same bag, or its amount for one figure.
pub spec fn Correction.is_exchange(self) -> Bool {
  if @fixes.size != 2 { return false }
  match (@cause, @fixes[0].change, @fixes[1].change) {
    (:wrong_till, :transfer(some(bag), none), second) => second == Edit.transfer(none, bag)
    (:wrong_till, :transfer(none, some(bag)), second) => second == Edit.transfer(bag, none)
    (:swapped_totals, :figure(figure, a, b), second) => second == Edit.figure(figure, b, a)
    else => false
  }
}

pub spec fn Correction.reads_as(self, other: Correction) -> Bool {
  @fixes.size == other.fixes.size and every at, fix in @fixes {
    fix.till == other.fixes[at].till and fix.change.reads_as(other.fixes[at].change)
  }
}

// Whether the two make one change, for whatever cause, and whatever the other slots held.
pub fn Correction.makes_same_change(self, other: Correction) -> Bool {
  claim result == @reads_as(other)

  @trimmed_fixes() == other.trimmed_fixes()
}

fn Correction.trimmed_fixes(self) -> List<Fix> {
  @fixes.map(fix => Fix { ..fix, change: fix.change.trimmed() })
}

// Whether they make it for the same cause too.
pub fn Correction.is_same_suggestion(self, other: Correction) -> Bool {
  @cause == other.cause and @makes_same_change(other)
}

pub fn Correction.changes(self, position: Size) -> Bool { @fixes.any(fix => fix.till == position) }

// A correction that the form suggests concerns one bag at most, so only one fix takes it and only
// one gives it.
pub fn Correction.fix_on(self, side: Side) -> read Fix? {
  @fixes.first_where(fix => fix.change.bag_on(side) is not none)
}

pub fn Correction.concerns_a_bag(self) -> Bool {
  @fix_on(:taken) is not none or @fix_on(:given) is not none
}

// The entry that the correction takes off a list, or the one that it puts on.
pub fn Correction.entry_on(self, side: Side) -> Entry? {
  fix = try @fix_on(side)
  Entry { till: fix.till, bag: try fix.change.bag_on(side) }
}

// The bag that the correction adds, as opposed to one that it moves or changes.
pub fn Correction.added(self) -> Transfer? {
  if @fix_on(:taken) is none { @entry_on(:given)?.bag } else { none }
}

// Whether it adds a bag with the number and amount of one of these, whatever the capitals.
pub fn Correction.adds_one_like(self, bags: [Transfer]) -> Bool {
  added = @added() else return false
  number = added.number_key() else return false
  bags.any(bag => bag.amount == added.amount and bag.number_key() == number)
}

// The same correction, as it would be if its bag had this number.
pub fn Correction.numbered(self, number: Str) -> Correction {
  Correction {
    ..self,
    fixes: @fixes.map(fix => Fix { ..fix, change: fix.change.numbered(number) }),
  }
}

pub fn Correction.fits(self, tills: [Till]) -> Bool { @fixes.all(fix => fix.fits(tills)) }

pub fn Correction.helps(self, tills: [Till]) -> Bool {
  @fixes.all(fix => fix.helps(tills) and not @would_repeat_a_bag(fix, tills))
}

// A drawer that's credited with a second entry for one bag only seems nearer to balancing.
fn Correction.would_repeat_a_bag(self, fix: Fix, tills: [Till]) -> Bool {
  :transfer(_, some(given)) = fix.change else return false
  not given.number.is_empty()
    and times_listed(tills, given) + @fixes.sum(it => it.change.listings_added(given)) > 1
}

pub spec fn Correction.lists_its_bags_once(self, tills: [Till]) -> Bool {
  every fix in @fixes {
    if fix.change is :transfer(_, some(given)) and not given.number.is_empty() {
      tills.sum(till => till.transfers.count_of(given)) == 1
    }
  }
}

// Whether each fix has been made to its own till, and no other till has been touched.
pub spec fn Correction.turns(self, earlier: [Till], later: [Till]) -> Bool {
  later.size == earlier.size
    and every fix in @fixes {
      fix.till < earlier.size and fix.change.turns(earlier[fix.till], later[fix.till])
    }
    and every position, till in earlier {
      @fixes.any(fix => fix.till == position) or identical(later[position], till)
    }
}

// Whether each fix has been made at its row, and every other bag is as it was, in its order.
pub spec fn Correction.is_made_at(self, chosen: Size?, earlier: [Till], later: [Till]) -> Bool {
  every fix in @fixes {
    later[fix.till].transfers
      == fix.change.made_at(earlier[fix.till].transfers, fix.row(earlier, chosen))
  }
}

pub fn Correction.apply(self, edit tills: List<Till>, chosen: Size?) {
  require @fits(tills)
  claim @turns(old tills, tills)
  claim @is_made_at(chosen, old tills, tills)
  claim every fix in @fixes { tills[fix.till].gap() == fix.left_over(old tills) }
  claim every position, till in tills {
    every bag: Transfer {
      till.transfers.count_of(bag)
        == (old tills)[position].transfers.count_of(bag) + @listings_added(position, bag)
    }
  }

  claim every bag: Transfer {
    times_listed(tills, bag)
      == times_listed(old tills, bag) + @fixes.sum(fix => fix.change.listings_added(bag))
  }

  rows = @fixes.map(fix => fix.row(tills, chosen))
  @fixes[0].change.apply(edit tills[@fixes[0].till], rows[0])
  if @fixes.get(1) is some(fix) { fix.change.apply(edit tills[fix.till], rows[1]) }
}

// What the correction adds to the number of times that one till lists this bag.
pub fn Correction.listings_added(self, position: Size, bag: Transfer) -> Int {
  @fixes.sum(fix => if fix.till == position { fix.change.listings_added(bag) } else { 0 })
}

// Whether the tills have the figures and bags that the correction put in them.
pub fn Correction.is_reversible(self, tills: [Till]) -> Bool {
  claim result == every fix in @fixes {
    tills.get(fix.till) is some(till) and match fix.change {
      :figure(figure, _, to) => till.figures.get(figure) == to
      :count(from, to) => every slot: Denomination {
        from.count(slot) == to.count(slot) or till.counted.count(slot) == to.count(slot)
      }
      :transfer(_, some(to)) => till.transfers.has(to)
      :transfer(_, none) => till.transfers.size < max_transfers
    }
  }

  @reversed().fits(tills)
}

pub fn Correction.reversed(self) -> Correction {
  Correction { ..self, fixes: @fixes.map(fix => Fix { ..fix, change: fix.change.reversed() }) }
}
