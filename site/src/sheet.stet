// Everything that the clerk has entered and decided for one day.
import format
import json { Json }
import time
import ./cash { Denomination }
import ./correction { Correction }
import ./float
import ./money { Rand }
import ./safe { Mismatch, Safe }
import ./till { Figure, Till, Transfer }

pub const max_tills = 99

// What goes at the head of the deposit slip. `seal` is the number on the bag for the bank.
pub data Heading { store: Text = "", account: Text = "", clerk: Text = "", seal: Text = "" }
pub Heading is Json

// How many times the clerk had entered a bag on a till's list.
pub data Tally { till: Size, bag: Transfer, entries: Int }
pub Tally is Json

// A correction that's on the record. Bags can look alike, so only a tally of each one that it names
// can show that one has since been added or removed by hand. Earlier versions saved no tallies.
pub data Accepted {
  suggestion: format.Flat<Correction>,
  tallies: List<Tally> = [],
  // If its bag has been numbered since, `suggestion` has that number, and this is how it was
  // before.
  before_numbering: Correction? = none,
}

pub Accepted is Json

pub fn Accepted.correction(self) -> read Correction { @suggestion.value }

// The correction that the clerk said yes to.
pub fn Accepted.as_accepted(self) -> Correction { @before_numbering else @correction() }

pub data Sheet {
  date: time.Date,
  heading: Heading = Heading {},
  tills: List<Till> = [Till {}],
  safe: Safe = Safe {},
  plan: float.Plan = float.Plan {},
  // The suggestions that the clerk has accepted, oldest first, and those that they've ruled out.
  accepted: List<Accepted> = [],
  ruled_out: List<Correction> = [],
  is_example: Bool = false,
  // A day that's reopened leaves Past days, so the form is then the only copy of it.
  is_reopened: Bool = false,
} where 1 <= tills.size <= max_tills

pub Sheet is Json

// How many times the till would list the bag if no correction had been accepted. So only the
// clerk's own entries change this.
pub fn Sheet.entries_of(self, position: Size, bag: Transfer) -> Int {
  claim result
    == @tills[position].transfers.count_of(bag)
      - @accepted.sum(it => it.correction().listings_added(position, bag))

  @tills[position].transfers.count(it => it == bag)
    - @accepted.sum(it => it.correction().listings_added(position, bag))
}

fn Sheet.matches(self, tally: Tally) -> Bool {
  tally.till < @tills.size and @entries_of(tally.till, tally.bag) == tally.entries
}

pub fn Sheet.tallies_for(self, correction: Correction) -> List<Tally> {
  require correction.fixes.all(fix => fix.till < @tills.size)
  claim every tally in result { @matches(tally) }
  claim every fix in correction.fixes {
    every bag in fix.change.bags() {
      result.has(Tally { till: fix.till, bag, entries: @entries_of(fix.till, bag) })
    }
  }

  correction.fixes.flat_map(fix => fix.change.bags()
    .map(bag => Tally { till: fix.till, bag, entries: @entries_of(fix.till, bag) }))
}

// Whether the tills still hold what an accepted correction left in them.
pub fn Sheet.is_in_force(self, entry: Accepted) -> Bool {
  entry.correction().is_reversible(@tills) and entry.tallies.all(tally => @matches(tally))
}

// Returns false, and changes nothing, if the figures have moved on since it was suggested.
pub fn Sheet.accept(edit self, correction: Correction) -> Bool {
  claim result
    == (correction.helps(old @tills)
      and (old @left_in_safe(correction)).is_within(old @unexplained_in_safe()))
  claim if not result { identical(self, old self) }

  // The figures that it names change as it says, and nothing else on the sheet does.
  claim if result { correction.turns(old @tills, @tills) }
  claim identical(self, Sheet { ..old self, tills: @tills, accepted: @accepted })

  claim every position in 0..@tills.size {
    every bag: Transfer { @entries_of(position, bag) == old @entries_of(position, bag) }
  }

  // It goes on the record, and it leaves each till with the difference that was promised.
  claim if result {
    entry = @accepted[old @accepted.size]
    @accepted == old @accepted + [entry]
      and entry.correction() == correction
      and entry.as_accepted() == correction
      and entry.tallies == old @tallies_for(correction)
      and @is_in_force(entry)
  }

  claim if result {
    every fix in correction.fixes { @tills[fix.till].gap() == fix.left_over(old @tills) }
  }

  // No drawer is made to look worse so that another can look better.
  claim @tills.size == old @tills.size
  claim every position, till in old @tills {
    identical(@tills[position], till)
      or @tills[position].difference().abs() < till.difference().abs()
  }

  // Nor is a drawer's difference passed on to the safe, whose list stays as the clerk entered it.
  claim @safe == old @safe
  claim @unexplained_in_safe().short <= old @unexplained_in_safe().short
  claim @unexplained_in_safe().over <= old @unexplained_in_safe().over

  // A seal's number belongs to one bag, so no till is credited with a bag that's also listed
  // somewhere else.
  claim if result {
    every fix in correction.fixes {
      if fix.change is :transfer(_, some(given)) and not given.bag.is_empty() {
        @tills.sum(till => till.transfers.count_of(given)) == 1
      }
    }
  }

  if not correction.helps(@tills) { return false }
  if not @left_in_safe(correction).is_within(@unexplained_in_safe()) { return false }
  entry = Accepted { suggestion: format.Flat(correction), tallies: @tallies_for(correction) }
  correction.apply(edit @tills)
  @accepted.push(entry)
  true
}

// Puts back the figures that a correction replaced. Returns false, and changes nothing, if they've
// been changed again since.
pub fn Sheet.take_back(edit self, entry: Accepted) -> Bool {
  spec correction = entry.correction()

  claim result == (old @accepted.has(entry) and old @is_in_force(entry))
  claim if not result { identical(self, old self) }

  // It's the exact reverse of accepting, so each till has its difference back.
  claim if result { correction.turns(@tills, old @tills) }
  claim identical(self, Sheet { ..old self, tills: @tills, accepted: @accepted })
  claim if result {
    every fix in correction.fixes { fix.left_over(@tills) == (old @tills)[fix.till].gap() }
  }

  // It comes off the record once, and the others stay.
  claim if result {
    any position, other in old @accepted {
      other == entry and @accepted == (old @accepted).without(position)
    }
  }

  position = @accepted.find_last_where(it => it == entry) else return false
  if not @is_in_force(entry) { return false }
  entry.correction().reversed().apply(edit @tills)
  _ = @accepted.remove(position)
  true
}

// A clerk who accepts a suggestion by mistake can always take it straight back, and then has the
// figures that they entered, though a bag may have moved down its list.
pub fn nothing_is_lost_by_accepting(sheet: Sheet, correction: Correction) -> ProofOnly<Bool> {
  claim result

  var changed = copy sheet
  if not changed.accept(correction) { return proof_only(true) }
  spec corrected = changed.tills
  is_taken_back = changed.take_back(copy changed.accepted[sheet.accepted.size])
  proof has_one_origin(correction, changed.tills, sheet.tills, corrected)
  proof_only(
    is_taken_back
      and changed.accepted == sheet.accepted
      and have_the_same_figures(changed.tills, sheet.tills)
  )
}

// Whatever the clerk enters after accepting a correction, taking it back neither loses nor repeats
// one of its bags. It's refused unless each would be listed as often as it was before.
pub fn taking_back_restores_each_bag(
  sheet: Sheet,
  correction: Correction,
  entered: Sheet,
) -> ProofOnly<Bool> {
  claim result

  var changed = copy sheet
  if not changed.accept(correction) { return proof_only(true) }
  entry = copy changed.accepted[sheet.accepted.size]
  prove entry.tallies == sheet.tallies_for(correction)
  changed.tills = entered.tills
  spec before = changed
  if not changed.take_back(entry) { return proof_only(true) }

  // The tallies matched, so the bags were just as accepting had left them.
  prove every fix in correction.fixes {
    every bag in fix.change.bags() {
      before.entries_of(fix.till, bag) == sheet.entries_of(fix.till, bag)
    }
  }

  prove every fix in correction.fixes {
    every bag in fix.change.bags() {
      before.tills[fix.till].transfers.count_of(bag)
        == sheet.tills[fix.till].transfers.count_of(bag) + correction.listings_added(fix.till, bag)
    }
  }

  proof_only(
    every fix in correction.fixes {
      every bag: Transfer {
        if fix.change is :transfer(from, to) and (from == bag or to == bag) {
          changed.tills[fix.till].transfers.count_of(bag)
            == sheet.tills[fix.till].transfers.count_of(bag)
        }
      }
    }
  )
}

proof fn has_one_origin(correction: Correction, tills: [Till], others: [Till], later: [Till]) {
  require correction.turns(tills, later) and correction.turns(others, later)
  claim have_the_same_figures(tills, others)
}

spec fn have_the_same_figures(tills: [Till], others: [Till]) -> Bool {
  tills.size == others.size and every position, till in tills {
    other = others[position]
    (every slot: Denomination { till.counted.count(slot) == other.counted.count(slot) })
      and (every figure: Figure { till.figures.get(figure) == other.figures.get(figure) })
      and every bag: Transfer {
        till.transfers.count_of(bag) == other.transfers.count_of(bag)
      }
  }
}

// Ruling a suggestion out, or thinking again, alters no figure.
pub fn Sheet.rule_out(edit self, suggestion: Correction) {
  claim identical(self, Sheet { ..old self, ruled_out: @ruled_out })
  claim @ruled_out
    == if old @ruled_out.any(it => it.is_same_as(suggestion)) {
      old @ruled_out
    } else {
      old @ruled_out + [suggestion]
    }

  if not @ruled_out.any(it => it.is_same_as(suggestion)) { @ruled_out.push(suggestion) }
}

pub fn Sheet.reconsider(edit self, suggestion: Correction) {
  claim identical(self, Sheet { ..old self, ruled_out: @ruled_out })
  claim every other: Correction {
    @ruled_out.has(other) == (not other.is_same_as(suggestion) and old @ruled_out.has(other))
  }

  @ruled_out.retain(other => not other.is_same_as(suggestion))
}

pub spec fn Sheet.has_each_corrected_till(self) -> Bool {
  every entry in @accepted {
    every fix in entry.correction().fixes { fix.till < @tills.size }
  }
}

// Whether an accepted correction is between this till and another.
pub fn Sheet.shares_a_correction(self, position: Size) -> Bool {
  claim result == any entry in @accepted {
    entry.correction().fixes.any(fix => fix.till == position)
      and entry.correction().fixes.any(fix => fix.till != position)
  }

  @accepted.any(it => it.correction().fixes.size > 1 and it.correction().changes(position))
}

// Tills are known by their positions, so only the last can go, and its own corrections go with it.
// One that shares a correction has to stay, or the other till would keep half of an exchange, and
// look balanced because of a bag that's no longer anywhere.
pub fn Sheet.remove_till(edit self, position: Size) -> Bool {
  claim result == (0 < position == old @tills.size - 1 and not old @shares_a_correction(position))
  claim if not result { identical(self, old self) }
  claim if result { @tills == (old @tills)[..position] }
  claim identical(self, Sheet {
    ..old self,
    tills: @tills,
    accepted: @accepted,
    ruled_out: @ruled_out,
  })

  // No decision outlives its till, and no correction to a till that stays is dropped.
  claim if result {
    @accepted == old @accepted.filter(entry => not entry.correction().changes(position))
      and @ruled_out == old @ruled_out.filter(entry => not entry.changes(position))
  }

  claim every entry in old @accepted {
    if entry.correction().fixes.any(fix => fix.till != position) { @accepted.has(entry) }
  }

  if position == 0 or position != @tills.size - 1 or @shares_a_correction(position) { return false }
  @tills.truncate(position)
  @accepted.retain(entry => not entry.correction().changes(position))
  @ruled_out.retain(entry => not entry.changes(position))
  true
}

// Shortages and surpluses are added up apart. There's no net figure, here or anywhere else.
pub data Unexplained { short: Rand, over: Rand }

pub fn Unexplained.is_within(self, limit: Unexplained) -> Bool {
  @short <= limit.short and @over <= limit.over
}

pub fn Sheet.mismatches(self) -> List<Mismatch> { @safe.mismatches(@tills) }

pub fn Sheet.unexplained_in_safe(self) -> Unexplained {
  spec all = @mismatches()

  claim result.short == -all.filter(it => it.difference() < 0).sum(it => it.difference())
  claim result.over == all.filter(it => it.difference() > 0).sum(it => it.difference())
  claim every it in all { -result.short <= it.difference() <= result.over }

  mismatches = @mismatches()
  Unexplained {
    short: mismatches.sum(it => max(-it.difference(), 0)),
    over: mismatches.sum(it => max(it.difference(), 0)),
  }
}

// What would be unexplained in the safe after a correction. Changing one entry can change how the
// others pair, so it's tried on a copy.
pub fn Sheet.left_in_safe(self, correction: Correction) -> Unexplained {
  require correction.fits(@tills)

  if not @safe.is_checked { return Unexplained { short: 0, over: 0 } }
  var tried = copy self
  correction.apply(edit tried.tills)
  tried.unexplained_in_safe()
}

pub fn Sheet.unexplained(self) -> Unexplained {
  claim result.short
    == @unexplained_in_safe().short
      - @tills.filter(till => till.difference() < 0).sum(till => till.difference())
  claim result.over
    == @unexplained_in_safe().over
      + @tills.filter(till => till.difference() > 0).sum(till => till.difference())

  // No drawer's difference can be hidden, nor any bag's, whatever the others hold.
  claim every till in @tills { -result.short <= till.difference() <= result.over }
  claim every it in @mismatches() { -result.short <= it.difference() <= result.over }

  in_safe = @unexplained_in_safe()
  Unexplained {
    short: @tills.sum(till => till.shortage()) + in_safe.short,
    over: @tills.sum(till => till.surplus()) + in_safe.over,
  }
}

pub fn Sheet.is_balanced(self) -> Bool {
  claim result
    == (@mismatches().is_empty() and every till in @tills {
      till.has_only_a_float() or till.counted.value() == till.expected()
    })

  @unexplained() == Unexplained { short: 0, over: 0 }
}
