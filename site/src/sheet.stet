// Everything that the clerk has entered and decided for one day.
import format
import json { Json }
import time
import ./cash { Denomination }
import ./correction { Correction }
import ./float
import ./pairing { pair }
import ./safe { Mismatch, Safe }
import ./spot { Spot }
import ./till { Figure, Till, Transfer }
import ./till_edit { Side }
import ./totals { Unexplained }

pub const max_tills = 99

// What goes at the head of the deposit slip. `seal` is the number on the bag for the bank.
pub data Heading { store: Text = "", account: Text = "", clerk: Text = "", seal: Text = "" }
pub Heading is Json

// How many times the clerk had entered a bag on a till's list.
pub data Tally { till: Size, bag: Transfer, entries: Int }
pub Tally is Json

// A correction that's on the record.
pub data Accepted {
  suggestion: format.Flat<Correction>,
  // Where its bag is now. Earlier versions saved no spot, and tallied each bag that it names.
  spot: Spot? = none,
  // Only a tally can show that a bag which it took off a list has been entered there again.
  tallies: List<Tally> = [],
  // If its bag has been numbered since, `suggestion` has that number, and this is how it was
  // before.
  before_numbering: Correction? = none,
}

pub Accepted is Json

pub fn Accepted.correction(self) -> read Correction { @suggestion.value }

// The correction that the clerk said yes to.
pub fn Accepted.as_accepted(self) -> Correction { @before_numbering else @correction() }

pub data Sheet {
  date: time.Date,
  heading: Heading = Heading {},
  tills: List<Till> = [Till {}],
  safe: Safe = Safe {},
  plan: float.Plan = float.Plan {},
  // The suggestions that the clerk has accepted, oldest first, and those that they've ruled out.
  accepted: List<Accepted> = [],
  ruled_out: List<Correction> = [],
  is_example: Bool = false,
  // A day that's reopened leaves Past days, so the form is then the only copy of it.
  is_reopened: Bool = false,
} where 1 <= tills.size <= max_tills

pub Sheet is Json

// How many times the till would list the bag if no correction had been accepted. So only the
// clerk's own entries change this.
pub fn Sheet.times_entered(self, position: Size, bag: Transfer) -> Int {
  claim result
    == @tills[position].transfers.count_of(bag)
      - @accepted.sum(it => it.correction().listings_added(position, bag))

  @tills[position].transfers.count(it => it == bag)
    - @accepted.sum(it => it.correction().listings_added(position, bag))
}

pub fn Sheet.tallies_for(self, correction: Correction) -> List<Tally> {
  require correction.fixes.all(fix => fix.till < @tills.size)
  claim every it in result {
    it.till < @tills.size and @times_entered(it.till, it.bag) == it.entries
  }

  claim every fix in correction.fixes {
    if fix.change is :transfer(some(bag), none) {
      result.has(Tally { till: fix.till, bag, entries: @times_entered(fix.till, bag) })
    }
  }

  correction.fixes.filter_map(fix => {
    :transfer(some(bag), none) = fix.change else return none
    Tally { till: fix.till, bag, entries: @times_entered(fix.till, bag) }
  })
}

pub fn Sheet.keeps_to(self, accepted: Accepted, tally: Tally) -> Bool {
  if tally.till >= @tills.size { return false }
  entries = @times_entered(tally.till, tally.bag)
  if accepted.spot is none { entries == tally.entries } else { entries <= tally.entries }
}

// Whether the very bag that a correction put on a list is still there, as it left it.
pub fn Sheet.has_bag_of(self, accepted: Accepted) -> Bool {
  spot = accepted.spot else return true
  given = accepted.correction().entry_on(:given) else return true
  :listed(till, row) = spot else return false
  till == given.till and till < @tills.size and @tills[till].transfers.get(row) == given.bag
}

// Whether the tills still hold what an accepted correction left in them.
pub fn Sheet.is_in_force(self, accepted: Accepted) -> Bool {
  accepted.correction().is_reversible(@tills)
    and @has_bag_of(accepted)
    and accepted.tallies.all(tally => @keeps_to(accepted, tally))
}

pub fn Sheet.has_corrected(self, spot: Spot) -> Bool { @accepted.any(it => it.spot == spot) }

// Which of several look-alike bags a new correction should take, where that isn't the top one.
fn Sheet.row_for(self, correction: Correction) -> Size? {
  require correction.fits(@tills)

  taken = try correction.entry_on(:taken)
  bags = @tills[taken.till].transfers

  // Entries are paired from the top, so a missing one is below any look-alike that has a bag.
  if correction.cause == :missing_bag { return bags.find_last_where(it => it == taken.bag) }

  for row, bag in bags {
    if bag == taken.bag and not @has_corrected(:listed(taken.till, row)) { return row }
  }

  none
}

// A spot for one more bag that leaves the lists.
pub fn Sheet.spot_aside(self) -> Spot {
  claim result is :removed(_)

  serials =
    @accepted.filter_map(it => if it.spot is some(:removed(serial)) { serial } else { none })
  :removed((serials.max() else 0) + 1)
}

// Keeps each correction with its own bag, when the one at `from` goes to `to`.
pub fn Sheet.follow(edit self, from: Spot, to: Spot) {
  claim identical(self, Sheet { ..old self, accepted: @accepted })
  claim @accepted.size == old @accepted.size
  claim every place, accepted in old @accepted {
    @accepted[place] == Accepted { ..accepted, spot: accepted.spot.map(it => it.after(from, to)) }
  }

  claim every position in 0..@tills.size {
    every bag: Transfer {
      @times_entered(position, bag) == old @times_entered(position, bag)
    }
  }

  @accepted = @accepted.map(accepted => Accepted {
    ..accepted,
    spot: accepted.spot.map(it => it.after(from, to)),
  })
}

// Follows the bags through a correction that's about to be made, and returns where its own will be.
// A bag that it brings back to the lists comes from `aside`.
fn Sheet.follow_edits(edit self, correction: Correction, chosen: Size?, aside: Spot?) -> Spot? {
  require correction.fits(@tills)
  claim identical(self, Sheet { ..old self, accepted: @accepted })
  claim record_of(@accepted) == record_of(old @accepted)
  claim correction.entry_on(:given) is none or result == spot_on(:given, correction, @tills, chosen)
  claim every position in 0..@tills.size {
    every bag: Transfer {
      @times_entered(position, bag) == old @times_entered(position, bag)
    }
  }

  source = spot_on(:taken, correction, @tills, chosen) else aside
  destination = spot_on(:given, correction, @tills, chosen) else source.map(_ => @spot_aside())
  if (source, destination) is (some(from), some(to)) { @follow(from, to) }
  destination
}

// Where a correction would find its bag, or leave it.
fn spot_on(side: Side, correction: Correction, tills: [Till], chosen: Size?) -> Spot? {
  require correction.fits(tills)

  fix = try correction.fix_on(side)
  :listed(fix.till, fix.row(tills, chosen))
}

// What the record says, without where its bags have since gone.
spec fn record_of(record: [Accepted]) -> [Accepted] {
  record.map(it => Accepted { ..it, spot: none })
}

// Returns false, and changes nothing, if the correction:
// - no longer fits the figures, or wouldn't bring each of its tills nearer to balancing;
// - would list a numbered bag twice, or credit the second of two such bags in the safe; or
// - would increase the safe's shortage or its surplus.
pub fn Sheet.accept(edit self, correction: Correction) -> Bool {
  claim result
    == (correction.helps(old @tills)
      and not old @would_credit_a_second(correction)
      and (old @left_in_safe(correction)).is_within(totals.in_safe(old self)))
  claim if not result { identical(self, old self) }

  // The figures that it names change as it says, and nothing else on the sheet does.
  claim if result { correction.turns(old @tills, @tills) }
  claim if result {
    correction.is_made_at(old @row_for(correction), old @tills, @tills)
  }

  claim identical(self, Sheet { ..old self, tills: @tills, accepted: @accepted })

  claim every position in 0..@tills.size {
    every bag: Transfer {
      @times_entered(position, bag) == old @times_entered(position, bag)
    }
  }

  // It goes on the record, and it leaves each till with the gap that was promised.
  claim if result {
    accepted = @accepted[old @accepted.size]
    record_of(@accepted) == record_of(old @accepted + [accepted])
      and accepted.correction() == correction
      and accepted.as_accepted() == correction
      and accepted.tallies == old @tallies_for(correction)
      and @is_in_force(accepted)
  }

  claim if result {
    every fix in correction.fixes { @tills[fix.till].gap() == fix.left_over(old @tills) }
  }

  // No drawer is made to look worse so that another can look better.
  claim @tills.size == old @tills.size
  claim every position, till in old @tills {
    identical(@tills[position], till)
      or @tills[position].outcome().difference.abs() < till.outcome().difference.abs()
  }

  // Nor is a drawer's difference passed on to the safe, whose list stays as the clerk entered it.
  claim @safe == old @safe
  claim totals.in_safe(self).short <= totals.in_safe(old self).short
  claim totals.in_safe(self).over <= totals.in_safe(old self).over

  // A seal's number belongs to one bag, so no till is credited with a bag that's also listed
  // somewhere else.
  claim if result { correction.lists_its_bags_once(@tills) }

  claim if old @has_each_corrected_till() { @has_each_corrected_till() }

  if not correction.helps(@tills) { return false }
  if correction.adds_one_like(@safe.paired_bags(@tills)) { return false }
  if not @left_in_safe(correction).is_within(totals.in_safe(self)) { return false }
  @make(correction)
  true
}

// Makes a correction's edits, and puts it on the record.
fn Sheet.make(edit self, correction: Correction) {
  require correction.fits(@tills)
  claim every position in 0..@tills.size {
    every bag: Transfer {
      @times_entered(position, bag) == old @times_entered(position, bag)
    }
  }

  claim @is_in_force(@accepted[old @accepted.size])
  claim if old @has_each_corrected_till() { @has_each_corrected_till() }
  claim if correction.helps(old @tills) { correction.lists_its_bags_once(@tills) }

  tallies = @tallies_for(correction)
  chosen = @row_for(correction)
  spot = @follow_edits(correction, chosen, none)
  spec followed = self
  correction.apply(edit @tills, chosen)
  @accepted.push(Accepted { suggestion: format.Flat(correction), spot, tallies })
  spec accepted = @accepted[followed.accepted.size]
  prove every position in 0..@tills.size {
    every bag: Transfer {
      @times_entered(position, bag) == followed.times_entered(position, bag)
    }
  }

  prove correction.is_reversible(@tills)
  prove @has_bag_of(accepted)
  prove every tally in accepted.tallies { @keeps_to(accepted, tally) }
}

// Puts back the figures that a correction replaced. Returns false, and changes nothing, if they've
// been changed again since.
pub fn Sheet.take_back(edit self, accepted: Accepted) -> Bool {
  spec correction = accepted.correction()

  claim result == (old @accepted.has(accepted) and old @is_in_force(accepted))
  claim if not result { identical(self, old self) }

  // It's the exact reverse of accepting, so each till has its gap back.
  claim if result { correction.turns(@tills, old @tills) }
  claim identical(self, Sheet { ..old self, tills: @tills, accepted: @accepted })
  claim if result {
    every fix in correction.fixes { fix.left_over(@tills) == (old @tills)[fix.till].gap() }
  }

  // It changes the correction's own bag, and not one that looks like it.
  claim if result and accepted.spot is some(spot) {
    correction.reversed().is_made_at(spot.row(), old @tills, @tills)
  }

  // It comes off the record once, and the others stay.
  claim if result {
    any position, other in old @accepted {
      other == accepted and record_of(@accepted) == record_of((old @accepted).without(position))
    }
  }

  claim if old @has_each_corrected_till() { @has_each_corrected_till() }

  position = @accepted.find_last_where(it => it == accepted) else return false
  if not @is_in_force(accepted) { return false }
  reversed = accepted.correction().reversed()
  _ = @accepted.remove(position)
  chosen = if accepted.spot is some(spot) { spot.row() } else { @row_for(reversed) }
  _ = @follow_edits(reversed, chosen, accepted.spot)
  reversed.apply(edit @tills, chosen)
  true
}

// A clerk who accepts a suggestion by mistake can always take it straight back, and then has the
// figures that they entered, though a bag may have moved down its list.
pub fn nothing_is_lost_by_accepting(sheet: Sheet, correction: Correction) -> ProofOnly<Bool> {
  claim result

  var changed = copy sheet
  if not changed.accept(correction) { return proof_only(true) }
  spec corrected = changed.tills
  is_taken_back = changed.take_back(copy changed.accepted[sheet.accepted.size])
  proof has_one_origin(correction, changed.tills, sheet.tills, corrected)
  proof_only(
    is_taken_back
      and record_of(changed.accepted) == record_of(sheet.accepted)
      and have_the_same_figures(changed.tills, sheet.tills)
  )
}

// Whatever the clerk enters after accepting a correction, taking it back doesn't repeat a bag that
// it took off a list. It's refused if that would be listed more often than it was before.
pub fn taking_back_repeats_no_bag(
  sheet: Sheet,
  correction: Correction,
  entered: Sheet,
) -> ProofOnly<Bool> {
  claim result

  var changed = copy sheet
  if not changed.accept(correction) { return proof_only(true) }
  accepted = copy changed.accepted[sheet.accepted.size]
  prove accepted.tallies == sheet.tallies_for(correction)
  changed.tills = entered.tills
  spec before = changed
  if not changed.take_back(accepted) { return proof_only(true) }

  // The tallies were kept to, so the bag hadn't been entered again.
  prove every fix in correction.fixes {
    if fix.change is :transfer(some(bag), none) {
      before.times_entered(fix.till, bag) <= sheet.times_entered(fix.till, bag)
    }
  }

  prove every fix in correction.fixes {
    if fix.change is :transfer(some(bag), none) {
      before.tills[fix.till].transfers.count_of(bag) < sheet.tills[fix.till].transfers.count_of(bag)
    }
  }

  proof_only(
    every fix in correction.fixes {
      if fix.change is :transfer(some(bag), none) {
        changed.tills[fix.till].transfers.count_of(bag)
          <= sheet.tills[fix.till].transfers.count_of(bag)
      }
    }
  )
}

proof fn has_one_origin(correction: Correction, tills: [Till], others: [Till], later: [Till]) {
  require correction.turns(tills, later) and correction.turns(others, later)
  claim have_the_same_figures(tills, others)
}

spec fn have_the_same_figures(tills: [Till], others: [Till]) -> Bool {
  tills.size == others.size and every position, till in tills {
    other = others[position]
    (every slot: Denomination { till.counted.count(slot) == other.counted.count(slot) })
      and (every figure: Figure { till.figures.get(figure) == other.figures.get(figure) })
      and every bag: Transfer {
        till.transfers.count_of(bag) == other.transfers.count_of(bag)
      }
  }
}

// Ruling a suggestion out, or thinking again, alters no figure.
pub fn Sheet.rule_out(edit self, suggestion: Correction) {
  claim identical(self, Sheet { ..old self, ruled_out: @ruled_out })
  claim @ruled_out
    == if old @ruled_out.any(it => it.is_same_suggestion(suggestion)) {
      old @ruled_out
    } else {
      old @ruled_out + [suggestion]
    }

  if not @ruled_out.any(it => it.is_same_suggestion(suggestion)) { @ruled_out.push(suggestion) }
}

pub fn Sheet.reconsider(edit self, suggestion: Correction) {
  claim identical(self, Sheet { ..old self, ruled_out: @ruled_out })
  claim every other: Correction {
    @ruled_out.has(other)
      == (not other.is_same_suggestion(suggestion) and old @ruled_out.has(other))
  }

  @ruled_out.retain(other => not other.is_same_suggestion(suggestion))
}

pub spec fn Sheet.has_each_corrected_till(self) -> Bool {
  every accepted in @accepted {
    every fix in accepted.correction().fixes { fix.till < @tills.size }
  }
}

// Whether an accepted correction is between this till and another.
pub fn Sheet.shares_a_correction(self, position: Size) -> Bool {
  claim result == any accepted in @accepted {
    accepted.correction().fixes.any(fix => fix.till == position)
      and accepted.correction().fixes.any(fix => fix.till != position)
  }

  @accepted.any(it => it.correction().fixes.size > 1 and it.correction().changes(position))
}

// Tills are known by their positions, so only the last can go, and its own corrections go with it.
// One that shares a correction has to stay, or the other till would keep half of an exchange, and
// look balanced because of a bag that's no longer anywhere.
pub fn Sheet.remove_till(edit self, position: Size) -> Bool {
  claim result == (0 < position == old @tills.size - 1 and not old @shares_a_correction(position))
  claim if not result { identical(self, old self) }
  claim if result { @tills == (old @tills)[..position] }
  claim identical(self, Sheet {
    ..old self,
    tills: @tills,
    accepted: @accepted,
    ruled_out: @ruled_out,
  })

  // No decision outlives its till, and no correction to a till that stays is dropped.
  claim if result {
    @accepted == old @accepted.filter(accepted => not accepted.correction().changes(position))
      and @ruled_out == old @ruled_out.filter(it => not it.changes(position))
  }

  claim every accepted in old @accepted {
    if accepted.correction().fixes.any(fix => fix.till != position) { @accepted.has(accepted) }
  }

  if position == 0 or position != @tills.size - 1 or @shares_a_correction(position) { return false }
  @tills.truncate(position)
  @accepted.retain(accepted => not accepted.correction().changes(position))
  @ruled_out.retain(it => not it.changes(position))
  true
}

pub fn Sheet.mismatches(self) -> List<Mismatch> { @safe.mismatches(@tills) }

// Whether it adds a numbered bag, when an entry already pairs with one of that number and amount.
pub spec fn Sheet.would_credit_a_second(self, correction: Correction) -> Bool {
  if not @safe.is_checked or correction.entry_on(:taken) is not none { return false }
  added = correction.entry_on(:given)?.bag else return false
  added.number_key() is not none and any it in pair(@tills, @safe.bags).found {
    it.entry is not none
      and it.bag.amount == added.amount
      and it.bag.number_key() == added.number_key()
  }
}

// What would be unexplained in the safe after a correction. Changing one entry can change how the
// others pair, so it's tried on a copy.
pub fn Sheet.left_in_safe(self, correction: Correction) -> Unexplained {
  require correction.fits(@tills)

  if not @safe.is_checked { return totals.nothing }
  var tried = copy self
  correction.apply(edit tried.tills, @row_for(correction))
  totals.in_safe(tried)
}
