// What's proved about accepting a correction and then taking it back. The page never calls these.
import ../cash { Denomination }
import ../correction { Correction }
import ../sheet { Sheet }
import ../till { Figure, Till, Transfer }
import ./accepted { record_of }
import ./decisions
import ./following
import ./tally { times_entered }

// A clerk who accepts a suggestion by mistake can always take it straight back, and then has the
// figures that they entered, though a bag may have moved down its list.
pub fn nothing_is_lost_by_accepting(sheet: Sheet, correction: Correction) -> ProofOnly<Bool> {
  claim result

  var changed = copy sheet
  if not decisions.accept(edit changed, correction) { return proof_only(true) }
  spec corrected = changed.tills
  prove changed.accepted.size == sheet.accepted.size + 1
  prove record_of(changed.accepted[..sheet.accepted.size]) == record_of(sheet.accepted)
  is_taken_back = decisions.take_back(edit changed, copy changed.accepted[sheet.accepted.size])
  proof has_one_origin(correction, changed.tills, sheet.tills, corrected)
  proof_only(
    is_taken_back
      and record_of(changed.accepted) == record_of(sheet.accepted)
      and have_the_same_figures(changed.tills, sheet.tills)
  )
}

// Whatever the clerk enters after accepting a correction, taking it back doesn't repeat a bag that
// it took off a list. It's refused if that would be listed more often than it was before.
pub fn taking_back_repeats_no_bag(
  sheet: Sheet,
  correction: Correction,
  entered: Sheet,
) -> ProofOnly<Bool> {
  claim result

  var changed = copy sheet
  if not decisions.accept(edit changed, correction) { return proof_only(true) }
  accepted = copy changed.accepted[sheet.accepted.size]
  prove accepted.tallies == following.tallies_for(sheet, correction)
  changed.tills = entered.tills
  spec before = changed
  if not decisions.take_back(edit changed, accepted) { return proof_only(true) }

  // The tallies were kept to, so the bag hadn't been entered again.
  prove if correction.concerns_a_bag() {
    every tally in accepted.tallies {
      tally.has_its_till(before) and tally.recount(before) <= tally.entries
    }
  }

  prove every fix in correction.fixes {
    if fix.change is :transfer(some(bag), none) {
      times_entered(before, fix.till, bag) <= times_entered(sheet, fix.till, bag)
    }
  }

  prove every fix in correction.fixes {
    if fix.change is :transfer(some(bag), none) {
      before.tills[fix.till].transfers.count_of(bag) < sheet.tills[fix.till].transfers.count_of(bag)
    }
  }

  proof_only(
    every fix in correction.fixes {
      if fix.change is :transfer(some(bag), none) {
        changed.tills[fix.till].transfers.count_of(bag)
          <= sheet.tills[fix.till].transfers.count_of(bag)
      }
    }
  )
}

proof fn has_one_origin(correction: Correction, tills: [Till], others: [Till], later: [Till]) {
  require correction.turns(tills, later) and correction.turns(others, later)
  claim have_the_same_figures(tills, others)
}

spec fn have_the_same_figures(tills: [Till], others: [Till]) -> Bool {
  tills.size == others.size and every position, till in tills {
    other = others[position]
    (every slot: Denomination { till.counted.count(slot) == other.counted.count(slot) })
      and (every figure: Figure { till.figures.get(figure) == other.figures.get(figure) })
      and every bag: Transfer {
        till.transfers.count_of(bag) == other.transfers.count_of(bag)
      }
  }
}
