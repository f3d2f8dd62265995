// What the clerk can decide about a suggestion: to accept it or rule it out, and to reverse either.
import format
import ../correction { Correction }
import ../pairing { pair }
import ../sheet { Sheet }
import ../till { Transfer }
import ../totals { Unexplained }
import ./accepted { Accepted, record_of }
import ./following
import ./tally { times_entered }

// Returns false, and changes nothing, if the correction:
// - no longer fits the figures, or wouldn't bring each of its tills nearer to balancing;
// - would list a numbered bag twice, or credit the second of two such bags in the safe; or
// - would increase the safe's shortage or its surplus.
pub fn accept(edit sheet: Sheet, correction: Correction) -> Bool {
  claim result
    == (correction.helps(old sheet.tills)
      and not would_credit_a_second(old sheet, correction)
      and left_in_safe(old sheet, correction).is_within(totals.in_safe(old sheet)))
  claim if not result { identical(sheet, old sheet) }

  // The figures that it names change as it says, and nothing else on the sheet does.
  claim if result { correction.turns(old sheet.tills, sheet.tills) }
  claim if result {
    correction.is_made_at(following.row_for(old sheet, correction), old sheet.tills, sheet.tills)
  }

  claim identical(sheet, Sheet { ..old sheet, tills: sheet.tills, accepted: sheet.accepted })

  claim every position in 0..sheet.tills.size {
    every bag: Transfer {
      times_entered(sheet, position, bag) == times_entered(old sheet, position, bag)
    }
  }

  // It goes on the record, and it leaves each till with the gap that was promised.
  claim if result {
    accepted = sheet.accepted[old sheet.accepted.size]
    record_of(sheet.accepted) == record_of(old sheet.accepted + [accepted])
      and accepted.correction() == correction
      and accepted.as_accepted() == correction
      and accepted.tallies == following.tallies_for(old sheet, correction)
      and accepted.is_in_force(sheet)
  }

  claim if result {
    every fix in correction.fixes {
      sheet.tills[fix.till].gap() == fix.left_over(old sheet.tills)
    }
  }

  // No drawer is made to look worse so that another can look better.
  claim sheet.tills.size == old sheet.tills.size
  claim every position, till in old sheet.tills {
    identical(sheet.tills[position], till)
      or sheet.tills[position].outcome().difference.abs() < till.outcome().difference.abs()
  }

  // Nor is a drawer's difference passed on to the safe, whose list stays as the clerk entered it.
  claim sheet.safe == old sheet.safe
  claim totals.in_safe(sheet).short <= totals.in_safe(old sheet).short
  claim totals.in_safe(sheet).over <= totals.in_safe(old sheet).over

  // A seal's number belongs to one bag, so no till is credited with a bag that's also listed
  // somewhere else.
  claim if result { correction.lists_its_bags_once(sheet.tills) }

  claim if old sheet.has_each_corrected_till() { sheet.has_each_corrected_till() }

  if not correction.helps(sheet.tills) { return false }
  if correction.adds_one_like(sheet.safe.paired_bags(sheet.tills)) { return false }
  if not left_in_safe(sheet, correction).is_within(totals.in_safe(sheet)) { return false }
  make(edit sheet, correction)
  true
}

// Makes a correction's edits, and puts it on the record.
fn make(edit sheet: Sheet, correction: Correction) {
  require correction.fits(sheet.tills)
  claim every position in 0..sheet.tills.size {
    every bag: Transfer {
      times_entered(sheet, position, bag) == times_entered(old sheet, position, bag)
    }
  }

  claim sheet.accepted[old sheet.accepted.size].is_in_force(sheet)
  claim if old sheet.has_each_corrected_till() { sheet.has_each_corrected_till() }
  claim if correction.helps(old sheet.tills) { correction.lists_its_bags_once(sheet.tills) }
  claim totals.in_safe(sheet) == left_in_safe(old sheet, correction)

  tallies = following.tallies_for(sheet, correction)
  chosen = following.row_for(sheet, correction)
  spot = following.follow_edits(edit sheet, correction, chosen, none)
  spec followed = sheet
  correction.apply(edit sheet.tills, chosen)
  sheet.accepted.push(Accepted { suggestion: format.Flat(correction), spot, tallies })
  spec accepted = sheet.accepted[followed.accepted.size]
  prove every position in 0..sheet.tills.size {
    every bag: Transfer {
      times_entered(sheet, position, bag) == times_entered(followed, position, bag)
    }
  }

  prove correction.is_reversible(sheet.tills)
  prove following.has_its_bag(sheet, accepted)
  prove every tally in accepted.tallies { tally.recount(sheet) <= tally.entries }
}

// Puts back the figures that a correction replaced. Returns false, and changes nothing, if they've
// been changed again since.
pub fn take_back(edit sheet: Sheet, accepted: Accepted) -> Bool {
  spec correction = accepted.correction()

  claim result == (old sheet.accepted.has(accepted) and accepted.is_in_force(old sheet))
  claim if not result { identical(sheet, old sheet) }

  // It's the exact reverse of accepting, so each till has its gap back.
  claim if result { correction.turns(sheet.tills, old sheet.tills) }
  claim identical(sheet, Sheet { ..old sheet, tills: sheet.tills, accepted: sheet.accepted })
  claim if result {
    every fix in correction.fixes {
      fix.left_over(sheet.tills) == (old sheet.tills)[fix.till].gap()
    }
  }

  // It changes the correction's own bag, and not one that looks like it.
  claim if result and accepted.spot is some(spot) {
    correction.reversed().is_made_at(spot.row(), old sheet.tills, sheet.tills)
  }

  // It comes off the record once, and the others stay.
  claim if result {
    any position, other in old sheet.accepted {
      other == accepted
        and record_of(sheet.accepted) == record_of((old sheet.accepted).without(position))
    }
  }

  // Of two that are equal, it's the later that goes.
  claim if result and (old sheet.accepted).last() == accepted {
    record_of(sheet.accepted) == record_of((old sheet.accepted)[..old sheet.accepted.size - 1])
  }

  claim if old sheet.has_each_corrected_till() { sheet.has_each_corrected_till() }

  position = sheet.accepted.find_last_where(it => it == accepted) else return false
  if not accepted.is_in_force(sheet) { return false }
  reversed = accepted.correction().reversed()
  _ = sheet.accepted.remove(position)
  chosen = accepted.row_to_take_back(sheet)
  _ = following.follow_edits(edit sheet, reversed, chosen, accepted.spot)
  reversed.apply(edit sheet.tills, chosen)
  true
}

// Ruling a suggestion out, or thinking again, alters no figure.
pub fn rule_out(edit sheet: Sheet, suggestion: Correction) {
  claim identical(sheet, Sheet { ..old sheet, ruled_out: sheet.ruled_out })
  claim sheet.ruled_out
    == if old sheet.ruled_out.any(it => it.is_same_suggestion(suggestion)) {
      old sheet.ruled_out
    } else {
      old sheet.ruled_out + [suggestion]
    }

  if not sheet.ruled_out.any(it => it.is_same_suggestion(suggestion)) {
    sheet.ruled_out.push(suggestion)
  }
}

pub fn reconsider(edit sheet: Sheet, suggestion: Correction) {
  claim identical(sheet, Sheet { ..old sheet, ruled_out: sheet.ruled_out })
  claim every other: Correction {
    sheet.ruled_out.has(other)
      == (not other.is_same_suggestion(suggestion) and old sheet.ruled_out.has(other))
  }

  sheet.ruled_out.retain(other => not other.is_same_suggestion(suggestion))
}

// Whether it adds a numbered bag, when an entry already pairs with one of that number and amount.
pub spec fn would_credit_a_second(sheet: Sheet, correction: Correction) -> Bool {
  if not sheet.safe.is_checked or correction.entry_on(:taken) is not none { return false }
  added = correction.entry_on(:given)?.bag else return false
  added.number_key() is not none and any it in pair(sheet.tills, sheet.safe.bags).found {
    it.entry is not none
      and it.bag.amount == added.amount
      and it.bag.number_key() == added.number_key()
  }
}

// What would be unexplained in the safe after a correction. Changing one entry can change how the
// others pair, so it's tried on a copy.
pub fn left_in_safe(sheet: Sheet, correction: Correction) -> Unexplained {
  require correction.fits(sheet.tills)

  if not sheet.safe.is_checked { return totals.nothing }
  var tried = copy sheet.tills
  correction.apply(edit tried, following.row_for(sheet, correction))
  totals.add_up([], sheet.safe.mismatches(tried))
}
