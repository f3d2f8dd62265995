// Decides which guesses are worth the clerk's time. The sheet is only read here.
import ./cash { Cash }
import ./correction { Correction, Fix }
import ./guesses
import ./money { Rand }
import ./record/decisions
import ./safe { Mismatch }
import ./sheet { Sheet }
import ./till { Till }
import ./totals

// Returns the corrections that would explain a difference, with the likeliest first.
pub fn suggestions(sheet: Sheet) -> List<Correction> {
  claim every suggestion in result { suggestion.helps(sheet.tills) }

  // What's ruled out stays out, whatever is entered in the slots that it doesn't name.
  claim every suggestion in result {
    every it in sheet.ruled_out { it.cause != suggestion.cause or not it.reads_as(suggestion) }
  }

  // A drawer that hasn't been counted, or has no sales, is left alone.
  claim every suggestion in result { is_about_finished_tills(suggestion, sheet.tills) }

  // A mistake that's only possible has to match to the cent.
  claim every suggestion in result {
    if suggestion.cause.needs_exact_match {
      every fix in suggestion.fixes { fix.left_over(sheet.tills) == 0 }
    }
  }

  // A difference only passes between tills with a bag or a figure that the clerk can go and check.
  claim every suggestion in result { suggestion.fixes.size == 1 or suggestion.is_exchange() }

  // Nothing is offered that would increase the safe's shortage or its surplus.
  claim every suggestion in result {
    decisions.left_in_safe(sheet, suggestion).is_within(totals.in_safe(sheet))
  }

  // Two bags with one number and amount may be one bag entered twice, so only one is ever added.
  claim every suggestion in result { not decisions.would_credit_a_second(sheet, suggestion) }

  // Once the safe is checked, one change gets one card, and stays ruled out whatever its cause.
  claim if sheet.safe.is_checked {
    every suggestion in result {
      result.count(it => it.fixes == suggestion.fixes) == 1
        and every it in sheet.ruled_out { not it.reads_as(suggestion) }
    }
  }

  in_safe = totals.in_safe(sheet)
  guessed = all_guesses(sheet)

  // Pairing a full safe is slow, and most days have no bag to add.
  paired = if guessed.any(it => it.added() is not none) {
    sheet.safe.paired_bags(sheet.tills)
  } else {
    []
  }

  var found = List<Correction>()
  for guess in guessed {
    invariant every it in found { not decisions.would_credit_a_second(sheet, it) }

    if not guess.helps(sheet.tills) or not is_convincing(guess, sheet.tills) { continue }
    if guess.adds_one_like(paired) { continue }
    if is_ruled_out(guess, sheet) or is_among(guess, found, sheet) { continue }
    if decisions.left_in_safe(sheet, guess).is_within(in_safe) { found.push(guess) }
  }

  found.sorted_by(
    it => (
      it.cause.needs_exact_match,
      it.fixes.sum(fix => fix.left_over(sheet.tills).abs()).units,
      Int(it.cause),
    )
  )
}

// A checked safe can give a second reason for a change that was already guessed at.
fn is_among(guess: Correction, others: [Correction], sheet: Sheet) -> Bool {
  if sheet.safe.is_checked { others.any(it => it.fixes == guess.fixes) } else { others.has(guess) }
}

fn is_ruled_out(guess: Correction, sheet: Sheet) -> Bool {
  sheet.ruled_out.any(it => if sheet.safe.is_checked {
    it.makes_same_change(guess)
  } else {
    it.is_same_suggestion(guess)
  })
}

spec fn is_about_finished_tills(correction: Correction, tills: [Till]) -> Bool {
  every fix in correction.fixes {
    tills.get(fix.till) is some(till) and till.counted != Cash {} and till.figures.sales > 0
  }
}

// A till that's only half entered is left out, since its difference means nothing yet.
fn all_guesses(sheet: Sheet) -> List<Correction> {
  claim every guess in result { guess.fixes.size == 1 or guess.is_exchange() }
  claim every guess in result { is_about_finished_tills(guess, sheet.tills) }

  mismatches = sheet.mismatches()
  var found = List<Correction>()
  for position, till in sheet.tills {
    invariant every guess in found { is_about_finished_tills(guess, sheet.tills) }

    if not is_out(till) { continue }
    for (cause, change) in guesses_at(sheet, position, mismatches) {
      found.push(Correction { cause, fixes: [Fix { till: position, change }] })
    }

    for other_position, other in sheet.tills {
      if other_position != position and is_out(other) {
        found.append(guesses.between(sheet.tills, position, other_position))
      }
    }
  }

  found
}

fn guesses_at(sheet: Sheet, position: Size, mismatches: [Mismatch]) -> List<guesses.Guess> {
  own = guesses.at_one_till(sheet.tills, position, sheet.plan.target)
  if not sheet.safe.is_checked { return own }
  own.filter(it => not guesses.is_settled_by_safe(it))
    + mismatches.filter_map(it => guesses.from_safe(it, position))
}

fn is_out(till: Till) -> Bool { till.outcome().status is :short | :over }

fn is_convincing(guess: Correction, tills: [Till]) -> Bool {
  if guess.cause.is_shown_by_safe() { return true }
  if guess.cause.needs_exact_match { return guess.fixes.all(fix => fix.left_over(tills) == 0) }
  guess.fixes.any(fix => is_slight(fix.left_over(tills), tills[fix.till].outcome().difference))
    or (guess.cause == :wrong_till and has_other_misfiled_bags(guess.fixes[0], tills))
}

// Drawers are often a few rand out as well, so a likely mistake needn't account for every cent.
fn is_slight(left_over: Rand, difference: Rand) -> Bool {
  left_over.abs() <= 100 and left_over.abs() * 10 <= difference.abs()
}

// Someone who writes the wrong till on one bag may do it again. So moving a bag also counts if one
// more of that till's bags, or all of them, would account for the rest of its surplus.
fn has_other_misfiled_bags(removal: Fix, tills: [Till]) -> Bool {
  :transfer(some(bag), _) = removal.change else return false
  till = tills[removal.till]

  // Another bag may look just like this one, so only one entry is left out.
  row = till.transfers.find(bag) else return false
  others = till.transfers[..row] + till.transfers[row + 1..]
  difference = till.outcome().difference
  is_slight(difference - till.transferred(), difference)
    or others.any(other => is_slight(removal.left_over(tills) - other.amount, difference))
}
