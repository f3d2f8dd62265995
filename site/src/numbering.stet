// Enters a bag's number, which says more about the same bag and doesn't make it another.
import format
import ./sheet { Accepted, Sheet, Tally }
import ./till { Till, Transfer }

pub fn set_number(edit sheet: Sheet, position: Size, row: Size, number: Str) {
  require position < sheet.tills.size and row < sheet.tills[position].transfers.size
  spec was = (old sheet).tills[position].transfers[row]
  spec now = Transfer { ..was, bag: number }

  // Just that number changes in the tills.
  claim sheet.tills.size == old sheet.tills.size
  claim every other, till in old sheet.tills {
    bags = sheet.tills[other].transfers
    identical(sheet.tills[other], Till { ..till, transfers: bags })
      and bags.size == till.transfers.size
      and every at, bag in till.transfers {
        bags[at] == if other == position and at == row { now } else { bag }
      }
  }

  claim identical(sheet, Sheet { ..old sheet, tills: sheet.tills, accepted: sheet.accepted })

  // The record still says just what the clerk accepted.
  claim sheet.accepted.size == old sheet.accepted.size
  claim every place, entry in old sheet.accepted {
    sheet.accepted[place].as_accepted() == entry.as_accepted()
  }

  claim if old sheet.has_each_corrected_till() { sheet.has_each_corrected_till() }

  // Giving a bag its number never makes a correction look tampered with.
  claim every place, entry in old sheet.accepted {
    if was.bag.is_empty()
        and (old sheet).is_in_force(entry)
        and has_the_last_word(old sheet.accepted, place)
        and entry.tallies.all(tally => tally.bag != now) {
      sheet.is_in_force(sheet.accepted[place])
    }
  }

  if sheet.tills[position].transfers[row].bag == number { return }
  before = copy sheet
  bringers = corrections_that_brought(before, position, row)
  sheet.tills[position].transfers[row].bag = number
  sheet.accepted = List.filled_by(before.accepted.size, place => {
    entry = before.accepted[place]
    if bringers.has(place) { numbered(entry, number) } else { entry }
  })

  // The tallies are brought up to date, so that they don't take this for a bag that has gone.
  after = copy sheet
  sheet.accepted = List.filled_by(after.accepted.size, place => {
    entry = after.accepted[place]
    tallies = if bringers.has(place) {
      after.tallies_for(entry.correction())
    } else {
      entry.tallies.map(tally => {
        is_kept = tally.till >= after.tills.size
          or (bringers.is_empty() and is_noticed(before, entry, tally, position, row, number))
        if is_kept { tally } else { carried_over(tally, before, after) }
      })
    }

    Accepted { ..entry, tallies }
  })

  prove every till in 0..after.tills.size {
    every bag: Transfer { sheet.entries_of(till, bag) == after.entries_of(till, bag) }
  }

  prove every place, entry in before.accepted {
    if was.bag.is_empty()
        and before.is_in_force(entry)
        and has_the_last_word(before.accepted, place) {
      after.accepted[place].correction().is_reversible(after.tills)
    }
  }

  prove every place, entry in before.accepted {
    if was.bag.is_empty()
        and before.is_in_force(entry)
        and entry.tallies.all(tally => tally.bag != now) {
      every tally in sheet.accepted[place].tallies {
        tally.till < after.tills.size and after.entries_of(tally.till, tally.bag) == tally.entries
      }
    }
  }
}

fn numbered(entry: Accepted, number: Str) -> Accepted {
  Accepted {
    ..entry,
    suggestion: format.Flat(entry.correction().numbered(number)),
    before_numbering: entry.as_accepted(),
  }
}

// Returns a tally that's as far out on the later sheet as this one is on the earlier.
fn carried_over(tally: Tally, earlier: Sheet, later: Sheet) -> Tally {
  Tally {
    ..tally,
    entries: later.entries_of(tally.till, tally.bag) - entered_since(earlier, tally),
  }
}

// Returns the places on the record of the corrections that brought an entry to its till as an
// unnumbered bag, latest first. Each bag joins the bottom of a list, so look-alikes are told apart
// by how many came after them.
fn corrections_that_brought(sheet: Sheet, position: Size, row: Size) -> List<Size> {
  spec listed = sheet.tills[position].transfers[row]

  claim every place in result {
    place < sheet.accepted.size
      and sheet.accepted[place].correction().fixes.all(fix => fix.till < sheet.tills.size)
  }

  // The last correction to name a bag brought this entry only if it gave the till one like it, and
  // did if that's the till's only one.
  claim every place, entry in sheet.accepted {
    if has_the_last_word(sheet.accepted, place) {
      gives = entry.correction().gives(position, listed)
      is_only_one = listed.bag.is_empty()
        and sheet.is_in_force(entry)
        and listed_below(sheet.tills[position], row, listed) == 0
      if result.has(place) { gives } else { not (gives and is_only_one) }
    }
  }

  var found = List<Size>()
  var till = position, bag = sheet.tills[position].transfers[row]
  var came_after = listed_below(sheet.tills[position], row, bag)
  for place, entry in reverse sheet.accepted {
    invariant every it in found {
      place <= it < sheet.accepted.size
        and sheet.accepted[it].correction().fixes.all(fix => fix.till < sheet.tills.size)
    }

    invariant if found.is_empty() {
      till == position
        and bag == listed
        and came_after == listed_below(sheet.tills[position], row, listed)
    } else {
      sheet.accepted[found[0]].correction().gives(position, listed)
        and sheet.accepted[found[found.size - 1]].correction().bags().has(bag)
    }

    invariant every done in place..sheet.accepted.size {
      if has_the_last_word(sheet.accepted, done) {
        gives = sheet.accepted[done].correction().gives(position, listed)
        is_only_one = listed.bag.is_empty()
          and sheet.is_in_force(sheet.accepted[done])
          and listed_below(sheet.tills[position], row, listed) == 0
        if found.has(done) { gives } else { not (gives and is_only_one) }
      }
    }

    correction = entry.correction()
    prove if has_the_last_word(sheet.accepted, place) and correction.gives(position, listed) {
      correction.bags().has(listed)
        and every it in sheet.accepted[place + 1..] { not it.correction().gives(position, listed) }
    }

    prove if has_the_last_word(sheet.accepted, place) and correction.gives(position, listed) {
      found.is_empty()
    }

    prove if sheet.is_in_force(entry) { correction.fixes.all(fix => fix.till < sheet.tills.size) }
    if not correction.gives(till, bag) or not was_unnumbered(entry, bag) { continue }
    if correction.fixes.any(fix => fix.till >= sheet.tills.size) { continue }
    later = sheet.accepted[place + 1..]
    by_hand = entry.tallies
        .first_where(tally => tally.till == till and tally.bag == bag)
        .map(tally => entered_since(sheet, tally))
      else 0
    prove if sheet.is_in_force(entry) { by_hand == 0 }
    prove if has_the_last_word(sheet.accepted, place) and correction.gives(position, listed) {
      later.count(it => it.correction().gives(till, bag)) == 0
    }

    if came_after != by_hand + later.count(it => it.correction().gives(till, bag)) { continue }
    found.push(place)
    prove sheet.accepted[found[0]].correction().bags().has(listed)
    prove every earlier in 0..place {
      if has_the_last_word(sheet.accepted, earlier) {
        not sheet.accepted[earlier].correction().gives(position, listed)
      }
    }

    // A correction takes the top one of its look-alikes, so all the others came after it.
    source = correction.taken() else break
    (till, bag) = source
    came_after = sheet.tills[till].transfers.count(it => it == bag)
      + later.count(it => it.correction().taken() == source)
  }

  found
}

// Whether a tally should count a new number, on a bag that no correction brought, as one of its
// bags being added or removed by hand.
fn is_noticed(
  sheet: Sheet,
  entry: Accepted,
  tally: Tally,
  position: Size,
  row: Size,
  number: Str,
) -> Bool {
  if not was_unnumbered(entry, tally.bag) { return true }
  till = sheet.tills[position]
  below = listed_below(till, row, tally.bag)

  // A look-alike that was added by hand stops being one.
  if tally.bag == till.transfers[row] { return below < entered_since(sheet, tally) }

  // A missing bag comes back, or the last entry for a number is one more than there was.
  entered_since(sheet, tally) != 0 or (not number.is_empty() and below == 0)
}

fn was_unnumbered(entry: Accepted, bag: Transfer) -> Bool {
  bag.bag.is_empty() or entry.before_numbering is not none
}

fn listed_below(till: Till, row: Size, bag: Transfer) -> Int {
  till.transfers[row + 1..].count(it => it == bag)
}

fn entered_since(sheet: Sheet, tally: Tally) -> Int {
  sheet.entries_of(tally.till, tally.bag) - tally.entries
}

// Whether a correction is of a kind that the form suggests, and no later one names a bag like its
// own.
spec fn has_the_last_word(accepted: [Accepted], place: Size) -> Bool {
  require place < accepted.size

  correction = accepted[place].correction()
  (correction.fixes.size == 1 or correction.is_exchange())
    and every later in accepted[place + 1..] {
      every bag in correction.bags() { not later.correction().bags().has(bag) }
    }
}
