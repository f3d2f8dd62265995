// Enters a bag's number, which says more about the same bag and doesn't make it another.
import format
import ./sheet { Accepted, Sheet, Tally }
import ./till { Till, Transfer }

pub fn set_number(edit sheet: Sheet, position: Size, row: Size, number: Str) {
  require position < sheet.tills.size and row < sheet.tills[position].transfers.size
  spec was = (old sheet).tills[position].transfers[row]
  spec now = Transfer { ..was, bag: number }

  // Just that number changes in the tills.
  claim sheet.tills.size == old sheet.tills.size
  claim every other, till in old sheet.tills {
    bags = sheet.tills[other].transfers
    identical(sheet.tills[other], Till { ..till, transfers: bags })
      and bags.size == till.transfers.size
      and every at, bag in till.transfers {
        bags[at] == if other == position and at == row { now } else { bag }
      }
  }

  claim identical(sheet, Sheet { ..old sheet, tills: sheet.tills, accepted: sheet.accepted })

  // The record still says just what the clerk accepted.
  claim sheet.accepted.size == old sheet.accepted.size
  claim every place, entry in old sheet.accepted {
    sheet.accepted[place].as_accepted() == entry.as_accepted()
  }

  claim if old sheet.has_each_corrected_till() { sheet.has_each_corrected_till() }

  // Giving a bag its number never makes a correction look tampered with.
  claim every place, entry in old sheet.accepted {
    if was.bag.is_empty()
        and (old sheet).is_in_force(entry)
        and has_the_last_word(old sheet.accepted, place)
        and entry.tallies.all(tally => tally.bag != now) {
      sheet.is_in_force(sheet.accepted[place])
    }
  }

  if sheet.tills[position].transfers[row].bag == number { return }
  before = copy sheet
  bringers = corrections_that_brought(before, position, row)
  sheet.tills[position].transfers[row].bag = number
  sheet.accepted = List.filled_by(before.accepted.size, place => {
    entry = before.accepted[place]
    if bringers.has(place) { numbered(entry, number) } else { entry }
  })

  // The tallies are brought up to date, so that they don't take this for a bag that has gone.
  after = copy sheet
  sheet.accepted = List.filled_by(after.accepted.size, place => {
    entry = after.accepted[place]
    tallies = if bringers.has(place) {
      after.tallies_for(entry.correction())
    } else {
      entry.tallies.map(tally => {
        stays = tally.till >= after.tills.size
          or (bringers.is_empty() and is_noticed(before, entry, tally, position, row, number))
        if stays { tally } else { carried_over(tally, before, after) }
      })
    }

    Accepted { ..entry, tallies }
  })

  prove every till in 0..after.tills.size {
    every bag: Transfer { sheet.entries_of(till, bag) == after.entries_of(till, bag) }
  }

  prove every place, entry in before.accepted {
    if was.bag.is_empty()
        and before.is_in_force(entry)
        and has_the_last_word(before.accepted, place) {
      after.accepted[place].correction().is_reversible(after.tills)
    }
  }

  prove every place, entry in before.accepted {
    if was.bag.is_empty()
        and before.is_in_force(entry)
        and entry.tallies.all(tally => tally.bag != now) {
      every tally in sheet.accepted[place].tallies {
        tally.till < after.tills.size and after.entries_of(tally.till, tally.bag) == tally.entries
      }
    }
  }
}

fn numbered(entry: Accepted, number: Str) -> Accepted {
  Accepted {
    ..entry,
    suggestion: format.Flat(entry.correction().numbered(number)),
    before_numbering: entry.as_accepted(),
  }
}

// Returns a tally that's as far out on the later sheet as this one is on the earlier.
fn carried_over(tally: Tally, earlier: Sheet, later: Sheet) -> Tally {
  Tally {
    ..tally,
    entries: later.entries_of(tally.till, tally.bag) - entered_since(earlier, tally),
  }
}

// Returns the places on the record of the corrections that brought an entry to its till as an
// unnumbered bag, latest first. There are several if one correction passed on another's bag.
fn corrections_that_brought(sheet: Sheet, position: Size, row: Size) -> List<Size> {
  spec listed = sheet.tills[position].transfers[row]
  spec below = listed_below(sheet.tills[position], row, listed)

  claim every it in result {
    it < sheet.accepted.size and has_its_tills(sheet, sheet.accepted[it])
  }

  claim every place in 0..sheet.accepted.size {
    if has_the_last_word(sheet.accepted, place) {
      result.has(place) == has_brought(sheet, place, position, listed, below)
    }
  }

  var found = List<Size>()
  var till = position, bag = sheet.tills[position].transfers[row]
  var came_after = listed_below(sheet.tills[position], row, bag)
  for place, entry in reverse sheet.accepted {
    invariant every it in found {
      place <= it < sheet.accepted.size and has_its_tills(sheet, sheet.accepted[it])
    }

    invariant if found.is_empty() {
      till == position and bag == listed and came_after == below
    } else {
      sheet.accepted[found[0]].correction().bags().has(listed)
        and sheet.accepted[found[found.size - 1]].correction().bags().has(bag)
    }

    invariant every done in place..sheet.accepted.size {
      if has_the_last_word(sheet.accepted, done) {
        found.has(done) == has_brought(sheet, done, position, listed, below)
      }
    }

    if not has_brought(sheet, place, till, bag, came_after) { continue }
    found.push(place)
    prove sheet.accepted[found[0]].correction().bags().has(listed)

    // A correction takes the top one of its look-alikes, so all the others came after it.
    source = entry.correction().taken() else break
    (till, bag) = source
    came_after = sheet.tills[till].transfers.count(it => it == bag)
      + sheet.accepted[place + 1..].count(it => it.correction().taken() == source)
  }

  found
}

// Each bag joins the bottom of its till's list, so a correction's is told from its look-alikes by
// how many of them came after it.
fn has_brought(sheet: Sheet, place: Size, till: Size, bag: Transfer, came_after: Int) -> Bool {
  require place < sheet.accepted.size
  spec correction = sheet.accepted[place].correction()

  claim if result { correction.gives(till, bag) and correction.bags().has(bag) }
  claim if bag.bag.is_empty()
      and sheet.is_in_force(sheet.accepted[place])
      and has_the_last_word(sheet.accepted, place) {
    result == (correction.gives(till, bag) and came_after == 0)
  }

  entry = sheet.accepted[place]
  if not entry.correction().gives(till, bag) { return false }
  if not was_unnumbered(entry, bag) or not has_its_tills(sheet, entry) { return false }
  tally = entry.tallies.first_where(it => it.till == till and it.bag == bag)
  by_hand = tally.map(it => entered_since(sheet, it)) else 0
  later = sheet.accepted[place + 1..]
  prove if has_the_last_word(sheet.accepted, place) {
    correction.bags().has(bag) and every it in later { not it.correction().gives(till, bag) }
  }

  came_after == by_hand + later.count(it => it.correction().gives(till, bag))
}

// An earlier version of the page could leave a correction without one of them.
fn has_its_tills(sheet: Sheet, entry: Accepted) -> Bool {
  entry.correction().fixes.all(fix => fix.till < sheet.tills.size)
}

// Whether a tally should count a new number, on a bag that no correction brought, as one of its
// bags being added or removed by hand.
fn is_noticed(
  sheet: Sheet,
  entry: Accepted,
  tally: Tally,
  position: Size,
  row: Size,
  number: Str,
) -> Bool {
  if not was_unnumbered(entry, tally.bag) { return true }
  till = sheet.tills[position]
  below = listed_below(till, row, tally.bag)

  // A look-alike that was added by hand stops being one.
  if tally.bag == till.transfers[row] { return below < entered_since(sheet, tally) }

  // The bag becomes a look-alike. It may be a missing one come back, or a second entry for one that
  // has been numbered.
  entered_since(sheet, tally) != 0 or (not number.is_empty() and below == 0)
}

fn was_unnumbered(entry: Accepted, bag: Transfer) -> Bool {
  bag.bag.is_empty() or entry.before_numbering is not none
}

fn listed_below(till: Till, row: Size, bag: Transfer) -> Int {
  till.transfers[row + 1..].count(it => it == bag)
}

fn entered_since(sheet: Sheet, tally: Tally) -> Int {
  sheet.entries_of(tally.till, tally.bag) - tally.entries
}

// Whether a correction is of a kind that the form suggests, and no later one names a bag like its
// own.
spec fn has_the_last_word(accepted: [Accepted], place: Size) -> Bool {
  require place < accepted.size

  correction = accepted[place].correction()
  (correction.fixes.size == 1 or correction.is_exchange())
    and every later in accepted[place + 1..] {
      every bag in correction.bags() { not later.correction().bags().has(bag) }
    }
}
