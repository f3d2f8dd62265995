// Enters a bag's number, which says more about the same bag and doesn't make it another.
import format
import ../correction { Correction }
import ../entry { Entry }
import ../sheet { Sheet }
import ../till { Till, Transfer }
import ../till_edit { Edit }
import ./accepted { Accepted }
import ./following
import ./tally { Tally, times_entered }

pub fn set_number(edit sheet: Sheet, position: Size, row: Size, number: Str) {
  require position < sheet.tills.size and row < sheet.tills[position].transfers.size
  spec was = (old sheet).tills[position].transfers[row]
  spec now = Transfer { ..was, number }

  // Just that number changes in the tills.
  claim sheet.tills.size == old sheet.tills.size
  claim every other, till in old sheet.tills {
    listed = sheet.tills[other].transfers
    identical(sheet.tills[other], Till { ..till, transfers: listed })
      and listed.size == till.transfers.size
      and every at, bag in till.transfers {
        listed[at] == if other == position and at == row { now } else { bag }
      }
  }

  claim identical(sheet, Sheet { ..old sheet, tills: sheet.tills, accepted: sheet.accepted })

  // The record still says just what the clerk accepted.
  claim sheet.accepted.size == old sheet.accepted.size
  claim every place, accepted in old sheet.accepted {
    sheet.accepted[place].as_accepted() == accepted.as_accepted()
  }

  claim if old sheet.has_each_corrected_till() { sheet.has_each_corrected_till() }

  // Giving a bag its number never makes a correction look tampered with.
  claim every place, accepted in sheet.accepted {
    if is_covered(old sheet, place, was, now) { accepted.is_in_force(sheet) }
  }

  if sheet.tills[position].transfers[row].number == number { return }
  numbering = Numbering(sheet, position, row, number)
  spec planned = numbering
  sheet.accepted = numbering.record()
  sheet.tills[position].transfers[row].number = number

  // Each count of entries has moved by just what `carried` adds to its tallies.
  prove every entry: Entry {
    if entry.till < sheet.tills.size {
      times_entered(sheet, entry.till, entry.bag)
        == times_entered(old sheet, entry.till, entry.bag)
          + planned.added_to_list(entry.till, entry.bag)
          - planned.added_by_corrections(entry.till, entry.bag).sum()
    }
  }

  // So a correction that took the number meets its new tallies, and any other is as far out as it
  // was.
  prove every place, accepted in sheet.accepted {
    if planned.numbered[place] is not none {
      every it in accepted.tallies { it.has_its_till(sheet) and it.recount(sheet) == it.entries }
    }
  }

  prove every place, accepted in old sheet.accepted {
    if planned.numbered[place] is none and was.number.is_empty() {
      sheet.accepted[place].tallies.size == accepted.tallies.size
        and every at, it in accepted.tallies {
          later = sheet.accepted[place].tallies[at]
          if it.has_its_till(old sheet) and it.bag != now and it.recount(old sheet) <= it.entries {
            later.has_its_till(sheet)
              and later.recount(sheet) - later.entries == it.recount(old sheet) - it.entries
          }
        }
    }
  }

  // And each still has its bag, under the new number if it's this one.
  prove every place in 0..sheet.accepted.size {
    if is_covered(old sheet, place, was, now) {
      later = sheet.accepted[place]
      later.correction().is_reversible(sheet.tills)
        and (later.spot is none or following.has_its_bag(sheet, later))
    }
  }

  prove every place, accepted in sheet.accepted {
    if is_covered(old sheet, place, was, now) { accepted.is_in_force(sheet) }
  }

  if not number.is_empty() { following.notice_return(edit sheet, position, row) }
}

// A new number that's about to go on the entry in one row of a till's list.
type Numbering {
  sheet: read Sheet,
  position: Size,
  row: Size,
  was: Transfer,
  now: Transfer,
  // What each correction on the record becomes, if it takes the number too.
  numbered: List<Correction?>,
}
  claim @numbered.size == @sheet.accepted.size

fn Numbering.new(sheet: Sheet, position: Size, row: Size, number: Str) -> Numbering {
  was = sheet.tills[position].transfers[row]
  numbered = List.filled_by(sheet.accepted.size, place => {
    if not follows_number(sheet, place, position, row) { return none }
    some(sheet.accepted[place].correction().numbered(number))
  })

  Numbering { sheet, position, row, was, now: Transfer { ..was, number }, numbered }
}

// The record as it will be once the number is entered.
fn Numbering.record(self) -> List<Accepted> {
  claim result.size == @sheet.accepted.size
  claim every entry: Entry {
    result.sum(it => it.correction().listings_added(entry.till, entry.bag))
      == @sheet.accepted.sum(it => it.correction().listings_added(entry.till, entry.bag))
        + @added_by_corrections(entry.till, entry.bag).sum()
  }

  record = List.filled_by(@sheet.accepted.size, place => @updated(place))
  prove every entry: Entry {
    record.sum(it => it.correction().listings_added(entry.till, entry.bag))
      == @sheet.accepted.sum(it => it.correction().listings_added(entry.till, entry.bag))
        + @added_by_corrections(entry.till, entry.bag).sum()
  } by {
    listings_add_up(@sheet.accepted, record, @added_by_corrections(entry.till, entry.bag), entry)
  }

  record
}

// A correction that takes the number has this spot from now on, even if it had none before.
fn Numbering.updated(self, place: Size) -> Accepted {
  accepted = @sheet.accepted[place]
  if @numbered[place] is some(correction) {
    return Accepted {
      suggestion: format.Flat(correction),
      spot: :listed(@position, @row),
      tallies: following.tallies_for(@sheet, correction).map(tally => @carried(tally)),
      before_numbering: accepted.as_accepted(),
    }
  }

  tallies = accepted.tallies.map(it => if @is_noticed(accepted, it) { it } else { @carried(it) })
  Accepted { ..accepted, tallies }
}

// Moves a tally along with the number, so that it doesn't take that for a bag being added or
// removed.
fn Numbering.carried(self, tally: Tally) -> Tally {
  added = @added_to_list(tally.till, tally.bag) - @added_by_corrections(tally.till, tally.bag).sum()
  Tally { ..tally, entries: tally.entries + added }
}

// How many more times a till lists the bag, once the entry has the number.
fn Numbering.added_to_list(self, till: Size, bag: Transfer) -> Int {
  if till == @position { Edit.transfer(@was, @now).listings_added(bag) } else { 0 }
}

// How many more times each correction lists the bag on a till, once it has the number.
fn Numbering.added_by_corrections(self, till: Size, bag: Transfer) -> List<Int> {
  claim never panics
  claim every it in result { -4 <= it <= 4 }

  List.filled_by(@numbered.size, place => {
    correction = @numbered[place] else return 0
    correction.listings_added(till, bag)
      - @sheet.accepted[place].correction().listings_added(till, bag)
  })
}

// Whether a tally should take the number for one of its bags being added or removed by hand. It
// never does if the entry is a correction's own.
fn Numbering.is_noticed(self, accepted: Accepted, tally: Tally) -> Bool {
  if tally.till != @position or @numbered.any(it => it is not none) { return false }
  if not was_unnumbered(accepted, tally.bag) { return true }
  below = @sheet.tills[@position].times_below(@row, tally.bag)
  by_hand = tally.entered_since(@sheet)

  // A look-alike that was added by hand stops being one.
  if tally.bag == @was { return below < by_hand }

  // The bag becomes a look-alike. It may be a missing one come back, or a second entry for one that
  // has been numbered.
  by_hand != 0 or (not @now.number.is_empty() and below == 0)
}

// Whether this entry is a correction's bag, and had no number when that was accepted.
fn follows_number(sheet: Sheet, place: Size, position: Size, row: Size) -> Bool {
  require place < sheet.accepted.size
  require position < sheet.tills.size and row < sheet.tills[position].transfers.size
  spec correction = sheet.accepted[place].correction()
  spec listed = sheet.tills[position].transfers[row]

  claim if listed.number.is_empty()
      and sheet.accepted[place].is_in_force(sheet)
      and can_be_followed(sheet.accepted, place) {
    result
      == (correction.entry_on(:given) == Entry { till: position, bag: listed }
        and match sheet.accepted[place].spot {
          some(spot) => spot == :listed(position, row)
          none => sheet.tills[position].times_below(row, listed) == 0
        })
  }

  accepted = sheet.accepted[place]
  given = accepted.correction().entry_on(:given) else return false
  was_unnumbered(accepted, given.bag)
    and accepted.is_at(sheet, position, row, sheet.accepted[place + 1..])
}

fn was_unnumbered(accepted: Accepted, bag: Transfer) -> Bool {
  bag.number.is_empty() or accepted.before_numbering is not none
}

// Whether a correction stands, and an unnumbered bag gets a number that doesn't make it just like
// one that the correction has tallied.
spec fn is_covered(sheet: Sheet, place: Size, was: Transfer, now: Transfer) -> Bool {
  require place < sheet.accepted.size

  accepted = sheet.accepted[place]
  was.number.is_empty()
    and accepted.is_in_force(sheet)
    and can_be_followed(sheet.accepted, place)
    and accepted.tallies.all(tally => tally.bag != now)
}

// Whether a correction is of a kind that the form suggests, and either knows where its bag is, or
// has no later one that put a look-alike on the same list.
spec fn can_be_followed(record: [Accepted], place: Size) -> Bool {
  require place < record.size

  correction = record[place].correction()
  (correction.fixes.size == 1 or correction.is_exchange())
    and (record[place].spot is not none or every later in record[place + 1..] {
      correction.entry_on(:given) is none
        or later.correction().entry_on(:given) != correction.entry_on(:given)
    })
}

proof fn listings_add_up(earlier: [Accepted], later: [Accepted], added: [Int], entry: Entry) {
  require earlier.size == added.size and later.size == added.size
  require every place, more in added {
    later[place].correction().listings_added(entry.till, entry.bag)
      == earlier[place].correction().listings_added(entry.till, entry.bag) + more
  }

  claim later.sum(it => it.correction().listings_added(entry.till, entry.bag))
    == earlier.sum(it => it.correction().listings_added(entry.till, entry.bag)) + added.sum()

  last = added.size - 1
  if last >= 0 {
    listings_add_up(earlier[..last], later[..last], added[..last], entry)
  }
}
