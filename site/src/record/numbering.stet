// Enters a bag's number, which says more about the same bag and doesn't make it another.
import format
import ../entry { Entry }
import ../sheet { Sheet }
import ../till { Till, Transfer }
import ../till_edit { Edit }
import ./accepted { Accepted }
import ./following
import ./tally { Tally }

pub fn set_number(edit sheet: Sheet, position: Size, row: Size, number: Str) {
  require position < sheet.tills.size and row < sheet.tills[position].transfers.size
  spec was = (old sheet).tills[position].transfers[row]
  spec now = Transfer { ..was, number }

  // Just that number changes in the tills.
  claim sheet.tills.size == old sheet.tills.size
  claim every other, till in old sheet.tills {
    listed = sheet.tills[other].transfers
    identical(sheet.tills[other], Till { ..till, transfers: listed })
      and listed.size == till.transfers.size
      and every at, bag in till.transfers {
        listed[at] == if other == position and at == row { now } else { bag }
      }
  }

  claim identical(sheet, Sheet { ..old sheet, tills: sheet.tills, accepted: sheet.accepted })

  // The record still says just what the clerk accepted.
  claim sheet.accepted.size == old sheet.accepted.size
  claim every place, accepted in old sheet.accepted {
    sheet.accepted[place].as_accepted() == accepted.as_accepted()
  }

  claim if old sheet.has_each_corrected_till() { sheet.has_each_corrected_till() }

  // Giving a bag its number never makes a correction look tampered with.
  claim every place, accepted in old sheet.accepted {
    if was.number.is_empty()
        and accepted.is_in_force(old sheet)
        and can_be_followed(old sheet.accepted, place)
        and accepted.tallies.all(tally => tally.bag != now) {
      sheet.accepted[place].is_in_force(sheet)
    }
  }

  if sheet.tills[position].transfers[row].number == number { return }
  sheet.accepted = Numbering(sheet, position, row, number).record()
  sheet.tills[position].transfers[row].number = number
  if not number.is_empty() { following.notice_return(edit sheet, position, row) }
}

// A new number that's about to go on the entry in one row of a till's list.
type Numbering {
  sheet: read Sheet,
  position: Size,
  row: Size,
  number: Str,
  // Whether each correction on the record takes the number too.
  is_followed_by: List<Bool>,
}

fn Numbering.new(sheet: Sheet, position: Size, row: Size, number: Str) -> Numbering {
  is_followed_by =
    List.filled_by(sheet.accepted.size, place => follows_number(sheet, place, position, row))
  Numbering { sheet, position, row, number, is_followed_by }
}

fn Numbering.was(self) -> read Transfer { @sheet.tills[@position].transfers[@row] }

// The record as it will be once the number is entered.
fn Numbering.record(self) -> List<Accepted> {
  List.filled_by(@sheet.accepted.size, place => {
    accepted = @sheet.accepted[place]
    if @is_followed_by[place] { return @numbered(accepted) }
    tallies = accepted.tallies.map(it => if @is_noticed(accepted, it) { it } else { @carried(it) })
    Accepted { ..accepted, tallies }
  })
}

fn Numbering.numbered(self, accepted: Accepted) -> Accepted {
  correction = accepted.correction().numbered(@number)
  tallies = following.tallies_for(@sheet, correction).map(tally => @carried(tally))
  Accepted {
    suggestion: format.Flat(correction),
    spot: :listed(@position, @row),
    tallies,
    before_numbering: accepted.as_accepted(),
  }
}

// Moves a tally along with the number, so that it doesn't take that for a bag being added or
// removed.
fn Numbering.carried(self, tally: Tally) -> Tally {
  Tally { ..tally, entries: tally.entries + @entries_added(tally.till, tally.bag) }
}

// What the number adds to `times_entered`.
fn Numbering.entries_added(self, till: Size, bag: Transfer) -> Int {
  change = Edit.transfer(@was(), Transfer { ..@was(), number: @number })
  to_list = if till == @position { change.listings_added(bag) } else { 0 }
  to_corrections = List.filled_by(@sheet.accepted.size, place => {
    if not @is_followed_by[place] { return 0 }
    correction = @sheet.accepted[place].correction()
    correction.numbered(@number).listings_added(till, bag) - correction.listings_added(till, bag)
  })

  to_list - to_corrections.sum()
}

// Whether a tally should take the number for one of its bags being added or removed by hand. It
// never does if the entry is a correction's own.
fn Numbering.is_noticed(self, accepted: Accepted, tally: Tally) -> Bool {
  if tally.till != @position or @is_followed_by.has(true) { return false }
  if not was_unnumbered(accepted, tally.bag) { return true }
  below = @sheet.tills[@position].times_below(@row, tally.bag)
  by_hand = tally.entered_since(@sheet)

  // A look-alike that was added by hand stops being one.
  if tally.bag == @was() { return below < by_hand }

  // The bag becomes a look-alike. It may be a missing one come back, or a second entry for one that
  // has been numbered.
  by_hand != 0 or (not @number.is_empty() and below == 0)
}

// Whether this entry is a correction's bag, and had no number when that was accepted.
fn follows_number(sheet: Sheet, place: Size, position: Size, row: Size) -> Bool {
  require place < sheet.accepted.size
  require position < sheet.tills.size and row < sheet.tills[position].transfers.size
  spec correction = sheet.accepted[place].correction()
  spec listed = sheet.tills[position].transfers[row]

  claim if listed.number.is_empty()
      and sheet.accepted[place].is_in_force(sheet)
      and can_be_followed(sheet.accepted, place) {
    result
      == (correction.entry_on(:given) == Entry { till: position, bag: listed }
        and match sheet.accepted[place].spot {
          some(spot) => spot == :listed(position, row)
          none => sheet.tills[position].times_below(row, listed) == 0
        })
  }

  accepted = sheet.accepted[place]
  given = accepted.correction().entry_on(:given) else return false
  was_unnumbered(accepted, given.bag)
    and accepted.is_at(sheet, position, row, sheet.accepted[place + 1..])
}

fn was_unnumbered(accepted: Accepted, bag: Transfer) -> Bool {
  bag.number.is_empty() or accepted.before_numbering is not none
}

// Whether a correction is of a kind that the form suggests, and either knows where its bag is, or
// has no later one that names a bag like its own.
spec fn can_be_followed(record: [Accepted], place: Size) -> Bool {
  require place < record.size

  correction = record[place].correction()
  (correction.fixes.size == 1 or correction.is_exchange())
    and (record[place].spot is not none or every later in record[place + 1..] {
      correction.entry_on(:given) is none
        or later.correction().entry_on(:given) != correction.entry_on(:given)
    })
}
