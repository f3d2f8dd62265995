// Enters a bag's number, which says more about the same bag and doesn't make it another.
import format
import ../entry { Entry }
import ../sheet { Sheet }
import ../till { Till, Transfer }
import ./accepted { Accepted }
import ./following { Spot }
import ./tally { Tally, times_entered }

pub fn set_number(edit sheet: Sheet, position: Size, row: Size, number: Str) {
  require position < sheet.tills.size and row < sheet.tills[position].transfers.size
  spec was = (old sheet).tills[position].transfers[row]
  spec now = Transfer { ..was, number: number }

  // Just that number changes in the tills.
  claim sheet.tills.size == old sheet.tills.size
  claim every other, till in old sheet.tills {
    listed = sheet.tills[other].transfers
    identical(sheet.tills[other], Till { ..till, transfers: listed })
      and listed.size == till.transfers.size
      and every at, bag in till.transfers {
        listed[at] == if other == position and at == row { now } else { bag }
      }
  }

  claim identical(sheet, Sheet { ..old sheet, tills: sheet.tills, accepted: sheet.accepted })

  // The record still says just what the clerk accepted.
  claim sheet.accepted.size == old sheet.accepted.size
  claim every place, accepted in old sheet.accepted {
    sheet.accepted[place].as_accepted() == accepted.as_accepted()
  }

  claim if old sheet.has_each_corrected_till() { sheet.has_each_corrected_till() }

  // Giving a bag its number never makes a correction look tampered with.
  claim every place, accepted in old sheet.accepted {
    if was.number.is_empty()
        and accepted.is_in_force(old sheet)
        and can_be_followed(old sheet.accepted, place)
        and accepted.tallies.all(tally => tally.bag != now) {
      sheet.accepted[place].is_in_force(sheet)
    }
  }

  if sheet.tills[position].transfers[row].number == number { return }
  before = copy sheet
  is_its_bag =
    List.filled_by(before.accepted.size, place => follows_number(before, place, position, row))
  sheet.tills[position].transfers[row].number = number
  sheet.accepted = List.filled_by(before.accepted.size, place => {
    accepted = before.accepted[place]
    if is_its_bag[place] { numbered(accepted, number, :listed(position, row)) } else { accepted }
  })

  // The tallies are brought up to date, so that they don't take this for a bag that has gone.
  after = copy sheet
  sheet.accepted = List.filled_by(after.accepted.size, place => {
    accepted = after.accepted[place]
    tallies = if is_its_bag[place] {
      following.tallies_for(after, accepted.correction())
    } else {
      accepted.tallies.map(tally => {
        stays = tally.till >= after.tills.size
          or (not is_its_bag.has(true)
            and is_noticed(before, accepted, tally, position, row, number))
        if stays { tally } else { carried_over(tally, before, after) }
      })
    }

    Accepted { ..accepted, tallies }
  })

  if not number.is_empty() { following.notice_return(edit sheet, position, row) }
}

fn numbered(accepted: Accepted, number: Str, spot: Spot) -> Accepted {
  Accepted {
    ..accepted,
    suggestion: format.Flat(accepted.correction().numbered(number)),
    spot,
    before_numbering: accepted.as_accepted(),
  }
}

// Returns a tally that's as far out on the later sheet as this one is on the earlier.
fn carried_over(tally: Tally, earlier: Sheet, later: Sheet) -> Tally {
  Tally {
    ..tally,
    entries: times_entered(later, tally.till, tally.bag) - tally.entered_since(earlier),
  }
}

// Whether this entry is a correction's bag, and had no number when that was accepted.
fn follows_number(sheet: Sheet, place: Size, position: Size, row: Size) -> Bool {
  require place < sheet.accepted.size
  require position < sheet.tills.size and row < sheet.tills[position].transfers.size
  spec correction = sheet.accepted[place].correction()
  spec listed = sheet.tills[position].transfers[row]

  claim if listed.number.is_empty()
      and sheet.accepted[place].is_in_force(sheet)
      and can_be_followed(sheet.accepted, place) {
    result
      == (correction.entry_on(:given) == Entry { till: position, bag: listed }
        and match sheet.accepted[place].spot {
          some(spot) => spot == :listed(position, row)
          none => sheet.tills[position].times_below(row, listed) == 0
        })
  }

  accepted = sheet.accepted[place]
  given = accepted.correction().entry_on(:given) else return false
  was_unnumbered(accepted, given.bag)
    and accepted.is_at(sheet, position, row, sheet.accepted[place + 1..])
}

// Whether a tally should count a new number, on a bag that no correction brought, as one of its
// bags being added or removed by hand.
fn is_noticed(
  sheet: Sheet,
  accepted: Accepted,
  tally: Tally,
  position: Size,
  row: Size,
  number: Str,
) -> Bool {
  if not was_unnumbered(accepted, tally.bag) { return true }
  till = sheet.tills[position]
  below = till.times_below(row, tally.bag)

  // A look-alike that was added by hand stops being one.
  if tally.bag == till.transfers[row] { return below < tally.entered_since(sheet) }

  // The bag becomes a look-alike. It may be a missing one come back, or a second entry for one that
  // has been numbered.
  tally.entered_since(sheet) != 0 or (not number.is_empty() and below == 0)
}

fn was_unnumbered(accepted: Accepted, bag: Transfer) -> Bool {
  bag.number.is_empty() or accepted.before_numbering is not none
}

// Whether a correction is of a kind that the form suggests, and either knows where its bag is, or
// has no later one that names a bag like its own.
spec fn can_be_followed(record: [Accepted], place: Size) -> Bool {
  require place < record.size

  correction = record[place].correction()
  (correction.fixes.size == 1 or correction.is_exchange())
    and (record[place].spot is not none or every later in record[place + 1..] {
      correction.entry_on(:given) is none
        or later.correction().entry_on(:given) != correction.entry_on(:given)
    })
}
