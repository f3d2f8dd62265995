// Enters a bag's number, which says more about the same bag and doesn't make it another.
import ./correction { Correction }
import ./sheet { Accepted, Sheet }
import ./till { Till, Transfer }

pub fn set_number(edit sheet: Sheet, position: Size, row: Size, number: Str) {
  require position < sheet.tills.size and row < sheet.tills[position].transfers.size
  spec was = (old sheet).tills[position].transfers[row]
  spec now = Transfer { ..was, bag: number }

  // Just that number changes in the tills.
  claim sheet.tills.size == old sheet.tills.size
  claim every other, till in old sheet.tills {
    bags = sheet.tills[other].transfers
    identical(sheet.tills[other], Till { ..till, transfers: bags })
      and bags.size == till.transfers.size
      and every at, bag in till.transfers {
        bags[at] == if other == position and at == row { now } else { bag }
      }
  }

  claim identical(sheet, Sheet { ..old sheet, tills: sheet.tills, accepted: sheet.accepted })
  claim sheet.accepted.size == old sheet.accepted.size

  // Giving a bag its number never makes a correction look tampered with.
  claim every place, entry in old sheet.accepted {
    if was.bag.is_empty()
        and (old sheet).is_in_force(entry)
        and has_the_last_word(old sheet.accepted, place)
        and entry.tallies.all(tally => tally.bag != now) {
      sheet.is_in_force(sheet.accepted[place])
    }
  }

  sheet.tills[position].transfers[row].bag = number
}

// Whether a correction is of a kind that the form suggests, and no later one names a bag like its
// own.
spec fn has_the_last_word(accepted: [Accepted], place: Size) -> Bool {
  require place < accepted.size

  correction = accepted[place].correction()
  (correction.fixes.size == 1 or correction.is_exchange())
    and every later in accepted[place + 1..] {
      every bag in correction.bags() { not later.correction().bags().has(bag) }
    }
}
