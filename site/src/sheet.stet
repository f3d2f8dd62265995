// Everything that the clerk has entered and decided for one day.
import json { Json }
import time
import ./correction { Correction }
import ./float
import ./record/accepted { Accepted }
import ./safe { Mismatch, Safe }
import ./till { Till }

pub const max_tills = 99

// What goes at the head of the deposit slip. `seal` is the number on the bag for the bank.
pub data Heading { store: Text = "", account: Text = "", clerk: Text = "", seal: Text = "" }
pub Heading is Json

pub data Sheet {
  date: time.Date,
  heading: Heading = Heading {},
  tills: List<Till> = [Till {}],
  safe: Safe = Safe {},
  plan: float.Plan = float.Plan {},
  // The suggestions that the clerk has accepted, oldest first, and those that they've ruled out.
  accepted: List<Accepted> = [],
  ruled_out: List<Correction> = [],
  is_example: Bool = false,
  // A day that's reopened leaves Past days, so the form is then the only copy of it.
  is_reopened: Bool = false,
} where 1 <= tills.size <= max_tills

pub Sheet is Json

pub spec fn Sheet.has_each_corrected_till(self) -> Bool {
  every accepted in @accepted {
    every fix in accepted.correction().fixes { fix.till < @tills.size }
  }
}

// Whether an accepted correction is between this till and another.
pub fn Sheet.shares_a_correction(self, position: Size) -> Bool {
  claim result == any accepted in @accepted {
    accepted.correction().fixes.any(fix => fix.till == position)
      and accepted.correction().fixes.any(fix => fix.till != position)
  }

  @accepted.any(it => it.correction().fixes.size > 1 and it.correction().changes(position))
}

// Tills are known by their positions, so only the last can go, and its own corrections go with it.
// One that shares a correction has to stay, or the other till would keep half of an exchange, and
// look balanced because of a bag that's no longer anywhere.
pub fn Sheet.remove_till(edit self, position: Size) -> Bool {
  claim result == (0 < position == old @tills.size - 1 and not old @shares_a_correction(position))
  claim if not result { identical(self, old self) }
  claim if result { @tills == (old @tills)[..position] }
  claim identical(self, Sheet {
    ..old self,
    tills: @tills,
    accepted: @accepted,
    ruled_out: @ruled_out,
  })

  // No decision outlives its till, and no correction to a till that stays is dropped.
  claim if result {
    @accepted == old @accepted.filter(accepted => not accepted.correction().changes(position))
      and @ruled_out == old @ruled_out.filter(it => not it.changes(position))
  }

  claim every accepted in old @accepted {
    if accepted.correction().fixes.any(fix => fix.till != position) { @accepted.has(accepted) }
  }

  if position == 0 or position != @tills.size - 1 or @shares_a_correction(position) { return false }
  @tills.truncate(position)
  @accepted.retain(accepted => not accepted.correction().changes(position))
  @ruled_out.retain(it => not it.changes(position))
  true
}

pub fn Sheet.mismatches(self) -> List<Mismatch> { @safe.mismatches(@tills) }
