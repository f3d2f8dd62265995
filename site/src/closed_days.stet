// The slips of the days that have been closed, which are kept in the browser.
import page
import storage
import widgets/toasts
import ./day
import ./sheet { Sheet }
import ./slip { Slip }

// A key begins with a serial number, so the keys sort in the order of closing. Its random end keeps
// two tabs from choosing the same one.
live records = storage.records<Slip>("closed days")

pub live slips = @records.all
pub live is_loading = @records.is_loading
pub live has_examples = @slips.any((_, slip) => slip.sheet.is_example)
pub live unreadable = @records.unreadable

// A slip that can't be read still has its place in the order.
pub live latest = (@slips.keys() + @unreadable).max()
live next_serial = @latest.map(key => serial_of(key) + 1) else 0

fn serial_of(filed_as: Str) -> Int {
  filed_as.cut('-').0.to_int() else panic("every key begins with a serial number")
}

// The form only moves on once the slip is safely stored, so a full disk can't lose a day.
pub fn close(slip: Slip) -> Bool {
  await until not @records.is_loading
  filed_as = "{@next_serial.zero_pad(6)}-{page.uuid()}"
  @records.set(filed_as, slip)
  await until @records.is_saved or @records.has_failed
  if not @records.has_failed and day.move_on(slip) {
    // A closing that was cut short may have filed this very form already.
    for other_key, other in copy @slips {
      if other_key != filed_as and other.is_of(slip.sheet) { discard(other_key) }
    }

    return true
  }

  discard(filed_as)
  toasts.show("The day wasn't closed. Check the slip, and try again.", kind: :warning)
  false
}

// An earlier day stays closed, since the days after it began with its floats.
pub fn reopen(filed_as: Str, seen: Sheet) -> Bool {
  if @latest != filed_as { return false }
  slip = copy (@slips.get(filed_as) else return false)
  if not day.go_back_to(slip.sheet, seen) { return false }
  discard(filed_as)
  true
}

pub fn forget_examples() {
  for filed_as, slip in copy @slips {
    if slip.sheet.is_example { discard(filed_as) }
  }
}

// Every slip that's deleted goes through here, so app.stet puts its rule on this call.
fn discard(filed_as: Str) { @records.remove(filed_as) }
