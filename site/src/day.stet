// The day that's being cashed up, which is saved in the browser at each change. Other files can
// read it, and can change it only through the functions here.
import locale
import storage
import time
import extra/undo
import widgets/toasts
import ./cash { Count, Denomination }
import ./correction { Correction }
import ./example { example_day }
import ./explain
import ./float
import ./money { Amount }
import ./record/accepted { Accepted }
import ./record/bags
import ./record/decisions
import ./record/numbering
import ./safe { Safe }
import ./sheet { Heading, Sheet, max_tills }
import ./slip { Slip }
import ./till { Figure, Till, Transfer, max_transfers }

var first_sheet = example_day(today())
var history = undo.History<Sheet>.new()

// The area :unsent keeps the latest saves through a power cut. Undo is forgotten when another
// tab saves, since it would erase that tab's work.
live store =
  storage.slot("cash-up", @first_sheet, area: :unsent, on.outside_change: @history.clear())

pub live sheet = @store.value
pub live suggestions = explain.suggestions(@sheet)
pub live is_unreadable = @store.is_unreadable
pub live can_undo = @history.can_undo()
pub live can_redo = @history.can_redo()

pub fn today() -> time.Date { locale.local_date(Clock.now()) else time.date(Clock.now()) }

fn change<R: Owned>(make_change: pure fn(edit Sheet) -> R) -> R {
  (before, outcome) = @store.change(sheet => {
    unchanged = copy sheet
    answer = make_change(edit sheet)
    (undo_step(unchanged, sheet), answer)
  })

  if before is some(earlier) { @history.record(earlier) }
  outcome
}

// What Undo should go back to, if anything changed. Every entry and decision passes through here,
// so app.stet puts its rule about all of them on this call.
fn undo_step(take was: Sheet, now: Sheet) -> Sheet? {
  if was == now { none } else { was }
}

// Puts another form in the place of the one that the clerk has seen. Returns false, and changes
// nothing, if that's no longer the one that's saved. The slot's `set` would erase it regardless.
fn replace_form(seen: Sheet, wanted: Sheet) -> Bool {
  @store.change(sheet => {
    is_current = sheet == seen
    if is_current { sheet = wanted }
    is_current
  })
}

fn say_it_has_changed() {
  toasts.show(
    "Nothing was changed, because the form has been changed in another tab.",
    kind: :warning,
  )
}

pub fn undo_change() {
  var restored = copy @sheet
  if @history.undo(edit restored) and not replace_form(copy @sheet, restored) {
    say_it_has_changed()
  }
}

pub fn redo_change() {
  var restored = copy @sheet
  if @history.redo(edit restored) and not replace_form(copy @sheet, restored) {
    say_it_has_changed()
  }
}

// Returns false if the form is no longer the one that was seen.
pub fn start_blank(seen: Sheet) -> Bool {
  blank = Sheet { date: today() }
  if not replace_form(seen, blank) {
    say_it_has_changed()
    return false
  }

  if undo_step(seen, blank) is some(earlier) { @history.record(earlier) }
  true
}

// Another tab may have removed the till, and then there's nothing to change.
fn change_till(position: Size, make_change: pure fn(edit Till)) {
  change(sheet => if position < sheet.tills.size { make_change(edit sheet.tills[position]) })
}

pub fn add_till() {
  change(sheet => if sheet.tills.size < max_tills { sheet.tills.push(Till {}) })
}

// Returns false if the till has to stay, or is no longer as it was seen.
pub fn remove_till(position: Size, seen: Till) -> Bool {
  change(sheet => sheet.tills.get(position) == seen and sheet.remove_till(position))
}

pub fn set_cashier(position: Size, name: Str) {
  change_till(position, till => till.cashier = name.trim())
}

pub fn set_figure(position: Size, figure: Figure, amount: Amount) {
  change_till(position, till => till.figures.set(figure, amount))
}

pub fn set_count(position: Size, denomination: Denomination, count: Count) {
  change_till(position, till => till.counted.set(denomination, count))
}

pub fn add_transfer(position: Size) {
  change_till(position, till => if till.transfers.size < max_transfers {
    till.transfers.push(Transfer {})
  })
}

// A correction has to follow its bag, so these changes are made to the whole sheet.
fn change_bag(position: Size, row: Size, seen: Transfer, make_change: pure fn(edit Sheet)) {
  change(sheet => if sheet.tills.get(position) is some(till) and till.transfers.get(row) == seen {
    make_change(edit sheet)
  })
}

pub fn set_bag_number(position: Size, row: Size, seen: Transfer, number: Str) {
  change_bag(
    position,
    row,
    seen,
    sheet => numbering.set_number(edit sheet, position, row, number.trim()),
  )
}

pub fn set_bag_amount(position: Size, row: Size, seen: Transfer, amount: Amount) {
  change_bag(position, row, seen, sheet => bags.set_amount(edit sheet, position, row, amount))
}

pub fn remove_transfer(position: Size, row: Size, seen: Transfer) {
  change_bag(position, row, seen, sheet => bags.remove(edit sheet, position, row))
}

pub fn set_remark(position: Size, remark: Str) {
  change_till(position, till => till.remark = remark.trim())
}

fn change_safe(make_change: pure fn(edit Safe)) { change(sheet => make_change(edit sheet.safe)) }

pub fn add_safe_bag() { change_safe(safe => safe.bags.push(Transfer {})) }

pub fn set_safe_bag_number(row: Size, seen: Transfer, number: Str) {
  change_safe(safe => if safe.bags.get(row) == seen { safe.bags[row].number = number.trim() })
}

pub fn set_safe_bag_amount(row: Size, seen: Transfer, amount: Amount) {
  change_safe(safe => if safe.bags.get(row) == seen { safe.bags[row].amount = amount })
}

pub fn remove_safe_bag(row: Size, seen: Transfer) {
  change_safe(safe => if safe.bags.get(row) == seen { _ = safe.bags.remove(row) })
}

pub fn tick_safe(is_checked: Bool) { change_safe(safe => safe.is_checked = is_checked) }

pub fn accept(suggestion: Correction) {
  if not change(sheet => decisions.accept(edit sheet, suggestion)) {
    toasts.show(
      "Nothing was changed, because the figures have moved on since that was suggested.",
      kind: :warning,
    )
  }
}

pub fn take_back(accepted: Accepted) {
  if not change(sheet => decisions.take_back(edit sheet, accepted)) {
    toasts.show(
      "That can't be taken back, because its figures have been changed again since.",
      kind: :warning,
    )
  }
}

pub fn rule_out(suggestion: Correction) {
  change(sheet => decisions.rule_out(edit sheet, suggestion))
}

pub fn reconsider(suggestion: Correction) {
  change(sheet => decisions.reconsider(edit sheet, suggestion))
}

pub fn set_float_target(target: float.Target) { change(sheet => sheet.plan.target = target) }

pub fn set_float_mix(mix: float.Mix) { change(sheet => sheet.plan.mix = mix) }

pub fn set_date(date: time.Date) { change(sheet => sheet.date = date) }

pub fn change_heading(make_change: pure fn(edit Heading)) {
  change(sheet => make_change(edit sheet.heading))
}

pub fn move_on(slip: Slip) -> Bool { change_day(slip.sheet, slip.next_day()) }

pub fn go_back_to(earlier: Sheet, seen: Sheet) -> Bool {
  not seen.is_reopened and change_day(seen, Sheet { ..earlier, is_reopened: true })
}

// Returns false, with the form as it was, if that isn't the one that was seen or the new day can't
// be saved.
fn change_day(seen: Sheet, wanted: Sheet) -> Bool {
  if not replace_form(seen, wanted) { return false }

  // The slot keeps a change that it couldn't save, and would save it with the next entry.
  if @store.has_failed {
    _ = replace_form(wanted, seen)
    return false
  }

  @history.clear()
  true
}
