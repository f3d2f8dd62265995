// Steps and questions that the page tests share.
import json
import test_tabs { BrowserTab, becomes_true, css, open_tab, role }
import ./sheet { Sheet }

pub fn open_blank_form() -> BrowserTab {
  tab = open_tab("/")
  tab.click("Start my own cash-up")
  tab
}

pub fn open_day(saved: Sheet) -> BrowserTab {
  tab = open_tab("/")
  tab.store(:unsent, "cash-up", json.encode(saved))
  tab
}

pub fn slip_file(serial: Int) -> Text { "closed days/{serial.zero_pad(6)}-z" }

// Files a slip as closing a day does. The key's z sorts after any random end, so if the page were
// to use this serial number again, its own slip wouldn't be the latest.
pub fn store_slip(tab: BrowserTab, serial: Int, saved: Str) {
  tab.store_file(slip_file(serial), saved.bytes)
}

// A blank form, in a browser that has these closed days, oldest first.
pub fn open_with_slips(saved: [Text]) -> BrowserTab {
  tab = open_blank_form()
  for serial, slip in saved { store_slip(tab, serial, slip) }

  tab.reload()
  tab
}

pub fn enter(tab: BrowserTab, label: Str, text: Str) {
  tab.type(label, text)
  tab.press("enter")
}

// Enters the drawer that `helpers.till_with` builds, which has twelve R100 notes.
pub fn enter_till(tab: BrowserTab, sales: Str) {
  enter(tab, "R100 notes", "12")
  enter(tab, "Sales", sales)
}

pub fn add_transfer(tab: BrowserTab, number: Str, amount: Str) {
  tab.click("Add a transfer")
  row = tab.count(css(".transfer"))
  enter(tab, "Bag number of transfer {row}", number)
  enter(tab, "Transfer {row}", amount)
}

// Each drawer is a cashier and their sales, and has no opening float.
pub fn enter_day(tab: BrowserTab, date: Str, drawers: [(Text, Text)]) {
  open_step(tab, "Slip")
  enter(tab, "Trading day", date)
  open_step(tab, "Count")
  for position, (cashier, sales) in drawers {
    if position == tab.count(css(".till-picker [role=tab]")) { tab.click("Add a till") }
    open_till(tab, position + 1)
    enter(tab, "Cashier", cashier)
    enter(tab, "Opening float", "")
    enter_till(tab, sales)
  }
}

// Till 1 lists bag 41, which came from Till 2. So the first is R500 over, and the second R500
// short.
pub fn open_misfiled_day() -> BrowserTab {
  tab = open_blank_form()
  enter(tab, "R200 notes", "4")
  enter(tab, "Sales", "800")
  add_transfer(tab, "41", "500")
  tab.click("Add a till")
  enter(tab, "R100 notes", "1")
  enter(tab, "Sales", "600")
  tab
}

// The texts of all that a selector matches, with ordinary spaces between the thousands.
pub fn shown(tab: BrowserTab, selector: Str) -> List<Text> {
  tab.texts(css(selector)).map(text => text.replace("\u{a0}", " "))
}

pub fn open_till(tab: BrowserTab, number: Int) {
  tab.click(css(".till-picker [role=tab]:nth-of-type({number})"))
}

pub fn open_step(tab: BrowserTab, label: Str) { tab.click(role(:tab, label)) }

pub const safe_tick = "That's every bag in the safe"

pub fn add_to_safe(tab: BrowserTab, number: Str, amount: Str) {
  open_step(tab, "Safe")
  tab.click("Add a bag")
  row = tab.count(css(".transfer"))
  enter(tab, "Bag number of bag {row}", number)
  enter(tab, "Bag {row}", amount)
}

// Accepts the suggestion on this card, counting from 1 at the top.
pub fn accept_card(tab: BrowserTab, number: Int) {
  tab.click(css(".suggestion:nth-of-type({number}) .accept"))
  tab.click("Yes, make the change")
}

pub fn take_back(tab: BrowserTab) {
  open_step(tab, "Explain")
  tab.click("Take back")
}

// Each change that's suggested, with what it would leave.
pub fn offered(tab: BrowserTab) -> List<Text> {
  open_step(tab, "Explain")
  shown(tab, ".fix")
}

pub fn deposit(tab: BrowserTab) -> Text {
  open_step(tab, "Slip")
  shown(tab, ".total dd")[0]
}

// What the slip says of each correction that was accepted.
pub fn corrections(tab: BrowserTab) -> List<Text> {
  open_step(tab, "Slip")
  shown(tab, ".corrections li")
}

pub const remark = "Its figures have been changed again since."

// What the slip states below its table of drawers.
pub fn statement(tab: BrowserTab) -> List<Text> {
  open_step(tab, "Slip")
  shown(tab, ".statement > *")
}

// The slip's lines for sealed bags, each with its amount.
pub fn banked_bags(tab: BrowserTab) -> List<Text> {
  open_step(tab, "Slip")
  (names, amounts) = (shown(tab, ".deposit dt"), shown(tab, ".deposit dd"))
  List.filled_by(names.size, row => "{names[row]}: {amounts[row]}")[3..names.size - 2]
}

pub fn ask_to_close(tab: BrowserTab) {
  open_step(tab, "Slip")
  tab.click("Close the day…")
}

pub fn close_day(tab: BrowserTab) {
  ask_to_close(tab)
  tab.click("Close the day")
  expect becomes_true(5s, () => tab.is_visible("What's in the drawer"))
}

pub fn open_last_slip(tab: BrowserTab) {
  open_step(tab, "Past days")
  expect becomes_true(5s, () => tab.is_visible(css(".past-days .link")))
  tab.click(css(".past-days .link"))
}

pub fn open_slip(tab: BrowserTab, date: Str) {
  open_step(tab, "Past days")
  expect becomes_true(5s, () => tab.is_visible(css(".past-days .link", text: date)))
  tab.click(css(".past-days .link", text: date))
}

pub fn ask_to_reopen(tab: BrowserTab, date: Str) {
  open_slip(tab, date)
  tab.click("Reopen this day")
}

pub fn reopen_this_day(tab: BrowserTab) {
  tab.click("Reopen this day")
  tab.click("Reopen")
}

// Each row of By cashier, such as "Sipho, 1, Balanced".
pub fn cashier_rows(tab: BrowserTab) -> List<Text> {
  open_step(tab, "Past days")
  expect becomes_true(5s, () => tab.is_visible("By cashier"))
  shown(tab, ".by-cashier tbody tr > *").chunks(3).map(cells => cells.join(", "))
}
