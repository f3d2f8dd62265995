// Steps and questions that the page tests share.
import json
import test_tabs { BrowserTab, becomes_true, css, open_tab, role }
import ./sheet { Sheet }

pub fn open_blank_form() -> BrowserTab {
  tab = open_tab("/")
  tab.click("Start my own cash-up")
  tab
}

pub fn open_day(saved: Sheet) -> BrowserTab {
  tab = open_tab("/")
  tab.store(:unsent, "cash-up", json.encode(saved))
  tab
}

pub fn enter(tab: BrowserTab, label: Str, text: Str) {
  tab.type(label, text)
  tab.press("enter")
}

// Till 1 lists bag 41, which came from Till 2. So the first is R500 over, and the second R500
// short.
pub fn open_misfiled_day() -> BrowserTab {
  tab = open_blank_form()
  enter(tab, "R200 notes", "4")
  enter(tab, "Sales", "800")
  tab.click("Add a transfer")
  enter(tab, "Bag number of transfer 1", "41")
  enter(tab, "Transfer 1", "500")
  tab.click("Add a till")
  enter(tab, "R100 notes", "1")
  enter(tab, "Sales", "600")
  tab
}

// The texts of all that a selector matches, with ordinary spaces between the thousands.
pub fn shown(tab: BrowserTab, selector: Str) -> List<Text> {
  tab.texts(css(selector)).map(text => text.replace("\u{a0}", " "))
}

pub fn open_till(tab: BrowserTab, number: Int) {
  tab.click(css(".till-picker [role=tab]:nth-of-type({number})"))
}

pub fn open_step(tab: BrowserTab, label: Str) { tab.click(role(:tab, label)) }

pub const safe_tick = "That's every bag in the safe"

pub fn add_to_safe(tab: BrowserTab, number: Str, amount: Str) {
  open_step(tab, "Safe")
  tab.click("Add a bag")
  row = tab.count(css(".transfer"))
  enter(tab, "Bag number of bag {row}", number)
  enter(tab, "Bag {row}", amount)
}

// Accepts the suggestion that's at the top of the list.
pub fn accept_first(tab: BrowserTab) {
  tab.click(css(".suggestion:first-of-type .accept"))
  tab.click("Yes, make the change")
}

// The slip's lines for sealed bags, each with its amount.
pub fn banked_bags(tab: BrowserTab) -> List<Text> {
  open_step(tab, "Slip")
  (names, amounts) = (shown(tab, ".deposit dt"), shown(tab, ".deposit dd"))
  List.filled_by(names.size, row => "{names[row]}: {amounts[row]}")[3..names.size - 2]
}

pub fn ask_to_close(tab: BrowserTab) {
  open_step(tab, "Slip")
  tab.click("Close the day…")
}

pub fn close_day(tab: BrowserTab) {
  ask_to_close(tab)
  tab.click("Close the day")
  expect becomes_true(5s, () => tab.is_visible("What's in the drawer"))
}

pub fn open_last_slip(tab: BrowserTab) {
  open_step(tab, "Past days")
  expect becomes_true(5s, () => tab.is_visible(css(".past-days .link")))
  tab.click(css(".past-days .link"))
}

// Each row of By cashier, such as "Sipho, 1, Balanced".
pub fn cashier_rows(tab: BrowserTab) -> List<Text> {
  open_step(tab, "Past days")
  expect becomes_true(5s, () => tab.is_visible("By cashier"))
  shown(tab, ".by-cashier tbody tr > *").chunks(3).map(cells => cells.join(", "))
}
