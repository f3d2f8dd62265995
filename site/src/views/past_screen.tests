import test_tabs { BrowserTab, becomes_true, css, open_tab, wait }
import ../page_helpers {
  ask_to_close, ask_to_reopen, cashier_rows, close_day, enter, enter_day, enter_till,
  open_blank_form, open_last_slip, open_slip, open_step, reopen_this_day, shown, store_slip,
}

with test_tabs

// The drawer is R50 short, and can only make R850 of its R900 float.
fn open_small_day() -> BrowserTab {
  tab = open_blank_form()
  enter(tab, "R200 notes", "7")
  enter(tab, "R50 notes", "1")
  enter(tab, "Sales", "1500")
  open_step(tab, "Float")
  enter(tab, "Float for each till", "900")
  open_step(tab, "Slip")
  enter(tab, "Trading day", "2027-02-28")
  enter(tab, "Cash clerk", "Zanele")
  tab
}

test "closing files the slip, and opens the next day with what was left in the drawer" {
  tab = open_small_day()
  close_day(tab)
  expect tab.value("Opening float") == "850.00" and tab.value("R200 notes") == ""
  expect tab.is_visible("1 March 2027") and tab.is_disabled("Undo")

  tab.reload()
  open_step(tab, "Past days")
  expect becomes_true(5s, () => tab.is_visible("28 February 2027"))
  expect shown(tab, ".past-days tbody tr > *")
    == ["28 February 2027", "Zanele", "R600.00", "R50.00", "–"]
  tab.click("28 February 2027")
  expect shown(tab, ".drawers tbody tr > *")
    == ["Till 1", "", "R1 500.00", "R1 450.00", "R850.00", "R50.00 short"]
  expect shown(tab, ".statement > *") == ["Unexplained shortage: R50.00"]
}

test "the clerk is told what's unexplained or uncounted before closing, and can decline" {
  tab = open_small_day()
  ask_to_close(tab)
  expect tab.has_text(css("dialog"), "Till 1: R50.00 short.")
  tab.click("Cancel")
  open_step(tab, "Past days")
  expect tab.is_visible("When you close a day, its slip is kept here.")

  close_day(tab)
  enter(tab, "Sales", "50")
  ask_to_close(tab)
  expect tab.has_text(css("dialog"), "Till 1: Not counted yet.")
}

test "the clerk is told before a second slip is filed for one date" {
  warning = "Past days already has a slip for this date"
  tab = open_small_day()
  close_day(tab)
  ask_to_close(tab)
  expect not tab.has_text(css("dialog"), warning)
  tab.click("Cancel")
  enter(tab, "Trading day", "2027-02-28")
  ask_to_close(tab)
  expect tab.has_text(css("dialog"), warning)
  tab.click("Close the day")
  expect becomes_true(5s, () => tab.is_visible("What's in the drawer"))
  expect past_days(tab) == ["28 February 2027", "28 February 2027"]
}

test "only the latest day can be reopened, and it comes back as it was" {
  tab = open_small_day()
  close_day(tab)
  enter(tab, "R10 notes", "85")
  close_day(tab)
  open_step(tab, "Past days")
  expect shown(tab, ".past-days .link") == ["1 March 2027", "28 February 2027"]
  tab.click("28 February 2027")
  expect not tab.is_visible("Reopen this day")

  tab.click("All past days")
  tab.click("1 March 2027")
  reopen_this_day(tab)
  expect tab.value("R10 notes") == "85"
  open_step(tab, "Past days")
  expect shown(tab, ".past-days .link") == ["28 February 2027"]
}

test "two tabs that close the same day file it once" {
  (first, second) = (open_small_day(), open_tab("/"))
  ask_to_close(second)
  close_day(first)
  second.click("Close the day")
  expect becomes_true(5s, () => second.has_text(css(".toasts"), "The day wasn't closed."))
  open_step(second, "Past days")
  expect shown(second, ".past-days .link") == ["28 February 2027"]
  expect first.is_visible("1 March 2027")
}

test "a day that can't be stored stays open" {
  tab = open_small_day()
  ask_to_close(tab)
  tab.set_storage_full(true)
  tab.click("Close the day")
  expect becomes_true(5s, () => tab.has_text(css(".toasts"), "The day wasn't closed."))
  expect shown(tab, ".total dd") == ["R600.00"]
}

fn past_days(tab: BrowserTab) -> List<Text> {
  tab.reload()
  open_step(tab, "Past days")
  expect becomes_true(5s, () => tab.count(css(".past-days .link")) > 0)
  shown(tab, ".past-days .link")
}

test "a day isn't reopened if another tab closes the next one while the clerk is being asked" {
  (tab, other) = (open_small_day(), open_tab("/"))
  close_day(tab)
  ask_to_reopen(tab, "28 February 2027")
  close_day(other)
  tab.click("Reopen")
  expect tab.is_visible("2 March 2027")
  expect past_days(tab) == ["1 March 2027", "28 February 2027"]
}

test "a day that two tabs ask to reopen is reopened once, and keeps what's entered in it" {
  (tab, other) = (open_small_day(), open_tab("/"))
  close_day(tab)
  close_day(tab)
  ask_to_reopen(tab, "1 March 2027")
  ask_to_reopen(other, "1 March 2027")
  tab.click("Reopen")
  enter(tab, "R10 notes", "85")
  other.click("Reopen")
  expect other.has_text(css(".toasts"), "The day wasn't reopened")
  expect tab.value("R10 notes") == "85" and past_days(tab) == ["28 February 2027"]
}

test "a day keeps its slip if it's reopened and the form can't be saved" {
  tab = open_small_day()
  close_day(tab)
  ask_to_reopen(tab, "28 February 2027")
  tab.set_storage_full(true)
  tab.click("Reopen")
  tab.set_storage_full(false)
  expect past_days(tab) == ["28 February 2027"]
}

test "a reopening that can't be saved leaves the form as it was, so the day isn't filed twice" {
  tab = open_small_day()
  close_day(tab)
  enter(tab, "R10 notes", "85")
  ask_to_reopen(tab, "28 February 2027")
  tab.set_storage_full(true)
  tab.click("Reopen")
  expect tab.has_text(css(".toasts"), "The day wasn't reopened")
  tab.set_storage_full(false)
  close_day(tab)
  expect past_days(tab) == ["1 March 2027", "28 February 2027"]
  tab.click("1 March 2027")
  expect shown(tab, ".deposit dd")[0] == "R850.00"
}

fn expect_no_reopening(tab: BrowserTab, date: Str) {
  open_slip(tab, date)
  expect not tab.is_visible("Reopen this day")
  expect tab.has_text(css("aside"), "Close that day first")
}

test "no other day can be reopened until a reopened one is closed, in any tab and on any date" {
  set_time_limit(120s)
  tab = open_blank_form()
  enter_day(tab, "2027-01-04", [("Sipho", "1220")])
  close_day(tab)
  enter_day(tab, "2027-01-05", [("Sipho", "1250")])
  close_day(tab)
  open_slip(tab, "5 January 2027")
  reopen_this_day(tab)
  expect_no_reopening(tab, "4 January 2027")
  tab.reload()
  expect_no_reopening(tab, "4 January 2027")

  open_step(tab, "Slip")
  enter(tab, "Trading day", "2027-01-06")
  expect_no_reopening(open_tab("/"), "4 January 2027")
  enter(tab, "Trading day", "2027-01-05")

  close_day(tab)
  expect past_days(tab) == ["5 January 2027", "4 January 2027"]
  expect cashier_rows(tab) == ["Sipho, 2, R70.00 short"]
  open_slip(tab, "5 January 2027")
  reopen_this_day(tab)
  expect tab.value("Sales") == "1\u{a0}250.00"
}

// The form and the slips are saved apart, so closing or reopening can be left half done.
type Mishap = full_disk | form_is_not_saved | tab_is_killed

test "whatever goes wrong in closing or reopening, each day ends up filed just once" {
  set_time_limit(120s)
  (is_reopening, mishap) = (each(false, true), each(Mishap.all))
  tab = open_tab("/")
  enter(tab, "Cashier", "Lerato")
  first_day = tab.stored(:unsent, "cash-up")?.replace(`"is_reopened":false`, `"is_reopened":true`)
  close_day(tab)
  second_day = tab.stored(:unsent, "cash-up") else panic("closing saves the form")

  // Once a save has failed, the form isn't saved over another tab's until the page is reloaded.
  if mishap == :form_is_not_saved {
    tab.set_storage_full(true)
    enter(tab, "Sales", "10")
    tab.set_storage_full(false)
    tab.store(:unsent, "cash-up", second_day.replace("Protea", "Aloe"))
  }

  if is_reopening { ask_to_reopen(tab, "1 March 2027") } else { ask_to_close(tab) }
  tab.set_storage_full(mishap == :full_disk)

  // Killed half way, either one leaves the day both filed and on the form.
  is_killed = mishap == :tab_is_killed
  tab.click(
    if not is_reopening { "Close the day" } else if is_killed { "Cancel" } else { "Reopen" }
  )
  wait(1s)
  if is_killed {
    tab.store(:unsent, "cash-up", if is_reopening { first_day } else { second_day })
  }

  tab.set_storage_full(false)
  if mishap != :full_disk { tab.reload() }
  while not tab.is_visible("3 March 2027") { close_day(tab) }

  expect past_days(tab) == ["2 March 2027", "1 March 2027"]
}

test "slips that can't be read aren't passed over in silence, and don't upset the order" {
  tab = open_small_day()
  close_day(tab)
  for serial in [1, 2] { store_slip(tab, serial, "damaged") }

  expect past_days(tab) == ["28 February 2027"]
  expect tab.has_text(css(".past-days"), "2 closed days couldn't be read")
  tab.click("28 February 2027")
  expect not tab.is_visible("Reopen this day")

  close_day(tab)
  ask_to_reopen(tab, "1 March 2027")
  expect tab.is_visible("Reopen this day?")
}

test "leaving the example keeps the store's own past days" {
  tab = open_small_day()
  close_day(tab)

  // The example comes back when the saved form can't be read.
  tab.store(:unsent, "cash-up", "damaged")
  expect past_days(tab) == ["28 February 2027"]
  open_step(tab, "Slip")
  enter(tab, "Store", "Corner Shop")
  tab.click("Start my own cash-up")
  tab.click("Clear it")
  expect past_days(tab) == ["28 February 2027"]
}

test "a past day is listed with its whole deposit, and with its shortage and surplus apart" {
  tab = open_tab("/")
  close_day(tab)
  open_step(tab, "Past days")
  expect shown(tab, ".past-days tbody tr > *")[2..] == ["R22 430.30", "R2 193.70", "R2 000.00"]
}

test "days that were entered over the example and closed aren't deleted by one click" {
  tab = open_tab("/")
  enter(tab, "Sales", "4000")
  close_day(tab)
  tab.click("Start my own cash-up")
  tab.click("Cancel")
  expect past_days(tab) == ["1 March 2027"]
  expect tab.is_visible("2 March 2027")
}

test "example days don't stay among the store's own" {
  tab = open_tab("/")
  close_day(tab)
  open_step(tab, "Past days")
  expect tab.count(css(".past-days .link")) == 1
  tab.click("Start my own cash-up")
  tab.click("Clear it")
  open_step(tab, "Past days")
  expect tab.count(css(".past-days .link")) == 0
}

test "a reopened example is cleared after a yes, and the clerk's own day can then be reopened" {
  tab = open_tab("/")
  close_day(tab)
  open_last_slip(tab)
  reopen_this_day(tab)
  tab.click("Start my own cash-up")
  tab.click("Clear it")
  enter_till(tab, "1220")
  close_day(tab)
  open_step(tab, "Past days")
  expect shown(tab, ".past-days tbody tr > *") == ["1 March 2027", "", "R200.00", "R20.00", "–"]

  open_last_slip(tab)
  reopen_this_day(tab)
  expect shown(tab, ".verdict") == ["R20.00 short"]
}
