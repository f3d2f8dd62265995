import json
import test_tabs { BrowserTab, becomes_true, css, open_tab }
import ../helpers { bag, checked_day, day_on, till_with, worked_by }
import ../page_helpers {
  accept_card, cashier_rows, close_day, enter_day, open_blank_form, open_day, open_last_slip,
  open_step, open_with_slips, reopen_this_day, shown, slip_file, store_slip,
}
import ../sheet { Sheet }
import ../till { Till }

with test_tabs

fn months(tab: BrowserTab) -> List<Text> { shown(tab, ".by-cashier option") }

fn open_with_closed(days: List<Sheet>) -> BrowserTab {
  open_with_slips(days.map(day => json.encode(Slip(day))))
}

test "the example counts once it's closed, not while it's reopened, and then as it was corrected" {
  tab = open_tab("/")
  open_step(tab, "Past days")
  expect becomes_true(5s, () => tab.is_visible("When you close a day, its slip is kept here."))
  expect not tab.is_visible("By cashier")

  close_day(tab)
  expect cashier_rows(tab) == [
    "Sipho, 1, R2 000.00 short",
    "Fatima, 1, R180.00 short",
    "Pieter, 1, R13.70 short",
    "Thandi, 1, R2 000.00 over",
  ]
  expect shown(tab, ".by-cashier thead th") == ["Cashier", "Drawers", "Difference"]

  open_last_slip(tab)
  reopen_this_day(tab)
  open_step(tab, "Past days")
  expect not tab.is_visible("By cashier")

  open_step(tab, "Explain")
  accept_card(tab, 1)
  accept_card(tab, 1)
  close_day(tab)
  expect cashier_rows(tab) == [
    "Pieter, 1, R13.70 short",
    "Fatima, 1, Balanced",
    "Sipho, 1, Balanced",
    "Thandi, 1, Balanced",
  ]
}

test "a month adds up its closed days, and the table opens on the latest month that has one" {
  set_time_limit(120s)
  january: List<Text> = ["Pieter, 2, R33.70 short", "Thandi, 2, R5.00 over"]
  tab = open_blank_form()
  enter_day(tab, "2027-01-04", [("Pieter", "1220"), ("Thandi", "1195")])
  close_day(tab)
  enter_day(tab, "2027-01-05", [("Thandi", "1200"), ("PIETER", "1213.70")])
  close_day(tab)
  expect cashier_rows(tab) == january

  enter_day(tab, "2027-02-01", [("Pieter", "1250"), ("Thandi", "1200")])
  expect cashier_rows(tab) == january and months(tab) == ["January 2027"]

  close_day(tab)
  tab.reload()
  expect cashier_rows(tab) == ["Pieter, 1, R50.00 short", "Thandi, 1, Balanced"]
  expect months(tab) == ["February 2027", "January 2027"] and tab.value("Month") == "2027-02"
  tab.type("Month", "January 2027")
  expect cashier_rows(tab) == january
}

test "two tills are two drawers, both slips of a date count, and the nameless share a row" {
  tab = open_blank_form()
  enter_day(tab, "2027-01-04", [("Sipho", "1210"), ("Sipho", "1215"), ("", "1240")])
  tab.click("Add a till")
  close_day(tab)
  expect cashier_rows(tab) == ["No name, 1, R40.00 short", "Sipho, 2, R25.00 short"]

  tab.store(:unsent, "cash-up", json.encode(day_on("2027-01-04", [worked_by("Sipho", 1_220)])))
  close_day(tab)
  expect cashier_rows(tab) == ["Sipho, 3, R45.00 short", "No name, 1, R40.00 short"]
}

test "a bag that's missing from the safe is in the list of days, but isn't the cashier's" {
  tab = open_day(
    checked_day([Till { ..till_with(2_700, [bag("43", 1_500)]), cashier: "Fatima" }], [])
  )
  close_day(tab)
  expect cashier_rows(tab) == ["Fatima, 1, Balanced"]
  expect shown(tab, ".past-days .verdict") == ["R1 500.00"]
  expect tab.has_text(css(".by-cashier p"), "The safe's own differences are no cashier's")
}

test "a cashier who was short one day and as much over the next isn't called balanced" {
  tab = open_with_closed([
    day_on("2027-01-04", [worked_by("Pieter", 1_220), worked_by("Anna", 1_210)]),
    day_on("2027-01-05", [worked_by("Pieter", 1_180)]),
  ])

  expect cashier_rows(tab) == ["Pieter, 2, R20.00 short and R20.00 over", "Anna, 1, R10.00 short"]
}

test "a slip from before the Safe step counts, and one that can't be read is only warned of" {
  tab = open_with_slips(["damaged"])
  open_step(tab, "Past days")
  expect becomes_true(5s, () => tab.has_text(css(".past-days"), "1 closed day couldn't be read"))
  expect not tab.is_visible("By cashier")

  earlier = json.encode(Slip(day_on("2026-12-31", [worked_by("Pieter", 1_220)])))
    .replace(`,"reports_on_safe":true`, "")
    .replace(`"safe":{"bags":[],"is_checked":false},`, "")
  expect not earlier.contains("safe")
  store_slip(tab, 1, earlier)
  expect cashier_rows(tab) == ["Pieter, 1, R20.00 short"] and months(tab) == ["December 2026"]
  expect tab.has_text(css(".past-days"), "1 closed day couldn't be read")
}

test "a month with nothing entered can be chosen, and says so" {
  tab = open_with_closed([day_on("2027-01-04", [Till { cashier: "Anna" }])])
  expect cashier_rows(tab).is_empty()
    and tab.is_visible("Nothing was entered on any till this month.")
  expect months(tab) == ["January 2027"]
}

test "every cashier is shown, however many there are" {
  days = List.filled_by(
    2,
    day => day_on(
      "2027-01-04",
      List.filled_by(60, till => worked_by("Temp {day * 60 + till + 1}", 1_200)),
    ),
  )

  expect cashier_rows(open_with_closed(days))
    == List.filled_by(120, row => "Temp {row + 1}, 1, Balanced")
}

// February was closed first, so January's is the day that can be reopened.
fn open_two_months() -> BrowserTab {
  open_with_closed([
    day_on("2027-02-01", [worked_by("Thandi", 1_195)]),
    day_on("2027-01-31", [worked_by("Pieter", 1_220)]),
  ])
}

fn all_saved(tab: BrowserTab) -> List<Text?> {
  slips = [0, 1].map(serial => tab.stored_file(slip_file(serial))?.text())
  slips + [tab.stored(:unsent, "cash-up")]
}

test "choosing a month changes neither the list of days nor anything that's saved" {
  tab = open_two_months()
  saved = all_saved(tab)
  expect saved.all(it => it is not none) and cashier_rows(tab) == ["Thandi, 1, R5.00 over"]
  days = shown(tab, ".past-days tbody tr")
  tab.type("Month", "January 2027")
  expect cashier_rows(tab) == ["Pieter, 1, R20.00 short"]
  expect shown(tab, ".past-days tbody tr") == days and all_saved(tab) == saved
}

test "the chosen month outlasts a look at a slip, but not another tab's reopening its only day" {
  tab = open_two_months()
  expect cashier_rows(tab) == ["Thandi, 1, R5.00 over"]
  tab.type("Month", "January 2027")
  tab.click("31 January 2027")
  tab.click("All past days")
  expect cashier_rows(tab) == ["Pieter, 1, R20.00 short"] and tab.value("Month") == "2027-01"

  other = open_tab("/")
  expect cashier_rows(other) == ["Thandi, 1, R5.00 over"]
  other.click("31 January 2027")
  reopen_this_day(other)
  expect becomes_true(5s, () => months(tab) == ["February 2027"])
  expect cashier_rows(tab) == ["Thandi, 1, R5.00 over"] and tab.value("Month") == "2027-02"
}

test "the table fits a phone, with a long name and both differences" {
  name = "Nomvula Mahlangu-van der Westhuizen"
  tab = open_with_closed([day_on("2027-09-04", [worked_by(name, 23_400), worked_by(name, 10)])])
  tab.resize(360, 740)
  expect cashier_rows(tab) == ["{name}, 2, R22 200.00 short and R1 190.00 over"]
  expect not tab.overflows_horizontally(css("html"))
  cell = tab.bounding_box(css(".by-cashier tbody tr > :last-child"))
  expect cell.x + cell.width <= 360
}
