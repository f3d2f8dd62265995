import test_tabs { css, open_tab }
import ./page_helpers {
  accept_card, add_to_safe, close_day, corrections, deposit, enter, offered, open_blank_form,
  open_step, open_till, safe_tick, shown, statement,
}

with test_tabs

test "the first visit shows an example day, which gives way to a blank form for good" {
  tab = open_tab("/")
  expect shown(tab, ".verdict")
    == ["R2 000.00 over", "R2 000.00 short", "R180.00 short", "R13.70 short"]
  expect tab.is_visible("This is an example day.")
  tab.click("Start my own cash-up")
  tab.reload()
  expect shown(tab, ".verdict") == ["Nothing entered"]
  expect not tab.is_visible("This is an example day.")
}

test "the example day is cashed up as README.md shows" {
  set_time_limit(120s)
  tab = open_tab("/")
  for (number, amount) in [("4471", "3000"), ("4472", "2500"), ("4473", "2000"), ("4474", "2000")] {
    add_to_safe(tab, number, amount)
  }

  tab.click(safe_tick)
  expect tab.is_visible("The safe was checked, and agrees with the tills.")
  expect offered(tab) == [
    "Till 1 Remove bag 4473, R2 000.00 R2 000.00 over → Balanced",
    "Till 2 Add bag 4473, R2 000.00 R2 000.00 short → Balanced",
    "Till 3 Card total: R6 138.75 → R6 318.75 R180.00 short → Balanced",
  ]
  expect shown(tab, ".totals dd") == ["R2 193.70", "R2 000.00"]
  for _ in 0..2 { accept_card(tab, 1) }

  expect tab.is_visible("No other mistake fits")
  open_step(tab, "Float")
  expect shown(tab, ".division")[0] == "Leave R1 000.00 and bank R4 639.30"
  expect tab.has_text(css(".float:nth-of-type(4) .caution"), "Running low on")

  expect deposit(tab) == "R22 430.30" and shown(tab, ".subtotal dd") == ["R12 930.30", "R9 500.00"]
  expect corrections(tab).size == 2 and statement(tab) == ["Unexplained shortage: R13.70"]
  close_day(tab)
  for number in 1..=4 {
    open_till(tab, number)
    expect tab.value("Opening float") == "1\u{a0}000.00"
  }
}

test "an example that has been typed over is only cleared once the clerk agrees" {
  tab = open_tab("/")
  enter(tab, "Sales", "400")
  tab.click("Start my own cash-up")
  tab.click("Cancel")
  expect tab.value("Sales") == "400.00"
  tab.click("Start my own cash-up")
  tab.click("Clear it")
  expect shown(tab, ".verdict") == ["Nothing entered"]
  tab.click("Undo")
  expect tab.value("Sales") == "400.00"
}

test "Undo takes back one entry at a time, and Redo makes it again" {
  tab = open_blank_form()
  enter(tab, "R50 notes", "4")
  enter(tab, "R50 notes", "40")
  enter(tab, "R50 notes", "20+20")
  tab.click("Undo")
  expect tab.value("R50 notes") == "4"
  tab.click("Undo")
  expect tab.value("R50 notes") == ""
  tab.click("Redo")
  tab.reload()
  expect tab.value("R50 notes") == "4"
}

test "Undo can't erase what another tab has entered" {
  (first, second) = (open_blank_form(), open_tab("/"))
  enter(first, "R50 notes", "4")
  expect not first.is_disabled("Undo")
  enter(second, "Sales", "200")
  expect first.is_disabled("Undo") and shown(first, ".verdict") == ["Balanced"]
}

// After a save fails, a tab stops hearing the others until it has saved again.
test "Undo can't erase another tab's entry that this one never heard of" {
  (first, second) = (open_blank_form(), open_tab("/"))
  first.set_storage_full(true)
  enter(first, "R50 notes", "4")
  first.set_storage_full(false)
  enter(second, "Sales", "200")
  first.click("Undo")
  second.reload()
  expect second.value("Sales") == "200.00"
}

test "every screen fits a phone" {
  tab = open_tab("/")
  tab.resize(360, 740)
  for step in ["Count", "Safe", "Explain", "Float", "Slip", "Past days"] {
    open_step(tab, step)
    expect not tab.overflows_horizontally(css("html"))
    expect not tab.overflows_horizontally(css(".steps"))
  }
}

test "a saved day that can't be read isn't passed over in silence" {
  tab = open_blank_form()
  tab.store(:unsent, "cash-up", `{"tills": []}`)
  tab.reload()
  expect tab.has_text(css(".alert"), "couldn't be read")
}

test "no run of clicks and entries breaks the page" {
  set_time_limit(120s)
  tab = open_tab("/")
  tab.run_random_steps(150)
  open_step(tab, "Slip")
  expect tab.is_visible("Total deposit")
}
