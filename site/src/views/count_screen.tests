import test_tabs { BrowserTab, css, open_tab }
import ../page_helpers {
  accept_card, add_transfer, enter, open_blank_form, open_misfiled_day, open_step, open_till, shown,
  take_back,
}

with test_tabs

test "a drawer is counted and set against its figures" {
  tab = open_blank_form()
  expect shown(tab, ".verdict") == ["Nothing entered"]
  enter(tab, "R200 notes", "6")
  enter(tab, "R20 notes", "10+5")
  enter(tab, "20c coins", "3")
  expect shown(tab, ".worth") == [
    "R1 200.00", "R0.00", "R0.00", "R300.00", "R0.00", "R0.00", "R0.00", "R0.00", "R0.00", "R0.60",
    "R0.00",
  ]
  expect shown(tab, ".drawer output") == ["R1 500.60"]
  expect shown(tab, ".verdict") == ["No sales entered"]

  enter(tab, "Opening float", "1000")
  enter(tab, "Sales", "R4 210,85")
  enter(tab, "Card total", "2400")
  enter(tab, "Cash back", "250")
  enter(tab, "Cash refunds", "40")
  enter(tab, "Cash rounding", ".25")
  tab.click("Add a transfer")
  enter(tab, "Transfer 1", "1000")
  expect shown(tab, ".reckoning dd") == ["R1 520.60", "R1 500.60", "R20.00 short"]

  enter(tab, "R20 notes", "16")
  expect shown(tab, ".verdict") == ["Balanced"]
  tab.reload()
  expect shown(tab, ".reckoning dd") == ["R1 520.60", "R1 520.60", "Balanced"]
}

test "Enter walks from the largest note to the smallest coin, and on through the figures" {
  tab = open_blank_form()
  tab.focus("R200 notes")
  for _ in 0..10 { tab.press("enter") }

  expect tab.is_focused("10c coins")
  for _ in 0..7 { tab.press("enter") }

  expect tab.is_focused("Add a transfer")
  tab.press("enter")
  expect tab.is_focused("Bag number of transfer 1")
}

test "an entry that can't be read is refused, and the field shows the figure that stands" {
  tab = open_blank_form()
  enter(tab, "Sales", "120")
  enter(tab, "Sales", "1,234")
  expect tab.value("Sales") == "120.00" and tab.attribute("Sales", "aria-invalid") == "true"
  expect tab.has_text(css(".toasts"), "“1,234” wasn't entered for Sales.")
  enter(tab, "R5 coins", "2.5")
  expect tab.value("R5 coins") == ""
  expect shown(tab, ".reckoning dd") == ["R120.00", "R0.00", "R120.00 short"]

  enter(tab, "Sales", "")
  expect tab.attribute("Sales", "aria-invalid") == "false"
  expect shown(tab, ".verdict") == ["Nothing entered"]
}

test "an entry stays with its till when the clerk moves on without pressing Enter" {
  tab = open_blank_form()
  tab.type("Sales", "75")
  tab.click("Add a till")
  expect tab.value("Sales") == ""
  tab.type("Cashier", "Lerato")
  open_till(tab, 1)
  expect tab.value("Sales") == "75.00"
  expect shown(tab, ".till-picker strong") == ["Till 1", "Till 2 Lerato"]
  expect shown(tab, ".verdict") == ["Not counted yet", "Nothing entered"]
}

test "a transfer or a till is only removed once the clerk agrees" {
  tab = open_blank_form()
  tab.click("Add a till")
  for number, amount in ["500", "700"] {
    tab.click("Add a transfer")
    enter(tab, "Transfer {number + 1}", amount)
  }

  tab.click("Remove transfer 1")
  tab.click("Cancel")
  expect shown(tab, ".reckoning dd")[0] == "−R1 200.00"
  tab.click("Remove transfer 1")
  tab.click("Remove")
  expect tab.value("Transfer 1") == "700.00" and tab.count(css(".transfer")) == 1

  tab.click("Remove Till 2")
  tab.click("Remove")
  expect shown(tab, ".till-picker strong") == ["Till 1"]
}

test "each entry of a number that one till repeats has a warning, once it has an amount" {
  tab = open_blank_form()
  for (number, amount) in [("7", "500"), ("8", "500"), ("7", "")] {
    add_transfer(tab, number, amount)
  }

  expect shown(tab, ".repeated").is_empty()
  enter(tab, "Transfer 3", "900")
  warning = "Bag 7 is listed more than once: R500.00 on Till 1, R900.00 on Till 1."
  expect shown(tab, ".repeated") == [warning, warning]
  expect shown(tab, ".transfer:has(#bag-0, #bag-2) + .repeated") == [warning, warning]
}

fn till_names(tab: BrowserTab) -> List<Text> { shown(tab, ".till-picker strong") }

test "a till that was given a bag by a suggestion stays until that's taken back" {
  tab = open_misfiled_day()
  open_step(tab, "Explain")
  accept_card(tab, 1)
  open_step(tab, "Count")
  tab.click("Remove Till 2")
  expect tab.has_text(css(".toasts"), "Till 2 can't be removed")
  expect not tab.is_visible("Remove Till 2?") and till_names(tab) == ["Till 1", "Till 2"]

  take_back(tab)
  open_step(tab, "Count")
  tab.click("Remove Till 2")
  tab.click("Remove")
  open_step(tab, "Slip")
  expect shown(tab, ".deposit dt")[3] == "Till 1, bag 41" and shown(tab, ".total dd") == ["R500.00"]
  expect shown(tab, ".statement > *") == ["Unexplained surplus: R500.00"]
  expect tab.count(css(".corrections")) == 0
}

test "a till isn't removed if another tab gives it a bag while the clerk is being asked" {
  (tab, other) = (open_misfiled_day(), open_tab("/"))
  tab.click("Remove Till 2")
  open_step(other, "Explain")
  accept_card(other, 1)
  tab.click("Remove")
  expect tab.has_text(css(".toasts"), "Till 2 can't be removed")
  expect shown(tab, ".verdict") == ["Balanced", "Balanced"]
}

test "a till isn't removed if another tab adds one after it while the clerk is being asked" {
  (tab, other) = (open_misfiled_day(), open_tab("/"))
  tab.click("Remove Till 2")
  other.click("Add a till")
  tab.click("Remove")
  expect tab.has_text(css(".toasts"), "the tills have been changed in another tab")
  expect till_names(tab) == ["Till 1", "Till 2", "Till 3"]
}

test "a till isn't removed if another tab enters its figures while the clerk is being asked" {
  (tab, other) = (open_blank_form(), open_tab("/"))
  tab.click("Add a till")
  tab.click("Remove Till 2")
  open_till(other, 2)
  enter(other, "Sales", "600")
  tab.click("Remove")
  expect shown(tab, ".verdict") == ["Nothing entered", "Not counted yet"]
  expect tab.has_text(css(".toasts"), "the tills have been changed in another tab")
}

test "removing a transfer doesn't take the next one, if another tab has removed it first" {
  (tab, other) = (open_tab("/"), open_tab("/"))
  tab.click("Remove transfer 1")
  other.click("Remove transfer 1")
  other.click("Remove")
  tab.click("Remove")
  expect tab.count(css(".transfer")) == 1 and tab.value("Bag number of transfer 1") == "4473"
}

test "two tabs can count different drawers at once" {
  (first, second) = (open_blank_form(), open_tab("/"))
  second.click("Add a till")
  first.type("R100 notes", "3")
  enter(second, "R100 notes", "8")
  first.press("enter")
  expect shown(second, ".drawer output") == ["R800.00"]
  open_till(second, 1)
  expect shown(second, ".drawer output") == ["R300.00"]
}

test "moving on to the next till puts the cursor in its first slot" {
  tab = open_tab("/")
  tab.click("Count Till 2")
  expect tab.is_focused("R200 notes") and tab.value("Cashier") == "Sipho"
}

test "a slot's pile grows with its count" {
  tab = open_blank_form()
  expect tab.count(css(".vacant")) == 11
  enter(tab, "R100 notes", "9")
  expect tab.count(css(".vacant")) == 10 and tab.count(css(".piece-r100")) == 3
}
