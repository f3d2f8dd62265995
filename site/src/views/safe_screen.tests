import test_tabs { BrowserTab, css, open_tab }
import ../page_helpers {
  add_to_safe, close_day, enter, open_blank_form, open_last_slip, open_step, safe_tick,
}

with test_tabs

fn is_empty_and_unticked(tab: BrowserTab) -> Bool {
  open_step(tab, "Safe")
  tab.count(css(".transfer")) == 0 and not tab.is_checked(safe_tick)
}

test "Safe comes between Count and Explain, and isn't filled in from the example's tills" {
  tab = open_tab("/")
  expect tab.texts(css(".steps [role=tab]"))[..2] == ["Count", "Safe"]
  tab.click("Check the safe")
  expect tab.is_visible("What's in the safe") and is_empty_and_unticked(tab)
  tab.click("Explain the differences")
  expect tab.is_visible("What might have happened")
}

test "a bag is entered as a transfer is, and only removed once the clerk agrees" {
  tab = open_blank_form()
  open_step(tab, "Safe")
  tab.click("Add a bag")
  expect tab.is_focused("Bag number of bag 1")
  enter(tab, "Bag number of bag 1", " 58 ")
  expect tab.is_focused("Bag 1")
  enter(tab, "Bag 1", "400+100")
  expect tab.is_focused("Add a bag")
  enter(tab, "Bag 1", "1,234")
  expect tab.value("Bag number of bag 1") == "58" and tab.value("Bag 1") == "500.00"
  expect tab.has_text(css(".toasts"), "“1,234” wasn't entered for Bag 1.")

  add_to_safe(tab, "59", "700")
  tab.click("Remove bag 1")
  expect tab.is_visible("Remove the bag of R500.00?")
  tab.click("Cancel")
  expect tab.count(css(".transfer")) == 2
  tab.click("Remove bag 1")
  tab.click("Remove")
  expect tab.count(css(".transfer")) == 1 and tab.value("Bag 1") == "700.00"
}

test "later edits keep the tick, and saving and Undo cover both the list and the tick" {
  tab = open_blank_form()
  open_step(tab, "Safe")
  tab.click(safe_tick)
  tab.click("Undo")
  expect not tab.is_checked(safe_tick)
  tab.click("Redo")
  add_to_safe(tab, "58", "500")
  enter(tab, "Bag 1", "600")
  tab.click("Undo")
  tab.reload()
  open_step(tab, "Safe")
  expect tab.is_checked(safe_tick) and tab.value("Bag 1") == "500.00"

  tab.click(safe_tick)
  expect not tab.is_checked(safe_tick) and tab.value("Bag 1") == "500.00"
}

test "a new day's safe is empty and unticked, and a reopened day has its own back" {
  tab = open_blank_form()
  add_to_safe(tab, "58", "500")
  tab.click(safe_tick)
  close_day(tab)
  expect is_empty_and_unticked(tab)

  open_last_slip(tab)
  tab.click("Reopen this day")
  tab.click("Reopen")
  open_step(tab, "Safe")
  expect tab.is_checked(safe_tick) and tab.value("Bag number of bag 1") == "58"
}

test "two tabs can enter bags at once, and removing one that has gone doesn't take the next" {
  (tab, other) = (open_blank_form(), open_tab("/"))
  add_to_safe(tab, "58", "500")
  add_to_safe(other, "59", "700")
  tab.click("Remove bag 1")
  other.click("Remove bag 1")
  other.click("Remove")
  tab.click("Remove")
  expect tab.count(css(".transfer")) == 1 and tab.value("Bag number of bag 1") == "59"
}
