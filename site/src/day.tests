import json
import test_tabs { BrowserTab, open_tab }
import ./page_helpers {
  ask_to_close, close_day, enter, open_slip, open_step, open_till, reopen_this_day,
}

with test_tabs

// The controls that put a whole form, till, bag or heading in the place of the one that's showing.
type Control =
  | undo
  | redo
  | start_own
  | remove_till
  | remove_bag
  | bag_number
  | bag_amount
  | remove_safe_bag
  | safe_bag_number
  | safe_bag_amount
  | heading
  | close
  | reopen

fn operate(tab: BrowserTab, control: Control) {
  match control {
    :undo => tab.click("Undo")
    :redo => tab.click("Redo")
    :start_own => {
      tab.click("Start my own cash-up")
      tab.click("Clear it")
    }
    :remove_till => {
      open_till(tab, 4)
      tab.click("Remove Till 4")
      tab.click("Remove")
    }
    :remove_bag => tab.click("Remove transfer 1")
    :bag_number => enter(tab, "Bag number of transfer 1", "7")
    :bag_amount => enter(tab, "Transfer 1", "70")
    :remove_safe_bag => {
      open_step(tab, "Safe")
      tab.click("Remove bag 1")
    }
    :safe_bag_number => {
      open_step(tab, "Safe")
      enter(tab, "Bag number of bag 1", "7")
    }
    :safe_bag_amount => {
      open_step(tab, "Safe")
      enter(tab, "Bag 1", "70")
    }
    :heading => {
      open_step(tab, "Slip")
      enter(tab, "Store", "Corner Shop")
    }
    :close => {
      ask_to_close(tab)
      tab.click("Close the day")
    }
    :reopen => {
      open_slip(tab, "1 March 2027")
      reopen_this_day(tab)
    }
  }
}

fn saved_form(tab: BrowserTab) -> Sheet {
  json.decode<Sheet>(tab.stored(:unsent, "cash-up") else panic("the form has been saved"))
}

test "no control in a tab that has fallen behind erases what another tab has saved" {
  set_time_limit(120s)
  control = each(Control.all)
  tab = open_tab("/")
  close_day(tab)
  open_step(tab, "Safe")
  tab.click("Add a bag")
  open_step(tab, "Count")
  tab.click("Add a transfer")
  enter(tab, "Sales", "10")
  tab.click("Undo")

  var newer = saved_form(tab)
  newer.heading.seal = "A7"
  newer.tills[0].transfers[0] = Transfer { number: "88", amount: 800 }
  newer.safe.bags[0] = Transfer { number: "88", amount: 800 }
  newer.tills[3].figures.sales = 600
  tab.store(:unsent, "cash-up", json.encode(newer), is_heard: false)

  operate(tab, control)
  expect saved_form(tab).tills == newer.tills and saved_form(tab).heading.seal == "A7"

  // Nor can Undo then go back to a form from before the tab caught up.
  if tab.is_enabled("Undo") { tab.click("Undo") }
  expect saved_form(tab) == newer
}
