// What each screen says of a till that nobody opened.
import test_tabs { BrowserTab, css }
import ../helpers { day_on, worked_by }
import ../page_helpers {
  ask_to_close, cashier_rows, close_day, deposit, enter, open_day, open_last_slip, open_step,
  open_till, open_with_slips, remark, reopen_this_day, shown, statement,
}
import ../till { Figures, Till }

with test_tabs

const no_difference = "There is no unexplained difference in any drawer."
const not_used = "Till 2: Not used. Its float of R850.00 wasn't counted."

fn open_day_with_idle_till() -> BrowserTab {
  worked = Till { ..worked_by("Sipho", 0), figures: Figures { opening_float: 1_000, sales: 200 } }
  open_day(day_on("2027-01-04", [worked, Till { figures: Figures { opening_float: 850 } }]))
}

fn opening_floats(tab: BrowserTab) -> List<Text> {
  open_step(tab, "Count")
  var floats = List<Text>()
  for number in 1..=2 {
    open_till(tab, number)
    floats.push(tab.value("Opening float").replace("\u{a0}", " "))
  }

  floats
}

fn expect_idle_till_is_carried_over(tab: BrowserTab) {
  ask_to_close(tab)
  expect shown(tab, ".deposit dd") == ["R1 200.00", "R1 000.00", "R200.00", "R0.00", "R200.00"]
  expect shown(tab, ".statement > *") == [no_difference, not_used]
  expect tab.has_text(css("dialog"), not_used)
  tab.click("Cancel")

  close_day(tab)
  expect cashier_rows(tab) == ["Sipho, 1, Balanced"] and shown(tab, ".past-days .verdict") == []
  expect opening_floats(tab) == ["1 000.00", "850.00"]
}

test "a till with only a float isn't short, is named as not used, and keeps that float" {
  tab = open_day_with_idle_till()
  expect_idle_till_is_carried_over(tab)

  open_step(tab, "Slip")
  expect shown(tab, ".total dd") == ["R0.00"]
    and shown(tab, ".statement > *")
      == [no_difference, "Till 1: Not used. Its float of R1 000.00 wasn't counted.", not_used]
  close_day(tab)
  expect cashier_rows(tab) == ["Sipho, 1, Balanced"]
  expect opening_floats(tab) == ["1 000.00", "850.00"]
}

test "a till with a float and a count was used, and opens with what was counted" {
  tab = open_day_with_idle_till()
  open_till(tab, 2)
  enter(tab, "R100 notes", "8")
  expect statement(tab) == ["Unexplained shortage: R50.00", "Till 2: No sales entered."]
  close_day(tab)
  expect opening_floats(tab) == ["1 000.00", "800.00"]
}

test "a till with a float and sales was used, and is short until it's counted" {
  tab = open_day_with_idle_till()
  open_till(tab, 2)
  enter(tab, "Sales", "50")
  expect statement(tab) == ["Unexplained shortage: R900.00", "Till 2: Not counted yet."]
}

test "every screen calls an idle till not used, and none says to empty it" {
  tab = open_day_with_idle_till()
  open_till(tab, 2)
  expect shown(tab, ".verdict") == ["Balanced", "Not used"]
    and shown(tab, ".outcome dd") == ["Not used"]
  open_step(tab, "Explain")
  expect shown(tab, ".totals dd") == ["R0.00", "R0.00"]
  expect tab.is_visible("Every drawer that was used balances")
  enter(tab, "Remark on Till 2", "Being repaired")
  open_step(tab, "Float")
  expect shown(tab, ".division") == ["Leave R1 000.00 and bank R200.00"]
  expect tab.is_visible("Not used. Leave its float of R850.00 as it is.")
  open_step(tab, "Slip")
  expect shown(tab, ".drawers tbody tr > *")[6..]
    == ["Till 2", "", "R850.00", "R0.00", "R0.00", "Not used"]
  expect shown(tab, ".statement p") == [not_used, "Till 2: “Being repaired”"]
}

test "a day on which no till was used banks nothing, and its float goes into the new year" {
  var sheet = day_on("2027-12-31", [Till { figures: Figures { opening_float: 2_500.05 } }])
  sheet.plan.target = 500
  tab = open_day(sheet)
  open_step(tab, "Explain")
  expect tab.is_visible("Finish the count first")
  open_step(tab, "Float")
  expect shown(tab, ".float .muted") == ["Not used. Leave its float of R2 500.05 as it is."]
  expect deposit(tab) == "R0.00"

  close_day(tab)
  expect tab.is_visible("1 January 2028") and tab.value("Opening float") == "2\u{a0}500.05"
  expect cashier_rows(tab) == [] and shown(tab, ".by-cashier option") == ["December 2027"]
}

// This is just what the page filed for that day before it knew of idle tills.
const earlier_slip = `{"sheet":{"date":"2027-01-04","heading":{"store":"","account":"","clerk":"","seal":""},"tills":[{"cashier":"Sipho","figures":{"opening_float":1000.00,"sales":200.00,"card":0.00,"cash_back":0.00,"refunds":0.00,"rounding":0.00},"transfers":[],"counted":{"pieces":[0,12,0,0,0,0,0,0,0,0,0]},"remark":""},{"cashier":"","figures":{"opening_float":850.00,"sales":0.00,"card":0.00,"cash_back":0.00,"refunds":0.00,"rounding":0.00},"transfers":[],"counted":{"pieces":[0,0,0,0,0,0,0,0,0,0,0]},"remark":""}],"safe":{"bags":[],"is_checked":false},"plan":{"target":1000.00,"mix":"everyday"},"accepted":[],"ruled_out":[],"is_example":false},"drawers":[{"till":{"cashier":"Sipho","figures":{"opening_float":1000.00,"sales":200.00,"card":0.00,"cash_back":0.00,"refunds":0.00,"rounding":0.00},"transfers":[],"counted":{"pieces":[0,12,0,0,0,0,0,0,0,0,0]},"remark":""},"retained":{"pieces":[0,10,0,0,0,0,0,0,0,0,0]},"deposited":{"pieces":[0,2,0,0,0,0,0,0,0,0,0]}},{"till":{"cashier":"","figures":{"opening_float":850.00,"sales":0.00,"card":0.00,"cash_back":0.00,"refunds":0.00,"rounding":0.00},"transfers":[],"counted":{"pieces":[0,0,0,0,0,0,0,0,0,0,0]},"remark":""},"retained":{"pieces":[0,0,0,0,0,0,0,0,0,0,0]},"deposited":{"pieces":[0,0,0,0,0,0,0,0,0,0,0]}}],"reports_on_safe":true}`

test "a slip that was already closed still has its idle till short, unless it's reopened" {
  tab = open_with_slips([earlier_slip])
  expect cashier_rows(tab) == ["No name, 1, R850.00 short", "Sipho, 1, Balanced"]
  expect shown(tab, ".past-days .verdict") == ["R850.00"]
  open_last_slip(tab)
  expect shown(tab, ".drawers tbody tr > :last-child") == ["Balanced", "R850.00 short"]
  expect shown(tab, ".statement > *")
    == ["Unexplained shortage: R850.00", "Till 2: Not counted yet."]

  reopen_this_day(tab)
  expect_idle_till_is_carried_over(tab)
  open_last_slip(tab)
  expect shown(tab, ".statement > *") == [no_difference, not_used]
}
