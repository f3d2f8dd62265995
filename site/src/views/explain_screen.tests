import json
import test_tabs { BrowserTab, css, open_tab }
import ../helpers { bag, cash_of, sheet_of, till_with }
import ../page_helpers {
  accept_card, add_transfer, banked_bags, corrections, deposit, enter, enter_till, offered,
  open_blank_form, open_day, open_misfiled_day, open_step, open_till, remark, safe_tick, shown,
  statement, take_back,
}

with test_tabs

fn open_example() -> BrowserTab {
  tab = open_tab("/")
  open_step(tab, "Explain")
  tab
}

fn verdicts(tab: BrowserTab) -> List<Text> { shown(tab, ".standing .verdict") }

const as_entered: List<Text> = [
  "R2 000.00 over", "R2 000.00 short", "R180.00 short", "R13.70 short",
]

test "shortages and surpluses are totalled and drawn apart" {
  tab = open_example()
  expect shown(tab, ".totals dd") == ["R2 193.70", "R2 000.00"]
  expect tab.attribute(css(".standing li:nth-of-type(1) .to-right"), "style") == "width: 50%;"
  expect tab.attribute(css(".standing li:nth-of-type(2) .to-left"), "style") == "width: 50%;"
  expect tab.attribute(css(".standing li:nth-of-type(3) .to-left"), "style") == "width: 4%;"
}

test "each suggestion says what it would change, and what that would leave" {
  tab = open_example()
  expect shown(tab, ".suggestion h3") == [
    "Transfer recorded against the wrong till",
    "Two digits swapped",
    "Transfer not written down",
  ]
  expect shown(tab, ".leads-count") == ["3"]
  expect shown(tab, ".fix") == [
    "Till 1 Remove bag 4473, R2 000.00 R2 000.00 over → Balanced",
    "Till 2 Add bag 4473, R2 000.00 R2 000.00 short → Balanced",
    "Till 3 Card total: R6 138.75 → R6 318.75 R180.00 short → Balanced",
    "Till 2 Add unnumbered bag, R2 000.00 R2 000.00 short → Balanced",
  ]
}

test "the question describes the suggestion that was chosen, and a yes accepts that one alone" {
  tab = open_example()
  tab.click(css(".suggestion:nth-of-type(2) .accept"))
  question = shown(tab, "dialog")[0]
  expect question.contains("Till 3 – Card total: R6 138.75 → R6 318.75.")
  expect not question.contains("bag 4473")

  tab.click("Yes, make the change")
  expect shown(tab, ".accepted small") == ["Till 3 – Card total: R6 138.75 → R6 318.75."]
  expect verdicts(tab) == ["R2 000.00 over", "R2 000.00 short", "Balanced", "R13.70 short"]
}

test "one yes moves one bag, though a second like it could follow" {
  tab = open_misfiled_day()
  open_till(tab, 1)
  enter(tab, "Bag number of transfer 1", "")
  enter(tab, "Transfer 1", "250")
  tab.click("Add a transfer")
  enter(tab, "Transfer 2", "250")
  open_step(tab, "Explain")
  accept_card(tab, 1)
  expect verdicts(tab) == ["R250.00 over", "R250.00 short"]
  accept_card(tab, 1)
  expect verdicts(tab) == ["Balanced", "Balanced"]
}

test "a yes goes to the suggestion that was asked about, though another tab has reordered the list" {
  (tab, other) = (open_example(), open_example())
  tab.click(css(".suggestion:nth-of-type(2) .accept"))
  other.click(css(".suggestion:first-of-type .ghost"))
  tab.click("Yes, make the change")
  expect shown(other, ".accepted small") == ["Till 3 – Card total: R6 138.75 → R6 318.75."]
}

test "nothing changes when a suggestion is declined, escaped from or ruled out" {
  tab = open_example()
  tab.click(css(".suggestion:first-of-type .accept"))
  tab.click("Not yet")
  tab.click(css(".suggestion:first-of-type .accept"))
  tab.press("escape")
  expect verdicts(tab) == as_entered and tab.is_disabled("Undo")

  tab.click(css(".suggestion:first-of-type .ghost"))
  expect verdicts(tab) == as_entered and tab.count(css(".suggestion")) == 2
  expect shown(tab, ".ruled-out strong") == ["Transfer recorded against the wrong till"]
  expect shown(tab, ".ruled-out small")
    == ["Till 1 – Remove bag 4473, R2 000.00. Till 2 – Add bag 4473, R2 000.00."]
  tab.click("Reconsider")
  expect tab.count(css(".suggestion")) == 3
}

test "accepting changes the tills' own figures, and leaves a true shortage standing" {
  tab = open_example()
  accept_card(tab, 1)
  accept_card(tab, 1)
  expect verdicts(tab) == ["Balanced", "Balanced", "Balanced", "R13.70 short"]
  expect shown(tab, ".totals dd") == ["R13.70", "R0.00"]
  expect tab.is_visible("No other mistake fits")

  open_step(tab, "Count")
  open_till(tab, 2)
  expect tab.value("Bag number of transfer 2") == "4473"
}

test "an accepted correction can be taken back, even after a reload" {
  tab = open_example()
  accept_card(tab, 1)
  tab.reload()
  open_step(tab, "Explain")
  expect shown(tab, ".accepted small")
    == ["Till 1 – Remove bag 4473, R2 000.00. Till 2 – Add bag 4473, R2 000.00."]
  tab.click("Take back")
  expect verdicts(tab) == as_entered and tab.count(css(".accepted")) == 0
}

test "a suggestion isn't made if another tab changes its figures while the clerk is checking" {
  (tab, other) = (open_example(), open_tab("/"))
  tab.click(css(".suggestion:first-of-type .accept"))
  enter(other, "Transfer 2", "1500")
  tab.click("Yes, make the change")
  expect verdicts(tab)[..2] == ["R1 500.00 over", "R2 000.00 short"]
  expect tab.has_text(css(".toasts"), "Nothing was changed")
}

test "the form doesn't say that the drawers balance before they've been counted" {
  tab = open_blank_form()
  open_step(tab, "Explain")
  expect tab.is_visible("Finish the count first")

  open_step(tab, "Count")
  enter(tab, "Sales", "50")
  enter(tab, "R50 notes", "1")
  tab.click("Check the safe")
  tab.click("Explain the differences")
  expect tab.is_visible("Every drawer balances")
}

test "a double click decides only one suggestion" {
  tab = open_example()
  tab.double_click(css(".suggestion:first-of-type .accept"))
  expect verdicts(tab) == as_entered
  if tab.is_visible("Not yet") { tab.click("Not yet") }

  accept_card(tab, 1)
  accept_card(tab, 1)
  tab.double_click(css(".accepted li:first-of-type button"))
  expect tab.count(css(".accepted li")) == 1
  tab.double_click(css(".suggestion:first-of-type .ghost"))
  expect tab.count(css(".ruled-out li")) == 1
}

test "a correction isn't taken back over a figure that has been entered again" {
  tab = open_example()
  accept_card(tab, 1)
  open_step(tab, "Count")
  open_till(tab, 2)
  enter(tab, "Transfer 2", "1990")
  open_step(tab, "Explain")
  expect tab.has_text(css(".accepted small"), remark)
  tab.click("Take back")
  expect tab.has_text(css(".toasts"), "That can't be taken back")
  expect verdicts(tab)[..2] == ["Balanced", "R10.00 short"]
}

test "a moved bag that's added to its old till again marks the move, and isn't taken back twice" {
  tab = open_misfiled_day()
  open_step(tab, "Explain")
  accept_card(tab, 1)
  open_step(tab, "Count")
  open_till(tab, 1)
  add_transfer(tab, "41", "500")
  take_back(tab)
  expect verdicts(tab) == ["R500.00 over", "Balanced"]
  expect tab.has_text(css(".toasts"), "That can't be taken back")

  tab.reload()
  open_step(tab, "Slip")
  expect tab.has_text(css(".corrections li"), remark)
}

// Accepts "Transfer not written down" for R1 500, and numbers that bag 58.
fn open_numbered_addition() -> BrowserTab {
  tab = open_blank_form()
  enter_till(tab, "2700")
  open_step(tab, "Explain")
  accept_card(tab, 1)
  open_step(tab, "Count")
  enter(tab, "Bag number of transfer 1", "58")
  tab
}

test "numbering a bag that a correction added is no change, and Take back removes it" {
  tab = open_numbered_addition()
  tab.reload()
  expect banked_bags(tab) == ["Till 1, bag 58: R1 500.00"]
  expect shown(tab, ".corrections li")
    == ["Transfer not written down. Till 1 – Add unnumbered bag, R1 500.00."]

  take_back(tab)
  expect verdicts(tab) == ["R1 500.00 short"] and banked_bags(tab).is_empty()
}

test "changing that bag's amount as well is a change" {
  tab = open_numbered_addition()
  enter(tab, "Transfer 1", "1400")
  take_back(tab)
  expect tab.has_text(css(".toasts"), "That can't be taken back")
  expect banked_bags(tab) == ["Till 1, bag 58: R1 400.00"]
  expect tab.has_text(css(".corrections li"), remark)
}

test "numbering a bag that a correction moved is no change, and it goes back with its number" {
  tab = open_blank_form()
  enter(tab, "R200 notes", "10")
  enter(tab, "Sales", "2000")
  tab.click("Add a transfer")
  enter(tab, "Transfer 1", "1500")
  tab.click("Add a till")
  enter_till(tab, "2700")
  open_step(tab, "Explain")
  accept_card(tab, 1)
  open_step(tab, "Count")
  enter(tab, "Bag number of transfer 1", "58")
  expect banked_bags(tab) == ["Till 2, bag 58: R1 500.00"]
  expect shown(tab, ".corrections li") == [
    "Transfer recorded against the wrong till. Till 1 – Remove unnumbered bag, R1 500.00. Till 2 – Add unnumbered bag, R1 500.00.",
  ]

  take_back(tab)
  expect banked_bags(tab) == ["Till 1, bag 58: R1 500.00"]
}

// The top bag is corrected to the amount of the one below it, and then both are numbered.
fn open_corrected_bag() -> BrowserTab {
  tab = open_day(sheet_of([till_with(4_200, [bag("", 1_050), bag("", 1_500)])]))
  open_step(tab, "Explain")
  expect shown(tab, ".fix")[0].contains("R1 050.00 → R1 500.00")
  accept_card(tab, 1)
  open_step(tab, "Count")
  enter(tab, "Bag number of transfer 1", "58")
  enter(tab, "Bag number of transfer 2", "59")
  tab
}

test "Take back changes the bag whose amount was corrected, and not one that it came to look like" {
  tab = open_corrected_bag()
  tab.reload()
  take_back(tab)
  expect banked_bags(tab) == ["Till 1, bag 58: R1 050.00", "Till 1, bag 59: R1 500.00"]
  expect shown(tab, ".statement > *") == ["Unexplained shortage: R450.00"]
}

test "the slip's remark goes by the bag whose amount was corrected" {
  (row, is_marked) = each((1, true), (2, false))
  tab = open_corrected_bag()
  enter(tab, "Transfer {row}", "1050")
  open_step(tab, "Slip")
  expect tab.has_text(css(".corrections li"), "have been changed again since") == is_marked
}

const recount = "Till 1 – R100 notes: 12 → 13."

// An R200 note among the R100s would fit too, and its card comes first.
const recount_card = 2

fn open_corrected_count() -> BrowserTab {
  tab = open_day(sheet_of([till_with(1_300, [])]))
  open_step(tab, "Explain")
  accept_card(tab, recount_card)
  open_step(tab, "Count")
  tab
}

test "entering another slot doesn't mark a corrected count, and Take back leaves that slot alone" {
  tab = open_corrected_count()
  enter(tab, "10c coins", "1")
  expect shown(tab, ".verdict") == ["R0.10 over"]
  expect corrections(tab) == ["Count out by one. {recount}"]

  take_back(tab)
  expect verdicts(tab) == ["R99.90 short"]
  open_step(tab, "Count")
  expect tab.value("R100 notes") == "12" and tab.value("10c coins") == "1"
}

test "entering the corrected slot again is a change" {
  tab = open_corrected_count()
  enter(tab, "R100 notes", "14")
  take_back(tab)
  expect tab.has_text(css(".toasts"), "That can't be taken back")
  expect corrections(tab) == ["Count out by one. {recount} {remark}"]
}

test "a count that's ruled out stays out when other slots are recounted, until it's reconsidered" {
  cards: List<Text> = ["A note or coin in the wrong slot", "Count out by one"]
  var sheet = sheet_of([till_with(1_310, [])])
  sheet.tills[0].counted = cash_of([(:r100, 12), (:r10, 1)])
  tab = open_day(sheet)
  open_step(tab, "Safe")
  if each(false, true) { tab.click(safe_tick) }
  open_step(tab, "Explain")
  expect shown(tab, ".suggestion h3") == cards
  tab.click(css(".suggestion:nth-of-type({recount_card}) .ghost"))

  open_step(tab, "Count")
  enter(tab, "R10 notes", "")
  enter(tab, "R5 coins", "2")
  open_step(tab, "Explain")
  expect shown(tab, ".suggestion h3") == cards[..1] and shown(tab, ".ruled-out small") == [recount]

  tab.click("Reconsider")
  expect shown(tab, ".suggestion h3") == cards
  accept_card(tab, recount_card)
  expect verdicts(tab) == ["Balanced"] and shown(tab, ".accepted small") == [recount]
}

test "a correction of two slots is marked while either differs, and goes back beside a third" {
  moved = "A note or coin in the wrong slot. Till 1 – R200 notes: 0 → 1, R100 notes: 12 → 11."
  tab = open_day(sheet_of([till_with(1_300, [])]))
  open_step(tab, "Explain")
  accept_card(tab, 1)
  open_step(tab, "Count")
  enter(tab, "R200 notes", "2")
  expect corrections(tab) == ["{moved} {remark}"]
  take_back(tab)
  expect tab.has_text(css(".toasts"), "That can't be taken back")

  open_step(tab, "Count")
  enter(tab, "R200 notes", "1")
  enter(tab, "R50 notes", "1")
  expect shown(tab, ".verdict") == ["R50.00 over"] and corrections(tab) == [moved]

  take_back(tab)
  expect verdicts(tab) == ["R50.00 short"]
  open_step(tab, "Count")
  expect (tab.value("R200 notes"), tab.value("R100 notes"), tab.value("R50 notes"))
    == ("", "12", "1")
}

test "a swap of sales stands when a card total is changed, and never moves the deposit" {
  var sheet = sheet_of([till_with(2_000, []), till_with(1_500, [])])
  sheet.tills[0].figures.card = 300
  sheet.tills[1].figures.card = 800
  tab = open_day(sheet)
  expect deposit(tab) == "R400.00"
  expect offered(tab) == [
    "Till 1 Sales: R2 000.00 → R1 500.00 R500.00 short → Balanced",
    "Till 2 Sales: R1 500.00 → R2 000.00 R500.00 over → Balanced",
    "Till 1 Card total: R300.00 → R800.00 R500.00 short → Balanced",
    "Till 2 Card total: R800.00 → R300.00 R500.00 over → Balanced",
    "Till 1 Add unnumbered bag, R500.00 R500.00 short → Balanced",
  ]

  accept_card(tab, 1)
  expect verdicts(tab) == ["Balanced", "Balanced"] and deposit(tab) == "R400.00"
  open_step(tab, "Count")
  open_till(tab, 2)
  tab.click("Remove Till 2")
  expect tab.has_text(css(".toasts"), "Till 2 can't be removed")

  enter(tab, "Card total", "350")
  expect statement(tab) == ["Unexplained shortage: R450.00"] and deposit(tab) == "R400.00"
  expect corrections(tab) == [
    "Two tills' totals swapped. Till 1 – Sales: R2 000.00 → R1 500.00. Till 2 – Sales: R1 500.00 → R2 000.00.",
  ]

  take_back(tab)
  expect statement(tab) == ["Unexplained shortage: R500.00", "Unexplained surplus: R50.00"]
  expect deposit(tab) == "R400.00"
}

// This is how the page saved a correction before corrections knew their rows.
const old_addition = `{"cause":"unlisted_transfer","fixes":[{"till":0,"change":{"transfer":[null,{"bag":"","amount":1500.00}]}}],"tallies":[{"till":0,"bag":{"bag":"","amount":1500.00},"entries":0}]}`

test "an earlier version's correction is marked by a look-alike, until that's numbered" {
  added = "Transfer not written down. Till 1 – Add unnumbered bag, R1 500.00."
  saved = json.encode(sheet_of([till_with(2_700, [bag("", 1_500)])]))
  tab = open_tab("/")
  tab.store(:unsent, "cash-up", saved.replace(`"accepted":[]`, `"accepted":[` + old_addition + "]"))
  expect corrections(tab) == [added]

  open_step(tab, "Count")
  add_transfer(tab, "", "1500")
  expect corrections(tab) == ["{added} {remark}"]
  for (row, number) in [(2, "59"), (1, "58")] {
    open_step(tab, "Count")
    enter(tab, "Bag number of transfer {row}", number)
    expect corrections(tab) == [added]
  }

  take_back(tab)
  expect verdicts(tab) == ["Balanced"]
  expect banked_bags(tab) == ["Till 1, bag 59: R1 500.00"] and deposit(tab) == "R1 700.00"
}
