import json
import random
import test_tabs { BrowserTab, becomes_true, css, open_tab }
import time
import unicode
import ../example { example_day }
import ../explain
import ../helpers { bag, day_on, sheet_of, till_with }
import ../money { Amount }
import ../page_helpers {
  accept_card, add_transfer, ask_to_close, close_day, corrections, deposit, enter, enter_till,
  open_blank_form, open_last_slip, open_misfiled_day, open_step, open_till, open_with_slips, remark,
  shown, statement,
}
import ../record/decisions
import ../safe { Safe }
import ../sheet { Sheet }
import ../till { Figures, Till, Transfer }

with test_tabs

fn column(tab: BrowserTab, table: Str, number: Int) -> Text {
  shown(tab, ".{table} tbody tr > :nth-child({number})").join(" | ")
}

test "the slip divides every denomination between the floats and the bank" {
  tab = open_tab("/")
  open_step(tab, "Slip")
  expect column(tab, "pieces", 1)
    == "R200 | R100 | R50 | R20 | R10 | R5 | R2 | R1 | 50c | 20c | 10c"
  expect column(tab, "pieces", 2) == "33 | 45 | 50 | 72 | 90 | 97 | 145 | 131 | 104 | 113 | 97"
  expect column(tab, "pieces", 3) == "0 | 4 | 20 | 48 | 79 | 81 | 130 | 121 | 72 | 95 | 90"
  expect column(tab, "pieces", 4) == "33 | 41 | 30 | 24 | 11 | 16 | 15 | 10 | 32 | 18 | 7"
  expect column(tab, "pieces", 5)
    == "R6 600.00 | R4 100.00 | R1 500.00 | R480.00 | R110.00 | R80.00 | R30.00 | R10.00 | R16.00 | R3.60 | R0.70"
}

test "the deposit is the spare notes and coins and the safe's bags, in figures and in words" {
  tab = open_tab("/")
  open_step(tab, "Slip")
  expect shown(tab, ".deposit dd") == [
    "R16 930.30", "R4 000.00", "R12 930.30", "R3 000.00", "R2 000.00", "R2 500.00", "R2 000.00",
    "R9 500.00", "R22 430.30",
  ]
  expect shown(tab, ".deposit dt")[4] == "Till 1, bag 4473"
  expect shown(tab, ".in-words")
    == ["Twenty-two thousand four hundred and thirty rand and thirty cents"]
}

test "the slip states each drawer's difference, and doesn't net one against another" {
  tab = open_tab("/")
  open_step(tab, "Slip")
  expect column(tab, "drawers", 2) == "Thandi | Sipho | Fatima | Pieter"
  expect column(tab, "drawers", 3) == "R3 639.30 | R5 882.60 | R4 018.80 | R3 583.30"
  expect column(tab, "drawers", 4) == "R5 639.30 | R3 882.60 | R3 838.80 | R3 569.60"
  expect column(tab, "drawers", 5) == "R1 000.00 | R1 000.00 | R1 000.00 | R1 000.00"
  expect column(tab, "drawers", 6)
    == "R2 000.00 over | R2 000.00 short | R180.00 short | R13.70 short"
  expect shown(tab, ".statement > *")
    == ["Unexplained shortage: R2 193.70", "Unexplained surplus: R2 000.00"]
}

test "accepted corrections and the clerk's remarks are on the slip" {
  tab = open_tab("/")
  open_step(tab, "Explain")
  accept_card(tab, 1)
  accept_card(tab, 1)
  enter(tab, "Remark on Till 4", "Counted twice")
  expect statement(tab) == ["Unexplained shortage: R13.70", "Till 4: “Counted twice”"]
  expect shown(tab, ".corrections li") == [
    "Transfer recorded against the wrong till. Till 1 – Remove bag 4473, R2 000.00. Till 2 – Add bag 4473, R2 000.00.",
    "Two digits swapped. Till 3 – Card total: R6 138.75 → R6 318.75.",
  ]
}

test "a bag that's moved to another till is still banked, and only once" {
  tab = open_tab("/")
  open_step(tab, "Explain")
  accept_card(tab, 1)
  open_step(tab, "Slip")
  expect shown(tab, ".deposit dt")[3..7]
    == ["Till 1, bag 4471", "Till 2, bag 4472", "Till 2, bag 4473", "Till 3, bag 4474"]
  expect shown(tab, ".deposit dd")[7..] == ["R9 500.00", "R22 430.30"]
}

test "the slip says so if a moved bag has since been removed by hand, until that's undone" {
  move = "Transfer recorded against the wrong till. Till 1 – Remove bag 41, R500.00. Till 2 – Add bag 41, R500.00."
  tab = open_misfiled_day()
  open_step(tab, "Explain")
  accept_card(tab, 1)
  open_step(tab, "Count")
  tab.click("Remove transfer 1")
  tab.click("Remove")
  expect corrections(tab) == ["{move} {remark}"]
  expect shown(tab, ".statement > *") == ["Unexplained shortage: R500.00"]

  tab.click("Undo")
  expect shown(tab, ".corrections li") == [move]
}

// An earlier version of the page let the till be removed, so such a day may be in someone's
// browser.
test "a saved day whose correction has lost its till still opens, and its slip says so" {
  var saved = example_day(time.Date.of(2027, 1, 8) else panic("that's a date"))
  expect decisions.accept(edit saved, explain.suggestions(saved)[0])
  saved.tills.truncate(1)

  tab = open_tab("/")
  tab.store(:unsent, "cash-up", json.encode(saved))
  tab.reload()
  open_step(tab, "Slip")
  expect column(tab, "drawers", 2) == "Thandi"
  expect tab.has_text(css(".corrections li"), remark)
}

test "a drawer that wasn't counted is stated as short, and as not counted" {
  tab = open_blank_form()
  expect statement(tab)
    == ["There is no unexplained difference in any drawer.", "Till 1: Nothing entered."]

  open_step(tab, "Count")
  enter(tab, "Sales", "300")
  expect statement(tab) == ["Unexplained shortage: R300.00", "Till 1: Not counted yet."]
}

test "a store with many tills has them all on the slip" {
  tab = open_blank_form()
  for _ in 1..30 { tab.click("Add a till") }

  open_step(tab, "Slip")
  expect tab.count(css(".drawers tbody tr")) == 30
}

test "the heading shows what the clerk fills in" {
  tab = open_blank_form()
  open_step(tab, "Slip")
  for (label, text) in [
    ("Trading day", "2027-03-09"), ("Store", "Corner Shop"), ("Bank account", "62 001"),
    ("Deposit bag's seal", "A7"), ("Cash clerk", "Zanele"),
  ] {
    enter(tab, label, text)
  }

  expect shown(tab, ".slip header :is(p, dd)") == ["Corner Shop", "9 March 2027", "62 001", "A7"]
  expect tab.is_visible("Cashed up by Zanele")
}

test "a trading day that's out of date can be brought up to today" {
  tab = open_blank_form()
  open_step(tab, "Slip")
  today = tab.value("Trading day")
  enter(tab, "Trading day", "2020-05-01")
  tab.click(css("aside .link"))
  expect tab.value("Trading day") == today and tab.count(css("aside .link")) == 0
}

test "only the slip is printed" {
  tab = open_tab("/")
  open_step(tab, "Slip")
  expect tab.is_visible("Print the slip") and tab.is_visible(css(".masthead"))
  tab.set_printing(true)
  expect not tab.is_visible("Print the slip") and not tab.is_visible(css(".masthead"))
  expect tab.is_visible("Total deposit") and tab.is_visible(css(".stamp"))
}

// Each till has twelve R100 notes, and is given as its sales and its one bag's number and amount.
fn open_tills_with_bags(tills: [(Str, Str, Str)]) -> BrowserTab {
  tab = open_blank_form()
  for position, (sales, number, amount) in tills {
    if position > 0 { tab.click("Add a till") }
    enter_till(tab, sales)
    add_transfer(tab, number, amount)
  }

  tab
}

test "a bag that two balanced tills list is warned of everywhere, and the day can still be closed" {
  warning = "Bag 43 is listed more than once: R1 500.00 on Till 1, R1 500.00 on Till 2."
  tab = open_tills_with_bags([("2700", "43", "1500"), ("2700", "43", "1500")])
  expect shown(tab, ".verdict") == ["Balanced", "Balanced"]
  for number in [1, 2] {
    open_till(tab, number)
    expect shown(tab, ".repeated") == [warning]
  }

  open_step(tab, "Slip")
  tab.set_printing(true)
  expect shown(tab, ".slip .repeated") == [warning] and shown(tab, ".total dd") == ["R3 400.00"]
  tab.set_printing(false)
  ask_to_close(tab)
  expect shown(tab, "dialog")[0].contains(warning)
  tab.click("Cancel")

  close_day(tab)
  open_last_slip(tab)
  expect shown(tab, ".slip .repeated") == [warning] and shown(tab, ".total dd") == ["R3 400.00"]
}

test "a number is repeated whatever its capitals and amounts, until it's changed or cleared" {
  tab = open_tills_with_bags([("2700", "a7", "1500"), ("3200", "A7", "2000")])
  open_step(tab, "Slip")
  expect shown(tab, ".repeated")
    == ["Bag a7 is listed more than once: R1 500.00 on Till 1, R2 000.00 on Till 2."]
  expect shown(tab, ".total dd") == ["R3 900.00"]

  open_step(tab, "Count")
  for position, number in each(["a7", "A8"], ["", ""]) {
    open_till(tab, position + 1)
    enter(tab, "Bag number of transfer 1", number)
  }

  expect shown(tab, ".repeated").is_empty()
  ask_to_close(tab)
  expect shown(tab, ".repeated").is_empty() and shown(tab, ".total dd") == ["R3 900.00"]
  expect not tab.has_text(css("dialog"), "more than once")
}

const numbers: List<Text> = ["", "43", "043", "a7", "A7", "é1", "É1"]
const amounts: List<Amount> = [0, 500, 500, 700]

test "whatever bags a slip banks, it names every number that's among them twice, and no other" {
  set_time_limit(120s)
  var rng = random.new(1)
  tab = open_tab("/")
  for _ in 0..25 {
    var tills = List.filled(3, Till {})
    for _ in 0..rng.below(9) {
      bag = Transfer { number: numbers[rng.below(numbers.size)], amount: amounts[rng.below(4)] }
      tills[rng.below(3)].transfers.push(bag)
    }

    tab.store(:unsent, "cash-up", json.encode(sheet_of(tills)))
    open_step(tab, "Slip")

    // The warnings are worked out from the slip's own lines, such as "Till 1, bag 43".
    var banked = List<(Text, Text)>()
    for row, line in shown(tab, ".deposit dt") {
      (till, some(number)) = line.cut_text(", bag ") else continue
      banked.push((number, "{shown(tab, ".deposit dd")[row]} on {till}"))
    }

    expect banked.size
      == tills.sum(it => it.transfers.count(bag => bag.number != "" and bag.amount > 0))
    var wanted = List<Text>()
    for entry in banked {
      alike = banked.filter(it => unicode.equals_no_case(it.0, entry.0))
      warning = "Bag {alike[0].0} is listed more than once: {alike.map(it => it.1).join(", ")}."
      if alike.size > 1 and not wanted.has(warning) { wanted.push(warning) }
    }

    expect shown(tab, ".slip .repeated") == wanted
  }
}

test "the question before closing has the drawers, the safe, the repeats and the date, in that order" {
  tills: List<Till> = [
    till_with(2_720, [bag("43", 1_500)]),
    till_with(2_700, [bag("43", 1_500)]),
    Till { figures: Figures { opening_float: 850 } },
  ]

  safe = Safe { bags: [bag("43", 1_500), bag("43", 1_500), bag("58", 500)], is_checked: true }
  tab = open_with_slips([json.encode(Slip(day_on("2027-01-04", [till_with(1_200, [])])))])
  tab.store(:unsent, "cash-up", json.encode(Sheet { ..day_on("2027-01-04", tills), safe }))
  lines: List<Text> = [
    "Till 1: R20.00 short.",
    "Till 3: Not used. Its float of R850.00 wasn't counted.",
    "Unlisted: bag 58, R500.00, is in the safe, but on no till's list.",
    "Bag 43 is listed more than once: R1 500.00 on Till 1, R1 500.00 on Till 2.",
    "Bag 43 is in the safe twice: R1 500.00, R1 500.00.",
    "Past days already has a slip for this date, and will have two.",
  ]

  expect statement(tab)[..2] == ["Unexplained shortage: R20.00", "Unexplained surplus: R500.00"]
  expect deposit(tab) == "R3 900.00" and shown(tab, ".slip .repeated") == lines[3..5]
  ask_to_close(tab)
  expect shown(tab, "dialog p") == [lines.join(" ")]
}
