import test_tabs { BrowserTab, css, open_tab }
import ../helpers { bag, checked_day, till_with }
import ../page_helpers {
  accept_card, add_to_safe, ask_to_close, banked_bags, close_day, deposit, enter, offered,
  open_blank_form, open_day, open_last_slip, open_step, open_till, open_with_slips, remark,
  reopen_this_day, safe_tick, shown, take_back,
}

with test_tabs

fn is_empty_and_unticked(tab: BrowserTab) -> Bool {
  open_step(tab, "Safe")
  tab.count(css(".transfer")) == 0 and not tab.is_checked(safe_tick)
}

test "Safe comes between Count and Explain, and isn't filled in from the example's tills" {
  tab = open_tab("/")
  expect tab.texts(css(".steps [role=tab]"))[..2] == ["Count", "Safe"]
  tab.click("Check the safe")
  expect tab.is_visible("What's in the safe") and is_empty_and_unticked(tab)
  tab.click("Explain the differences")
  expect tab.is_visible("What might have happened")
}

test "a bag is entered as a transfer is, and only removed once the clerk agrees" {
  tab = open_blank_form()
  open_step(tab, "Safe")
  tab.click("Add a bag")
  expect tab.is_focused("Bag number of bag 1")
  enter(tab, "Bag number of bag 1", " 58 ")
  expect tab.is_focused("Bag 1")
  enter(tab, "Bag 1", "400+100")
  expect tab.is_focused("Add a bag")
  enter(tab, "Bag 1", "1,234")
  expect tab.value("Bag number of bag 1") == "58" and tab.value("Bag 1") == "500.00"
  expect tab.has_text(css(".toasts"), "“1,234” wasn't entered for Bag 1.")

  add_to_safe(tab, "59", "700")
  tab.click("Remove bag 1")
  expect tab.is_visible("Remove the bag of R500.00?")
  tab.click("Cancel")
  expect tab.count(css(".transfer")) == 2
  tab.click("Remove bag 1")
  tab.click("Remove")
  expect tab.count(css(".transfer")) == 1 and tab.value("Bag 1") == "700.00"
}

test "later edits keep the tick, and saving and Undo cover both the list and the tick" {
  tab = open_blank_form()
  open_step(tab, "Safe")
  tab.click(safe_tick)
  tab.click("Undo")
  expect not tab.is_checked(safe_tick)
  tab.click("Redo")
  add_to_safe(tab, "58", "500")
  enter(tab, "Bag 1", "600")
  tab.click("Undo")
  tab.reload()
  open_step(tab, "Safe")
  expect tab.is_checked(safe_tick) and tab.value("Bag 1") == "500.00"

  tab.click(safe_tick)
  expect not tab.is_checked(safe_tick) and tab.value("Bag 1") == "500.00"
}

test "a new day's safe is empty and unticked, and a reopened day has its own back" {
  tab = open_blank_form()
  add_to_safe(tab, "58", "500")
  tab.click(safe_tick)
  close_day(tab)
  expect is_empty_and_unticked(tab)

  open_last_slip(tab)
  reopen_this_day(tab)
  open_step(tab, "Safe")
  expect tab.is_checked(safe_tick) and tab.value("Bag number of bag 1") == "58"
}

test "two tabs can enter bags at once, and removing one that has gone doesn't take the next" {
  (tab, other) = (open_blank_form(), open_tab("/"))
  add_to_safe(tab, "58", "500")
  add_to_safe(other, "59", "700")
  tab.click("Remove bag 1")
  other.click("Remove bag 1")
  other.click("Remove")
  tab.click("Remove")
  expect tab.count(css(".transfer")) == 1 and tab.value("Bag number of bag 1") == "59"
}

const agrees = "The safe was checked, and agrees with the tills."
const unchecked = "The safe wasn't checked."

// Expects Safe, Explain, the slip and the question before closing all to say this of the safe.
fn expect_said(tab: BrowserTab, lines: [Text]) {
  for step in ["Safe", "Explain", "Slip"] {
    open_step(tab, step)
    expect shown(tab, ".safe-report li") == lines
  }

  ask_to_close(tab)
  expect shown(tab, "dialog")[0].contains(lines.join(" "))
  tab.click("Cancel")
}

// The day's shortage and surplus, which Explain and the slip have to agree on.
fn unexplained(tab: BrowserTab) -> List<Text> {
  open_step(tab, "Explain")
  totals = shown(tab, ".totals dd")
  var stated = ["Unexplained shortage: {totals[0]}", "Unexplained surplus: {totals[1]}"].filter(
    it => not it.ends_with(" R0.00")
  )
  if stated.is_empty() {
    stated.push("There is no unexplained difference in any drawer.")
  }

  open_step(tab, "Slip")
  expect shown(tab, ".statement strong") == stated
  totals
}

test "the example's safe wasn't checked until its four bags are entered and ticked off" {
  tab = open_tab("/")
  for (number, amount) in [("4471", "3000"), ("4472", "2500"), ("4473", "2000"), ("4474", "2000")] {
    ask_to_close(tab)
    expect shown(tab, ".safe-report li") == [unchecked] and tab.has_text(css("dialog"), unchecked)
    tab.click("Cancel")
    add_to_safe(tab, number, amount)
    expect shown(tab, ".leads-count") == ["3"]
  }

  tab.click(safe_tick)
  expect_said(tab, [agrees])
  expect unexplained(tab) == ["R2 193.70", "R2 000.00"] and deposit(tab) == "R22 430.30"
  open_step(tab, "Explain")
  expect shown(tab, ".suggestion h3")
    == ["Transfer recorded against the wrong till", "Two digits swapped"]
}

test "an unchecked safe is only mentioned once it, or a till, lists a bag with an amount" {
  tab = open_blank_form()
  tab.click("Add a transfer")
  add_to_safe(tab, "58", "")
  ask_to_close(tab)
  expect shown(tab, ".safe-report").is_empty() and not tab.has_text(css("dialog"), "safe")
  tab.click("Cancel")

  add_to_safe(tab, "59", "500")
  expect unexplained(tab) == ["R0.00", "R0.00"] and shown(tab, ".safe-report li") == [unchecked]
  expect banked_bags(tab).is_empty() and deposit(tab) == "R0.00"
}

test "a missing bag is a shortage though its drawer balances, on a past slip too, until unticked" {
  missing = "Missing: bag 43, R1 500.00, is on Till 1's list, but not in the safe."
  tab = open_day(checked_day([till_with(2_700, [bag("43", 1_500)])], []))
  expect shown(tab, ".verdict") == ["Balanced"]
  expect_said(tab, [missing])
  expect unexplained(tab) == ["R1 500.00", "R0.00"]
  expect banked_bags(tab).is_empty() and deposit(tab) == "R200.00"
  expect offered(tab).is_empty() and tab.is_visible("The safe doesn't agree with the tills")

  close_day(tab)
  open_last_slip(tab)
  expect shown(tab, ".safe-report li") == [missing]
  expect shown(tab, ".statement strong") == ["Unexplained shortage: R1 500.00"]
  expect shown(tab, ".total dd") == ["R200.00"]
  tab.click("All past days")
  expect shown(tab, ".past-days tbody tr > *")[2..] == ["R200.00", "R1 500.00", "–"]
  open_last_slip(tab)

  reopen_this_day(tab)
  open_step(tab, "Safe")
  tab.click(safe_tick)
  expect unexplained(tab) == ["R0.00", "R0.00"] and shown(tab, ".safe-report li") == [unchecked]
  expect banked_bags(tab) == ["Till 1, bag 43: R1 500.00"] and deposit(tab) == "R1 700.00"
}

test "a bag that holds more than its entry is over by the gap, beside its drawer's shortage" {
  tab = open_day(checked_day([till_with(2_700, [bag("a7", 1_050)])], [bag("A7", 1_500)]))
  expect_said(tab, ["R450.00 over: bag A7 is R1 500.00 in the safe, but Till 1 lists R1 050.00."])
  expect unexplained(tab) == ["R450.00", "R450.00"]
  expect banked_bags(tab) == ["Till 1, bag A7: R1 500.00"] and deposit(tab) == "R1 700.00"

  expect offered(tab) == ["Till 1 Change bag a7: R1 050.00 → R1 500.00 R450.00 short → Balanced"]
  accept_card(tab, 1)
  expect unexplained(tab) == ["R0.00", "R0.00"] and deposit(tab) == "R1 700.00"
}

test "a bag that holds less than its entry is short by the gap, though its drawer balances" {
  tab = open_day(checked_day([till_with(2_700, [bag("a7", 1_500)])], [bag("A7", 1_400)]))
  expect_said(tab, ["R100.00 short: bag A7 is R1 400.00 in the safe, but Till 1 lists R1 500.00."])
  expect unexplained(tab) == ["R100.00", "R0.00"] and deposit(tab) == "R1 600.00"
  expect offered(tab).is_empty()
}

test "an unlisted bag doesn't make up for a missing one, until its entry is renumbered" {
  missing = "Missing: bag 43, R1 500.00, is on Till 2's list, but not in the safe."
  till = till_with(2_700, [bag("43", 1_500)])
  tab = open_day(checked_day([till, till], [bag("43", 1_500)]))
  expect_said(tab, [missing])
  expect unexplained(tab) == ["R1 500.00", "R0.00"] and deposit(tab) == "R1 900.00"
  expect shown(tab, ".repeated")
    == ["Bag 43 is listed more than once: R1 500.00 on Till 1, R1 500.00 on Till 2."]

  add_to_safe(tab, "44", "1500")
  expect_said(tab, [missing, "Unlisted: bag 44, R1 500.00, is in the safe, but on no till's list."])
  expect unexplained(tab) == ["R1 500.00", "R1 500.00"] and deposit(tab) == "R3 400.00"
  expect banked_bags(tab) == ["Till 1, bag 43: R1 500.00", "Unlisted, bag 44: R1 500.00"]

  open_step(tab, "Count")
  open_till(tab, 2)
  enter(tab, "Bag number of transfer 1", "44")
  expect_said(tab, [agrees])
  expect unexplained(tab) == ["R0.00", "R0.00"]
}

test "an unnumbered entry takes a bag that no number claims, which is banked by its own number" {
  tab = open_day(
    checked_day([till_with(4_200, [bag("", 1_500), bag("12", 1_500)])], [bag("12", 1_500)])
  )

  expect_said(tab, [
    "Missing: unnumbered bag, R1 500.00, is on Till 1's list, but not in the safe.",
  ])
  add_to_safe(tab, "13", "1500")
  expect unexplained(tab) == ["R0.00", "R0.00"] and deposit(tab) == "R3 200.00"
  expect banked_bags(tab) == ["Till 1, bag 12: R1 500.00", "Till 1, bag 13: R1 500.00"]
}

test "a number that's in a checked safe twice is warned of, and changes no figure" {
  warning = "Bag 12 is in the safe twice: R1 500.00, R1 500.00."
  till = till_with(4_200, [bag("", 1_500), bag("12", 1_500)])
  tab = open_day(checked_day([till], [bag("12", 1_500), bag("13", 1_500)]))
  open_step(tab, "Safe")
  expect shown(tab, ".repeated").is_empty()
  enter(tab, "Bag number of bag 2", "12")
  expect shown(tab, ".transfer + .repeated") == [warning, warning]
  expect unexplained(tab) == ["R0.00", "R0.00"] and deposit(tab) == "R3 200.00"
  ask_to_close(tab)
  expect shown(tab, ".slip .repeated") == [warning] and shown(tab, "dialog")[0].contains(warning)
  tab.click("Cancel")

  open_step(tab, "Safe")
  tab.click(safe_tick)
  ask_to_close(tab)
  expect shown(tab, ".repeated").is_empty() and not tab.has_text(css("dialog"), "twice")
}

test "the safe's warning ignores capitals, and bags with no number or no amount" {
  bags = [bag("a7", 500), bag("", 5), bag("A7", 600), bag("", 5), bag("a7", 0), bag("A7", 700)]
  tab = open_day(checked_day([till_with(1_200, [])], bags))
  open_step(tab, "Slip")
  expect shown(tab, ".repeated") == ["Bag a7 is in the safe 3 times: R500.00, R600.00, R700.00."]
}

test "an unlisted bag is added to a drawer that's also a few rand out, and can be taken back" {
  tab = open_day(checked_day([till_with(2_703.40, [])], [bag("58", 1_500)]))
  expect unexplained(tab) == ["R1 503.40", "R1 500.00"] and deposit(tab) == "R1 700.00"
  expect offered(tab) == ["Till 1 Add bag 58, R1 500.00 R1 503.40 short → R3.40 short"]
  expect shown(tab, ".suggestion .badge") == ["Likely"]
  accept_card(tab, 1)
  expect unexplained(tab) == ["R3.40", "R0.00"] and deposit(tab) == "R1 700.00"
  expect shown(tab, ".corrections li")
    == ["Bag in the safe that no till lists. Till 1 – Add bag 58, R1 500.00."]

  tab.reload()
  take_back(tab)
  expect unexplained(tab) == ["R1 503.40", "R1 500.00"]
  expect banked_bags(tab) == ["Unlisted, bag 58: R1 500.00"] and deposit(tab) == "R1 700.00"
}

test "a drawer's surplus doesn't cancel a missing bag until its entry is removed" {
  tab = open_day(checked_day([till_with(1_200, [bag("9", 500)])], []))
  expect unexplained(tab) == ["R500.00", "R500.00"] and deposit(tab) == "R200.00"
  expect offered(tab) == ["Till 1 Remove bag 9, R500.00 R500.00 over → Balanced"]
  accept_card(tab, 1)
  expect unexplained(tab) == ["R0.00", "R0.00"] and deposit(tab) == "R200.00"
}

test "two unlisted bags are each suggested, and are accepted in either order" {
  tab = open_day(checked_day([till_with(3_700, [])], [bag("60", 1_500), bag("61", 1_000)]))
  expect offered(tab) == [
    "Till 1 Add bag 60, R1 500.00 R2 500.00 short → R1 000.00 short",
    "Till 1 Add bag 61, R1 000.00 R2 500.00 short → R1 500.00 short",
  ]

  for card in [each(1, 2), 1] {
    expect deposit(tab) == "R2 700.00"
    open_step(tab, "Explain")
    accept_card(tab, card)
  }

  expect unexplained(tab) == ["R0.00", "R0.00"] and deposit(tab) == "R2 700.00"
}

test "the second of two bags with one number and amount is stated and warned of, but not suggested" {
  (listed, first, second) = each(("a7", "A7", "A7"), ("A7", "A7", "a7"), ("", "43", "43"))
  till = till_with(4_200, [bag(listed, 1_500)])
  tab = open_day(checked_day([till], [bag(first, 1_500), bag(second, 1_500)]))
  expect offered(tab) == []
  expect unexplained(tab) == ["R1 500.00", "R1 500.00"] and deposit(tab) == "R3 200.00"
  expect shown(tab, ".safe-report li")
    == ["Unlisted: bag {second}, R1 500.00, is in the safe, but on no till's list."]
  expect shown(tab, ".repeated") == ["Bag {first} is in the safe twice: R1 500.00, R1 500.00."]
}

test "either of two such bags can be added to a till that lists neither, but not then the other" {
  tab = open_day(checked_day([till_with(4_200, [])], [bag("A7", 1_500), bag("a7", 1_500)]))
  expect offered(tab)
    == ["A7", "a7"].map(it => "Till 1 Add bag {it}, R1 500.00 R3 000.00 short → R1 500.00 short")
  accept_card(tab, each(1, 2))
  expect offered(tab) == [] and unexplained(tab) == ["R1 500.00", "R1 500.00"]
}

test "an unnumbered entry may pair with the second of two such bags, and the number is warned of" {
  bags = [bag("43", 1_500), bag("43", 1_500), bag("", 1_500)]
  tab = open_day(checked_day([till_with(5_700, [bag("", 1_500)])], bags))
  for shift in ["R3 000.00 short → R1 500.00 short", "R1 500.00 short → Balanced"] {
    expect offered(tab) == ["Till 1 Add unnumbered bag, R1 500.00 {shift}"]
    accept_card(tab, 1)
  }

  expect shown(tab, ".standing .verdict") == ["Balanced"] and deposit(tab) == "R4 700.00"
  expect shown(tab, ".repeated") == ["Bag 43 is in the safe twice: R1 500.00, R1 500.00."]
}

test "a bag isn't added to a till if another tab takes it off the safe's list during the question" {
  (tab, other) = (open_day(checked_day([till_with(2_700, [])], [bag("58", 1_500)])), open_tab("/"))
  open_step(tab, "Explain")
  tab.click("Accept…")
  open_step(other, "Safe")
  other.click("Remove bag 1")
  other.click("Remove")
  tab.click("Yes, make the change")
  expect tab.has_text(css(".toasts"), "Nothing was changed")
  expect shown(tab, ".standing .verdict") == ["R1 500.00 short"]
}

test "a safe that's checked before any drawer is counted only gets the advice to finish counting" {
  tab = open_blank_form()
  add_to_safe(tab, "58", "500")
  tab.click(safe_tick)
  expect offered(tab).is_empty() and tab.is_visible("Finish the count first")
}

test "a removed till's bag stays in the safe, and is banked as unlisted" {
  tills = [till_with(1_200, []), till_with(1_700, [bag("58", 500)])]
  tab = open_day(checked_day(tills, [bag("58", 500)]))
  open_till(tab, 2)
  tab.click("Remove Till 2")
  expect tab.has_text(css("dialog"), "Any bags in the safe will still be banked.")
  tab.click("Remove")
  expect banked_bags(tab) == ["Unlisted, bag 58: R500.00"]
}

// This is just what the page filed before it had a Safe step.
const earlier_slip = `{"sheet":{"date":"2027-01-08","heading":{"store":"","account":"","clerk":"","seal":""},"tills":[{"cashier":"","figures":{"opening_float":0.00,"sales":2700.00,"card":0.00,"cash_back":0.00,"refunds":0.00,"rounding":0.00},"transfers":[{"bag":"43","amount":1500.00}],"counted":{"pieces":[0,12,0,0,0,0,0,0,0,0,0]},"remark":""}],"plan":{"target":1000.00,"mix":"everyday"},"accepted":[],"ruled_out":[],"is_example":false},"drawers":[{"till":{"cashier":"","figures":{"opening_float":0.00,"sales":2700.00,"card":0.00,"cash_back":0.00,"refunds":0.00,"rounding":0.00},"transfers":[{"bag":"43","amount":1500.00}],"counted":{"pieces":[0,12,0,0,0,0,0,0,0,0,0]},"remark":""},"retained":{"pieces":[0,10,0,0,0,0,0,0,0,0,0]},"deposited":{"pieces":[0,2,0,0,0,0,0,0,0,0,0]}}]}`

test "a slip that was already closed says nothing of the safe, unless it's reopened" {
  tab = open_with_slips([earlier_slip])
  open_last_slip(tab)
  expect shown(tab, ".total dd") == ["R1 700.00"] and shown(tab, ".safe-report").is_empty()

  reopen_this_day(tab)
  close_day(tab)
  open_last_slip(tab)
  expect shown(tab, ".total dd") == ["R1 700.00"] and shown(tab, ".safe-report li") == [unchecked]
}
