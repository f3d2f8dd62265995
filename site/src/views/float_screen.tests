import test_tabs { BrowserTab, open_tab }
import ../page_helpers { close_day, enter, open_blank_form, open_step, shown }

with test_tabs

fn counts(tab: BrowserTab, till: Int, kind: Str) -> Text {
  shown(tab, ".float:nth-of-type({till}) .{kind} b").join(" ")
}

test "each drawer is divided into a float and a deposit" {
  tab = open_tab("/")
  open_step(tab, "Float")
  expect shown(tab, ".float header p") == [
    "Leave R1 000.00 and bank R4 639.30",
    "Leave R1 000.00 and bank R2 882.60",
    "Leave R1 000.00 and bank R2 838.80",
    "Leave R1 000.00 and bank R2 569.60",
  ]

  expect counts(tab, 1, "leave") == "0 1 4 12 20 25 40 35 24 25 30"
  expect counts(tab, 1, "bank") == "12 14 10 10 7 9 6 6 9 6 6"
  expect shown(tab, ".caution") == ["Running low on R5, R2, 50c, 10c. Get change before opening."]
}

test "the example's Till 4 keeps the coins that it's running low on" {
  tab = open_tab("/")
  open_step(tab, "Float")
  expect counts(tab, 4, "leave") == "0 1 8 12 18 6 14 18 0 20 0"
}

test "a small coin that's banked to make the amount exact is running low, though the drawer had it" {
  tab = open_tab("/")
  open_step(tab, "Float")
  expect counts(tab, 4, "bank") == "7 9 4 3 0 0 0 1 16 3 0"
  expect shown(tab, ".float:nth-of-type(4) .caution")[0].contains("50c")
}

test "the float follows the amount and the mix that the clerk chooses" {
  tab = open_tab("/")
  open_step(tab, "Float")
  tab.click("Payday")
  expect counts(tab, 1, "leave") == "0 3 6 9 11 12 15 12 10 10 10"

  enter(tab, "Float for each till", "1500")
  enter(tab, "Float for each till", "20000.10")
  expect tab.is_visible("A float can be R20\u{a0}000.00 at most.")
  expect shown(tab, ".float header p")[0] == "Leave R1 500.00 and bank R4 139.30"
}

test "a drawer that can't make the float says how far off it is" {
  tab = open_blank_form()
  enter(tab, "R200 notes", "7")
  enter(tab, "R50 notes", "1")
  tab.click("Add a till")
  open_step(tab, "Float")
  enter(tab, "Float for each till", "900")
  expect shown(tab, ".float header p")[0] == "Leave R850.00 and bank R600.00"
  expect shown(tab, ".caution")[0]
    == "This is R50.00 under the float, which is as close as this drawer can come."
  expect tab.is_visible("Nothing has been counted in this drawer.")
}

test "a float that's under to keep the change says so, and the next day opens with it" {
  tab = open_blank_form()
  for (label, count) in [
    ("R200 notes", "5"), ("R20 notes", "2"), ("R10 notes", "3"), ("R5 coins", "4"),
    ("R2 coins", "3"), ("R1 coins", "4"),
  ] {
    enter(tab, label, count)
  }

  open_step(tab, "Float")
  expect shown(tab, ".float header p") == ["Leave R900.00 and bank R200.00"]
  expect counts(tab, 1, "bank") == "1 0 0 0 0 0 0 0 0 0 0"
  expect shown(tab, ".caution")[0] == "This is R100.00 under the float, to keep the change."
  close_day(tab)
  expect tab.value("Opening float") == "900.00"
}

test "a float that couldn't be exact anyway says how much of its lack is to keep the change" {
  tab = open_blank_form()
  enter(tab, "R200 notes", "5")
  enter(tab, "R50 notes", "2")
  open_step(tab, "Float")
  enter(tab, "Float for each till", "1030")
  expect shown(tab, ".float header p") == ["Leave R900.00 and bank R200.00"]
  expect shown(tab, ".caution")[0]
    == "This is R130.00 under the float, and R100.00 of that is to keep the change."
}
