import json
import ../cash { Cash }
import ../correction { Fix }
import ../helpers { bag, cash_of, correction_of, differences, enter_bag, move_of, sheet_of }
import ../money { Amount }
import ../till { Figures, Till }
import ./bags

const misfiled = bag("41", 500)
const move_bag = move_of(misfiled, 0, 1)

// The first till is R500 over and the second is R520 short.
fn misfiled_day() -> Sheet {
  sheet_of([
    Till { figures: Figures { sales: 800 }, transfers: [misfiled], counted: cash_of([(:r200, 4)]) },
    Till { figures: Figures { sales: 620 }, counted: cash_of([(:r100, 1)]) },
  ])
}

test "accepting a correction moves the transfer, and leaves the rest of the shortage" {
  var sheet = misfiled_day()
  expect accept(edit sheet, move_bag)
  expect sheet.tills.map(till => till.transfers) == [[], [misfiled]]
  expect differences(sheet) == [0, -20]
  expect sheet.accepted.map(it => it.correction()) == [move_bag]
}

test "a correction can't be accepted twice, or once its figure has changed" {
  var sheet = misfiled_day()
  expect accept(edit sheet, move_bag) and not accept(edit sheet, move_bag)

  sheet = misfiled_day()
  bags.set_amount(edit sheet, 0, 0, 400)
  expect not accept(edit sheet, move_bag)
}

test "a correction is refused if it would push a balanced till into surplus" {
  var sheet = misfiled_day()
  sheet.tills[1].figures.sales = 100
  expect not accept(edit sheet, move_bag)
}

test "taking a correction back restores the day, and works only once" {
  var sheet = misfiled_day()
  expect accept(edit sheet, move_bag)
  accepted = copy sheet.accepted[0]
  expect take_back(edit sheet, accepted)
  expect sheet == misfiled_day()
  expect not take_back(edit sheet, accepted)
}

test "a correction isn't taken back over a later entry, or from a till that has gone" {
  var sheet = misfiled_day()
  expect accept(edit sheet, move_bag)
  bags.set_amount(edit sheet, 1, 0, 520)
  expect not take_back(edit sheet, sheet.accepted[0])

  // Only an earlier version of the page could remove this till.
  sheet.tills.truncate(1)
  expect not take_back(edit sheet, sheet.accepted[0])
}

test "taking a move back doesn't take a till's own bag in place of one that has been removed" {
  var sheet = misfiled_day()
  plain = Transfer { amount: 500 }
  sheet.tills[0].transfers = [plain]
  sheet.tills[1].transfers = [plain]
  sheet.tills[1].figures.sales += 500
  expect accept(edit sheet, move_of(plain, 0, 1))
  bags.remove(edit sheet, 1, 1)
  expect not take_back(edit sheet, sheet.accepted[0])
}

test "a bag that's added again only holds up its correction until it's removed again" {
  var sheet = misfiled_day()
  expect accept(edit sheet, move_bag)
  for number in ["41", "42"] { enter_bag(edit sheet, 0, number, 500) }

  expect not sheet.accepted[0].is_in_force(sheet)
  bags.remove(edit sheet, 0, 0)
  expect take_back(edit sheet, sheet.accepted[0])
}

test "two moves of bags that look alike both stand, and are taken back in either order" {
  var sheet = misfiled_day()
  plain = Transfer { amount: 250 }
  sheet.tills[0].transfers = [plain, plain]
  entered = copy sheet
  expect accept(edit sheet, move_of(plain, 0, 1)) and accept(edit sheet, move_of(plain, 0, 1))
  expect sheet.accepted.all(it => it.is_in_force(sheet))
  expect take_back(edit sheet, sheet.accepted[each(0, 1)])
    and take_back(edit sheet, sheet.accepted[0])
  expect sheet == entered
}

test "a correction that an earlier version saved, with no tallies, can still be taken back" {
  var sheet = misfiled_day()
  expect accept(edit sheet, move_bag)
  sheet.accepted = [json.decode<Accepted>(json.encode(move_bag))]
  expect take_back(edit sheet, sheet.accepted[0]) and sheet == misfiled_day()
}

test "neither till of a moved bag can be removed until the move is taken back" {
  for (from, to) in [(0, 1), (1, 0)] {
    var sheet = misfiled_day()
    sheet.tills.swap(0, from)
    expect accept(edit sheet, move_of(misfiled, from, to)) and not sheet.remove_till(1)
    expect take_back(edit sheet, sheet.accepted[0]) and sheet.remove_till(1)
  }
}

fn fix_sales(till: Size, from: Amount, to: Amount) -> Correction {
  correction_of(:swapped_digits, till, :figure(:sales, from, to))
}

test "a till's own corrections go with it, so a new till in its place doesn't inherit them" {
  var sheet = misfiled_day()
  expect accept(edit sheet, fix_sales(0, 800, 1_300)) and accept(edit sheet, fix_sales(1, 620, 260))
  sheet.ruled_out = [move_bag, fix_sales(0, 800, 80)]
  expect sheet.remove_till(1)
  expect sheet.accepted.map(it => it.correction()) == [fix_sales(0, 800, 1_300)]
  expect sheet.ruled_out == [fix_sales(0, 800, 80)]
  expect not sheet.remove_till(0)
}

fn recount(from: Cash, to: Cash) -> Correction { correction_of(:miscounted, 1, :count(from, to)) }

test "corrections of two slots both stand, and are taken back in either order" {
  var sheet = misfiled_day()
  (first, second) = (cash_of([(:r100, 2)]), cash_of([(:r100, 2), (:r20, 1)]))
  expect accept(edit sheet, recount(cash_of([(:r100, 1)]), first))
    and accept(edit sheet, recount(first, second))
  expect take_back(edit sheet, sheet.accepted[each(0, 1)])
    and take_back(edit sheet, sheet.accepted[0])
  expect sheet == misfiled_day()
}

// An earlier version of the page could list one count twice, and a tab that's behind can offer it.
test "a count is ruled out once, and reconsidered at one go, whatever the other slots held" {
  (early, late) = (
    recount(cash_of([(:r100, 1)]), cash_of([(:r100, 2)])),
    recount(cash_of([(:r100, 1), (:r5, 2)]), cash_of([(:r100, 2), (:r5, 2)])),
  )

  another = recount(cash_of([(:r100, 2)]), cash_of([(:r100, 3)]))
  var sheet = misfiled_day()
  for suggestion in [early, late, another] { rule_out(edit sheet, suggestion) }

  expect sheet.ruled_out == [early, another]
  sheet.ruled_out.push(late)
  reconsider(edit sheet, early)
  expect sheet.ruled_out == [another]
}

test "a surplus doesn't cancel an equal shortage" {
  var sheet = misfiled_day()
  sheet.tills[1].figures.sales = 600
  expect totals.on_form(sheet) == Unexplained { short: 500, over: 500 }
  expect totals.on_form(sheet) != totals.nothing
  expect accept(edit sheet, move_bag) and totals.on_form(sheet) == totals.nothing
}
