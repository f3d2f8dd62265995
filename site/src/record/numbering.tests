import json
import ../correction { Correction, Fix }
import ../helpers { accept_as_needed, correction_of, enter_bag, move_of, sheet_of }
import ../till_edit { Edit }
import ./bags
import ./decisions

const plain = Transfer { amount: 500 }

fn addition(till: Size) -> Correction {
  correction_of(:unlisted_transfer, till, :transfer(none, plain))
}

// Each till begins with this many unnumbered bags, which all look alike.
fn sheet_with(bags: [Size]) -> Sheet {
  sheet_of(bags.map(count => Till { transfers: List.filled(count, plain) }))
}

fn numbers(sheet: Sheet) -> List<List<Text>> {
  sheet.tills.map(till => till.transfers.map(it => it.number).sorted())
}

fn all_stand(sheet: Sheet) -> Bool { sheet.accepted.all(it => it.is_in_force(sheet)) }

// One of the first till's two bags has been moved to the second, which has one of its own above it.
fn moved_day() -> Sheet {
  var sheet = sheet_with([2, 1])
  accept_as_needed(edit sheet, move_of(plain, 0, 1))
  sheet
}

test "numbering any look-alike leaves a move standing, and only the bottom one's number goes back" {
  (till, row) = each((0, 0), (1, 0), (1, 1))
  var sheet = moved_day()
  set_number(edit sheet, till, row, "58")
  expect decisions.take_back(edit sheet, sheet.accepted[0])
  if (till, row) == (1, 0) {
    expect numbers(sheet) == [["", ""], ["58"]]
  } else {
    expect numbers(sheet) == [["", "58"], [""]]
  }
}

test "a number that was given since can be cleared again" {
  (till, row) = each((0, 0), (1, 0), (1, 1))
  var sheet = moved_day()
  set_number(edit sheet, till, row, "58")
  set_number(edit sheet, till, row, "")
  expect decisions.take_back(edit sheet, sheet.accepted[0]) and numbers(sheet) == [["", ""], [""]]
}

test "a look-alike that's added by hand is told from the correction's, whichever is numbered first" {
  var sheet = sheet_with([0])
  accept_as_needed(edit sheet, addition(0))
  enter_bag(edit sheet, 0, "", 500)
  expect all_stand(sheet)
  for row in each([0, 1], [1, 0]) { set_number(edit sheet, 0, row, "{58 + row}") }

  expect decisions.take_back(edit sheet, sheet.accepted[0]) and numbers(sheet) == [["59"]]
}

test "a number that's typed on two bags by mistake marks no correction" {
  var sheet = sheet_with([2, 1])
  for _ in 0..2 { accept_as_needed(edit sheet, move_of(plain, 0, 1)) }

  for row in each([0, 1, 2], [2, 1, 0]) {
    set_number(edit sheet, 1, row, "58")
    expect all_stand(sheet)
  }

  for row in 0..3 { set_number(edit sheet, 1, row, "{row}") }

  expect decisions.take_back(edit sheet, sheet.accepted[0])
    and numbers(sheet) == [["1"], ["0", "2"]]
}

test "a numbered bag's amount counts as a change until it's put back" {
  var sheet = moved_day()
  set_number(edit sheet, 1, 1, "58")
  bags.set_amount(edit sheet, 1, 1, 400)
  expect not all_stand(sheet)
  bags.set_amount(edit sheet, 1, 1, 500)
  expect all_stand(sheet)
}

test "once a correction's bag is removed, numbering another doesn't stand in for it" {
  var sheet = moved_day()
  set_number(edit sheet, 1, 1, each("", "58"))
  bags.remove(edit sheet, 1, 1)
  set_number(edit sheet, 1, 0, "60")
  enter_bag(edit sheet, 1, "61", 500)
  expect not decisions.take_back(edit sheet, sheet.accepted[0])
}

test "a moved bag that's listed on its old till again under its new number marks the move" {
  var sheet = moved_day()
  set_number(edit sheet, 1, 1, "58")
  enter_bag(edit sheet, 0, "", 500)
  expect all_stand(sheet)
  set_number(edit sheet, 0, 1, "58")
  expect not decisions.take_back(edit sheet, sheet.accepted[0])
}

test "changing the number that a bag had when it was moved is still a change" {
  var sheet = sheet_with([1, 0])
  set_number(edit sheet, 0, 0, "41")
  accept_as_needed(edit sheet, move_of(Transfer { ..plain, number: "41" }, 0, 1))
  set_number(edit sheet, 1, 0, each("42", ""))
  expect not all_stand(sheet)
  set_number(edit sheet, 1, 0, "41")
  expect all_stand(sheet)
}

test "a bag whose amount was corrected can be numbered too" {
  var sheet = sheet_with([1])
  change = Edit.transfer(plain, Transfer { amount: 5_000 })
  accept_as_needed(edit sheet, correction_of(:slipped_point, 0, change))
  set_number(edit sheet, 0, 0, "58")
  expect decisions.take_back(edit sheet, sheet.accepted[0])
  expect sheet.tills[0].transfers == [Transfer { number: "58", amount: 500 }]
}

test "a bag can be numbered though an earlier version saved its correction, with no tallies" {
  var sheet = moved_day()
  sheet.accepted = [json.decode<Accepted>(json.encode(move_of(plain, 0, 1)))]
  set_number(edit sheet, 1, 1, "58")
  expect decisions.take_back(edit sheet, sheet.accepted[0]) and numbers(sheet) == [["", "58"], [""]]
}

type Place = Size where it < 3
type Row = Size where it < 4
type Step = add(Place) | move(Place, Place) | number(Place, Row) | retype(Place, Row)

// The model knows which bag is which, and which till listed it before any correction.
data Known { number: Text = "", home: Size? }

test "however look-alike bags are added, moved and numbered, each goes back with its own number" (
  own: [Place; 3],
  steps: List<Step>,
) {
  var sheet = sheet_with(own.map(it => Size(it)))
  var model = List.filled_by(3, till => List.filled(own[till], Known { home: till }))
  for serial, step in steps[..min(steps.size, 30)] {
    match step {
      :add(till) => {
        accept_as_needed(edit sheet, addition(till))
        model[till].push(Known { home: none })
      }
      :move(from, to) => {
        row = model[from].find_where(it => it.number.is_empty()) else continue
        if from == to { continue }
        accept_as_needed(edit sheet, move_of(plain, from, to))
        bag = model[from].remove(row)
        model[to].push(bag)
      }
      :number(till, row) | :retype(till, row) => {
        if row >= model[till].size { continue }
        if step is :retype(_, _) { set_number(edit sheet, till, row, "mistyped") }
        set_number(edit sheet, till, row, "{serial}")
        model[till][row].number = "{serial}"
      }
    }
  }

  while sheet.accepted.last() is some(accepted) {
    expect decisions.take_back(edit sheet, copy accepted)
  }

  bags = model.flat_map(it => it)
  expect numbers(sheet)
    == List.filled_by(3, till => bags.filter(it => it.home == till).map(it => it.number).sorted())
}
