import random
import ../helpers { accept_as_needed, correction_of, enter_bag, move_of, sheet_of }
import ../till { Till, Transfer }
import ./accepted { Accepted }
import ./decisions
import ./numbering { set_number }
import ./tally { Tally }

const typed = Transfer { amount: 1_050 }
const meant = Transfer { amount: 1_500 }

// The bag in the middle is corrected, and then looks like the one below it.
fn corrected_day() -> Sheet {
  var sheet = sheet_of([Till { transfers: [Transfer { amount: 700 }, typed, meant] }, Till {}])
  accept_as_needed(edit sheet, correction_of(:swapped_digits, 0, :transfer(typed, meant)))
  sheet
}

test "a corrected bag is still the one that's taken back once a bag above or below it has gone" {
  (row, is_moved) = (each(0, 2), each(false, true))
  var sheet = corrected_day()
  if is_moved {
    accept_as_needed(edit sheet, move_of(sheet.tills[0].transfers[row], 0, 1))
  } else {
    remove(edit sheet, 0, row)
  }

  expect decisions.take_back(edit sheet, sheet.accepted[0])
  expect sheet.tills[0].transfers.map(it => it.amount)
    == if row == 0 { [1_050, 1_500] } else { [700, 1_050] }
}

test "a correction's bag that's removed can be entered again, but no other is retyped into it" {
  var sheet = corrected_day()
  remove(edit sheet, 0, 1)
  set_amount(edit sheet, 0, 0, 1_500)
  enter_bag(edit sheet, 1, "", 1_500)
  enter_bag(edit sheet, 0, "61", 1_500)
  expect not sheet.accepted[0].is_in_force(sheet)

  enter_bag(edit sheet, 0, "", 1_500)
  expect decisions.take_back(edit sheet, sheet.accepted[0])
  expect sheet.tills[0].transfers == [meant, meant, Transfer { ..meant, number: "61" }, typed]
}

test "a removed bag that had a number is back as soon as an entry has that number and amount" {
  var sheet = corrected_day()
  set_number(edit sheet, 0, 1, "58")
  remove(edit sheet, 0, 1)
  enter_bag(edit sheet, 0, "", 1_500)
  expect not sheet.accepted[0].is_in_force(sheet)
  set_number(edit sheet, 0, 2, "58")
  expect decisions.take_back(edit sheet, sheet.accepted[0])
  expect sheet.tills[0].transfers[1..] == [meant, Transfer { ..typed, number: "58" }]
}

test "a look-alike on the list that a bag was taken off may be that bag, even with no number" {
  var sheet = corrected_day()
  accept_as_needed(
    edit sheet,
    each(move_of(meant, 0, 1), correction_of(:entered_twice, 0, :transfer(meant, none))),
  )
  enter_bag(edit sheet, 0, "", 1_500)
  expect sheet.accepted.map(it => it.is_in_force(sheet)) == [true, false]
  set_number(edit sheet, 0, 2, "59")
  expect sheet.accepted.all(it => it.is_in_force(sheet))
}

test "a correction that an earlier version saved, with no spot, goes by its tallies" {
  var sheet = corrected_day()
  tallies = [Tally { till: 0, bag: typed, entries: 1 }, Tally { till: 0, bag: meant, entries: 1 }]
  sheet.accepted = [Accepted { ..sheet.accepted[0], spot: none, tallies }]
  set_amount(edit sheet, 0, 1, 1_400)
  expect not sheet.accepted[0].is_in_force(sheet)
  set_amount(edit sheet, 0, 1, 1_500)
  expect decisions.take_back(edit sheet, sheet.accepted[0])
    and sheet.tills[0].transfers[1..] == [typed, meant]
}

// The model tells bags apart by a serial number, which the page doesn't have.
data Known { serial: Int, bag: Transfer }

// What a correction did to one bag, as a till and an amount before and after.
data Made { serial: Int, from: (Size, Amount)?, to: (Size, Amount)?, bag: Transfer }

data Model { lists: List<List<Known>>, record: List<Made> = [] }

// A correction takes the top look-alike that no other has changed, or else the top one.
fn Model.row_like(self, till: Size, bag: Transfer) -> Size {
  @lists[till].find_where(it => it.bag == bag and @record.all(made => made.serial != it.serial))
    else (@lists[till].find_where(it => it.bag == bag) else panic("the bag is listed"))
}

// Gives the bag a till and an amount, or takes it off the lists. It keeps its row on its own till.
fn Model.put(edit self, known: Known, place: (Size, Amount)?) {
  for till in 0..@lists.size {
    row = @lists[till].find_where(it => it.serial == known.serial) else continue
    if place is some((to, amount)) and to == till {
      @lists[till][row].bag.amount = amount
      return
    }

    _ = @lists[till].remove(row)
  }

  if place is some((to, amount)) {
    @lists[to].push(Known { ..known, bag: Transfer { ..known.bag, amount } })
  }
}

// The correction's bag, if it's as the correction left it.
fn Model.left_by(self, made: Made) -> Known? {
  (till, amount) = made.to else return Known { serial: made.serial, bag: made.bag }
  @lists[till].first_where(
    it => it.serial == made.serial
      and it.bag.amount == amount
      and (made.bag.number == "" or it.bag.number == made.bag.number)
  )
}

type Step = correct | add | move | drop | take_back | enter | retype | number | remove

const amounts: List<Amount> = [500, 500, 1_050]

test "whatever is done to look-alike bags, a correction goes by its own bag and no other" (
  seed: u32,
) {
  var rng = random.new(seed)
  var model = Model { lists: List.filled(2, List<Known>()) }
  var sheet = sheet_of(List.filled(2, Till {}))

  // A bag that's typed in may be one that has left that list, come back. Other tests cover that.
  var has_lost_a_bag = [false, false]
  for serial in 0..40 {
    (till, amount) = (Size(rng.below(2)), amounts[rng.below(3)])
    row = rng.below(max(model.lists[till].size, 1))
    step = if model.lists[till].is_empty() { Step.add } else { Step.all[rng.below(Step.all.size)] }
    fresh = Known { serial, bag: Transfer { amount } }
    match step {
      :add => {
        accept_as_needed(
          edit sheet,
          correction_of(:unlisted_transfer, till, :transfer(none, fresh.bag)),
        )
        model.put(fresh, (till, amount))
        model.record.push(Made { serial, from: none, to: (till, amount), bag: fresh.bag })
      }
      :correct | :move | :drop => {
        known = copy model.lists[till][model.row_like(till, model.lists[till][row].bag)]
        (bag, other) = (known.bag, Size(1 - till))
        if step == :correct and amount == bag.amount { continue }
        to: (Size, Amount)? = match step {
          :correct => (till, amount)
          :move => (other, bag.amount)
          else => none
        }

        accept_as_needed(edit sheet, match step {
          :correct =>
            correction_of(:swapped_digits, till, :transfer(bag, Transfer { ..bag, amount }))
          :move => move_of(bag, till, other)
          else => correction_of(:entered_twice, till, :transfer(bag, none))
        })

        model.put(known, to)
        model.record.push(Made { serial: known.serial, from: (till, bag.amount), to, bag })
        has_lost_a_bag[till] = has_lost_a_bag[till] or step != :correct
      }
      :take_back => {
        if model.record.is_empty() { continue }

        // Of two that made one change to one bag, it's the later that comes off the record.
        accepted = copy sheet.accepted[rng.below(model.record.size)]
        place =
          sheet.accepted.find_last_where(it => it == accepted) else panic("it's on the record")
        known = model.left_by(model.record[place]) else continue
        expect decisions.take_back(edit sheet, accepted)
        made = model.record.remove(place)
        model.put(known, made.from)
        if (made.from, made.to) is (none, some((last, _))) { has_lost_a_bag[last] = true }
      }
      :enter => {
        if has_lost_a_bag[till] { continue }
        enter_bag(edit sheet, till, "", amount)
        model.put(fresh, (till, amount))
      }
      :retype => {
        if has_lost_a_bag[till] { continue }
        set_amount(edit sheet, till, row, amount)
        model.lists[till][row].bag.amount = amount
      }
      :number => {
        set_number(edit sheet, till, row, "{serial}")
        model.lists[till][row].bag.number = "{serial}"
      }
      :remove => {
        remove(edit sheet, till, row)
        _ = model.lists[till].remove(row)
        has_lost_a_bag[till] = true
      }
    }

    expect sheet.tills.map(it => it.transfers) == model.lists.map(list => list.map(it => it.bag))
    expect sheet.accepted.map(it => it.is_in_force(sheet))
      == model.record.map(it => model.left_by(it) is not none)
  }
}
