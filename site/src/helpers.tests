// Builds the days that the tests of the rules share.
import random
import time
import ./cash { Cash, Count, Denomination }
import ./cause { Cause }
import ./correction { Correction, Fix }
import ./money { Amount, Rand }
import ./record/bags
import ./record/decisions
import ./record/numbering
import ./safe { Safe }
import ./sheet { Sheet }
import ./till { Figures, Till, Transfer }
import ./till_edit { Edit }

pub fn cash_of(pieces: [(Denomination, Count)]) -> Cash {
  var cash = Cash {}
  for (denomination, count) in pieces { cash.set(denomination, count) }

  cash
}

pub fn sheet_of(tills: List<Till>) -> Sheet {
  Sheet { date: time.Date.of(2027, 1, 8) else panic("that's a date"), tills }
}

pub fn bag(number: Str, amount: Amount) -> Transfer { Transfer { number: number, amount } }

// The drawer has twelve R100 notes, so it banks R200.
pub fn till_with(sales: Amount, transfers: List<Transfer>) -> Till {
  Till { figures: Figures { sales }, transfers, counted: cash_of([(:r100, 12)]) }
}

// R1 220 of sales makes the drawer R20 short.
pub fn worked_by(cashier: Str, sales: Amount) -> Till { Till { ..till_with(sales, []), cashier } }

pub fn day_on(date: Str, tills: List<Till>) -> Sheet {
  Sheet { date: time.Date.parse(date) else panic("that's a date"), tills }
}

pub fn checked_day(tills: List<Till>, in_safe: List<Transfer>) -> Sheet {
  Sheet { ..sheet_of(tills), safe: Safe { bags: in_safe, is_checked: true } }
}

pub fn differences(sheet: Sheet) -> List<Rand> {
  sheet.tills.map(till => till.outcome().difference)
}

// Sets each till's sales so that the correction would balance it, and accepts that.
pub fn accept_as_needed(edit sheet: Sheet, correction: Correction) {
  for fix in correction.fixes {
    edit till = sheet.tills[fix.till]
    till.figures.sales = Amount(till.transferred() + fix.change.effect())
  }

  expect decisions.accept(edit sheet, correction)
}

// Adds a bag to a till's list as the Count screen does, one field at a time.
pub fn enter_bag(edit sheet: Sheet, till: Size, number: Str, amount: Amount) {
  row = sheet.tills[till].transfers.size
  sheet.tills[till].transfers.push(Transfer {})
  numbering.set_number(edit sheet, till, row, number)
  bags.set_amount(edit sheet, till, row, amount)
}

pub fn correction_of(cause: Cause, till: Size, change: Edit) -> Correction {
  Correction { cause, fixes: [Fix { till, change }] }
}

pub fn move_of(moved: Transfer, from: Size, to: Size) -> Correction {
  taken = Fix { till: from, change: :transfer(moved, none) }
  Correction {
    cause: :wrong_till,
    fixes: [taken, Fix { till: to, change: :transfer(none, moved) }],
  }
}

const numbers: List<Text> = ["", "", "43", "44", "a7", "A7"]
const amounts: List<Amount> = [0, 500, 500, 500, 1_050, 1_500]

// There are few numbers and amounts to choose from, so that many of the bags look alike.
pub fn random_bags(edit rng: random.Rng, most: Size) -> List<Transfer> {
  List.filled_by(rng.below(most + 1), _ => Transfer {
    number: numbers[rng.below(numbers.size)],
    amount: amounts[rng.below(amounts.size)],
  })
}
