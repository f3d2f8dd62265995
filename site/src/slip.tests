import json
import ./helpers { cash_of, sheet_of }
import ./till { Transfer }

// The first drawer makes its R100 float from five R20 notes. The second can only reach R55.
fn small_slip() -> Slip {
  var sheet = sheet_of([
    Till { counted: cash_of([(:r200, 3), (:r20, 6)]), transfers: [Transfer { amount: 500 }] },
    Till { counted: cash_of([(:r200, 1), (:r20, 2), (:r5, 3)]), cashier: "Sipho" },
  ])

  sheet.plan.target = 100
  sheet.heading = Heading { store: "Spaza", account: "62", clerk: "Ann", seal: "7" }
  Slip(sheet)
}

test "each denomination is divided between the floats and the bank" {
  slip = small_slip()
  expect slip.line(:r200) == Line { counted: 4, retained: 0, deposited: 4, amount: 800 }
  expect slip.line(:r20) == Line { counted: 8, retained: 7, deposited: 1, amount: 20 }
  expect slip.line(:r5) == Line { counted: 3, retained: 3, deposited: 0, amount: 0 }
}

test "the deposit is the drawers' spare cash and the safe's bags" {
  slip = small_slip()
  expect (slip.counted(), slip.retained(), slip.from_drawers()) == (975, 155, 820)
  expect (slip.from_safe(), slip.deposit()) == (500, 1_320)
}

test "the next day begins with the floats that were really left, and nothing else of today's" {
  next = small_slip().next_day()
  expect "{next.date}" == "2027-01-09"
  expect next.tills
    == [100, 55].map(rands => Till { figures: Figures { opening_float: Rand.units(rands * 100) } })
  expect next.heading == Heading { store: "Spaza", account: "62" }
  expect next.plan.target == 100
}

test "a saved slip reads back, unless it has been changed so as not to add up" {
  saved = json.encode(small_slip())
  expect json.try_decode<Slip>(saved) == small_slip()
  expect json.try_decode<Slip>(
    saved.replace(`"deposited":{"pieces":[3,`, `"deposited":{"pieces":[2,`)
  ) is none
}

test "a slip that was closed before floats kept their change reads back with the float that it had" {
  slip = Slip(sheet_of([Till { counted: cash_of([(:r200, 5), (:r100, 1)]) }]))
  saved = json.encode(slip)
    .replace(`"retained":{"pieces":[4,1,`, `"retained":{"pieces":[5,0,`)
    .replace(`"deposited":{"pieces":[1,0,`, `"deposited":{"pieces":[0,1,`)
  expect slip.retained() == 900 and json.decode<Slip>(saved).retained() == 1_000
}
