import ./cash { Cash }
import ./correction { Cause }
import ./helpers { cash_of, sheet_of }
import ./till { Figures, Transfer }

// Two tills that balance. Each test makes a mistake in them, and expects to have it found.
fn true_day() -> Sheet {
  sheet_of([
    Till {
      figures: Figures {
        opening_float: 1_000,
        sales: 12_480.45,
        card: 5_310,
        cash_back: 650,
        refunds: 84.90,
        rounding: 3.55,
      },
      transfers: [Transfer { bag: "41", amount: 2_000 }, Transfer { bag: "42", amount: 3_100 }],
      counted: cash_of([(:r200, 7), (:r100, 4), (:r50, 9), (:r20, 3), (:r5, 4), (:r2, 1)]),
    },
    Till {
      figures: Figures { opening_float: 1_000, sales: 7_725, card: 3_965, cash_back: 200 },
      transfers: [Transfer { bag: "43", amount: 1_500 }],
      counted: cash_of([(:r200, 11), (:r100, 8), (:r20, 3)]),
    },
  ])
}

fn causes(sheet: Sheet) -> List<Cause> { suggestions(sheet).map(it => it.cause) }

fn expect_found(cause: Cause, make_mistake: fn(edit List<Till>)) {
  var sheet = true_day()
  make_mistake(edit sheet.tills)
  expect causes(sheet).first() == cause
  expect sheet.accept(suggestions(sheet)[0])
  expect sheet.tills == true_day().tills
}

test "a day that balances has nothing to explain" {
  expect true_day().tills.all(till => till.status() == :balanced)
  expect causes(true_day()).is_empty()
}

test "mistakes with transfers are found" {
  expect_found(:wrong_till, tills => tills[1].transfers.push(tills[0].transfers.remove(1)))
  expect_found(:wrong_till, tills => tills[0].transfers.push(tills[1].transfers.remove(0)))
  expect_found(:entered_twice, tills => tills[1].transfers.push(Transfer {
    bag: "43",
    amount: 1_500,
  }))

  expect_found(:entered_twice, tills => tills[1].transfers.push(Transfer { amount: 1_500 }))
  expect_found(:entered_twice, tills => tills[1].transfers.insert(0, Transfer { amount: 1_500 }))
  expect_found(:swapped_digits, tills => tills[0].transfers[1].amount = 1_300)
}

test "mistakes with totals are found" {
  expect_found(:swapped_totals, tills => {
    tills[0].figures.card = 3_965
    tills[1].figures.card = 5_310
  })

  expect_found(:cash_back_twice, tills => tills[0].figures.card = 5_960)
  expect_found(:forgotten_float, tills => tills[0].figures.opening_float = 0)
  expect_found(:card_refunds, tills => tills[1].figures.refunds = 129.99)
  expect_found(:forgotten_rounding, tills => tills[0].figures.rounding = 0)
  expect_found(:swapped_digits, tills => tills[0].figures.sales = 12_840.45)
  expect_found(:swapped_digits, tills => tills[0].figures.sales = 12_480.54)
  expect_found(:slipped_point, tills => tills[0].figures.refunds = 8_490)
  expect_found(:slipped_point, tills => tills[0].figures.refunds = 8.49)
}

test "mistakes in counting are found" {
  expect_found(:swapped_counts, tills => tills[1].counted =
    cash_of([(:r200, 8), (:r100, 11), (:r20, 3)]))
  expect_found(:stray_piece, tills => tills[1].counted =
    cash_of([(:r200, 11), (:r100, 8), (:r50, 1), (:r20, 2)]))
  expect_found(:miscounted, tills => tills[1].counted.set(:r20, 2))
}

test "a round shortage may be a transfer that nobody wrote down, but an odd one isn't" {
  var sheet = true_day()
  sheet.tills[1].transfers.clear()
  expect causes(sheet) == [:unlisted_transfer]
  sheet.tills[1].figures.sales += 7
  expect causes(sheet).is_empty()
}

test "a small shortage isn't put down to rounding if the sales had no odd cents" {
  var sheet = true_day()
  sheet.tills[1].figures.sales += 13.70
  expect causes(sheet).is_empty()
}

test "two bags with their own numbers aren't taken for one" {
  var sheet = true_day()
  sheet.tills[1].transfers.push(Transfer { bag: "44", amount: 1_500 })
  expect causes(sheet).is_empty()
}

test "a misfiled transfer is still found when both drawers are a few rand out" {
  var sheet = true_day()
  sheet.tills[0].transfers.push(sheet.tills[1].transfers.remove(0))
  sheet.tills[0].figures.sales += 7
  sheet.tills[1].figures.sales += 13
  expect sheet.accept(suggestions(sheet)[0])
  expect sheet.tills.map(till => till.difference()) == [-7, -13]
}

test "two misfiled bags are found one after the other" {
  var sheet = true_day()
  sheet.tills[1].transfers.extend(true_day().tills[0].transfers)
  sheet.tills[0].transfers.clear()
  expect causes(sheet) == [:wrong_till, :wrong_till, :unlisted_transfer]
  for _ in 0..2 { expect sheet.accept(suggestions(sheet)[0]) }

  expect sheet.tills.map(till => till.difference()) == [0, 0]
}

test "a till whose bags are all misfiled has them found" {
  var sheet = true_day()
  sheet.tills[1].transfers = List.filled(3, Transfer { amount: 500 })
  sheet.tills[1].figures.sales -= 1_500
  sheet.tills[0].figures.sales += 1_500
  expect causes(sheet).has(:wrong_till)
}

test "two misfiled bags that look alike are found among a till's own" {
  var sheet = true_day()
  sheet.tills[1].transfers.extend([Transfer { amount: 500 }, Transfer { amount: 500 }])
  sheet.tills[0].figures.sales += 1_000
  for _ in 0..2 {
    expect causes(sheet).first() == Cause.wrong_till
    expect sheet.accept(suggestions(sheet)[0])
  }

  expect sheet.is_balanced()
}

test "a surplus and a shortage that merely match aren't set against each other" {
  var sheet = true_day()
  sheet.tills[0].figures.sales += 137
  sheet.tills[1].figures.sales -= 137
  expect causes(sheet).is_empty()
}

test "nothing is suggested for a drawer that hasn't been counted, or once it's ruled out" {
  var sheet = true_day()
  sheet.tills[1].figures.sales = 7_665
  sheet.tills[1].counted = Cash {}
  expect causes(sheet).is_empty()

  sheet = true_day()
  sheet.tills[0].figures.card = 5_960
  sheet.ruled_out = suggestions(sheet)
  expect sheet.ruled_out.size == 1 and causes(sheet).is_empty()
}

type BagCents = Int where 1 <= it <= 5_000_000

test "a misfiled bag of any size is found, and all that's suggested can be taken back" (
  cents: BagCents,
) {
  amount = Rand.units(cents)
  var sheet = true_day()
  sheet.tills[0].figures.sales += amount
  sheet.tills[1].transfers.push(Transfer { bag: "99", amount })
  expect causes(sheet).first() == Cause.wrong_till

  for suggestion in suggestions(sheet) {
    var changed = copy sheet
    expect changed.accept(suggestion) and changed.take_back(suggestion)
    expect changed.tills.map(till => till.difference()) == [-amount, amount]
  }
}
