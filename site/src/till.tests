// Every figure is different, so a wrong sign on any of them changes the answer.
fn busy_till() -> Till {
  Till {
    figures: Figures {
      opening_float: 1_000,
      sales: 9_500.45,
      card: 4_000,
      cash_back: 600,
      refunds: 80,
      rounding: 0.45,
    },
    transfers: [Transfer { amount: 2_000 }, Transfer { amount: 1_500 }],
    counted: Cash { pieces: [10, 3, 0, 1, 0, 0, 0, 0, 0, 0, 0] },
  }
}

fn stated(till: Till) -> (Status, Rand, Rand) {
  outcome = till.outcome()
  (outcome.status, outcome.shortage(), outcome.surplus())
}

test "a drawer should hold its float and its cash sales, less all that was paid out" {
  expect busy_till().expected() == 2_320
  expect busy_till().outcome().status == :balanced
}

test "a missing note is a shortage, and an extra coin is a surplus" {
  var till = busy_till()
  till.counted.set(:r20, 0)
  expect stated(till) == (:short, 20, 0)

  till = busy_till()
  till.counted.set(:c10, 1)
  expect stated(till) == (:over, 0, 0.10)
}

test "a half-entered till says which half is missing" {
  expect Till {}.outcome().status == :blank
  expect Till { ..busy_till(), counted: Cash {} }.outcome().status == :uncounted
  expect Till { counted: busy_till().counted }.outcome().status == :without_sales
}

test "each figure moves what's expected in the way that its row says" (figure: Figure) {
  var till = Till {}
  till.figures.set(figure, 7)
  expect till.expected() == if figure.adds_cash { 7 } else { -7 }
}

test "a till with a float is idle whatever its name or remark, until anything else is entered" {
  idle = Till {
    cashier: "Anna",
    figures: Figures { opening_float: 850.05 },
    transfers: [Transfer { number: "7" }],
    remark: "Off sick",
  }

  expect stated(idle) == (:idle, 0, 0)
  expect Till { ..idle, transfers: [Transfer { amount: 50 }] }.outcome().shortage() == 800.05
  expect Till { ..idle, counted: Cash { pieces: [1; 11] } }.outcome().status == :without_sales
  for figure in Figure.all[1..] {
    var till = copy idle
    till.figures.set(figure, 0.01)
    expect till.outcome().status == :uncounted
  }
}
