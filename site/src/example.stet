// A made-up day for the first visit, with three things wrong in it.
import time
import ./cash { Cash }
import ./sheet { Heading, Sheet }
import ./till { Figures, Till, Transfer }

pub fn example_day(date: time.Date) -> Sheet {
  Sheet {
    date,
    heading: Heading {
      store: "Protea Street Grocer",
      account: "000 123 456",
      clerk: "Naledi Mokoena",
    },
    tills: [thandi(), sipho(), fatima(), pieter()],
    is_example: true,
  }
}

// Bag 4473 really came from Sipho's drawer.
fn thandi() -> Till {
  Till {
    cashier: "Thandi",
    figures: Figures {
      opening_float: 1_000,
      sales: 18_432.55,
      card: 9_874.20,
      cash_back: 850,
      refunds: 64.90,
      rounding: 4.15,
    },
    transfers: [
      Transfer { number: "4471", amount: 3_000 },
      Transfer { number: "4473", amount: 2_000 },
    ],
    counted: Cash { pieces: [12, 15, 14, 22, 27, 34, 46, 41, 33, 31, 36] },
  }
}

fn sipho() -> Till {
  Till {
    cashier: "Sipho",
    figures: Figures {
      opening_float: 1_000,
      sales: 15_206.85,
      card: 7_420.60,
      cash_back: 400,
      rounding: 3.65,
    },
    transfers: [Transfer { number: "4472", amount: 2_500 }],
    counted: Cash { pieces: [6, 11, 13, 19, 24, 31, 48, 38, 28, 33, 30] },
  }
}

// The card machine really says R6 318.75.
fn fatima() -> Till {
  Till {
    cashier: "Fatima",
    figures: Figures {
      opening_float: 1_000,
      sales: 11_590.30,
      card: 6_138.75,
      cash_back: 300,
      refunds: 129.90,
      rounding: 2.85,
    },
    transfers: [Transfer { number: "4474", amount: 2_000 }],
    counted: Cash { pieces: [8, 9, 11, 16, 21, 26, 37, 33, 27, 26, 31] },
  }
}

// This drawer is simply R13.70 short, and has nearly run out of coins.
fn pieter() -> Till {
  Till {
    cashier: "Pieter",
    figures: Figures {
      opening_float: 1_000,
      sales: 6_215.40,
      card: 3_480.15,
      cash_back: 150,
      rounding: 1.95,
    },
    counted: Cash { pieces: [7, 10, 12, 15, 18, 6, 14, 19, 16, 23, 0] },
  }
}
