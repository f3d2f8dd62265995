import random
import ./helpers { bag, checked_day, day_on, till_with, worked_by }
import ./money { Amount }
import ./till { Figures, Till }

const january = YearMonth { year: 2027, month: 1 }

fn rows_of(tills: List<Till>) -> List<(Text, Int, List<Rand>)> {
  totals_for([Slip(day_on("2027-01-04", tills))], january)
    .map(total => (total.name, total.drawers, total.differences()))
}

test "a surplus neither cancels a cashier's shortage nor moves them down the list" {
  expect rows_of([
    worked_by("Anna", 1_210),
    worked_by("Pieter", 1_220),
    worked_by("Pieter", 1_180),
    worked_by("Zola", 1_215),
    worked_by("Zola", 1_100),
  ]) == [("Pieter", 2, [-20, 20]), ("Zola", 2, [-15, 100]), ("Anna", 1, [-10])]
}

test "rows with no shortage go by name, whatever their capitals, accents or surplus" {
  tills = [
    worked_by("Zola", 1_100),
    worked_by("", 1_200),
    worked_by("Émile", 1_200),
    worked_by("Fatima", 1_150),
    worked_by("anna", 1_195),
  ]

  expect rows_of(tills).map(row => row.0) == ["anna", "Émile", "Fatima", "No name", "Zola"]
}

test "capitals don't make a second person, but another accent does, and so does typing No name" {
  tills = ["René", "RENÉ", "Rene", "", "", "No name"].map(name => worked_by(name, 1_200))
  expect rows_of(tills)
    == [("No name", 2, [0]), ("No name", 1, [0]), ("Rene", 1, [0]), ("René", 2, [0])]
}

test "a half-entered till counts as its slip states it, and one with only a name or a float doesn't" {
  expect rows_of([
    Till { cashier: "Anna", remark: "Off sick" },
    Till { cashier: "Pieter", figures: Figures { opening_float: 850 } },
    Till { figures: Figures { opening_float: 850, sales: 50 } },
    worked_by("Zola", 0),
  ]) == [("No name", 1, [-900]), ("Zola", 1, [1_200])]
}

test "a bag that's missing, unlisted or of another amount is no cashier's difference" {
  till = till_with(3_200, [bag("43", 1_500), bag("44", 500)])
  slip = Slip(checked_day([till], [bag("44", 400), bag("45", 70)]))
  expect totals_for([slip], january)
    == [Total { person: "", name: "No name", drawers: 1, short: 0, over: 0 }]
}

test "each month is offered once, latest first, whatever order its days were closed in" {
  closed = ["2027-01-31", "9999-12-31", "2026-01-01", "2027-02-01", "2026-12-31", "2027-01-01"]
  expect months_of(closed.map(date => Slip(day_on(date, [Till {}])))).map(month => "{month}")
    == ["9999-12", "2027-02", "2027-01", "2026-12", "2026-01"]
  expect months_of([]).is_empty()
}

const dates: List<Text> = ["2026-01-15", "2026-12-31", "2027-01-01", "2027-01-31", "2027-02-01"]
const names: List<Text> = ["", "anna", "Anna", "Pieter", "PIETER", "zola"]
const sales: List<Amount> = [1_180, 1_200, 1_200, 1_213.70, 1_220]

fn random_till(edit rng: random.Rng) -> Till {
  cashier = names[rng.below(names.size)]
  if rng.below(5) == 0 {
    Till { cashier }
  } else {
    worked_by(cashier, sales[rng.below(sales.size)])
  }
}

test "the totals are those of adding up the slips by hand" (seed: Int) {
  var rng = random.new(seed)
  days = List.filled_by(
    rng.below(9),
    _ => day_on(
      dates[rng.below(dates.size)],
      List.filled_by(rng.below(4) + 1, _ => random_till(edit rng)),
    ),
  )

  // The people are in order of name, which the stable sort keeps among equal shortages.
  var by_hand = List<(Text, Int, Rand, Rand)>()
  for person in ["anna", "no name", "pieter", "zola"] {
    var drawers = 0, short = Rand.units(0), over = Rand.units(0)
    for day in days {
      for till in day.tills {
        name = if till.cashier == "" { "no name" } else { till.cashier.lower_ascii() }
        sold: Rand = till.figures.sales
        if name != person or sold == 0 or not "{day.date}".starts_with("2027-01") { continue }
        drawers += 1
        if sold > 1_200 { short += sold - 1_200 } else { over += 1_200 - sold }
      }
    }

    if drawers > 0 { by_hand.push((person, drawers, short, over)) }
  }

  totals = totals_for(days.map(day => Slip(day)), january)
  expect totals.map(it => (it.name.lower_ascii(), it.drawers, it.short, it.over))
    == by_hand.sorted_by(row => -row.2)
}
