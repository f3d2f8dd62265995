// Adds up each cashier's differences over a month's closed slips.
import fields
import time { YearMonth }
import unicode
import extra/text_order
import ./money { Rand }
import ./slip { Slip }
import ./till { Till }

// One cashier's month. `person` is what their name is compared by, and is empty if they have none.
// The shortages and the surpluses are added up apart, so that neither hides the other.
pub data Total { person: Text, name: Text, drawers: Int = 0, short: Rand = 0, over: Rand = 0 }
pub Total is fields.Fields

// What the row states, each negative for a shortage as a till's difference is.
pub fn Total.differences(self) -> List<Rand> {
  if @short == 0 { return [@over] }
  if @over == 0 { [-@short] } else { [-@short, @over] }
}

// The months that have a slip, latest first.
pub fn months_of(slips: [Slip]) -> List<YearMonth> {
  var months = List<YearMonth>()
  for slip in slips {
    month = slip.sheet.date.year_month()
    if not months.has(month) { months.push(month) }
  }

  months.sorted().reversed()
}

pub fn totals_for(slips: [Slip], month: YearMonth) -> List<Total> {
  var totals = add_up(worked_in(slips, month)).values()
  totals.sort_by(total => (-total.short, text_order.sort_key(total.name), total.person))
  totals
}

fn worked_in(slips: [Slip], month: YearMonth) -> List<Till> {
  var worked = List<Till>()
  for slip in slips {
    if slip.sheet.date.year_month() == month {
      worked.append(slip.sheet.tills.filter(till => till.status() != :unused))
    }
  }

  worked
}

fn person_at(till: Till) -> Text { unicode.name_key(till.cashier) }

fn add_up(tills: [Till]) -> Map<Text, Total> {
  var totals = Map<Text, Total>()
  for till in tills {
    person = person_at(till)
    name = if person.is_empty() { "No name" } else { till.cashier }
    edit total = totals.get_or_insert(person, Total { person, name })
    total.drawers += 1
    total.short += till.shortage()
    total.over += till.surplus()
  }

  totals
}
