// Adds up each cashier's differences over a month's closed slips.
import fields
import time { YearMonth }
import unicode
import extra/text_order
import ./money { Rand }
import ./slip { Drawer, Slip }

// One cashier's month. `person` is what their name is compared by, and is empty if they have none.
// The shortages and the surpluses are added up apart, so that neither hides the other.
pub data Total { person: Text, name: Text, drawers: Int, short: Rand, over: Rand }
pub Total is fields.Fields

// What the row states, each negative for a shortage as a till's difference is.
pub fn Total.differences(self) -> List<Rand> {
  // Neither figure is left out or set against the other, so only a clean month reads as balanced.
  claim @short == 0 or result.has(-@short)
  claim @over == 0 or result.has(@over)
  claim result.sum() == @over - @short
  claim result.has(0) == (@short == 0 and @over == 0)

  if @short == 0 { return [@over] }
  if @over == 0 { [-@short] } else { [-@short, @over] }
}

// The months that have a slip, latest first.
pub fn months_of(slips: [Slip]) -> List<YearMonth> {
  claim every month: YearMonth {
    result.has(month) == any slip in slips { is_in(slip, month) }
  }

  var months = List<YearMonth>()
  for slip in slips {
    month = slip.sheet.date.year_month()
    if not months.has(month) { months.push(month) }
  }

  months.sorted().reversed()
}

fn person_at(drawer: Drawer) -> Text { unicode.name_key(drawer.till.cashier) }

spec fn is_in(slip: Slip, month: YearMonth) -> Bool {
  slip.sheet.date.year == month.year and slip.sheet.date.month == month.month
}

// The drawers that count.
spec fn drawers_in(slips: [Slip], month: YearMonth) -> [Drawer] {
  slips
    .filter(slip => is_in(slip, month))
    .flat_map(slip => slip.drawers.filter(drawer => drawer.outcome().status is not :blank | :idle))
}

spec fn is_total_of(total: Total, drawers: [Drawer]) -> Bool {
  own = drawers.filter(drawer => person_at(drawer) == total.person)
  total.drawers == own.size
    and total.short == own.sum(drawer => drawer.outcome().shortage())
    and total.over == own.sum(drawer => drawer.outcome().surplus())
    and any drawer in own {
      total.name == if total.person == "" { "No name" } else { drawer.till.cashier }
    }
}

pub fn totals_for(slips: [Slip], month: YearMonth) -> List<Total> {
  spec drawers = drawers_in(slips, month)

  // Each drawer has one row, and a row has its own cashier's drawers and no others.
  claim every drawer in drawers {
    any total in result { total.person == person_at(drawer) }
  }

  claim result.all_distinct(total => total.person)
  claim every total in result { is_total_of(total, drawers) }

  // However the names fall, no drawer is lost or counted twice, and no rand of a shortage is.
  claim result.sum(total => total.drawers) == drawers.size
  claim result.sum(total => total.short) == drawers.sum(drawer => drawer.outcome().shortage())

  // No drawer's shortage or surplus is hidden by the cashier's other drawers.
  claim every total in result {
    every drawer in drawers {
      person_at(drawer) != total.person or -total.short <= drawer.outcome().difference <= total.over
    }
  }

  claim every row in 1..result.size { result[row - 1].short >= result[row].short }

  var totals = add_up(worked_in(slips, month))
  totals.sort_by(total => (-total.short, text_order.sort_key(total.name), total.person))
  totals
}

fn worked_in(slips: [Slip], month: YearMonth) -> List<Drawer> {
  claim result == drawers_in(slips, month)

  var worked = List<Drawer>()
  for slip in slips {
    if slip.sheet.date.year_month() == month {
      worked.append(slip.drawers.filter(drawer => drawer.outcome().status is not :blank | :idle))
    }
  }

  worked
}

fn add_up(drawers: [Drawer]) -> List<Total> {
  claim every drawer in drawers {
    any total in result { total.person == person_at(drawer) }
  }

  claim result.all_distinct(total => total.person)
  claim every total in result { is_total_of(total, drawers) }
  claim result.sum(total => total.drawers) == drawers.size
  claim result.sum(total => total.short) == drawers.sum(drawer => drawer.outcome().shortage())

  by_person = drawers.group_by(drawer => person_at(drawer))
  totals = by_person.map((person, own) => total_of(person, own))

  // Each row adds up one group, and the groups between them hold every drawer.
  proof sum_by_groups(drawers, drawer => person_at(drawer), by_person, _ => 1)
  proof sum_by_groups(
    drawers,
    drawer => person_at(drawer),
    by_person,
    drawer => drawer.outcome().shortage().units,
  )
  spec groups = by_person.entry_list()
  prove every row, total in totals {
    total.person == groups[row].key
      and total.drawers == groups[row].value.size
      and total.short == groups[row].value.sum(drawer => drawer.outcome().shortage())
  }

  prove totals.sum(it => it.drawers) == groups.sum(it => it.value.sum(_ => 1))
  prove totals.sum(it => it.short.units)
    == groups.sum(it => it.value.sum(drawer => drawer.outcome().shortage().units))
  totals
}

fn total_of(person: Str, own: [Drawer]) -> Total {
  require not own.is_empty()

  Total {
    person,
    name: if person.is_empty() { "No name" } else { own[0].till.cashier },
    drawers: own.size,
    short: own.sum(drawer => drawer.outcome().shortage()),
    over: own.sum(drawer => drawer.outcome().surplus()),
  }
}
