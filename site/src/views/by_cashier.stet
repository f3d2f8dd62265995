// Each cashier's differences for one month of closed days.
import time { YearMonth }
import extra/data_table
import ../cashiers { Total }
import ../slip { Slip }
import ../wording { month_text }
import ./difference { Difference }

pub view ByCashier(slips: [Slip], edit chosen: YearMonth?) {
  live months = cashiers.months_of(slips)

  // The month that was chosen goes if its only day is reopened.
  live shown = @months.first_where(month => month == @chosen) else @months.first()

  if @shown is some(month) {
    <section class="by-cashier panel">
      <header>
        <h2>"By cashier"</h2>
        <select aria-label="Month" value={month} on.change={@chosen = value}>
          for choice in @months key "{choice}" {
            <option value="{choice}">{month_text(choice)}</option>
          }
        </select>
      </header>
      <Totals totals={cashiers.totals_for(slips, month)}/>
      <p class="muted">
        "The safe's own differences are no cashier's, so they're left out. One drawer's surplus doesn't make up for another's shortage."
      </p>
    </section>
  }
}

view Totals(totals: List<Total>) {
  // Every cashier is on the one page, in the order that they're given.
  live table = data_table.table(
    totals,
    total => total.person,
    [
      data_table.column("name", "Cashier", sortable: false),
      data_table.column("drawers", "Drawers", sortable: false, numeric: true),
      data_table.column("short", "Difference", sortable: false, numeric: true),
    ],
    data_table.Query { page_size: max(totals.size, 1) },
  )

  <data_table.Table
    table={@table}
    label="By cashier"
    cards={false}
    empty="Nothing was entered on any till this month."
  >
    view cell(total, field) {
      match field {
        "name" => <span class.nameless={total.person.is_empty()}>{total.name}</span>
        "drawers" => "{total.drawers}"
        else => for position, amount in total.differences() key position {
          if position > 0 { " and " }
          <Difference amount={amount}/>
        }
      }
    }
  </data_table.Table>
}
