// The days that have been closed, and their slips.
import fields
import icons { Icon }
import time
import extra/data_table
import widgets/dialog
import widgets/toasts
import ../closed_days
import ../day
import ../money { Rand, rand }
import ../slip { Slip }
import ../wording { date_text }
import ./by_cashier { ByCashier }
import ./slip_paper { SlipPaper }
import ./steps

data DayRow { filed_as: Text, date: time.Date, clerk: Text, deposit: Rand, short: Rand, over: Rand }
pub DayRow is fields.Fields

pub view PastScreen() {
  var opened: Text? = none

  // This is kept here, so that it outlasts a look at one of the slips.
  var month: time.YearMonth? = none

  if @opened is some(filed_as) and closed_days.slips.get(filed_as) is some(slip) {
    <PastSlip filed_as={filed_as} slip={slip} on.close={@opened = none}/>
  } else {
    <DayList on.open={@opened = value}/>
    <ByCashier slips={closed_days.slips.values()} chosen={edit @month}/>
  }
}

view DayList(on.open: Text) {
  live rows = closed_days.slips.map((filed_as, slip) => row_for(filed_as, slip))
  live table = data_table.table(
    if closed_days.is_loading { none } else { @rows },
    row => row.filed_as,
    [
      data_table.column("date", "Day"),
      data_table.column("clerk", "Cash clerk"),
      data_table.column("deposit", "Deposit"),
      data_table.column("short", "Short"),
      data_table.column("over", "Over"),
    ],
    default_sort: "-date",
  )

  <section class="past-days panel">
    <h2>"Past days"</h2>
    if not closed_days.unreadable.is_empty() {
      <p class="alert danger" role="alert">
        "{closed_days.unreadable.size.with_noun("closed day", "closed days")} couldn't be read from this browser, and can't be listed."
      </p>
    }
    <data_table.Table
      table={@table}
      label="Past days"
      cards={false}
      empty="When you close a day, its slip is kept here."
    >
      view cell(row, field) {
        match field {
          "date" => <button class="link" on.click={on.open(row.filed_as)}>
            {date_text(row.date)}
          </button>
          "deposit" => "{rand(row.deposit)}"
          "short" => <UnexplainedCell amount={row.short} status="short"/>
          "over" => <UnexplainedCell amount={row.over} status="over"/>
          else => "{row.clerk}"
        }
      }
    </data_table.Table>
    if not @rows.is_empty() { <data_table.Footer table={@table}/> }
  </section>
}

fn row_for(filed_as: Str, slip: Slip) -> DayRow {
  unexplained = slip.unexplained()
  DayRow {
    filed_as,
    date: slip.sheet.date,
    clerk: slip.sheet.heading.clerk,
    deposit: slip.deposit(),
    short: unexplained.short,
    over: unexplained.over,
  }
}

view UnexplainedCell(amount: Rand, status: Literal) {
  if amount == 0 {
    "–"
  } else {
    <span class="verdict" data-status={status}>{rand(amount)}</span>
  }
}

view PastSlip(filed_as: Str, slip: Slip, on.close) {
  <div class="slip-screen">
    <SlipPaper slip={slip}/>
    <aside class="panel screen-only">
      <h2>"This day is closed"</h2>
      <button class="primary" autofocus on.click={Window.print()}>
        <Icon name={icons.printer}/> "Print the slip"
      </button>
      if day.sheet.is_reopened {
        <p class="muted">
          "The form holds a reopened day, {date_text(day.sheet.date)}. Close that day first, since no other can be reopened until then."
        </p>
      } else if closed_days.latest == filed_as {
        <button on.click={ask_to_reopen(filed_as)}>"Reopen this day"</button>
      }
      <button class="ghost" on.click={on.close()}>"All past days"</button>
    </aside>
  </div>
}

action ask_to_reopen(filed_as: Text) {
  skip if running

  seen = copy day.sheet
  is_sure = await dialog.confirm(
    "Reopen this day?",
    detail: "It will replace the form for {date_text(seen.date)}, and anything that has been entered there will be lost.",
    accept: "Reopen",
    is_destructive: true,
  )

  if not is_sure { return }
  if closed_days.reopen(filed_as, seen) { return steps.go_to(:count) }
  toasts.show("The day wasn't reopened, and the form is as it was.", kind: :warning)
}
