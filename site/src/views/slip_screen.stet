// The last step, where the slip is filled in and printed.
import icons { Icon }
import widgets/dialog
import widgets/toasts
import ../closed_days
import ../day
import ../sheet { Heading }
import ../slip { Slip }
import ../wording { date_text, outcome_sentence, repeat_warnings, safe_lines }
import ./slip_paper { SlipPaper }
import ./steps

pub view SlipScreen() {
  live slip = Slip(day.sheet)

  <div class="slip-screen">
    <SlipPaper slip={@slip}/>
    <aside class="stack screen-only">
      <HeadingForm heading={day.sheet.heading}/>
      <section class="panel">
        <h2>"All done?"</h2>
        <p class="muted">
          "Closing files this slip under Past days, and starts the next day with the floats that you've left."
        </p>
        <button disabled={ask_to_close.running} on.click={ask_to_close(@slip)}>
          "Close the day…"
        </button>
      </section>
    </aside>
  </div>
}

view HeadingForm(heading: Heading) {
  var today = day.today()

  <section class="panel">
    <h2>"On the slip"</h2>
    <label>
      "Trading day"
      <input type="date" required value={day.sheet.date} on.change={day.set_date(value)}/>
    </label>
    if day.sheet.date != @today {
      <button class="link" on.click={day.set_date(@today)}>"Use today, {date_text(@today)}"</button>
    }
    <label>
      "Store"
      <input value={heading.store} on.change={day.change_heading(it => it.store = value.trim())}/>
    </label>
    <label>
      "Bank account"
      <input
        value={heading.account}
        on.change={day.change_heading(it => it.account = value.trim())}
      />
    </label>
    <label>
      "Deposit bag's seal"
      <input value={heading.seal} on.change={day.change_heading(it => it.seal = value.trim())}/>
    </label>
    <label>
      "Cash clerk"
      <input value={heading.clerk} on.change={day.change_heading(it => it.clerk = value.trim())}/>
    </label>
    <button class="primary" on.click={Window.print()}>
      <Icon name={icons.printer}/> "Print the slip"
    </button>
  </section>
}

action ask_to_close(slip: Slip) {
  skip if running

  date = date_text(slip.sheet.date)
  is_sure = await dialog.confirm("Close {date}?", detail: loose_ends(slip), accept: "Close the day")
  if is_sure and await closed_days.close(slip) {
    toasts.show("{date} is closed. Its slip is under Past days.", kind: :success)
    steps.go_to(:count)
  }
}

fn loose_ends(slip: Slip) -> Text {
  sheet = slip.sheet
  var ends = List<Text>()
  for position, drawer in slip.drawers {
    if drawer.outcome().status != :balanced { ends.push(outcome_sentence(position, drawer)) }
  }

  if ends.is_empty() { ends.push("Every drawer balances.") }
  ends.append(safe_lines(sheet))
  ends.append(repeat_warnings(sheet))

  if closed_days.slips.any(
    (_, filed) => filed.sheet.date == sheet.date and not filed.is_of(sheet)
  ) {
    ends.push("Past days already has a slip for this date, and will have two.")
  }

  ends.join("\n")
}
