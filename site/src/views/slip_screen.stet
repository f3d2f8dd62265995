// The last step, where the slip is filled in and printed.
import icons { Icon }
import ../day
import ../sheet { Heading }
import ../slip { Slip }
import ./slip_paper { SlipPaper }

pub view SlipScreen() {
  live slip = Slip(day.sheet)

  <div class="slip-screen">
    <SlipPaper slip={@slip}/>
    <aside class="stack screen-only">
      <HeadingForm heading={day.sheet.heading}/>
    </aside>
  </div>
}

view HeadingForm(heading: Heading) {
  <section class="panel">
    <h2>"On the slip"</h2>
    <label>
      "Trading day"
      <input type="date" required value={day.sheet.date} on.change={day.set_date(value)}/>
    </label>
    <label>
      "Store"
      <input
        value={heading.store}
        on.change={day.set_heading(Heading { ..heading, store: value.trim() })}
      />
    </label>
    <label>
      "Bank account"
      <input
        value={heading.account}
        on.change={day.set_heading(Heading { ..heading, account: value.trim() })}
      />
    </label>
    <label>
      "Deposit bag's seal"
      <input
        value={heading.seal}
        on.change={day.set_heading(Heading { ..heading, seal: value.trim() })}
      />
    </label>
    <label>
      "Cash clerk"
      <input
        value={heading.clerk}
        on.change={day.set_heading(Heading { ..heading, clerk: value.trim() })}
      />
    </label>
    <button class="primary" on.click={Window.print()}>
      <Icon name={icons.printer}/> "Print the slip"
    </button>
  </section>
}
