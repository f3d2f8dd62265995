// Fields for amounts and counts. Each always goes back to showing the figure that's in use, so an
// entry that was refused can't be mistaken for one that counts.
import browser
import widgets/toasts
import ../cash { Count }
import ../money { Amount }
import ../typing

// `next` is the id of the field that Enter moves on to.
pub view AmountField(label: Str, amount: Amount, on.enter: Amount, next: Str, ...input) {
  var was_refused = false

  fn enter(text: Str) {
    read = typing.read_amount(text)
    @was_refused = read is none
    if read is some(entered) { return on.enter(entered) }
    refuse(text, label, "Type an amount such as 1250.50, with at most two decimals.")
  }

  <span class="input amount">
    <span aria-hidden="true">"R"</span>
    <TextField
      aria-label={label}
      inputmode="decimal"
      placeholder="0.00"
      aria-invalid={@was_refused}
      text={if amount == 0 { "" } else { money.digits(amount) }}
      next={next}
      on.enter={enter(value)}
      ...
    />
  </span>
}

pub view CountField(label: Str, count: Count, on.enter: Count, next: Str, ...input) {
  var was_refused = false

  fn enter(text: Str) {
    read = typing.read_count(text)
    @was_refused = read is none
    if read is some(entered) { return on.enter(entered) }
    refuse(text, label, "Type how many there are, from 0 to 9999.")
  }

  <TextField
    aria-label={label}
    inputmode="numeric"
    placeholder="0"
    aria-invalid={@was_refused}
    text={if count == 0 { "" } else { "{count}" }}
    next={next}
    on.enter={enter(value)}
    ...
  />
}

fn refuse(text: Str, label: Str, advice: Str) {
  toasts.show("“{text}” wasn't entered for {label}. {advice}", kind: :warning, duration: 10s)
}

// The text is selected on arrival, so a recount replaces the old number and doesn't join it.
// Enter's default is prevented, or it would also press a button that it has moved to.
view TextField(text: Str, next: Str, on.enter: Text, ...input) {
  <input
    autocomplete="off"
    enterkeyhint="next"
    value={text}
    on.change={on.enter(value)}
    on.focus={browser.event_of(event.handle)?.target?.as<HTMLInputElement>()?.select()}
    on.keydown.enter.prevent={Window.focus(next)}
    ...
  />
}
