// The corrections that are on offer, and those that the clerk has decided on.
import icons { Icon }
import widgets/dialog
import ../correction { Correction }
import ../day
import ../till { Till }
import ../wording { confirmation_text, edit_text, how_to_check, till_name }
import ./difference { Difference }

pub view Suggestion(suggestion: Correction, tills: [Till]) {
  <li class="suggestion">
    <header>
      <h3>{suggestion.cause.title}</h3>
      if suggestion.cause.needs_exact_match {
        <span class="badge">"Possible"</span>
      } else {
        <span class="badge success">"Likely"</span>
      }
    </header>
    for fix in suggestion.fixes key fix.till {
      till = tills.get(fix.till) else continue
      <p class="fix">
        <strong>{till_name(fix.till)}</strong>
        " "
        <span>{edit_text(fix.change)}</span>
        " "
        <span class="shift">
          <Difference amount={till.outcome().difference}/>
          " → "
          <Difference amount={fix.left_over(tills)}/>
        </span>
      </p>
    }
    <footer>
      <p><Icon name={icons.search}/> {how_to_check(suggestion.cause)}</p>
      <button class="ghost" on.click={day.rule_out(suggestion)}>"Rule out"</button>
      <button class="accept" on.click={ask_to_accept(suggestion)}>"Accept…"</button>
    </footer>
  </li>
}

// Asking first also stops a double click from accepting the card that moves up into this one's
// place.
action ask_to_accept(suggestion: Correction) {
  skip if running

  is_sure = await dialog.confirm(
    "Have you checked?",
    detail: confirmation_text(suggestion),
    accept: "Yes, make the change",
    decline: "Not yet",
  )

  if is_sure { day.accept(suggestion) }
}

pub view Decided(title: Str, text: Str, button: Str, on.reverse) {
  <li class="decided">
    <p>
      <strong>{title}</strong> " " <small>{text}</small>
    </p>
    <button class="small" on.click={on.reverse()}>{button}</button>
  </li>
}
