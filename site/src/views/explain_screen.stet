// The third step, where the clerk goes through what might explain each difference.
import icons { Icon }
import json
import ../day
import ../sheet { Sheet }
import ../totals
import ../wording { correction_text, record_text }
import ./standing { Standing }
import ./suggestions { Decided, Suggestion }

pub view ExplainScreen() {
  <div class="explain">
    <Standing sheet={day.sheet}/>
    <div class="leads" tabindex="-1">
      <hgroup>
        <h2>"What might have happened"</h2>
        <p class="muted">"No figure changes until you accept a suggestion."</p>
      </hgroup>
      if day.suggestions.is_empty() { <NothingFound sheet={day.sheet}/> }
      <ul>
        for suggestion in day.suggestions key json.encode(suggestion) {
          <Suggestion suggestion={suggestion} tills={day.sheet.tills}/>
        }
      </ul>
      if not day.sheet.accepted.is_empty() {
        <h2>"Accepted"</h2>
        <ul class="accepted">
          for row, accepted in day.sheet.accepted key row {
            <Decided
              title={accepted.correction().cause.title}
              text={record_text(accepted, day.sheet)}
              button="Take back"
              on.reverse={day.take_back(accepted)}
            />
          }
        </ul>
      }
      if not day.sheet.ruled_out.is_empty() {
        <h2>"Ruled out"</h2>
        <ul class="ruled-out">
          for row, correction in day.sheet.ruled_out key row {
            <Decided
              title={correction.cause.title}
              text={correction_text(correction)}
              button="Reconsider"
              on.reverse={day.reconsider(correction)}
            />
          }
        </ul>
      }
    </div>
  </div>
}

view NothingFound(sheet: Sheet) {
  live do_drawers_balance = sheet.tills.all(till => till.outcome().difference == 0)
    and sheet.tills.any(till => till.outcome().status == :balanced)

  <div class="nothing-found panel">
    if sheet.tills.any(till => till.outcome().status is :short | :over) {
      <Icon name={icons.search_x}/>
      <h3>"No other mistake fits"</h3>
      <p>"Count again if you haven't yet. Whatever is left will be stated on the deposit slip."</p>
    } else if @do_drawers_balance and totals.on_form(sheet) == totals.nothing {
      <Icon name={icons.circle_check}/>
      if sheet.tills.any(till => till.is_idle()) {
        <h3>"Every drawer that was used balances"</h3>
      } else {
        <h3>"Every drawer balances"</h3>
      }
      <p>"There's nothing to explain."</p>
    } else if @do_drawers_balance {
      <Icon name={icons.vault}/>
      <h3>"The safe doesn't agree with the tills"</h3>
      <p>
        "No drawer accounts for it. Check the bags again, or it will be stated on the deposit slip."
      </p>
    } else {
      <Icon name={icons.coins}/>
      <h3>"Finish the count first"</h3>
      <p>"The form looks for mistakes once a till has both its count and its sales."</p>
    }
  </div>
}
