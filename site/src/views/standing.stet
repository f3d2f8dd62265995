// How far out each drawer is, with room to say why.
import ../day
import ../money { Rand, rand }
import ../sheet { Sheet }
import ../till { Till }
import ../totals
import ../wording { outcome_label, till_name }
import ./safe_report { SafeReport }

pub view Standing(sheet: Sheet) {
  live unexplained = totals.on_form(sheet)
  live largest = sheet.tills.map(till => till.outcome().difference.abs()).max() else 0

  <section class="standing panel">
    <h2>"Still unexplained"</h2>
    <dl class="totals">
      <div data-status={if @unexplained.short > 0 { "short" } else { "blank" }}>
        <dt>"Short"</dt>
        <dd>{rand(@unexplained.short)}</dd>
      </div>
      <div data-status={if @unexplained.over > 0 { "over" } else { "blank" }}>
        <dt>"Over"</dt>
        <dd>{rand(@unexplained.over)}</dd>
      </div>
    </dl>
    <p class="muted">"One drawer's surplus doesn't make up for another's shortage."</p>
    <ul>
      for position, till in sheet.tills key position {
        <TillBar position={position} till={till} largest={@largest}/>
      }
    </ul>
    if sheet.safe.is_checked {
      <h3>"Safe"</h3>
      <SafeReport sheet={sheet}/>
    }
  </section>
}

view TillBar(position: Size, till: Till, largest: Rand) {
  live outcome = till.outcome()

  <li data-status={@outcome.status}>
    <p>
      <strong>{till_name(position)} " " <small>{till.cashier}</small></strong>
      <span class="verdict">{outcome_label(@outcome)}</span>
    </p>
    <div class="track" aria-hidden="true">
      if @outcome.difference != 0 {
        <div
          class={if @outcome.difference < 0 { "bar to-left" } else { "bar to-right" }}
          style.width="{@outcome.difference.abs().units * 50 / largest.units}%"
        ></div>
      }
    </div>
    // An idle till has no difference, but a remark is the only way to say that it was found empty.
    if @outcome.status is not :blank | :balanced or not till.remark.is_empty() {
      <input
        aria-label="Remark on {till_name(position)}"
        placeholder="Add a remark for the slip"
        autocomplete="off"
        value={till.remark}
        on.change={day.set_remark(position, value)}
      />
    }
  </li>
}
