// A till's figures, laid out like its printed report, with the reckoning at the foot.
import icons { Icon }
import ../day
import ../money { rand }
import ../repeats
import ../till { Figure, Till, Transfer, max_transfers }
import ../wording { outcome_figure, repeat_text }
import ./bag_row { BagRow }
import ./fields { AmountField }

pub view TillRoll(position: Size, till: Till) {
  <section class="roll" aria-label="Figures">
    <h2>"What should be there"</h2>
    for row, figure in Figure.all key row {
      <label class="figure">
        <span class="sign" aria-hidden="true">
          if figure.adds_cash { "+" } else { "−" }
        </span>
        <span>{figure.label} <small>{figure.hint}</small></span>
        <AmountField
          id="figure-{row}"
          next="figure-{row + 1}"
          label={figure.label}
          amount={till.figures.get(figure)}
          on.enter={day.set_figure(position, figure, value)}
        />
      </label>
    }
    <Transfers position={position} transfers={till.transfers}/>
    <dl class="reckoning">
      <div><dt>"Expected"</dt> <dd>{rand(till.expected())}</dd></div>
      <div><dt>"Counted"</dt> <dd>{rand(till.counted.value())}</dd></div>
      <div class="outcome" data-status={till.outcome().status} role="status">
        <dt>"Difference"</dt>
        <dd>{outcome_figure(till.outcome())}</dd>
      </div>
    </dl>
  </section>
}

view Transfers(position: Size, transfers: [Transfer]) {
  live repeated = repeats.find(day.sheet.tills)

  fn add() {
    Window.focus("bag-{transfers.size}")
    day.add_transfer(position)
  }

  <div class="figure">
    <span class="sign" aria-hidden="true">"−"</span>
    <span>"Transfers to the safe" <small>"Each sealed bag, by its number"</small></span>
    <button
      id="figure-{Figure.all.size}"
      class="small"
      disabled={transfers.size >= max_transfers}
      on.click={add()}
    >
      <Icon name={icons.plus}/>
      "Add a transfer"
    </button>
  </div>
  for row, transfer in transfers key row {
    <BagRow
      noun="Transfer"
      row={row}
      bag={transfer}
      next="figure-{Figure.all.size}"
      on.number={day.set_bag_number(position, row, transfer, value)}
      on.amount={day.set_bag_amount(position, row, transfer, value)}
      on.remove={day.remove_transfer(position, row, value)}
    />
    if transfer.number_key() is some(number) and @repeated.get(number) is some(entries) {
      <p class="repeated" role="status">{repeat_text(entries)}</p>
    }
  }
}
