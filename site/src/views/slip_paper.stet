// The deposit slip, as it's shown and printed.
import fields
import extra/data_table
import ../cash { Denomination }
import ../in_words { in_words }
import ../money { rand }
import ../sheet { Sheet }
import ../slip { Slip }
import ../totals
import ../wording {
  bag_name, date_text, outcome_figure, outcome_sentence, record_text, repeat_warnings, safe_lines,
  till_name,
}
import ./safe_report { SafeReport }

pub view SlipPaper(slip: Slip) {
  <article class="slip light" aria-label="Deposit slip">
    <Head sheet={slip.sheet}/>
    <div class="halves">
      <section>
        <h3>"Notes and coins"</h3>
        <Pieces slip={slip}/>
      </section>
      <section>
        <h3>"To the bank"</h3>
        <Deposit slip={slip}/>
      </section>
    </div>
    for row, warning in repeat_warnings(slip.sheet) key row { <p class="repeated">{warning}</p> }
    <section>
      <h3>"Drawers"</h3>
      <Drawers slip={slip}/>
      if slip.reports_on_safe and not safe_lines(slip.sheet).is_empty() {
        <h3 class="safe-heading">"Safe"</h3>
        <SafeReport sheet={slip.sheet}/>
      }
      <Statement slip={slip}/>
    </section>
    if not slip.sheet.accepted.is_empty() {
      <section>
        <h3>"Corrections that the clerk accepted"</h3>
        <ul class="corrections">
          for row, accepted in slip.sheet.accepted key row {
            <li>
              <strong>"{accepted.correction().cause.title}. "</strong>
              {record_text(accepted, slip.sheet)}
            </li>
          }
        </ul>
      </section>
    }
    <footer>
      <p>"Cashed up by {slip.sheet.heading.clerk}"</p>
      <p>"Checked by"</p>
    </footer>
  </article>
}

view Head(sheet: Sheet) {
  <header>
    <hgroup>
      <h2>"Deposit slip"</h2>
      <p>{sheet.heading.store}</p>
    </hgroup>
    if sheet.is_example { <strong class="stamp">"Example"</strong> }
    <dl>
      <div><dt>"Trading day"</dt><dd>{date_text(sheet.date)}</dd></div>
      <div><dt>"Account"</dt><dd>{sheet.heading.account}</dd></div>
      <div><dt>"Seal"</dt><dd>{sheet.heading.seal}</dd></div>
    </dl>
  </header>
}

data PiecesRow { denomination: Text, counted: Int, retained: Int, deposited: Int, amount: Text }
pub PiecesRow is fields.Fields

view Pieces(slip: Slip) {
  live rows = Denomination.all.map(it => {
    line = slip.line(it)
    PiecesRow {
      denomination: it.label,
      counted: line.counted,
      retained: line.retained,
      deposited: line.deposited,
      amount: rand(line.amount),
    }
  })

  live table = data_table.table(@rows, row => row.denomination, [
    data_table.column("denomination", "Value", sortable: false),
    number_column("counted", "Counted"),
    number_column("retained", "Retained"),
    number_column("deposited", "Deposited"),
    number_column("amount", "Amount"),
  ])

  <data_table.Table class="pieces" table={@table} label="Notes and coins" cards={false}/>
}

fn number_column(field: Str, label: Str) -> data_table.Column {
  data_table.column(field, label, sortable: false, numeric: true)
}

view Deposit(slip: Slip) {
  <dl class="deposit">
    <div><dt>"Counted in the drawers"</dt><dd>{rand(slip.counted())}</dd></div>
    <div><dt>"Less floats retained"</dt><dd>{rand(slip.retained())}</dd></div>
    <div class="subtotal"><dt>"Notes and coins"</dt><dd>{rand(slip.from_drawers())}</dd></div>
    for row, banked in slip.bags() key row {
      source = banked.entry.map(it => till_name(it.till)) else "Unlisted"
      <div><dt>"{source}, {bag_name(banked.bag)}"</dt><dd>{rand(banked.bag.amount)}</dd></div>
    }
    <div class="subtotal">
      <dt>"Sealed bags from the safe"</dt><dd>{rand(slip.from_safe())}</dd>
    </div>
    <div class="total"><dt>"Total deposit"</dt><dd>{rand(slip.deposit())}</dd></div>
  </dl>
  <p class="in-words">{in_words(slip.deposit())}</p>
}

data DrawerRow {
  till: Text,
  cashier: Text,
  expected: Text,
  counted: Text,
  retained: Text,
  difference: Text,
}

pub DrawerRow is fields.Fields

view Drawers(slip: Slip) {
  live rows = List.filled_by(slip.drawers.size, position => {
    drawer = slip.drawers[position]
    DrawerRow {
      till: till_name(position),
      cashier: drawer.till.cashier,
      expected: rand(drawer.till.expected()),
      counted: rand(drawer.till.counted.value()),
      retained: rand(drawer.retained.value()),
      difference: outcome_figure(drawer.outcome()),
    }
  })

  // A slip has to be whole, so its one page is large enough for every till.
  live table = data_table.table(
    @rows,
    row => row.till,
    [
      data_table.column("till", "Till", sortable: false),
      data_table.column("cashier", "Cashier", sortable: false, cell_class: "wrap"),
      number_column("expected", "Expected"),
      number_column("counted", "Counted"),
      number_column("retained", "Retained"),
      number_column("difference", "Difference"),
    ],
    data_table.Query { page_size: sheet.max_tills },
  )

  <data_table.Table class="drawers" table={@table} label="Drawers" cards={false}/>
}

view Statement(slip: Slip) {
  live unexplained = slip.unexplained()
  live is_balanced = @unexplained == totals.nothing

  <div class="statement" data-status={if @is_balanced { "balanced" } else { "short" }}>
    if @is_balanced {
      <strong>"There is no unexplained difference in any drawer."</strong>
    }
    if @unexplained.short > 0 {
      <strong>"Unexplained shortage: {rand(@unexplained.short)}"</strong>
    }
    if @unexplained.over > 0 {
      <strong>"Unexplained surplus: {rand(@unexplained.over)}"</strong>
    }
    for position, drawer in slip.drawers key position {
      if drawer.outcome().status is :blank | :idle | :uncounted | :without_sales {
        <p>{outcome_sentence(position, drawer)}</p>
      }
      if not drawer.till.remark.is_empty() {
        <p>"{till_name(position)}: “{drawer.till.remark}”"</p>
      }
    }
  </div>
}
