// One bag's number and amount, as they're entered for a till or for the safe.
import icons { Icon }
import widgets/dialog
import ../money { Amount, rand }
import ../till { Transfer }
import ./fields { AmountField }

// `noun` is what the list calls a row, and `next` is the id of the button that adds one.
pub view BagRow(
  noun: Str,
  row: Size,
  bag: Transfer,
  next: Str,
  on.number: Text,
  on.amount: Amount,
  on.remove: Transfer,
) {
  action remove(seen: Transfer) {
    skip if running

    question = "Remove the {noun.lower_ascii()} of {rand(seen.amount)}?"
    if seen.amount == 0 or await dialog.confirm(question, accept: "Remove", is_destructive: true) {
      await on.remove(seen)
    }
  }

  <div class="transfer">
    <span class="input">
      <span aria-hidden="true">"Bag"</span>
      <input
        id="bag-{row}"
        aria-label="Bag number of {noun.lower_ascii()} {row + 1}"
        placeholder="Number"
        autocomplete="off"
        value={bag.number}
        on.change={on.number(value)}
        on.keydown.enter={Window.focus("transfer-{row}")}
      />
    </span>
    <button
      class="ghost icon small"
      aria-label="Remove {noun.lower_ascii()} {row + 1}"
      on.click={remove(bag)}
    >
      <Icon name={icons.trash_2}/>
    </button>
    <AmountField
      id="transfer-{row}"
      next={next}
      label="{noun} {row + 1}"
      amount={bag.amount}
      on.enter={on.amount(value)}
    />
  </div>
}
