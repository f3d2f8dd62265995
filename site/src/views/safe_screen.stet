// The second step, where the clerk enters the bags that are really in the safe.
import icons { Icon }
import ../day
import ../safe { Safe }
import ../wording { safe_repeat_text }
import ./bag_row { BagRow }
import ./safe_report { SafeReport }

pub view SafeScreen() {
  <div class="safe-screen">
    <BagList safe={day.sheet.safe}/>
    <section class="panel" aria-live="polite">
      <h2>"Against the tills"</h2>
      if day.sheet.safe.is_checked {
        <SafeReport sheet={day.sheet}/>
      } else {
        <p class="muted">
          "Once the list is complete, tick it, and it will be set against the tills' transfers."
        </p>
      }
    </section>
  </div>
}

view BagList(safe: Safe) {
  live repeated = safe.repeats()

  fn add() {
    Window.focus("bag-{safe.bags.size}")
    day.add_safe_bag()
  }

  <section class="panel" aria-label="Bags in the safe">
    <hgroup>
      <h2>"What's in the safe"</h2>
      <p class="muted">
        "Enter each bag that's really there, with its number and the amount written on it."
      </p>
    </hgroup>
    for row, bag in safe.bags key row {
      <BagRow
        noun="Bag"
        row={row}
        bag={bag}
        next="add-bag"
        on.number={day.set_safe_bag_number(row, bag, value)}
        on.amount={day.set_safe_bag_amount(row, bag, value)}
        on.remove={day.remove_safe_bag(row, value)}
      />
      if bag.number_key() is some(number) and @repeated.get(number) is some(bags) {
        <p class="repeated" role="status">{safe_repeat_text(bags)}</p>
      }
    }
    <button id="add-bag" on.click={add()}><Icon name={icons.plus}/> "Add a bag"</button>
    <label class="tick">
      <input type="checkbox" checked={safe.is_checked} on.change={day.tick_safe(checked)}/>
      "That's every bag in the safe"
    </label>
  </section>
}
