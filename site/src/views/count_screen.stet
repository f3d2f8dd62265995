// The first step, where each drawer is counted and its figures are entered.
import icons { Icon }
import widgets/dialog
import widgets/tabs
import widgets/toasts
import ../day
import ../sheet { max_tills }
import ../till { Till }
import ../wording { outcome_label, till_name }
import ./drawer_count { DrawerCount }
import ./till_roll { TillRoll }

var chosen: Size = 0

live tills = day.sheet.tills
live position = min(@chosen, @tills.size - 1)

pub view CountScreen() {
  <div class="till-picker">
    <tabs.Tabs
      id="tills"
      aria-label="Tills"
      items={List.filled_by(@tills.size, it => Size(it))}
      selected={@position}
      on.select={@chosen = value}
    >
      view label(position) {
        till = @tills.get(position) else return
        outcome = till.outcome()
        <strong>{till_name(position)} " " <small>{till.cashier}</small></strong>
        <span class="verdict" data-status={outcome.status}>{outcome_label(outcome)}</span>
      }
    </tabs.Tabs>
    <button class="ghost" disabled={@tills.size >= max_tills} on.click={add_till()}>
      <Icon name={icons.plus}/>
      "Add a till"
    </button>
  </div>
  <tabs.Panel id="tills">
    <TillForm key={@position} position={@position} till={@tills[@position]}/>
  </tabs.Panel>
}

view TillForm(position: Size, till: Till) {
  <div class="till-form">
    <div class="stack">
      <DrawerCount position={position} counted={till.counted}/>
      <div class="row">
        <label class="cashier">
          "Cashier"
          <input
            autocomplete="off"
            value={till.cashier}
            on.change={day.set_cashier(position, value)}
          />
        </label>
        if position + 1 < @tills.size {
          <button class="next-till" on.click={count_till(position + 1)}>
            "Count {till_name(position + 1)}"
          </button>
        } else if position > 0 {
          <button class="ghost" on.click={remove_till(position, till)}>
            "Remove {till_name(position)}"
          </button>
        }
      </div>
    </div>
    <TillRoll position={position} till={till}/>
  </div>
}

fn count_till(position: Size) {
  @chosen = position
  Window.focus("count-r200")
}

fn add_till() {
  day.add_till()
  count_till(@tills.size - 1)
}

action remove_till(position: Size, till: Till) {
  skip if running

  if day.sheet.shares_a_correction(position) { return say_why_it_stays(position) }
  in_safe = if day.sheet.safe.is_checked {
    " Any bags in the safe will still be banked."
  } else {
    ""
  }

  is_sure = await dialog.confirm(
    "Remove {till_name(position)}?",
    detail: "Its count, figures, transfers and corrections will be left off the deposit slip.{in_safe}",
    accept: "Remove",
    is_destructive: true,
  )

  if is_sure and not day.remove_till(position, till) { say_why_it_stays(position) }
}

fn say_why_it_stays(position: Size) {
  reason = if day.sheet.shares_a_correction(position) {
    "while it shares a correction with another till. Take that back first, under Explain."
  } else {
    "now, because the tills have been changed in another tab."
  }

  toasts.show("{till_name(position)} can't be removed {reason}", kind: :warning, duration: 10s)
}
