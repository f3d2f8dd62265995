// The fourth step, which shows what to leave in each drawer and what to take out for the bank.
import icons { Icon }
import widgets/toasts
import ../cash { Denomination }
import ../day
import ../float { Mix, Plan, Target }
import ../money { Amount, rand }
import ../slip { Drawer, Slip }
import ../wording { till_name }
import ./fields { AmountField }
import ./pieces { Piece }

pub view FloatScreen() {
  live slip = Slip(day.sheet)

  <div class="floats">
    <PlanForm plan={day.sheet.plan}/>
    for position, drawer in @slip.drawers key position {
      <DrawerFloat position={position} drawer={drawer} plan={day.sheet.plan}/>
    }
  </div>
}

view PlanForm(plan: Plan) {
  fn set_target(amount: Amount) {
    if Target.of(amount) is some(target) { return day.set_float_target(target) }
    toasts.show("A float can be {rand(float.max_target)} at most.", kind: :warning)
  }

  <header class="plan">
    <hgroup>
      <h2>"Tomorrow's change"</h2>
      <p class="muted">
        "Each float is made from the notes and coins that were counted in its own drawer."
      </p>
    </hgroup>
    <label>
      "Float for each till"
      <AmountField
        label="Float for each till"
        next="mix-everyday"
        amount={plan.target}
        on.enter={set_target(value)}
      />
    </label>
    <div class="mix">
      <span id="mix-label">"Mix"</span>
      <div class="segmented" role="group" aria-labelledby="mix-label">
        for mix in Mix.all {
          <button
            id="mix-{mix.name}"
            data-tip={mix.hint}
            aria-pressed={mix == plan.mix}
            on.click={day.set_float_mix(mix)}
          >
            {mix.label}
          </button>
        }
      </div>
    </div>
  </header>
}

view DrawerFloat(position: Size, drawer: Drawer, plan: Plan) {
  live scarce = plan.scarce_in(drawer.retained)

  <section class="float panel" aria-label="Float for {till_name(position)}">
    <header>
      <h3>{till_name(position)} " " <small>{drawer.till.cashier}</small></h3>
      if not drawer.is_idle {
        <p class="division">
          "Leave " <strong>{rand(drawer.retained.value())}</strong>
          " and bank " <strong>{rand(drawer.deposited.value())}</strong>
        </p>
      }
    </header>
    if drawer.is_idle {
      <p class="muted">
        "Not used. Leave its float of {rand(drawer.till.figures.opening_float)} as it is."
      </p>
      return
    }
    if drawer.till.counted.value() == 0 {
      <p class="muted">"Nothing has been counted in this drawer."</p>
      return
    }
    <ul>
      for denomination in Denomination.all { <Share drawer={drawer} denomination={denomination}/> }
    </ul>
    if drawer.retained.value() < plan.target { <Caution>{lack_text(drawer, plan)}</Caution> }
    if not @scarce.is_empty() {
      <Caution>
        "Running low on {@scarce.map(it => it.label).join(", ")}. Get change before opening."
      </Caution>
    }
  </section>
}

// Keeping the change may be the reason for all of what a float lacks, for some or for none.
fn lack_text(drawer: Drawer, plan: Plan) -> Text {
  lack = plan.target - drawer.retained.value()
  for_change = plan.closest_amount(drawer.till.counted) - drawer.retained.value()
  under = "This is {rand(lack)} under the float"
  if for_change == 0 { return "{under}, which is as close as this drawer can come." }
  if for_change == lack { return "{under}, to keep the change." }
  "{under}, and {rand(for_change)} of that is to keep the change."
}

view Share(drawer: Drawer, denomination: Denomination) {
  live kept = drawer.retained.count(denomination)

  <li class.all-banked={@kept == 0}>
    <span class="sample" role="img" aria-label={denomination.plural()}>
      <Piece denomination={denomination}/>
    </span>
    <span class="leave">"Leave " <b>{@kept}</b></span>
    <span class="bank">"Bank " <b>{drawer.deposited.count(denomination)}</b></span>
  </li>
}

view Caution(children: view()) {
  <p class="caution"><Icon name={icons.triangle_alert}/> <span>children()</span></p>
}
