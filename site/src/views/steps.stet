// The steps of a cash-up, and which of them is showing.
import icons { Icon }
import widgets/tabs
import ../day

pub table Step | label: Str  | invitation: Str {
  count        | "Count"     | "Count the drawers"
  safe         | "Safe"      | "Check the safe"
  explain      | "Explain"   | "Explain the differences"
  float        | "Float"     | "Make up tomorrow's change"
  slip         | "Slip"      | "See the deposit slip"
  past         | "Past days" | "See past days"
}

pub var current = Step.count

pub fn go_to(step: Step) {
  @current = step
  Window.scroll_into_view("top")
}

pub view StepTabs() {
  <tabs.Tabs
    id="steps"
    class="steps dark"
    aria-label="Steps"
    items={Step.all}
    selected={@current}
    on.select={@current = value}
  >
    view label(step) {
      {step.label}
      if step == :explain and not day.suggestions.is_empty() {
        <span class="leads-count" aria-hidden="true">{day.suggestions.size}</span>
      }
    }
  </tabs.Tabs>
}

pub view NextStep(step: Step) {
  <footer class="next-step">
    <button class="primary" on.click={go_to(step)}>
      {step.invitation} <Icon name={icons.arrow_right}/>
    </button>
  </footer>
}
