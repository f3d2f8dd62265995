// A grocer's closing form. This file has the frame round its screens.
import icons { Icon }
import widgets/dialog
import widgets/tabs
import widgets/toasts
import widgets/tooltips
import ./closed_days
import ./day
import ./example { example_day }
import ./record/decisions
import ./sheet
import ./slip
import ./till_edit
import ./views/count_screen { CountScreen }
import ./views/explain_screen { ExplainScreen }
import ./views/float_screen { FloatScreen }
import ./views/past_screen { PastScreen }
import ./views/safe_screen { SafeScreen }
import ./views/slip_screen { SlipScreen }
import ./views/steps { NextStep, StepTabs }
import ./wording { confirmation_text, date_text }

// A suggestion alters a figure only after the clerk has said yes to a question that describes that
// very suggestion.
claim before decisions.accept(_, suggestion) {
  dialog.confirm(detail: confirmation_text(suggestion)) returned true
}

// No other code makes a correction's edits. The last of these can only read the form, and returns
// just two totals.
claim never uses till_edit.Edit.apply except [
  decisions.accept,
  decisions.take_back,
  decisions.left_in_safe,
]

// A till's figures are only typed in on the Count screen, and the safe's on the Safe screen.
claim never uses day.change_till except [CountScreen, day.set_remark]
claim never uses day.change_bag except [CountScreen]
claim never uses day.change_safe except [SafeScreen]

// A new function that changes the form has to be added here, where it will be noticed.
claim never uses day.change except [
  day.change_till,
  day.change_bag,
  day.change_safe,
  day.add_till,
  day.remove_till,
  day.accept,
  day.take_back,
  day.rule_out,
  day.reconsider,
  day.set_float_target,
  day.set_float_mix,
  day.set_date,
  day.change_heading,
]

claim never uses day.replace_form except [
  day.undo_change,
  day.redo_change,
  day.start_blank,
  day.move_on,
  day.go_back_to,
]

// Only these parts of the page change the form or a filed slip. By cashier isn't among them, so
// looking at it or choosing a month changes nothing.
claim never uses day.change except [CountScreen, SafeScreen, ExplainScreen, FloatScreen, SlipScreen]
claim never uses day.replace_form except [Tools, ExampleNotice, SlipScreen, past_screen.PastSlip]
claim never uses closed_days.discard except [ExampleNotice, SlipScreen, past_screen.PastSlip]

// No entry or decision, on any screen, leaves a correction on the record without its tills.
claim before day.undo_step(was, now) {
  if was.has_each_corrected_till() { now.has_each_corrected_till() }
}

// A reopened day is marked as one, and only gives way to another day by being closed.
claim before day.change_day(seen, wanted) {
  slip.Slip.next_day called or (wanted.is_reopened and not seen.is_reopened)
}

// No entry or decision takes the mark off, short of blanking the form to leave the example.
claim before day.undo_step(was, now) {
  now.is_reopened == was.is_reopened or now == sheet.Sheet { date: now.date }
}

// A till is only removed, and a day only closed or reopened, after a yes.
claim before day.remove_till { dialog.confirm returned true }
claim before day.move_on { dialog.confirm returned true }
claim before day.go_back_to { dialog.confirm returned true }

// A filed slip is only deleted after a yes, and so is any form but the example as it came.
claim before closed_days.discard { dialog.confirm returned true }

claim before day.start_blank(seen) {
  dialog.confirm returned true or seen == example_day(seen.date)
}

view Page() {
  <div class="app">
    <header class="masthead" id="top">
      <h1><Icon name={icons.coins}/> "Cash-Up"</h1>
      <StepTabs/>
      <Tools/>
    </header>
    if day.is_unreadable {
      <p class="alert danger" role="alert">
        "The cash-up that was saved in this browser couldn't be read, so the example is showing in its place."
      </p>
    }
    if day.sheet.is_example { <ExampleNotice/> }
    <main><tabs.Panel id="steps"><Screen/></tabs.Panel></main>
    <dialog.ConfirmDialog/>
    <toasts.ToastList/>
    <tooltips.Tooltips/>
  </div>
}

view Screen() {
  match steps.current {
    :count => {
      <CountScreen/>
      <NextStep step={:safe}/>
    }
    :safe => {
      <SafeScreen/>
      <NextStep step={:explain}/>
    }
    :explain => {
      <ExplainScreen/>
      <NextStep step={:float}/>
    }
    :float => {
      <FloatScreen/>
      <NextStep step={:slip}/>
    }
    :slip => <SlipScreen/>
    :past => <PastScreen/>
  }
}

view Tools() {
  <div class="tools dark">
    <span class="wide-only">{date_text(day.sheet.date)}</span>
    <button
      class="ghost icon"
      aria-label="Undo"
      data-tip="Undo"
      disabled={not day.can_undo}
      on.click={day.undo_change()}
    >
      <Icon name={icons.undo_2}/>
    </button>
    <button
      class="ghost icon"
      aria-label="Redo"
      data-tip="Redo"
      disabled={not day.can_redo}
      on.click={day.redo_change()}
    >
      <Icon name={icons.redo_2}/>
    </button>
  </div>
}

view ExampleNotice() {
  <aside class="example-notice">
    <p>
      <strong>"This is an example day. "</strong>
      "Its figures are made up, so try anything you like."
    </p>
    <button class="small" on.click={leave_example()}>"Start my own cash-up"</button>
  </aside>
}

// A clerk may have typed the store's own figures over the example, and even closed days that way.
action leave_example() {
  skip if running

  seen = copy day.sheet
  is_as_it_came = seen == example_day(seen.date) and not closed_days.has_examples
  if is_as_it_came {
    if not day.start_blank(seen) { return }
  } else {
    is_sure = await dialog.confirm(
      "Clear the example?",
      detail: "Whatever has been entered in it will be lost, and so will any days that were closed from it.",
      accept: "Clear it",
      is_destructive: true,
    )

    if not is_sure or not day.start_blank(seen) { return }
    closed_days.forget_examples()
  }

  steps.go_to(:count)
}
