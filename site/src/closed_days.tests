import json
import random
import test_tabs { BrowserTab, becomes_true, css, open_tab, wait }
import time
import ./example { example_day }
import ./page_helpers {
  close_day, enter, open_blank_form, open_step, reopen_this_day, shown, store_slip,
}

with test_tabs

type Fate = kept | damaged | removed

test "whatever became of earlier slips, each is listed or reported, and a new one is the latest" {
  set_time_limit(120s)
  fates = [each(Fate.all), each(Fate.all)]
  tab = open_tab("/")
  for serial, fate in fates {
    slip = Slip(example_day(time.Date.of(2027, 2, serial + 1) else panic("that's a date")))
    saved = if fate == :kept { json.encode(slip) } else { "damaged" }
    if fate != :removed { store_slip(tab, serial, saved) }
  }

  tab.reload()
  close_day(tab)
  open_step(tab, "Past days")
  expect becomes_true(5s, () => tab.is_visible(css(".past-days .link", text: "1 March 2027")))
  expect tab.count(css(".past-days .link")) == fates.count(it => it == :kept) + 1
  damaged = fates.count(it => it == :damaged)
  expect shown(tab, ".past-days .alert").map(it => it.cut(' ').0.to_int() else 0).sum() == damaged

  tab.click("1 March 2027")
  expect tab.is_visible("Reopen this day")
}

type Step = close | reopen | reload | change_date | undo

// Reopens whichever day the page lets the clerk reopen, if there is one.
fn try_reopening(tab: BrowserTab) {
  open_step(tab, "Past days")
  for row in 1..=tab.count(css(".past-days .link")) {
    tab.click(css(".past-days tbody tr:nth-of-type({row}) .link"))
    if tab.is_visible("Reopen this day") { return reopen_this_day(tab) }
    tab.click("All past days")
  }
}

test "whatever is closed and reopened, each day that was closed is either filed or on the form" {
  set_time_limit(120s)
  var rng = random.new(each(2, 3))
  tabs = [open_blank_form(), open_tab("/")]

  // Each day is known by its clerk's name.
  var closed = List<Text>()
  for step in List.filled(3, Step.close) + List.filled_by(10, _ => Step.all[rng.below(5)]) {
    tab = tabs[rng.below(2)]
    open_step(tab, "Slip")
    match step {
      :close => {
        if tab.value("Cash clerk") == "" {
          closed.push("Clerk {closed.size}")
          enter(tab, "Cash clerk", closed[closed.size - 1])
        }

        close_day(tab)
      }
      :reopen => try_reopening(tab)
      :reload => tab.reload()
      :change_date => enter(tab, "Trading day", "2027-03-0{rng.below(3) + 1}")
      :undo => if tab.is_enabled("Undo") { tab.click("Undo") }
    }

    // This lets the toasts go, which would pile up over the button that closes the day.
    wait(6s)
    open_step(tab, "Slip")
    on_form = [tab.value("Cash clerk")].filter(name => name != "")
    open_step(tab, "Past days")
    expect (shown(tab, ".past-days tbody tr > :nth-child(2)") + on_form).sorted() == closed.sorted()
  }
}
