import json
import test_tabs { becomes_true, css, open_tab }
import time
import ./example { example_day }
import ./page_helpers { close_day, open_step, shown }

with test_tabs

type Fate = kept | damaged | removed

test "whatever became of earlier slips, each is listed or reported, and a new one is the latest" {
  set_time_limit(120s)
  fates = [each(Fate.all), each(Fate.all)]
  tab = open_tab("/")
  for serial, fate in fates {
    slip = Slip(example_day(time.Date.of(2027, 2, serial + 1) else panic("that's a date")))
    saved = if fate == :kept { json.encode(slip) } else { "damaged" }

    // A z sorts after any key's random end, so a serial number that's used again always loses.
    if fate != :removed {
      tab.store_file("closed days/{serial.zero_pad(6)}-z", saved.bytes)
    }
  }

  tab.reload()
  close_day(tab)
  open_step(tab, "Past days")
  expect becomes_true(5s, () => tab.is_visible(css(".past-days .link", text: "1 March 2027")))
  expect tab.count(css(".past-days .link")) == fates.count(it => it == :kept) + 1
  damaged = fates.count(it => it == :damaged)
  expect shown(tab, ".past-days .alert").map(it => it.cut(' ').0.to_int() else 0).sum() == damaged

  tab.click("1 March 2027")
  expect tab.is_visible("Reopen this day")
}
