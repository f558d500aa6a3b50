// Corrects the gauge's times for a clock that's fast or slow, on the page.
import test_tabs { css, open_tab }
import ./helpers { choose, register_rows, summary }

with test_tabs

// The page wrote these before there was a figure, so they mustn't be brought up to date.
const old_register: Str = embed "saves/before_gauge_clock_register.jsonl"
const old_backup: Str = embed "saves/before_gauge_clock_backup.json"

test "an older register or backup opens with its signature, and no warning" {
  tab = open_tab("/")
  if each(true, false) {
    tab.store(:unsent, "returns", old_register, is_heard: false)
    tab.reload()
  } else {
    choose(tab, old_backup)
    tab.click("Replace it")
  }

  tab.click("Open January 2027")
  expect register_rows(tab) == ["February 2027, Draft, 1", "January 2027, Reconciled, 0"]
  expect summary(tab) == "January 2027, Reconciled, 2 matched, 1 explained, 0 open"
  expect tab.is_visible("Moira Teal") and tab.value("Remark on G2") == "Showers"
  expect tab.count(css(".alert")) == 0
}
