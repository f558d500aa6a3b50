// The page as a whole, and Undo.
import test_tabs { css, open_tab }
import ./helpers { sign, start_month, summary, use_lists }

with test_tabs

test "the page opens on the sample month" {
  tab = open_tab("/")
  expect tab.value("Station") == "Kettle Ghyll (sample)"
  expect tab.texts(css(".date-range")) == ["1 Dec 2026 to 31 Dec 2026"]
  expect tab.texts(css(".progress a")) == ["0 matched", "0 explained", "57 open", "2 unreadable"]
}

test "README.md's example runs as it says" {
  tab = open_tab("/")
  tab.click("New month")
  tab.type("Month", "January")
  tab.type("Year", "2027")
  tab.click("Start this month")
  use_lists(
    tab,
    "2027-01-04 05:50, Unit 1, +42, Morning peak\n2027-01-04 21:05, Unit 1, -42",
    "2027-01-04 08:16, +41, 79\n2027-01-04 23:30, -41, 38\n2027-01-09 14:00, +18, 56, Showers",
  )
  expect summary(tab) == "January 2027, Draft, 0 matched, 0 explained, 5 open"
  expect tab.is_visible("Proposed C1 → G1") and tab.is_visible("Proposed C2 → G2")
  tab.click("Confirm 2 proposals")
  expect tab.texts(css("#part-5 td:is(:nth-child(6), :nth-child(7))"))
    == ["146 min", "Within", "145 min", "Within"]
  expect tab.texts(css("#part-3 :is(.exception-number, .link)")) == ["1", "G3"]
  tab.type("Reason for G3", "Rain or runoff")
  expect tab.texts(css(".progress a")) == ["4 matched", "1 explained", "0 open", "0 unreadable"]
  sign(tab)
  expect tab.texts(css(".stamp")) == ["Reconciled"]
}

test "confirming every proposal is one step to undo" {
  tab = open_tab("/")
  tab.click("Confirm 15 proposals")
  expect tab.is_visible("39 matched") and tab.is_visible("18 open")
  tab.press("control+z")
  expect tab.is_visible("0 matched") and tab.is_disabled("Undo")
  tab.click("Redo")
  expect tab.is_visible("39 matched")
}

test "undo goes back 100 steps" {
  set_time_limit(120s)
  tab = open_tab("/")
  start_month(tab)
  tab.click("Cancel")
  for step in 1..=101 { tab.type("Moves blur within", "{step}") }
  for _ in 0..100 { tab.click("Undo") }
  expect tab.value("Moves blur within") == "1" and tab.is_disabled("Undo")
  tab.press_in("Print", "control+shift+z")
  expect tab.value("Moves blur within") == "2"
}

test "the page fits a phone and a tablet" {
  tab = open_tab("/")
  tab.click("Confirm 15 proposals")
  tab.type("Reason for G11", "unlogged")
  for width in [360, 800] {
    tab.resize(width, 800)
    expect not tab.overflows_horizontally(css("html"))
  }
}

test "nothing that's pressed or typed makes the page fail" {
  set_time_limit(180s)
  open_tab("/").run_random_steps(80)
}
