// The page as a whole, and Undo.
import test_tabs { css, open_tab }
import ./helpers { start_month }

with test_tabs

test "the page opens on the sample month" {
  tab = open_tab("/")
  expect tab.value("Station") == "Kettle Ghyll (sample)"
  expect tab.texts(css(".date-range")) == ["1 Dec 2026 to 31 Dec 2026"]
  expect tab.texts(css(".progress a")) == ["0 matched", "0 explained", "57 open", "2 unreadable"]
}

test "confirming every proposal is one step to undo" {
  tab = open_tab("/")
  tab.click("Confirm 15 proposals")
  expect tab.is_visible("39 matched") and tab.is_visible("18 open")
  tab.press("control+z")
  expect tab.is_visible("0 matched") and tab.is_disabled("Undo")
  tab.click("Redo")
  expect tab.is_visible("39 matched")
}

test "undo goes back 100 steps" {
  set_time_limit(120s)
  tab = open_tab("/")
  start_month(tab)
  tab.click("Cancel")
  for step in 1..=101 { tab.type("Moves blur within", "{step}") }
  for _ in 0..100 { tab.click("Undo") }
  expect tab.value("Moves blur within") == "1" and tab.is_disabled("Undo")
  tab.press_in("Print", "control+shift+z")
  expect tab.value("Moves blur within") == "2"
}

test "the page fits a phone and a tablet" {
  tab = open_tab("/")
  tab.click("Confirm 15 proposals")
  tab.type("Reason for G11", "unlogged")
  for width in [360, 800] {
    tab.resize(width, 800)
    expect not tab.overflows_horizontally(css("html"))
  }
}

test "nothing that's pressed or typed makes the page fail" {
  set_time_limit(180s)
  open_tab("/").run_random_steps(80)
}
