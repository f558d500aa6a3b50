// The page as a whole, and Undo.
import test_tabs { css, open_tab }
import ./helpers { start_month, store_unheard, stored_register, type_signature }

with test_tabs

test "the page opens on the sample month" {
  tab = open_tab("/")
  expect tab.value("Station") == "Kettle Ghyll (sample)"
  expect tab.texts(css(".period")) == ["1 Dec 2026 to 31 Dec 2026"]
  expect tab.texts(css(".progress a")) == ["0 matched", "0 explained", "57 open", "2 unreadable"]
}

test "confirming every proposal is one step to undo" {
  tab = open_tab("/")
  tab.click("Confirm 15 proposals")
  expect tab.is_visible("39 matched") and tab.is_visible("18 open")
  tab.press("control+z")
  expect tab.is_visible("0 matched") and tab.is_disabled("Undo")
  tab.click("Redo")
  expect tab.is_visible("39 matched")
}

test "undo goes back 100 steps" {
  set_time_limit(120s)
  tab = open_tab("/")
  start_month(tab)
  tab.click("Cancel")
  for step in 1..=101 { tab.type("Moves blur within", "{step}") }
  for _ in 0..100 { tab.click("Undo") }
  expect tab.value("Moves blur within") == "1" and tab.is_disabled("Undo")
  tab.press_in("Print", "control+shift+z")
  expect tab.value("Moves blur within") == "2"
}

test "two tabs can't match the same entry, or undo each other's work" {
  (first, second) = (open_tab("/"), open_tab("/"))
  first.type("Early or late by", "16")
  first.click("Proposed C8 → G6")
  second.click("Tick C9")
  second.click("Tick G6")
  second.click("Confirm match")
  expect first.is_visible("Matched C9 → G6")
  expect first.count(css(".slip")) == 0 and first.is_disabled("Undo")
}

test "retuning in one tab keeps what another has confirmed in the middle of the drag" {
  (first, second) = (open_tab("/"), open_tab("/"))
  first.point_at("Early or late by", 45.0, 8.0)
  first.pointer_down()
  first.point_at("Early or late by", 2.0, 8.0)
  second.click("Confirm 15 proposals")
  first.pointer_up()
  for tab in [first, second] {
    expect tab.is_visible("39 matched") and tab.value("Early or late by") == "1"
  }
}

test "the page fits a phone and a tablet" {
  tab = open_tab("/")
  tab.click("Confirm 15 proposals")
  tab.type("Reason for G11", "unlogged")
  for width in [360, 800] {
    tab.resize(width, 800)
    expect not tab.overflows_horizontally(css("html"))
  }
}

test "a saved return that's damaged isn't passed over in silence" {
  tab = open_tab("/")
  tab.store(:unsent, each("return", "returns"), "damaged")
  tab.reload()
  expect tab.has_text(css("#register"), "couldn't be read")
}

test "nothing that's pressed or typed makes the page fail" {
  set_time_limit(180s)
  open_tab("/").run_random_steps(80)
}

test "retuning keeps the matches that another tab has only just confirmed" {
  (tab, other) = (open_tab("/"), open_tab("/", browser: "other"))
  other.click("Confirm 15 proposals")
  store_unheard(tab, stored_register(other))
  tab.type("Early or late by", "20")
  tab.reload()
  expect tab.is_visible("39 matched") and tab.value("Early or late by") == "20"
}

test "neither undoing nor signing acts on a return that the tab hasn't shown" {
  (tab, other) = (open_tab("/"), open_tab("/", browser: "other"))
  for minutes in [20, 21] { tab.type("Early or late by", "{minutes}") }
  tab.click("Undo")
  type_signature(tab)
  other.click("Confirm 15 proposals")
  store_unheard(tab, stored_register(other))
  tab.click(each("Undo", "Redo", "Sign the return"))
  tab.reload()
  expect tab.is_visible("39 matched") and tab.texts(css(".stamp")) == ["Draft"]
}

test "a proposal isn't confirmed once another tab's tuning has put it outside tolerance" {
  (tab, other) = (open_tab("/"), open_tab("/", browser: "other"))
  other.type("Larger or smaller by", "1")
  tab.click("Proposed C1 → G1")
  store_unheard(tab, stored_register(other))
  tab.click(each("Confirm match", "Confirm 15 proposals"))
  expect tab.value("Larger or smaller by") == "1" and not tab.is_visible("Matched C1 → G1")
}

test "a tab keeps the work that it couldn't save, and saves it once there's room" {
  tab = open_tab("/")
  tab.type("Reason for G3", "rain")
  tab.set_storage_full(true)
  tab.click("Confirm 15 proposals")
  tab.set_storage_full(false)
  tab.type("Reason for G13", "rain")
  tab.reload()
  expect tab.is_visible("39 matched") and tab.is_visible("2 explained")
}

test "a reload doesn't take a half-typed remark without asking" {
  tab = open_tab("/")
  tab.type("Reason for G11", "unlogged")
  tab.type("Remark on G11", "Asked the night shift")
  tab.reload()
  expect tab.browser_messages() == ["Leave site?"]
}

test "the browser asks before a reload just while a field has unsaved work" {
  field = each(
    "Station",
    "Downstream gauge",
    "Gauge clock fast by",
    "Remark on G11",
    "Control room log",
    "Gauge record",
  )
  (is_list, is_saved) = (field is "Control room log" | "Gauge record", each(false, true))
  tab = open_tab("/")
  tab.type("Reason for G11", "unlogged")
  if is_list { tab.click("Paste lists") }
  tab.type(field, "New ")
  if is_saved {
    tab.click(if is_list { "Use these lists" } else { "Tick G1" })
  }

  tab.reload()
  expect tab.browser_messages().has("Leave site?") == not is_saved
}

test "the browser asks before a reload just while the return couldn't be saved" {
  is_full = each(true, false)
  tab = open_tab("/")
  tab.set_storage_full(true)
  tab.click("Confirm 15 proposals")
  tab.set_storage_full(is_full)
  tab.type("Reason for G3", "rain")
  tab.reload()
  expect tab.browser_messages().has("Leave site?") == is_full
}
