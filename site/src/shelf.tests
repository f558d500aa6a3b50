// Saves that fail or are damaged, and work that a reload would lose.
import test_tabs { css, open_tab }
import ./helpers { register_rows, store_unheard, stored_register, tabs_on_two_months }

with test_tabs

test "a damaged month takes no other with it, and is put aside at the next save" {
  (tab, _) = tabs_on_two_months()
  damaged = stored_register(tab).replace("2026-12", "smudge")
  store_unheard(tab, damaged)
  tab.reload()
  expect tab.has_text(css("#register"), "couldn't be read")
  tab.type("Reason for G1", "rain")
  expect tab.stored(:unsent, "returns.unread") == damaged
}

test "a failed save says so until it's made good" {
  (tab, _) = tabs_on_two_months()
  tab.set_storage_full(true)
  tab.type("Reason for G1", "rain")
  expect tab.has_text(css(".toasts"), "couldn't be saved")
  tab.click("Open December 2026")
  tab.click("Save again")
  expect tab.has_text(css("#register"), "aren't saved")
  tab.set_storage_full(false)
  tab.click("Save again")
  expect not tab.has_text(css("#register"), "aren't saved")
  expect register_rows(open_tab("/")) == ["January 2027, Draft, 0", "December 2026, Draft, 0"]
}

test "a saved return that's damaged isn't passed over in silence" {
  tab = open_tab("/")
  tab.store(:unsent, each("return", "returns"), "damaged")
  tab.reload()
  expect tab.has_text(css("#register"), "couldn't be read")
}

test "a tab keeps the work that it couldn't save, and saves it once there's room" {
  tab = open_tab("/")
  tab.type("Reason for G3", "rain")
  tab.set_storage_full(true)
  tab.click("Confirm 15 proposals")
  tab.set_storage_full(false)
  tab.type("Reason for G13", "rain")
  tab.reload()
  expect tab.is_visible("39 matched") and tab.is_visible("2 explained")
}

test "the browser asks before a reload just while the return couldn't be saved" {
  is_full = each(true, false)
  tab = open_tab("/")
  tab.set_storage_full(true)
  tab.click("Confirm 15 proposals")
  tab.set_storage_full(is_full)
  tab.type("Reason for G3", "rain")
  tab.reload()
  expect tab.browser_messages().has("Leave site?") == is_full
}

test "a reload doesn't take a half-typed remark without asking" {
  tab = open_tab("/")
  tab.type("Reason for G11", "unlogged")
  tab.type("Remark on G11", "Asked the night shift")
  tab.reload()
  expect tab.browser_messages() == ["Leave site?"]
}

test "the browser asks before a reload just while a field has unsaved work" {
  field = each(
    "Station",
    "Downstream gauge",
    "Gauge clock fast by",
    "Remark on G11",
    "Control room log",
    "Gauge record",
  )
  (is_list, is_saved) = (field is "Control room log" | "Gauge record", each(false, true))
  tab = open_tab("/")
  tab.type("Reason for G11", "unlogged")
  if is_list { tab.click("Paste lists") }
  tab.type(field, "New ")
  if is_saved {
    tab.click(if is_list { "Use these lists" } else { "Tick G1" })
  }

  tab.reload()
  expect tab.browser_messages().has("Leave site?") == not is_saved
}
