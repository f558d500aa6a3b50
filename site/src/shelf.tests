import test_tabs { BrowserTab, css, open_tab }
import ./helpers {
  register_rows, sign, start_month, store_unheard, stored_register, summary, use_lists,
}

with test_tabs

test "New month offers last month, and then the one after the latest" {
  tab = open_tab("/")
  tab.click("New month")
  tab.click("Start this month")
  tab.click("Cancel")
  expect tab.texts(css(".month")) == ["February 2027"]
  for month in ["December 2027", "June 2026"] {
    start_month(tab, month)
    tab.click("Cancel")
  }

  tab.click("New month")
  expect (tab.value("Month"), tab.value("Year")) == ("1", "2028")
}

fn tabs_on_two_months() -> (BrowserTab, BrowserTab) {
  (first, second) = (open_tab("/"), open_tab("/"))
  start_month(first, "January 2027")
  use_lists(first, "", "2027-01-02 07:50, +5")
  start_month(second, "December 2026")
  use_lists(second, "", "")
  (first, second)
}

test "two tabs work on different months, each with its own Undo and its own place" {
  (first, second) = tabs_on_two_months()
  first.type("Reason for G1", "rain")
  sign(second)
  first.click("Undo")
  for tab in [second, first] { tab.reload() }
  expect summary(first) == "January 2027, Draft, 0 matched, 0 explained, 1 open"
  expect summary(second) == "December 2026, Reconciled, 0 matched, 0 explained, 0 open"
  expect summary(open_tab("/")) == summary(second)
}

test "a damaged month takes no other with it, and is put aside at the next save" {
  (tab, _) = tabs_on_two_months()
  damaged = stored_register(tab).replace("2026-12", "smudge")
  store_unheard(tab, damaged)
  tab.reload()
  expect tab.has_text(css("#register"), "couldn't be read")
  tab.type("Reason for G1", "rain")
  expect tab.stored(:unsent, "returns.unread") == damaged
}

test "a failed save says so until it's made good" {
  (tab, _) = tabs_on_two_months()
  tab.set_storage_full(true)
  tab.type("Reason for G1", "rain")
  expect tab.has_text(css(".toasts"), "couldn't be saved")
  tab.click("Open December 2026")
  tab.click("Save again")
  expect tab.has_text(css("#register"), "aren't saved")
  tab.set_storage_full(false)
  tab.click("Save again")
  expect not tab.has_text(css("#register"), "aren't saved")
  expect register_rows(open_tab("/")) == ["January 2027, Draft, 0", "December 2026, Draft, 0"]
}

test "unsaved work outlasts another tab's save of another month, and otherwise says that it's gone" {
  (first, second) = tabs_on_two_months()
  first.set_storage_full(true)
  first.type("Reason for G1", "rain")
  first.set_storage_full(false)
  is_same_month = each(false, true)
  if is_same_month { second.click("Open January 2027") }
  sign(second)
  expect first.has_text(css(".toasts"), "replaced the changes to January 2027") == is_same_month
  if is_same_month {
    expect register_rows(first)
      == ["January 2027, Signed, items open, 1", "December 2026, Draft, 0"]
  } else {
    first.click("Save again")
    expect register_rows(second) == ["January 2027, Draft, 0", "December 2026, Reconciled, 0"]
  }
}
