// Two tabs that work on the register at once. What another tab does to one dialog or field is
// tested beside that view.
import test_tabs { css, open_tab }
import ./helpers {
  register_rows, sign, store_unheard, stored_register, summary, tabs_on_two_months, type_signature,
}

with test_tabs

test "two tabs can't match the same entry, or undo each other's work" {
  (first, second) = (open_tab("/"), open_tab("/"))
  first.type("Early or late by", "16")
  first.click("Proposed C8 → G6")
  second.click("Tick C9")
  second.click("Tick G6")
  second.click("Confirm match")
  expect first.is_visible("Matched C9 → G6")
  expect first.count(css(".slip")) == 0 and first.is_disabled("Undo")
}

test "retuning in one tab keeps what another has confirmed in the middle of the drag" {
  (first, second) = (open_tab("/"), open_tab("/"))
  first.point_at("Early or late by", 45.0, 8.0)
  first.pointer_down()
  first.point_at("Early or late by", 2.0, 8.0)
  second.click("Confirm 15 proposals")
  first.pointer_up()
  for tab in [first, second] {
    expect tab.is_visible("39 matched") and tab.value("Early or late by") == "1"
  }
}

test "retuning keeps the matches that another tab has only just confirmed" {
  (tab, other) = (open_tab("/"), open_tab("/", browser: "other"))
  other.click("Confirm 15 proposals")
  store_unheard(tab, stored_register(other))
  tab.type("Early or late by", "20")
  tab.reload()
  expect tab.is_visible("39 matched") and tab.value("Early or late by") == "20"
}

test "neither undoing nor signing acts on a return that the tab hasn't shown" {
  (tab, other) = (open_tab("/"), open_tab("/", browser: "other"))
  for minutes in [20, 21] { tab.type("Early or late by", "{minutes}") }
  tab.click("Undo")
  type_signature(tab)
  other.click("Confirm 15 proposals")
  store_unheard(tab, stored_register(other))
  tab.click(each("Undo", "Redo", "Sign the return"))
  tab.reload()
  expect tab.is_visible("39 matched") and tab.texts(css(".stamp")) == ["Draft"]
}

test "a proposal isn't confirmed once another tab's tuning has put it outside tolerance" {
  (tab, other) = (open_tab("/"), open_tab("/", browser: "other"))
  other.type("Larger or smaller by", "1")
  tab.click("Proposed C1 → G1")
  store_unheard(tab, stored_register(other))
  tab.click(each("Confirm match", "Confirm 15 proposals"))
  expect tab.value("Larger or smaller by") == "1" and not tab.is_visible("Matched C1 → G1")
}

test "two tabs work on different months, each with its own Undo and its own place" {
  (first, second) = tabs_on_two_months()
  first.type("Reason for G1", "rain")
  sign(second)
  first.click("Undo")
  for tab in [second, first] { tab.reload() }
  expect summary(first) == "January 2027, Draft, 0 matched, 0 explained, 1 open"
  expect summary(second) == "December 2026, Reconciled, 0 matched, 0 explained, 0 open"
  expect summary(open_tab("/")) == summary(second)
}

test "unsaved work outlasts another tab's save of another month, and otherwise says that it's gone" {
  (first, second) = tabs_on_two_months()
  first.set_storage_full(true)
  first.type("Reason for G1", "rain")
  first.set_storage_full(false)
  is_same_month = each(false, true)
  if is_same_month { second.click("Open January 2027") }
  sign(second)
  expect first.has_text(css(".toasts"), "replaced the changes to January 2027") == is_same_month
  if is_same_month {
    expect register_rows(first)
      == ["January 2027, Signed, items open, 1", "December 2026, Draft, 0"]
  } else {
    first.click("Save again")
    expect register_rows(second) == ["January 2027, Draft, 0", "December 2026, Reconciled, 0"]
  }
}
