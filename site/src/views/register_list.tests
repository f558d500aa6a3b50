import test_tabs { BrowserTab, css, open_tab }
import ../helpers {
  open_month, register_rows, sign, start_month, store_unheard, stored_register, summary, use_lists,
}

with test_tabs

fn open_two_months() -> BrowserTab {
  tab = open_month("", "smudge", name: "December 2026")
  sign(tab)
  start_month(tab, "January 2027")
  use_lists(tab, "", "2027-01-02 07:50, +5\n2027-01-03 07:50, +5")
  tab
}

test "the register lists the returns newest first, and leaves out the sample" {
  tab = open_two_months()
  tab.type("Reason for G1", "rain")
  tab.type("Reason for G2", "unlogged")
  start_month(tab, "March 2026")
  tab.click("Cancel")
  sign(tab)
  tab.click("Sample month")
  tab.click("Confirm 15 proposals")
  expect register_rows(tab) == [
    "January 2027, Draft, 1",
    "December 2026, Signed, items open, 0",
    "March 2026, Reconciled, 0",
  ]
}

test "the register fits a phone, and isn't printed" {
  tab = open_two_months()
  tab.resize(360, 800)
  expect tab.is_visible("Open January 2027") and not tab.overflows_horizontally(css("html"))
  tab.set_printing(true)
  expect not tab.is_visible(css("#register")) and tab.is_visible(css(".month"))
}

test "each return has its own names and tuning, and Undo starts afresh in another" {
  tab = open_two_months()
  tab.type("Early or late by", "30")
  tab.click("Open January 2027")
  expect tab.is_enabled("Undo")
  tab.type("Station", "Long Tarn")
  tab.click("Open December 2026")
  expect tab.is_disabled("Undo")
  tab.reload()
  expect summary(tab) == "December 2026, Signed, items open, 0 matched, 0 explained, 0 open"
  expect (tab.value("Station"), tab.value("Early or late by")) == ("", "15")
  tab.click("Open January 2027")
  expect (tab.value("Station"), tab.value("Early or late by")) == ("Long Tarn", "30")
}

test "deleting asks first, and goes on to the newest that's left, or else the sample" {
  tab = open_two_months()
  tab.click("Delete January 2027")
  tab.click("Cancel")
  expect register_rows(tab).size == 2
  for (deleted, shown) in [
    ("January 2027", "December 2026"),
    ("December 2026", "December 2026 (sample)"),
  ] {
    tab.click("Delete {deleted}")
    tab.click("Delete it")
    expect tab.texts(css(".month")) == [shown] and tab.is_disabled("Undo")
  }

  tab.reload()
  expect tab.is_visible("No month is kept yet.")
}

test "what's half typed in a month that another tab deletes lands on no other" {
  (first, second) = (open_two_months(), open_tab("/"))
  field = each("Station", "Travel time at low flow", "Gauge record")
  if field == "Gauge record" { first.click("Paste lists") }
  first.type(field, "200")
  second.click("Delete January 2027")
  second.click("Delete it")
  expect first.count(css("dialog")) == 0 and first.has_text(css(".toasts"), "January 2027")
  first.focus("Print")
  expect register_rows(first) == ["December 2026, Signed, items open, 0"]
}

test "a signed month that has only just been deleted isn't said to need signing again" {
  tab = open_two_months()
  sign(tab)
  store_unheard(tab, "")
  tab.type("Early or late by", "30")
  expect tab.has_text(css(".toasts"), "removed") and not tab.has_text(css(".toasts"), "signing")
}

test "a step in a month that has only just been deleted lands on no other" {
  tab = open_two_months()
  december = stored_register(tab).lines()[0]
  store_unheard(tab, december)
  tab.type("Early or late by", "30")
  expect register_rows(tab) == ["December 2026, Signed, items open, 0"]
}
