import test_tabs { css, open_tab }
import ../helpers { open_month, register_rows, sign, start_month, summary, use_lists }
import ../sample/sample

with test_tabs

test "New month offers last month, and then the one after the latest" {
  tab = open_tab("/")
  tab.click("New month")
  tab.click("Start this month")
  tab.click("Cancel")
  expect tab.texts(css(".month")) == ["February 2027"]
  for month in ["December 2027", "June 2026"] {
    start_month(tab, month)
    tab.click("Cancel")
  }

  tab.click("New month")
  expect (tab.value("Month"), tab.value("Year")) == ("1", "2028")
}

test "a new month asks which, keeps the station and its tuning, and leaves the sample as it was" {
  tab = open_tab("/")
  tab.type("Station", "Long Tarn")
  tab.type("Early or late by", "30")
  tab.click("New month")
  tab.click("Cancel")
  expect tab.is_visible("57 open")
  start_month(tab)
  tab.click("Cancel")
  expect tab.is_visible("0 open") and tab.is_visible("No entries")
  expect (tab.value("Station"), tab.value("Early or late by")) == ("Long Tarn", "30")
  tab.click("Sample month")
  expect tab.is_visible("Confirm 17 proposals")
  tab.click("Sample month")
  tab.click("Start again")
  expect tab.is_visible("Confirm 15 proposals")
}

test "a new month keeps the tuning of lists that were pasted over the sample" {
  tab = open_tab("/")
  tab.click("Paste lists")
  use_lists(tab, "2026-12-02 06:00, Unit 1, +20", "2026-12-02 08:15, +20")
  tab.type("Early or late by", "30")
  start_month(tab)
  tab.click("Cancel")
  expect tab.value("Early or late by") == "30"
}

test "a new month keeps whichever name or setting she has entered" {
  (field, entered) = each(
    ("Station", "Long Tarn"),
    ("Downstream gauge", "Low Ford"),
    ("Travel time at low flow", "200"),
    ("High flow", "500"),
    ("Moves blur within", "10"),
  )
  tab = open_tab("/")
  tab.type(field, entered)
  start_month(tab)
  tab.click("Cancel")
  expect tab.value(field) == entered and tab.value("Station") != sample.station
}

test "choosing a month that's kept just opens it" {
  tab = open_month("2027-01-04 05:50, Unit 1, +42", "2027-01-04 08:16, +41, 79")
  tab.click("Confirm 1 proposal")
  sign(tab)
  start_month(tab, "February 2027")
  tab.click("Cancel")
  tab.click("New month")
  tab.type("Month", "January")
  expect tab.is_visible("This month is in the register already.")
  tab.click("Open this month")
  expect tab.count(css("dialog")) == 0
  expect summary(tab) == "January 2027, Reconciled, 2 matched, 0 explained, 0 open"
  expect register_rows(tab) == ["February 2027, Draft, 0", "January 2027, Reconciled, 0"]
}
