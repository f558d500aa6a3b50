import test_tabs { css, open_tab }
import ../helpers {
  fill_list, fill_lists, open_month, register_rows, set_gauge_clock, sign, start_month,
  type_signature, use_lists,
}
import ../sample/sample

with test_tabs

test "a return that's signed with work left says so, and a change takes the signature off" {
  tab = open_tab("/")
  expect tab.is_disabled("Sign the return")
  sign(tab)
  tab.reload()
  expect tab.texts(css(".stamp")) == ["Signed, items open"] and tab.is_visible("Moira Teal")
  expect tab.texts(css(".declaration strong"))
    == ["except for 57 open entries and 2 unreadable rows"]
  tab.type("Reason for G3", "rain")
  expect tab.texts(css(".stamp")) == ["Draft"] and not tab.is_visible("Moira Teal")
  expect tab.has_text(css(".toasts"), "needs signing again")
  tab.click("Undo")
  tab.click("Withdraw signature")
  expect tab.texts(css(".stamp")) == ["Draft"]
}

test "Enter in the signature's field signs the return" {
  tab = open_tab("/")
  type_signature(tab)
  tab.press("enter")
  expect tab.texts(css(".stamp, .signature")) == ["Signed, items open", "Moira Teal"]
}

test "the sample month can be reconciled to the last entry" {
  lists = sample.month().pasted
  tab = open_month(
    lists.dam.replace("2Z:10", "22:10").replace("21 10:15", "21 07:45"),
    lists.river.replace("2026-12-29 05:15, ICE, ---", ""),
    name: "December 2026",
  )
  tab.type("Early or late by", "25")
  tab.type("Larger or smaller by", "22")
  tab.click("Confirm 20 proposals")
  for entry in ["G3", "G13"] { tab.type("Reason for {entry}", "rain") }
  for entry in ["G11", "G12"] { tab.type("Reason for {entry}", "gauge_fault") }
  for entry in ["C11", "C12"] { tab.type("Reason for {entry}", "canceled_out") }
  tab.type("Reason for C9", "logged_twice")
  tab.type("Reason for C13", "too_small")
  tab.type("Reason for C33", "other_month")
  sign(tab)
  expect tab.texts(css(".progress a")) == ["49 matched", "9 explained", "0 open", "0 unreadable"]
  expect tab.texts(css(".stamp")) == ["Reconciled"] and tab.count(css(".declaration strong")) == 0
}

test "an unreadable row alone keeps a return from being reconciled" {
  tab = open_month("", "smudge")
  sign(tab)
  expect tab.texts(css(".stamp")) == ["Signed, items open"]
}

test "a query or a proposal alone keeps a return from being reconciled" {
  is_queried = each(true, false)
  log = if is_queried { "" } else { "2027-01-02 06:00, Unit 1, +50" }
  tab = open_month(log, "2027-01-02 07:50, +50")
  if is_queried { tab.type("Reason for G1", "unlogged") }
  sign(tab)
  expect tab.texts(css(".stamp")) == ["Signed, items open"]
  expect tab.texts(css("#part-6 .date")) == ["1 Mar 2027"]
}

test "a poor match that has its remark is declared, and the return is still reconciled" {
  tab = open_month("2027-01-01 06:00, Unit 1, +50", "2027-01-29 08:00, -5, 40")
  tab.click("Tick C1")
  tab.click("Tick G1")
  tab.type("Remark on this match", "Gauge clock was reset")
  tab.click("Confirm outside tolerance")
  sign(tab)
  expect tab.value("Remark on C1 → G1") == "Gauge clock was reset"
  for is_printing in [false, true] {
    tab.set_printing(is_printing)
    expect tab.texts(css(".stamp")) == ["Reconciled"] and tab.is_visible("Outside")
    expect tab.is_visible("1 match is outside tolerance.")
  }

  expect tab.is_visible("Gauge clock was reset")
}

test "the declaration counts the matches that the present tuning puts outside tolerance" {
  tab = open_tab("/")
  tab.click("Proposed C1 → G1")
  tab.click("Confirm match")
  tab.click("Tick C25")
  tab.click("Tick G19")
  tab.type("Remark on this match", "Still raining")
  tab.press("enter")
  tab.type("Larger or smaller by", "1")
  expect tab.texts(css(".declaration strong")) == [
    "except for 53 open entries and 2 unreadable rows",
    "2 matches are outside tolerance (1 with no remark).",
  ]
  tab.type("Larger or smaller by", "25")
  expect not tab.has_text(css(".declaration"), "tolerance")
}

test "the declaration gives what's open, the clock, the rows outside and the poor matches, in turn" {
  tab = open_month(
    "2027-01-04 05:50, Unit 1, +42\n2027-01-08 14:00, Fish pass, +1.5\nsmudge",
    "2027-01-04 08:16, +41, 79\n2027-02-01 01:45, -41, 38",
  )
  tab.click("Confirm 1 proposal")
  set_gauge_clock(tab, "-30")
  sign(tab)
  expect tab.texts(css("#part-5 td"))[5] == "176 min"
  expect tab.texts(css(".stamp")) == ["Signed, items open"]
  sentences = [
    "I have compared the control room log with the gauge record.",
    "Every entry is matched or explained, except for 1 open entry and 1 unreadable row.",
    "The gauge's times are corrected for a clock 30 min slow.",
    "1 row is outside the month.",
    "1 match is outside tolerance (1 with no remark).",
  ]
  expect tab.texts(css(".declaration")) == [sentences.join(" ")]
}

const nothing_compared = "No pasted row is an entry of this month."

test "a month whose rows are all read as another's isn't reconciled, until one is inside it" {
  (log, record) = ("01/04/2027 05:50, Unit 1, +42", "01/04/2027 08:16, +41, 79")
  tab = open_tab("/")
  start_month(tab)
  fill_lists(tab, log, record)
  warnings = tab.texts(css(".paste .alert"))
  tab.click("Use these lists")
  sign(tab)
  expect tab.texts(css(".stamp")) == ["Signed, items open"]
  expect register_rows(tab) == ["January 2027, Signed, items open, 0"]
  expect tab.has_text(css(".declaration"), "2 rows are outside the month. {nothing_compared}")
  expect warnings == ["{nothing_compared} Check the month and the date order."]

  tab.click("Paste lists")
  tab.type("03/11/2026 means", "month_first")
  expect tab.count(css(".paste .alert")) == 0
  tab.click("Use these lists")
  tab.click("Confirm 1 proposal")
  sign(tab)
  expect tab.texts(css("#part-5 td"))[5] == "146 min" and tab.texts(css(".stamp")) == ["Reconciled"]
  expect not tab.has_text(css(".declaration"), nothing_compared)

  tab.click("Paste lists")
  use_lists(tab, log, "{record}\n02/01/2027 01:45, -41, 38")
  sign(tab)
  expect tab.has_text(css(".declaration"), "1 row is outside the month.")
  expect not tab.has_text(css(".declaration"), nothing_compared)
  start_month(tab, "March 2027")
  expect tab.count(css(".paste .alert")) == 0
  tab.click("Use these lists")
  sign(tab)
  expect register_rows(tab) == ["March 2027, Reconciled, 0", "January 2027, Reconciled, 0"]
}

test "an entry that's brought forward doesn't count as a row of the month" {
  tab = open_month("2027-01-31 23:20, Unit 1, -42", "")
  tab.type("Reason for C1", "other_month")
  start_month(tab, "February 2027")
  fill_list(tab, "Gauge record", "2027-03-01 08:16, +41, 79")
  is_warned = tab.has_text(css(".paste"), nothing_compared)
  tab.click("Use these lists")
  expect tab.texts(css(".entry :is(.reference, .brought)")) == ["C1", "Brought forward"]
  tab.type("Reason for C1", "gauge_fault")
  sign(tab)
  expect register_rows(tab)[0] == "February 2027, Signed, items open, 0"
  expect is_warned and tab.has_text(css(".declaration"), nothing_compared)
}

test "a signature isn't replaced without asking, even on the untouched sample" {
  tab = open_tab("/")
  sign(tab)
  tab.click("Sample month")
  expect tab.is_visible("Start the sample again?")
  tab.click("Start again")
  expect tab.texts(css(".stamp")) == ["Draft"]
}
