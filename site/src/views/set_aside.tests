import test_tabs { css, open_tab }
import ../helpers { fill_list, fill_lists, open_month, replace_list, sign }

with test_tabs

test "unreadable rows are shown as they were pasted, and counted against their own list" {
  tab = open_tab("/")
  tab.click("Correct the lists")
  fill_list(tab, "Control room log", "")
  tab.click("Use these lists")
  expect tab.texts(css("#part-4 td")) == [
    "Gauge record, line 27",
    "2026-12-29 05:15, ICE, ---",
    "The change isn't a plain number of m³/s, such as +42 or -7.5.",
  ]
  expect tab.texts(css("#part-2 td:last-child")) == ["0", "1"]
}

test "rows outside the month are counted and listed apart, and only alone affect the stamp" {
  tab = open_tab("/")
  expect tab.texts(css(".month")) == ["December 2026 (sample)"]
  tab.click("Paste lists")
  fill_lists(tab, "2026-11-30 23:20, Unit 1, -42\n".repeat(2), "\n2027-01-01 01:45, -41")
  expect tab.texts(css(".outside"))
    == ["2 rows are outside the month.", "1 row is outside the month."]
  tab.click("Use these lists")
  expect tab.texts(css(".progress a")) == ["0 matched", "0 explained", "0 open", "0 unreadable"]
  expect tab.texts(css("[aria-label='Rows outside the month'] td")) == [
    "Control room log, line 1", "2026-11-30 23:20, Unit 1, -42",
    "Control room log, line 2", "2026-11-30 23:20, Unit 1, -42",
    "Gauge record, line 2", "2027-01-01 01:45, -41",
  ]
  sign(tab)
  expect tab.texts(css(".stamp")) == ["Signed, items open"]
  replace_list(tab, "Gauge record", "2026-12-31 23:59, +5\n2027-01-01 01:45, -41")
  tab.type("Reason for G1", "rain")
  sign(tab)
  expect tab.texts(css(".stamp")) == ["Reconciled"]
  expect tab.has_text(css(".declaration"), "matched or explained. 3 rows are outside the month.")
}

test "a list's first row is on the return, whatever it says" {
  row = each("Time", "Timer fault", "Gate") + each(", Plant, Change", " both tripped", "; +42 MW")
  tab = if each(true, false) { open_month("\n{row}", "") } else { open_month("", "\n{row}") }
  expect tab.has_text(css("#part-4"), row)
}
