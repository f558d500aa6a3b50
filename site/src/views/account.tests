import test_tabs { css, open_tab }

with test_tabs

test "the account adds up for each list" {
  tab = open_tab("/")
  tab.click("Proposed C20–C23 → G17")
  tab.click("Confirm match")
  tab.type("Reason for C9", "logged_twice")
  for entry in ["G3", "G13", "G19"] { tab.type("Reason for {entry}", "rain") }
  for entry in ["G11", "G12"] { tab.type("Reason for {entry}", "unlogged") }
  expect tab.texts(css("#part-2 td")).chunks(7).map(row => row.join(" | ")) == [
    "Control room log | 4 | 1 | 27 | 32 | 19 proposed, 0 queried, 8 unexplained | 1",
    "Gauge record | 1 | 3 | 21 | 25 | 15 proposed, 2 queried, 4 unexplained | 1",
  ]
}

test "unreadable rows are shown as they were pasted, and counted against their own list" {
  tab = open_tab("/")
  tab.click("Correct the lists")
  tab.type("Control room log", "")
  tab.click("Use these lists")
  expect tab.texts(css("#part-4 td")) == [
    "Gauge record, line 27",
    "2026-12-29 05:15, ICE, ---",
    "The change isn't a plain number of m³/s, such as +42 or -7.5.",
  ]
  expect tab.texts(css("#part-2 td:last-child")) == ["0", "1"]
}

test "a confirmed match is listed, and stays there when the tolerance no longer covers it" {
  tab = open_tab("/")
  expect tab.texts(css("#part-5 .nil")) == ["Nil."]
  tab.click("Proposed C17 → G14")
  tab.click("Confirm match")
  expect tab.texts(css("#part-5 td"))
    == ["C17 → G14", "15 Dec 09:00", "+42.0", "+41.0", "116 min", "111 min", "Within"]
  tab.type("Early or late by", "4")
  expect tab.texts(css("#part-5 td:last-child")) == ["Outside"]
}

test "a list's first row is on the return, whatever it says" {
  row = each("Time", "Timer fault", "Gate") + each(", Plant, Change", " both tripped", "; +42 MW")
  tab = open_tab("/")
  tab.click("New month")
  tab.paste(each("Control room log", "Gauge record"), "\n{row}")
  tab.click("Use these lists")
  expect tab.has_text(css("#part-4"), row)
}
