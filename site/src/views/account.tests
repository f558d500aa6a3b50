import test_tabs { css, open_tab }

with test_tabs

test "the account adds up for each list" {
  tab = open_tab("/")
  tab.click("Proposed C20–C23 → G17")
  tab.click("Confirm match")
  tab.type("Reason for C9", "logged_twice")
  for entry in ["G3", "G13", "G19"] { tab.type("Reason for {entry}", "rain") }
  for entry in ["G11", "G12"] { tab.type("Reason for {entry}", "unlogged") }
  expect tab.texts(css("#part-2 td")).chunks(7).map(row => row.join(" | ")) == [
    "Control room log | 4 | 1 | 27 | 32 | 19 proposed, 0 queried, 8 unexplained | 1",
    "Gauge record | 1 | 3 | 21 | 25 | 15 proposed, 2 queried, 4 unexplained | 1",
  ]
}
