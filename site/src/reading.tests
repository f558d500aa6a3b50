// What the page makes of awkward rows. rules/ has the tests of reading that need no page.
import test_tabs { BrowserTab, css }
import ./helpers { open_month, summary }

with test_tabs

test "a comma ends a number that has a decimal point" {
  doubtful = [
    "2027-01-02 10:50, 41,120.5", "2027-01-03 10:50, 1.250,5",
    "2027-01-04 10:50, +41,79", "2027-01-05 10:50, 1,250",
  ]
  tab = open_month(
    "2027-01-01 08:40, Unit 1, 42.5,2nd start",
    "2027-01-01 10:50, 41.0,120.5\n2027-01-06 10:50, -41.0,79\n{doubtful.join("\n")}",
  )
  expect tab.texts(css(".entry :is(.reference, .detail, .change)"))
      .chunks(3)
      .map(it => it.join(" "))
    == ["C1 Unit 1 2nd start +42.5", "G1 flow 120.5 +41.0", "G2 flow 79.0 −41.0"]
  expect tab.is_visible("Proposed C1 → G1")
  expect tab.texts(css("#part-4 td:nth-child(2)")).join("\n") == doubtful.join("\n")
}

// As in "G1 River +41.0 | Heavy rain", with the pasted remark after the bar.
fn exceptions_on(tab: BrowserTab) -> List<Text> {
  tab.texts(css("#part-3 :is(.link, .particulars p:not(.hint), .particulars .small-print)"))
    .chunks(3)
    .map(row => "{row[0]} {(row[1].strip_suffix(row[2]) else row[1]).trim()} | {row[2]}")
}

test "the numbers that README.md's limits warn of are read as it says" {
  tab = open_month(
    "2027-01-04 05:50, Gates 1, 2, and 3, 42\n2027-01-05 05:50, Unit 1, 1.250",
    "2027-01-10 05:50,1,250",
  )
  expect exceptions_on(tab)
    == ["C1 Gates 1 +2.0 | and 3, 42", "C2 Unit 1 +1.25 | ", "G1 River +1.0, to 250.0 | "]
  expect tab.is_visible("3 open") and tab.is_visible("0 unreadable")
}

test "a change may have its unit, and a gauge's remark comes after the flow's column" {
  record = [
    "2027-01-11 10:50, 41.0 m³/s,120.5",
    "2027-01-12 08:16, +41, Heavy rain",
    "2027-01-13 08:16, +41, , Heavy rain",
  ]
  tab = open_month("", record.join("\n"))
  expect exceptions_on(tab) == ["G1 River +41.0, to 120.5 | ", "G2 River +41.0 | Heavy rain"]
  expect tab.texts(css("#part-4 td"))
    == ["Gauge record, line 2", record[1], "The flow afterward isn't a plain number of m³/s."]
}

test "a leap year's February has its 29th, up to midnight, and no 30th" {
  log = [
    "2028-02-29 05:50, Unit 1, +42",
    "2028-02-29 24:00, Unit 1, -42",
    "2028-02-30 05:50, Unit 1, +42",
  ]
  tab = open_month(log.join("\n"), "29 Feb 2028 8:16 am, +41, 79", name: "February 2028")
  tab.click("Confirm 1 proposal")
  expect tab.texts(css("#part-5 td"))
    == ["C1 → G1", "29 Feb 05:50", "+42.0", "+41.0", "145 min", "146 min", "Within", ""]
  expect tab.texts(css("[aria-label='Rows outside the month'] td"))
    == ["Control room log, line 2", log[1]]
  expect tab.texts(css("[aria-label='Unreadable rows'] td:not(:last-child)"))
    == ["Control room log, line 3", log[2]]
  expect summary(tab) == "February 2028, Draft, 2 matched, 0 explained, 0 open"
}
