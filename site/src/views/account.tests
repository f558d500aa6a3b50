import test_tabs { BrowserTab, css, open_tab }
import ../helpers {
  add_row, fill_list, fill_lists, open_month, replace_list, set_gauge_clock, sign,
}

with test_tabs

test "the account adds up for each list" {
  tab = open_tab("/")
  tab.click("Proposed C20–C23 → G17")
  tab.click("Confirm match")
  tab.type("Reason for C9", "logged_twice")
  for entry in ["G3", "G13", "G19"] { tab.type("Reason for {entry}", "rain") }
  for entry in ["G11", "G12"] { tab.type("Reason for {entry}", "unlogged") }
  expect tab.texts(css("#part-2 td")).chunks(7).map(row => row.join(" | ")) == [
    "Control room log | 4 | 1 | 27 | 32 | 19 proposed, 0 queried, 8 unexplained | 1",
    "Gauge record | 1 | 3 | 21 | 25 | 15 proposed, 2 queried, 4 unexplained | 1",
  ]
}

test "unreadable rows are shown as they were pasted, and counted against their own list" {
  tab = open_tab("/")
  tab.click("Correct the lists")
  fill_list(tab, "Control room log", "")
  tab.click("Use these lists")
  expect tab.texts(css("#part-4 td")) == [
    "Gauge record, line 27",
    "2026-12-29 05:15, ICE, ---",
    "The change isn't a plain number of m³/s, such as +42 or -7.5.",
  ]
  expect tab.texts(css("#part-2 td:last-child")) == ["0", "1"]
}

test "rows outside the month are counted and listed apart, and only alone affect the stamp" {
  tab = open_tab("/")
  expect tab.texts(css(".month")) == ["December 2026 (sample)"]
  tab.click("Paste lists")
  fill_lists(tab, "2026-11-30 23:20, Unit 1, -42\n".repeat(2), "\n2027-01-01 01:45, -41")
  expect tab.texts(css(".outside"))
    == ["2 rows are outside the month.", "1 row is outside the month."]
  tab.click("Use these lists")
  expect tab.texts(css(".progress a")) == ["0 matched", "0 explained", "0 open", "0 unreadable"]
  expect tab.texts(css("[aria-label='Rows outside the month'] td")) == [
    "Control room log, line 1", "2026-11-30 23:20, Unit 1, -42",
    "Control room log, line 2", "2026-11-30 23:20, Unit 1, -42",
    "Gauge record, line 2", "2027-01-01 01:45, -41",
  ]
  sign(tab)
  expect tab.texts(css(".stamp")) == ["Signed, items open"]
  replace_list(tab, "Gauge record", "2026-12-31 23:59, +5\n2027-01-01 01:45, -41")
  tab.type("Reason for G1", "rain")
  sign(tab)
  expect tab.texts(css(".stamp")) == ["Reconciled"]
  expect tab.has_text(css(".declaration"), "matched or explained. 3 rows are outside the month.")
}

test "a confirmed match is listed, and stays there when the tolerance no longer covers it" {
  tab = open_tab("/")
  expect tab.texts(css("#part-5 .nil")) == ["Nil."]
  tab.click("Proposed C17 → G14")
  tab.click("Confirm match")
  expect tab.texts(css("#part-5 td"))
    == ["C17 → G14", "15 Dec 09:00", "+42.0", "+41.0", "116 min", "111 min", "Within", ""]
  tab.type("Early or late by", "4")
  expect tab.texts(css("#part-5 td"))[6..] == ["Outside", "No remark"]
}

test "a travel time is given in hours from 600 minutes on" {
  tab = open_month("2027-01-04 05:50, Unit 1, +42", "2027-01-04 15:50, +41, 79")
  for entry in ["C1", "G1"] { tab.click("Tick {entry}") }
  tab.type("Remark on this match", "Ice jam")
  tab.click("Confirm outside tolerance")
  expect tab.texts(css("#part-5 td"))[5] == "10 h 0 min"
  set_gauge_clock(tab, "1")
  expect tab.texts(css("#part-5 td"))[5] == "599 min"
}

test "a list's first row is on the return, whatever it says" {
  row = each("Time", "Timer fault", "Gate") + each(", Plant, Change", " both tripped", "; +42 MW")
  tab = if each(true, false) { open_month("\n{row}", "") } else { open_month("", "\n{row}") }
  expect tab.has_text(css("#part-4"), row)
}

// Confirms C1 → G1, which fits, with no remark, and C25 → G19, which doesn't, with one.
fn open_with_two_matches() -> BrowserTab {
  tab = open_tab("/")
  tab.click("Proposed C1 → G1")
  tab.click("Confirm match")
  tab.click("Tick C25")
  tab.click("Tick G19")
  tab.type("Remark on this match", "Still raining")
  tab.press("enter")
  tab
}

fn remarks_on(tab: BrowserTab) -> List<Text> {
  tab.texts(css("#part-5 td")).chunks(8).map(row => {
    "{row[0]} | {row[6]} | {row[7]} | {tab.value("Remark on {row[0]}")}"
  })
}

test "retuning moves matches in and out of tolerance, and leaves their remarks" {
  tab = open_with_two_matches()
  tab.type("Larger or smaller by", "1")
  expect tab.is_visible("4 matched")
  expect remarks_on(tab)
    == ["C1 → G1 | Outside | No remark | ", "C25 → G19 | Outside |  | Still raining"]
  tab.type("Larger or smaller by", "25")
  tab.reload()
  expect remarks_on(tab) == ["C1 → G1 | Within |  | ", "C25 → G19 | Within |  | Still raining"]
}

test "a match's remark is amended like anything else, but not blanked outside tolerance" {
  tab = open_with_two_matches()
  field = "Remark on C25 → G19"
  sign(tab)
  for blank in ["", "  "] {
    tab.type(field, blank)
    tab.press("enter")
    expect tab.value(field) == "Still raining" and tab.is_visible("Moira Teal")
  }

  expect tab.has_text(css(".toasts"), "can't have a blank remark")
  tab.type(field, "Rain")
  tab.press("enter")
  expect tab.value(field) == "Rain"
    and tab.texts(css(".stamp")) == ["Draft"]
    and tab.is_focused(field)
  tab.click("Undo")
  expect tab.value(field) == "Still raining" and tab.is_visible("Moira Teal")
  tab.type("Larger or smaller by", "25")
  tab.type(field, "")
  tab.type("Remark on C1 → G1", "Checked")
  tab.press("enter")
  tab.reload()
  expect remarks_on(tab) == ["C1 → G1 | Within |  | Checked", "C25 → G19 | Within |  | "]
}

test "releasing a match takes its remark" {
  tab = open_with_two_matches()
  tab.type("Larger or smaller by", "25")
  tab.click("Matched C25 → G19")
  tab.click("Release match")
  tab.click("Proposed C25 → G19")
  tab.click("Confirm match")
  expect tab.value("Remark on C25 → G19") == ""
}

test "a half-typed remark stays with its match when another tab renumbers the list" {
  (first, second) = (open_with_two_matches(), open_tab("/"))
  first.type("Remark on C1 → G1", "Checked")
  add_row(second, "Gauge record", "2026-12-01 01:00, +1")
  first.press("enter")
  expect remarks_on(second)
    == ["C1 → G2 | Within |  | Checked", "C25 → G20 | Outside |  | Still raining"]
}

test "a long remark is shown and printed whole" {
  tab = open_with_two_matches()
  field = "Remark on C25 → G19"
  remark = "{"The rain went on all afternoon. ".repeat(12)}{"x".repeat(150)}"
  tab.type(field, "")
  tab.paste(field, remark)
  for width in [360, 800, 1280] {
    tab.resize(width, 800)
    box = tab.bounding_box(field)

    // Each of the typewriter's letters takes at least 7.5 by 18 pixels.
    expect box.width * box.height >= 7.5 * 18.0 * F64(remark.size)
    expect box.x + box.width <= F64(width) and not tab.overflows_horizontally(field)
  }

  tab.set_printing(true)
  expect tab.is_visible(remark) and not tab.is_visible(css("textarea"))
}
