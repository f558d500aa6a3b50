import test_tabs { BrowserTab, css, open_tab, role }
import ../helpers { fill_list, replace_list, start_month }
import ../sample/sample

with test_tabs

test "a new month is pasted from a spreadsheet" {
  tab = open_tab("/")
  start_month(tab)
  tab.type("Control room log", "Date\tTime\tPlant\tChange\n01/02/2027\t06:00\tUnit 1\t30\nnonsense")
  tab.type("Gauge record", "01/02/2027\t08:25\t29\t50")
  expect tab.texts(css("[data-list=dam] .outside")) == ["1 row is outside the month."]
  expect tab.has_text(css("[data-list=dam] .amiss"), "1 unreadable. Line 3:")
  tab.type("03/11/2026 means", "month_first")
  expect tab.texts(css("[data-list=dam] .verdict")) == ["1 entry, 2 Jan 2027 to 2 Jan 2027"]
  tab.click("Use these lists")
  expect tab.is_visible("Proposed C1 → G1") and tab.value("Station") == ""
  expect tab.texts(css(".date-range")) == ["2 Jan 2027 to 2 Jan 2027"]
}

test "correcting an unreadable row keeps every confirmed match" {
  tab = open_tab("/")
  tab.click("Confirm 15 proposals")
  tab.click("Paste lists")
  fill_list(tab, "Control room log", sample.month().pasted.dam.replace("2Z:10", "22:10"))
  expect tab.count(css(".losses")) == 0
  tab.click("Use these lists")
  expect tab.texts(css(".progress a")) == ["39 matched", "0 explained", "19 open", "1 unreadable"]
  expect tab.is_visible("Proposed C30 → G23")
}

test "pasting again keeps the reasons and remarks, and shows a row whose change is zero" {
  tab = open_tab("/")
  tab.type("Reason for G3", "rain")
  tab.type("Reason for G11", "unlogged")
  tab.type("Remark on G11", "Asked the night shift")
  tab.type("Reason for G13", "rain")
  tab.click("Paste lists")
  fill_list(tab, "Gauge record", sample.month().pasted.river.replace("+64", "0"))
  expect tab.has_text(css(".losses"), "This will undo 1 of")
  tab.click("Use these lists")
  expect tab.texts(css(".progress a")) == ["0 matched", "1 explained", "55 open", "3 unreadable"]
  expect tab.value("Remark on G11") == "Asked the night shift"
  expect tab.is_visible("2026-12-15 03:20, 0, 118, Heavy rain")
}

test "changing a matched row is warned of, and releases its whole match" {
  tab = open_tab("/")
  tab.click("Confirm 15 proposals")
  tab.click("Paste lists")
  fill_list(tab, "Control room log", sample.month().pasted.dam.replace("11:15", "15:15"))
  expect tab.has_text(css(".losses"), "This will undo 1 of")
  tab.click("Use these lists")
  expect tab.is_visible("35 matched")
}

test "half-pasted lists aren't thrown away without asking" {
  tab = open_tab("/")
  tab.click("Paste lists")
  tab.type("Gauge record", "2026-")
  tab.press("escape")
  tab.click("Keep editing")
  expect tab.value("Gauge record") == "2026-"
  tab.click("Cancel")
  tab.click("Discard")
  expect tab.is_visible("57 open")
  tab.click("Paste lists")
  expect tab.value("Gauge record") == sample.month().pasted.river
}

test "a list can come from a file" {
  tab = open_tab("/")
  start_month(tab)
  tab.add_file("gauge.csv", "text/csv", "2027-01-02 08:25,29,50".bytes)
  tab.type(css("[data-list=river] input[type=file]"), "gauge.csv")
  expect tab.value("Gauge record") == "2027-01-02 08:25,29,50"
}

test "a file that isn't UTF-8 is refused, and leaves what was typed" {
  row = "2027-01-04 08:16, +41, 79"
  tab = open_tab("/")
  start_month(tab)
  tab.type("Gauge record", row)
  tab.add_file("gauge.csv", "text/csv", [0xff, 0xfe, 0x32, 0x00])
  tab.type(css("[data-list=river] input[type=file]"), "gauge.csv")
  expect tab.is_visible("That file isn't UTF-8 text. Open it, and paste its rows instead.")
  expect tab.value("Gauge record") == row
}

test "a file's rows are all counted, however its lines end" {
  tab = open_tab("/")
  start_month(tab)
  rows = ["2027-01-02 08:25,29,50", "2027-01-02 09:25,-9,41", "smudge"]
  tab.add_file("gauge.csv", "text/csv", rows.join(each("\n", "\r\n", "\r")).bytes)
  tab.type(css("[data-list=river] input[type=file]"), "gauge.csv")
  tab.click("Use these lists")
  expect tab.texts(css(".progress a")) == ["0 matched", "0 explained", "2 open", "1 unreadable"]
  expect tab.is_visible("Gauge record, line 3")
}

test "pasting one list doesn't put back another that a second tab has replaced" {
  (first, second) = (open_tab("/"), open_tab("/"))
  first.click("Paste lists")
  replace_list(second, "Control room log", "2026-12-02 06:00, Unit 1, +20")
  first.type("Gauge record", "2026-12-02 07:50, +20")
  first.click("Use these lists")
  expect second.is_visible("2 open")
}

test "a second tab's paste is kept, unless this one has edited the same list and is warned" {
  labels: List<Text> = ["Control room log", "Gauge record", "03/11/2026 means"]
  (mine, theirs) = (each(0..3), each(0..3))
  first = open_tab("/")
  start_month(first)
  second = open_tab("/")
  second.click("Paste lists")
  var expected = labels.map(label => first.value(label))
  for (tab, field, text) in [(second, theirs, "theirs"), (first, mine, "mine")] {
    expected[field] = if field == 2 { "month_first" } else { text }
    tab.type(labels[field], expected[field])
  }

  second.click("Use these lists")
  expect first.has_text(css(".paste"), "Another tab") == (mine == theirs and mine != 2)
  first.click("Use these lists")
  second.click("Paste lists")
  expect labels.map(label => second.value(label)) == expected
}

// Leaves the dialog open, with this many copies of one operation in its log.
fn enter_copies(tab: BrowserTab, copies: Int) {
  tab.click("Paste lists")
  fill_list(tab, "Control room log", "2026-12-04 05:50, Unit 1, +42\n".repeat(copies))
}

fn open_with_copies(copies: Int) -> BrowserTab {
  tab = open_tab("/")
  enter_copies(tab, copies)
  fill_list(tab, "Gauge record", "2026-12-04 08:16, +41, 79")
  tab.click("Use these lists")
  tab
}

test "deleting the copy that was logged twice keeps the other's match" {
  tab = open_with_copies(2)
  tab.click("Tick C1")
  tab.click(role(:button, "Logged twice"))
  tab.click("Proposed C2 → G1")
  tab.click("Confirm match")
  enter_copies(tab, 1)
  expect tab.has_text(css(".losses"), "This will undo 1 of")
  tab.click("Use these lists")
  expect tab.is_visible("Matched C1 → G1") and tab.texts(css("#part-3 .nil")) == ["Nil."]
  expect tab.texts(css(".progress a")) == ["2 matched", "0 explained", "0 open", "0 unreadable"]
  tab.click("Undo")
  expect tab.value("Reason for C1") == "logged_twice" and tab.is_visible("Matched C2 → G1")
}

test "deleting the copy that was logged twice leaves the other open" {
  tab = open_with_copies(2)
  tab.click("Tick C1")
  tab.click(role(:button, "Logged twice"))
  enter_copies(tab, 1)
  tab.click("Use these lists")
  expect tab.is_visible("Proposed C1 → G1")
  expect tab.texts(css(".progress a")) == ["0 matched", "0 explained", "2 open", "0 unreadable"]
}

test "an undecided copy goes before a queried one, and that before a matched one" {
  tab = open_with_copies(3)
  tab.click("Tick C3")
  tab.click("Tick G1")
  tab.type("Remark on this match", "Checked")
  tab.click("Confirm match")
  tab.type("Reason for C1", "not_seen")
  tab.type("Remark on C1", "Asked the night shift")
  enter_copies(tab, 2)
  expect tab.count(css(".losses")) == 0
  tab.click("Use these lists")
  expect tab.value("Reason for C1") == "not_seen" and tab.is_visible("Matched C2 → G1")
  expect tab.value("Remark on C1") == "Asked the night shift"
  expect tab.value("Remark on C2 → G1") == "Checked"
  enter_copies(tab, 1)
  expect tab.has_text(css(".losses"), "This will undo 1 of")
  tab.click("Use these lists")
  expect tab.is_visible("Matched C1 → G1") and tab.texts(css("#part-3 .nil")) == ["Nil."]
  expect tab.value("Remark on C1 → G1") == "Checked"
}
