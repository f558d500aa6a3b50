// What a page test can't see, such as a card's labels, is checked by test/tables.py.
import test_tabs { BoundingBox, BrowserTab, css, open_tab }
import ../helpers { open_month, open_touch_tab, start_month, use_lists }

with test_tabs

const widths: List<Int> = [360, 700, 701, 744, 768, 769, 800, 1280]

// Every table has a row, and G2 needs a remark.
fn open_with_every_table() -> BrowserTab {
  tab = open_month(
    "2027-01-04 05:50, Unit 1, +42\n2027-01-08 14:00, Fish pass, +1.5, From day book\nsmudge",
    "2027-01-04 08:16, +41, 79\n2027-01-12 04:35, +43, 83, Dry night\n2027-02-01 01:45, -41, 38",
  )
  tab.click("Confirm 1 proposal")
  tab.type("Reason for G2", "other_month")
  tab
}

fn holds(outer: BoundingBox, inner: BoundingBox) -> Bool {
  outer.x <= inner.x
    and inner.x + inner.width <= outer.x + outer.width
    and outer.y <= inner.y
    and inner.y + inner.height <= outer.y + outer.height
}

// The rules run along the cells' edges, so none crosses what lies inside a cell.
fn expect_inside_cells(tab: BrowserTab, part: Str, selector: Str) {
  cells = tab.bounding_boxes(css("{part} td:has({selector})"))
  for index, box in tab.bounding_boxes(css("{part} td {selector}")) {
    expect holds(cells[index], box)
  }
}

test "no rule crosses an exception's date" {
  set_time_limit(120s)
  tab = open_with_every_table()
  for width in widths {
    tab.resize(width, 800)
    expect tab.texts(css(".whereabouts")) == ["C2 8 Jan 14:00", "G2 12 Jan 04:35"]
    expect_inside_cells(tab, "#part-3", ".whereabouts")
  }
}

test "no rule crosses a date or a hint of the sample's, and the page doesn't scroll sideways" {
  set_time_limit(120s)
  tab = open_tab("/")
  tab.click("Confirm 15 proposals")
  expect tab.count(css(".whereabouts")) == 18
  for width in widths {
    tab.resize(width, 800)
    expect_inside_cells(tab, "#part-3", ".whereabouts")
    expect_inside_cells(tab, "#part-3", ".hint")
    expect not tab.overflows_horizontally(css("html"))
  }
}

test "a missing remark's message lies within its cell" {
  set_time_limit(120s)
  tab = open_with_every_table()
  tab.type("Larger or smaller by", "1")
  expect tab.texts(css("#part-5 td"))[6] == "Outside"
  for width in widths {
    tab.resize(width, 800)
    expect tab.texts(css("td .amiss")) == ["Needs a remark", "No remark"]
    expect_inside_cells(tab, "#part-3", ".amiss")
    expect_inside_cells(tab, "#part-5", ".amiss")
  }
}

test "that message has room beside a long pasted remark too" {
  set_time_limit(120s)
  tab = open_month("", "2027-01-12 04:35, +43, 83, {"The night was dry. ".repeat(20)}")
  tab.type("Reason for G1", "other_month")
  for width in widths {
    tab.resize(width, 800)
    expect_inside_cells(tab, "#part-3", ".amiss")
  }
}

test "a remark can be typed over that message on a tablet" {
  set_time_limit(120s)
  tab = open_with_every_table()
  tab.resize(769, 800)
  expect tab.is_visible("Needs a remark")
  tab.click("Remark on G2")
  expect tab.is_focused("Remark on G2")
  tab.type("Remark on G2", "See the December return")
  tab.press("enter")
  expect not tab.is_visible("Needs a remark")
  expect tab.texts(css("#part-2 td"))[7..11] == ["Gauge record", "1", "1", "0"]
}

test "the page doesn't scroll sideways on a touch screen, with small counts or large" {
  set_time_limit(120s)
  tab = open_touch_tab()
  start_month(tab)
  rows = each(1, 100)
  use_lists(tab, "2027-01-04 05:50, Unit 1, +42\nsmudge\n".repeat(rows), "")
  expect tab.is_visible("{rows} open") and tab.is_visible("{rows} unreadable")
  for width in widths {
    tab.resize(width, 800)
    expect not tab.overflows_horizontally(css("html"))
  }
}
