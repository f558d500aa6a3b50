import test_tabs { BrowserTab, css, open_tab }
import ../helpers { add_row, open_month, set_gauge_clock, sign }

with test_tabs

test "a confirmed match is listed, and stays there when the tolerance no longer covers it" {
  tab = open_tab("/")
  expect tab.texts(css("#part-5 .nil")) == ["Nil."]
  tab.click("Proposed C17 → G14")
  tab.click("Confirm match")
  expect tab.texts(css("#part-5 td"))
    == ["C17 → G14", "15 Dec 09:00", "+42.0", "+41.0", "116 min", "111 min", "Within", ""]
  tab.type("Early or late by", "4")
  expect tab.texts(css("#part-5 td"))[6..] == ["Outside", "No remark"]
}

test "a travel time is given in hours from 600 minutes on" {
  tab = open_month("2027-01-04 05:50, Unit 1, +42", "2027-01-04 15:50, +41, 79")
  for entry in ["C1", "G1"] { tab.click("Tick {entry}") }
  tab.type("Remark on this match", "Ice jam")
  tab.click("Confirm outside tolerance")
  expect tab.texts(css("#part-5 td"))[5] == "10 h 0 min"
  set_gauge_clock(tab, "1")
  expect tab.texts(css("#part-5 td"))[5] == "599 min"
}

// Confirms C1 → G1, which fits, with no remark, and C25 → G19, which doesn't, with one.
fn open_with_two_matches() -> BrowserTab {
  tab = open_tab("/")
  tab.click("Proposed C1 → G1")
  tab.click("Confirm match")
  tab.click("Tick C25")
  tab.click("Tick G19")
  tab.type("Remark on this match", "Still raining")
  tab.press("enter")
  tab
}

fn remarks_on(tab: BrowserTab) -> List<Text> {
  tab.texts(css("#part-5 td")).chunks(8).map(row => {
    "{row[0]} | {row[6]} | {row[7]} | {tab.value("Remark on {row[0]}")}"
  })
}

test "retuning moves matches in and out of tolerance, and leaves their remarks" {
  tab = open_with_two_matches()
  tab.type("Larger or smaller by", "1")
  expect tab.is_visible("4 matched")
  expect remarks_on(tab)
    == ["C1 → G1 | Outside | No remark | ", "C25 → G19 | Outside |  | Still raining"]
  tab.type("Larger or smaller by", "25")
  tab.reload()
  expect remarks_on(tab) == ["C1 → G1 | Within |  | ", "C25 → G19 | Within |  | Still raining"]
}

test "a match's remark is amended like anything else, but not blanked outside tolerance" {
  tab = open_with_two_matches()
  field = "Remark on C25 → G19"
  sign(tab)
  for blank in ["", "  "] {
    tab.type(field, blank)
    tab.press("enter")
    expect tab.value(field) == "Still raining" and tab.is_visible("Moira Teal")
  }

  expect tab.has_text(css(".toasts"), "can't have a blank remark")
  tab.type(field, "Rain")
  tab.press("enter")
  expect tab.value(field) == "Rain"
    and tab.texts(css(".stamp")) == ["Draft"]
    and tab.is_focused(field)
  tab.click("Undo")
  expect tab.value(field) == "Still raining" and tab.is_visible("Moira Teal")
  tab.type("Larger or smaller by", "25")
  tab.type(field, "")
  tab.type("Remark on C1 → G1", "Checked")
  tab.press("enter")
  tab.reload()
  expect remarks_on(tab) == ["C1 → G1 | Within |  | Checked", "C25 → G19 | Within |  | "]
}

test "releasing a match takes its remark" {
  tab = open_with_two_matches()
  tab.type("Larger or smaller by", "25")
  tab.click("Matched C25 → G19")
  tab.click("Release match")
  tab.click("Proposed C25 → G19")
  tab.click("Confirm match")
  expect tab.value("Remark on C25 → G19") == ""
}

test "a half-typed remark stays with its match when another tab renumbers the list" {
  (first, second) = (open_with_two_matches(), open_tab("/"))
  first.type("Remark on C1 → G1", "Checked")
  add_row(second, "Gauge record", "2026-12-01 01:00, +1")
  first.press("enter")
  expect remarks_on(second)
    == ["C1 → G2 | Within |  | Checked", "C25 → G20 | Outside |  | Still raining"]
}

test "a long remark is shown and printed whole" {
  tab = open_with_two_matches()
  field = "Remark on C25 → G19"
  remark = "{"The rain went on all afternoon. ".repeat(12)}{"x".repeat(150)}"
  tab.type(field, "")
  tab.paste(field, remark)
  for width in [360, 800, 1280] {
    tab.resize(width, 800)
    box = tab.bounding_box(field)

    // Each of the typewriter's letters takes at least 7.5 by 18 pixels.
    expect box.width * box.height >= 7.5 * 18.0 * F64(remark.size)
    expect box.x + box.width <= F64(width) and not tab.overflows_horizontally(field)
  }

  tab.set_printing(true)
  expect tab.is_visible(remark) and not tab.is_visible(css("textarea"))
}
