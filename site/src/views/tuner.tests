import test_tabs { BrowserTab, css, open_tab }
import ../helpers { open_touch_tab, sign }

with test_tabs

test "each tolerance brings in the matches that it should" {
  tab = open_tab("/")
  expect tab.count(css(".tie")) == 15
  tab.type("Early or late by", "25")  // The two changes that ice delayed now fit.
  expect tab.count(css(".tie")) == 17
  tab.type("Larger or smaller by", "22")  // So does the fall that rain hid.
  expect tab.count(css(".tie")) == 18
  tab.type("Moves blur within", "0")  // The six groups come apart.
  expect tab.count(css(".tie")) == 12
  tab.reload()
  expect tab.texts(css(".dial span")) == ["25 min", "22%", "0 min"]
}

test "the travel slider and its boxes follow each other" {
  tab = open_tab("/")
  tab.type("Slowest", "175")
  expect tab.value("Travel time at low flow") == "175"
  tab.reload()
  expect tab.value("Slowest") == "175"
  tab.type("Travel time at high flow", "300")
  tab.press("enter")
  expect (tab.value("Fastest"), tab.value("Slowest")) == ("300", "300")
  expect tab.value("Travel time at low flow") == "300"
}

test "a travel time of nothing is put back to a minute" {
  tab = open_tab("/")
  tab.type("Travel time at high flow", "0")
  tab.press("enter")
  expect tab.value("Travel time at high flow") == "1"
}

test "the chart plots the tuning and the matches" {
  tab = open_tab("/")

  // The plot reaches 206 minutes, and 411 m³/s.
  expect tab.attribute(css(".curve"), "points") == "30,37 51,37 194,84 256,84"
  expect tab.attribute(css("aside polygon"), "points")
    == "30,28 51,28 194,75 256,75 256,92 194,92 51,46 30,46"
  expect tab.count(css("aside circle")) == 15

  // C1 took 146 minutes, at 58.5 m³/s.
  first = css("aside circle:first-of-type")
  expect tab.attribute(first, "cx") == "62" and tab.attribute(first, "cy") == "39"
}

test "dragging a travel time redraws the proposals before it's let go" {
  tab = open_tab("/")
  slider = css("[aria-label='Travel time']")
  box = tab.bounding_box(slider)
  tab.point_at(slider, box.width * 0.635, box.height / 2.0)
  tab.pointer_down()
  tab.point_at(slider, box.width - 1.0, box.height / 2.0)
  expect tab.value("Travel time at low flow") == "240" and not tab.is_visible("Proposed C1 → G1")
  tab.pointer_up()
  tab.click("Undo")
  expect tab.is_visible("Proposed C1 → G1")
}

test "no slider or box disturbs a confirmed match or a reason" {
  (control, setting) = each(
    ("Fastest", "5"),
    ("Slowest", "240"),
    ("Travel time at high flow", "600"),
    ("Travel time at low flow", "5"),
    ("High flow", "41"),
    ("Low flow", "299"),
    ("Early or late by", "1"),
    ("Larger or smaller by", "1"),
    ("Moves blur within", "0"),
  )
  tab = open_tab("/")
  tab.type("Reason for G3", "rain")
  tab.click("Confirm 15 proposals")
  confirmed = tab.texts(css("#part-5 td:first-child"))
  tab.type(control, setting)
  tab.press("enter")
  tab.reload()
  expect tab.value(control) == setting
  expect tab.texts(css("#part-5 td:first-child")) == confirmed and confirmed.size == 15
  expect tab.texts(css(".progress a")) == ["39 matched", "1 explained", "17 open", "2 unreadable"]
}

test "the confirmed matches stay all through a drag" {
  tab = open_tab("/")
  tab.click("Confirm 15 proposals")
  (label, control, most) =
    each(("Travel time", "Slowest", "240"), ("Early or late by", "Early or late by", "90"))
  slider = css("[aria-label='{label}']")
  box = tab.bounding_box(slider)
  always(
    () => tab.count(css(".tie.confirmed")) == 15,
    () => {
      tab.point_at(slider, box.width * 0.635, box.height / 2.0)
      tab.pointer_down()
      tab.point_at(slider, box.width - 1.0, box.height / 2.0)
      tab.pointer_up()
    },
  )
  tab.reload()
  expect tab.value(control) == most and tab.count(css(".tie.confirmed")) == 15
}

test "a touch that's interrupted doesn't leave an unsaved tolerance on show" {
  tab = open_touch_tab()
  drag_by_touch(tab, "Early or late by", 0.2)
  tab.cancel_touch()
  shown = tab.texts(css(".dial span"))
  tab.reload()
  expect tab.texts(css(".dial span")) == shown
}

// `start` is how far along the slider the finger comes down.
fn drag_by_touch(tab: BrowserTab, label: Str, start: F64) {
  slider = css("[aria-label='{label}']")
  box = tab.bounding_box(slider)
  tab.finger_down(slider, box.width * start, box.height / 2.0)
  for share in [0.8, 0.95] { tab.finger_move(slider, box.width * share, box.height / 2.0) }
}

test "however a touch on any slider ends, the page shows what's saved and signed" {
  set_time_limit(120s)
  (label, start) = each(
    ("Travel time", 0.635),
    ("Early or late by", 0.2),
    ("Larger or smaller by", 0.3),
    ("Moves blur within", 0.27),
  )
  tab = open_touch_tab()
  sign(tab)
  figures = css(".dial span, aside text")
  signed = tab.texts(figures)
  tab.focus("Fastest")
  drag_by_touch(tab, label, start)
  expect tab.texts(figures) != signed
  if each(false, true) { tab.cancel_touch() } else { tab.finger_up() }

  shown = tab.texts(figures)
  expect tab.is_visible("Moira Teal") == (shown == signed)
  tab.reload()
  expect tab.texts(figures) == shown
}

test "dragging a slider shows its proposals at once, and is one step to undo" {
  tab = open_tab("/")
  tab.point_at("Early or late by", 45.0, 8.0)
  tab.pointer_down()
  tab.point_at("Early or late by", 60.0, 8.0)
  tab.point_at("Early or late by", 100.0, 8.0)
  expect tab.count(css(".tie")) == 17 and tab.is_disabled("Undo")
  tab.pointer_up()
  tab.click("Undo")
  expect tab.value("Early or late by") == "15" and tab.is_disabled("Undo")
}

test "undo puts the travel slider back" {
  tab = open_tab("/")
  tab.type("Fastest", "20")
  tab.click("Undo")
  expect tab.value("Fastest") == "70" and tab.count(css(".tie")) == 15
}

test "a slider that's dragged away and back doesn't stick there" {
  tab = open_tab("/")
  tab.type("Early or late by", "1")
  tab.point_at("Early or late by", 2.0, 8.0)
  tab.pointer_down()
  tab.point_at("Early or late by", 100.0, 8.0)
  tab.point_at("Early or late by", 2.0, 8.0)
  tab.pointer_up()
  tab.click("Undo")
  expect tab.value("Early or late by") == "15"
}
