import test_tabs { BrowserTab, css, open_tab }
import ../helpers { open_month }
import ../rules/entry { Side }
import ../rules/layout { knot_size }
import ../rules/note { reasons_for }

with test_tabs

test "the first day's rows say what the lists do" {
  tab = open_tab("/")
  expect tab.texts(css(".heads + .block .day")) == ["1 Dec"]
  expect tab.texts(css(".heads + .block [data-side=dam] .time"))
    == ["05:50", "11:00", "11:15", "11:35", "21:30"]
  expect tab.texts(css(".heads + .block [data-side=river] .change"))
    == ["+41.0", "+53.0", "+18.0", "−40.0"]
  expect (tab.count(css("[data-side=dam]")), tab.count(css("[data-side=river]"))) == (32, 25)
}

test "a line runs from the middle of its operation down to the middle of its river change" {
  tab = open_tab("/")
  line = tab.bounding_box(css(".heads + .block .tie:first-child .ink"))
  operation = tab.bounding_box(css(".heads + .block label:nth-of-type(1)"))
  change = tab.bounding_box(css(".heads + .block label:nth-of-type(2)"))
  expect is_near(line.x, operation.x + operation.width)
  expect is_near(line.y, operation.y + operation.height / 2.0)
  expect is_near(line.x + line.width, change.x)
  expect is_near(line.y + line.height, change.y + change.height / 2.0)
}

// A line's own thickness is allowed for.
fn is_near(a: F64, b: F64) -> Bool { (a - b).abs() <= 2.0 }

test "three narrow strands from the dam meet at a knot, and one wide one goes on to the river" {
  tab = open_tab("/")
  tab.click("Proposed C2–C4 → G2")
  strands = [1, 2, 3, 4].map(place => {
    strand = css(".picked .water line:nth-child({place})")
    ["x1", "y1", "y2", "stroke-width"].map(name => tab.attribute(strand, name) else "").join(" ")
  })

  expect strands == ["0 98 172 7", "0 128 172 7", "0 158 172 6", "100 186 172 12"]
  expect tab.attribute("Proposed C2–C4 → G2", "style") == "top: 172px;"
}

// On a wide screen, on a phone and in print.
fn expect_knots_apart(tab: BrowserTab, matches: Int) {
  for (width, is_printing) in [(1280, true), (390, false), (1280, false)] {
    tab.resize(width, 800)
    tab.set_printing(is_printing)
    (knots, rows) = (tab.bounding_boxes(css(".knot")), tab.bounding_boxes(css(".entry")))
    expect knots.size == matches
    for index, knot in knots {
      expect max(knot.width, knot.height) <= F64(knot_size)
      expect not (knots[..index] + rows).any(other => other.overlaps(knot))
    }
  }
}

fn press_middle(tab: BrowserTab, knot: Str) {
  tab.point_at(knot, 12.0, 12.0)
  tab.pointer_down()
  tab.pointer_up()
}

test "a proposal that crosses a confirmed match has a question mark of its own" {
  set_time_limit(120s)
  tab = open_month(
    "2027-01-05 06:00, Unit 1, +42\n2027-01-05 06:10, Unit 2, +20",
    "2027-01-05 08:25, +20, 60\n2027-01-05 08:30, +41, 101",
  )
  tab.click("Confirm 1 proposal")
  expect_knots_apart(tab, 2)
  tab.resize(each(1280, 390), 800)
  press_middle(tab, "Matched C2 → G1")
  expect tab.texts(css("#slip-title, #decide")) == ["C2 → G1", "Release match"]
  tab.click("Clear ticks")
  press_middle(tab, "Proposed C1 → G2")
  expect tab.texts(css("#slip-title, #decide")) == ["C1 → G2", "Confirm match"]
  tab.click("Confirm match")
  expect tab.count(css(".knot.confirmed")) == 2
  expect_knots_apart(tab, 2)
}

test "four matches that all cross have four check marks" {
  set_time_limit(120s)
  log = [
    "2027-01-05 06:02, Unit 1, +42", "2027-01-05 06:04, Unit 2, +20",
    "2027-01-05 06:06, Gate 1, +10", "2027-01-05 06:08, Gate 2, +5",
  ]
  record = [
    "2027-01-05 08:25, +5, 45", "2027-01-05 08:26, +10, 55",
    "2027-01-05 08:27, +20, 75", "2027-01-05 08:28, +41, 116",
  ]
  tab = open_month(log.join("\n"), record.join("\n"))
  for number in 1..=4 {
    tab.click("Tick C{number}")
    tab.click("Tick G{5 - number}")
    tab.click("Confirm match")
  }

  expect tab.texts(css("#part-5 td:nth-child(7)")) == ["Within", "Within", "Within", "Within"]
  expect_knots_apart(tab, 4)
}

// Each day has a proposal, with an exception on either side of its knot.
test "no knot covers an exception's number or tag, at any width" {
  set_time_limit(120s)
  days = List.filled_by(6, index => "2027-01-0{index + 1}")
  log = days.map(day => "{day} 06:00, Unit 1, +42\n{day} 07:00, Unit 2, -5")
  record = days.map(day => "{day} 07:12, +5\n{day} 08:25, +41, 79")
  tab = open_month(log.join("\n"), record.join("\n"))
  for side in Side.all {
    for index, reason in reasons_for(side)[..days.size] {
      number = 2 * index + if side == :dam { 2 } else { 1 }
      tab.type("Reason for {side.letter}{number}", reason.name)
    }
  }

  for width in [320, 360, 390, 700, 701, 768, 1079, 1080, 1280] {
    tab.resize(width, 800)
    (knots, flags) = (tab.bounding_boxes(css(".knot")), tab.bounding_boxes(css(".flag")))
    expect (knots.size, flags.size) == (6, 12)
    expect not knots.any(knot => flags.any(flag => flag.overlaps(knot)))
  }
}
