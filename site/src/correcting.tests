// Corrects the gauge's times for a clock that's fast or slow, on the page.
import test_tabs { BrowserTab, css, open_tab }
import ./helpers {
  backup_of, expect_refusal, fill_list, open_both_months, open_month, restore_backup,
  set_gauge_clock, sign, start_month, store_unheard, stored_register, summary, use_lists,
}
import ./rules/note { reasons_for }

with test_tabs

const figure = "Gauge clock fast by"
const log = "2027-01-04 05:50, Unit 1, +42\n2027-01-04 21:05, Unit 1, -42"
const record = "2027-01-04 09:16, +41, 79\n2027-01-05 00:30, -41, 38\n2027-01-09 14:00, +18, 56"
const reconciled = "January 2027, Reconciled, 4 matched, 1 explained, 0 open"
const an_hour_fast = "The gauge's times are corrected for a clock 60 min fast."

// As in "G1 4 Jan 08:16". Part 1 has the time on its paper, and the day in its description.
fn river_times(tab: BrowserTab) -> List<Text> {
  tab.texts(css("[data-side=river] :is(.reference, .time)")).chunks(2).map(row => {
    description = tab.attribute("Tick {row[0]}", "aria-description") else panic("each has one")
    (time, _) = description.cut(',')
    expect time.ends_with(row[1])
    "{row[0]} {time}"
  })
}

fn open_signed_january() -> BrowserTab {
  tab = open_month(log, record)
  set_gauge_clock(tab, "60")
  tab.click("Confirm 2 proposals")
  tab.type("Reason for G3", "rain")
  tab.type("Remark on G3", "Showers")
  tab.press("enter")
  sign(tab)
  tab
}

fn expect_signed_january(tab: BrowserTab) {
  expect summary(tab) == reconciled and tab.value(figure) == "60"
  expect tab.has_text(css(".declaration"), an_hour_fast)
  expect river_times(tab) == ["G1 4 Jan 08:16", "G2 4 Jan 23:30", "G3 9 Jan 13:00"]
  expect tab.value("Remark on G3") == "Showers" and tab.count(css(".alert")) == 0
}

test "a fast clock's times are moved back and matched, and the lists stay as they were pasted" {
  tab = open_month(log, record)
  expect tab.is_visible("No proposals to confirm")
  expect tab.texts(css(".hint"))[0] == "C1 and G1 agree in size, but the water was 61 min late."
  set_gauge_clock(tab, "60")
  expect river_times(tab) == ["G1 4 Jan 08:16", "G2 4 Jan 23:30", "G3 9 Jan 13:00"]
  expect tab.texts(css("[data-side=dam] .time")) == ["05:50", "21:05"]
  expect tab.texts(css(".day")) == ["4 Jan", "9 Jan"]
  for (title, took) in [("C1 → G1", "146 min"), ("C2 → G2", "145 min")] {
    tab.click("Proposed {title}")
    expect tab.texts(css(".slip dd"))[3] == took
  }

  tab.click("Paste lists")
  expect (tab.value("Control room log"), tab.value("Gauge record")) == (log, record)
}

test "a corrected return is the same after a reload, and once it's restored in an empty browser" {
  (tab, other) = (open_signed_january(), open_tab("/", browser: "other"))
  expect_signed_january(tab)
  tab.reload()
  expect_signed_january(tab)
  restore_backup(other, backup_of(tab))
  expect_signed_january(other)
}

test "a printout has the figure, the corrected times and the declaration's sentence" {
  tab = open_signed_january()
  tab.set_printing(true)
  expect tab.texts(css(".stamp, .gauge-clock .print-only")) == ["Reconciled", "60"]
  for time in ["08:16", "23:30", "13:00"] { expect tab.is_visible(time) }
  expect tab.has_text(css(".declaration"), an_hour_fast)
}

test "another figure keeps the decisions and takes the signature off, until it's undone" {
  tab = open_signed_january()
  set_gauge_clock(tab, "30")
  expect summary(tab) == "January 2027, Draft, 4 matched, 1 explained, 0 open"
  expect tab.texts(css("#part-5 td:is(:nth-child(6), :nth-child(7))"))
    == ["176 min", "Outside", "175 min", "Outside"]
  expect river_times(tab) == ["G1 4 Jan 08:46", "G2 5 Jan 00:00", "G3 9 Jan 13:30"]
  expect tab.texts(css(".whereabouts")) == ["G3 9 Jan 13:30"]
  expect (tab.value("Reason for G3"), tab.value("Remark on G3")) == ("rain", "Showers")
  tab.click("Undo")
  expect_signed_january(tab)
}

test "what isn't a figure is refused, and the same figure changes nothing" {
  tab = open_signed_january()
  for typed in ["181", "-181", "1.5", "an hour"] {
    set_gauge_clock(tab, typed)
    expect_refusal(tab, "a whole number of minutes, from -180 to 180")
    expect_signed_january(tab)
  }

  set_gauge_clock(tab, "+60")
  expect_signed_january(tab)
}

test "a paste keeps the figure and the decisions, and a blank puts the times back" {
  tab = open_signed_january()
  tab.click("Paste lists")
  fill_list(tab, "Gauge record", "{record}\n2027-01-20 10:00, +9, 47")
  expect tab.count(css(".losses")) == 0
  tab.click("Use these lists")
  expect summary(tab) == "January 2027, Draft, 4 matched, 1 explained, 1 open"
  expect tab.texts(css(".whereabouts")) == ["G3 9 Jan 13:00", "G4 20 Jan 09:00"]
  set_gauge_clock(tab, "")
  expect river_times(tab)[0] == "G1 4 Jan 09:16" and tab.is_visible("4 matched")
  expect tab.value(figure) == "0" and not tab.has_text(css(".declaration"), "clock")
}

test "a row belongs to the month of its pasted time, and each month has its own figure" {
  tab = open_signed_january()
  start_month(tab, "February 2027")
  early = "2027-01-31 23:50, +10, 48"
  use_lists(tab, "", "{early}\n2027-02-01 00:20, +20, 68")
  expect tab.value(figure) == "0"
  for (typed, day, time) in [("60", "31 Jan", "23:20"), ("-60", "1 Feb", "01:20")] {
    set_gauge_clock(tab, typed)
    expect river_times(tab) == ["G1 {day} {time}"] and tab.count(css(".brought, .alert")) == 0
    expect tab.texts(css(".date-range")) == ["{day} 2027 to {day} 2027"]
    expect tab.texts(css("#part-3 option"))[1..] == reasons_for(:river).map(it => Text(it.label))
    expect tab.texts(css("#part-4 td")) == ["Gauge record, line 1", early]
  }

  tab.click("Open January 2027")
  expect_signed_january(tab)
}

test "a slow clock's times are moved on" {
  tab = open_month("2027-03-02 05:50, Unit 1, +42", "2027-03-02 07:31, +41, 79", name: "March 2027")
  expect tab.is_visible("No proposals to confirm")
  set_gauge_clock(tab, "-45")
  tab.click("Proposed C1 → G1")
  expect river_times(tab) == ["G1 2 Mar 08:16"] and tab.texts(css(".slip dd"))[3] == "146 min"
  expect tab.has_text(
    css(".declaration"),
    "The gauge's times are corrected for a clock 45 min slow.",
  )
}

fn river_first_in(matches: Str) -> Text {
  why = "That figure would put a river change at or before an operation that it's matched to."
  "{why} First release {matches}."
}

test "a figure that would put the river first in a match is refused, until that's released" {
  tab = open_month(log, "2027-01-04 08:16, +41, 79\n2027-01-04 23:30, -41, 38")
  tab.click("Confirm 2 proposals")
  set_gauge_clock(tab, "144")
  sign(tab)
  for (typed, matches) in [("145", "C2 → G2"), ("180", "C1 → G1; C2 → G2")] {
    set_gauge_clock(tab, typed)
    expect_refusal(tab, river_first_in(matches))
    expect summary(tab) == "January 2027, Reconciled, 4 matched, 0 explained, 0 open"
    expect tab.value(figure) == "144"
  }

  for button in ["Matched C2 → G2", "Release match"] { tab.click(button) }
  set_gauge_clock(tab, "145")
  expect tab.value(figure) == "145" and tab.is_visible("2 matched")
}

test "a refusal names five matches, and counts the rest" {
  tab = open_tab("/")
  tab.click("Confirm 15 proposals")
  set_gauge_clock(tab, "180")
  expect_refusal(
    tab,
    river_first_in("C1 → G1; C2–C4 → G2; C5 → G4; C6, C7 → G5; C8 → G6; and 10 more"),
  )
}

test "a slow clock allows a match that its pasted times wouldn't, and then can't be blanked" {
  tab = open_month(log, "2027-01-04 05:16, +41, 79")
  for button in ["Tick C1", "Tick G1"] { tab.click(button) }
  set_gauge_clock(tab, "-34")
  expect tab.has_text(css(".slip"), "The river changed on 4 Jan 05:50")
  set_gauge_clock(tab, "-180")
  tab.click("Confirm match")
  tab.reload()
  set_gauge_clock(tab, "")
  expect_refusal(tab, river_first_in("C1 → G1"))
  expect tab.value(figure) == "-180" and tab.is_visible("2 matched")
}

test "a figure is refused for a match that another tab has only just confirmed" {
  (tab, other) = (open_tab("/"), open_tab("/", browser: "other"))
  other.click("Proposed C1 → G1")
  other.click("Confirm match")
  store_unheard(tab, stored_register(other))
  set_gauge_clock(tab, "146")
  expect_refusal(tab, river_first_in("C1 → G1"))
  expect tab.value(figure) == "0" and tab.is_visible("2 matched")
}

test "a match isn't confirmed once another tab's figure has put the river first" {
  (tab, other) = (open_tab("/"), open_tab("/", browser: "other"))
  set_gauge_clock(other, "146")
  tab.click("Proposed C1 → G1")
  tab.type("Remark on this match", "Checked")
  store_unheard(tab, stored_register(other))
  tab.click("Confirm match")
  expect tab.value(figure) == "146" and tab.is_visible("0 matched")
  expect tab.has_text(css(".slip"), "These can't be matched.")
}

test "a half-typed remark stays with its entry when another tab changes the figure" {
  tab = open_signed_january()
  other = open_tab("/")
  tab.type("Remark on G3", "Thunder")
  set_gauge_clock(other, "30")
  tab.press("enter")
  expect other.value("Remark on G3") == "Thunder" and tab.value(figure) == "30"
}

test "a month's figure leaves its signed neighbor alone, and what's brought forward doesn't move" {
  tab = open_both_months()
  (changed, spared) = each(("December 2026", "January 2027"), ("January 2027", "December 2026"))
  tab.click("Open {spared}")
  before = tab.texts(css(".sheet"))
  tab.click("Open {changed}")
  set_gauge_clock(tab, "120")
  expect tab.value(figure) == "120" and tab.texts(css("[data-side=dam] .time")).has("23:20")
  tab.click("Open {spared}")
  expect tab.texts(css(".sheet")) == before and tab.texts(css(".stamp")) == ["Reconciled"]
}

test "the sample begins at 0, and does so again when it's started afresh" {
  tab = open_signed_january()
  tab.click("Sample month")
  expect tab.value(figure) == "0"
  set_gauge_clock(tab, "5")
  for button in ["Sample month", "Start again"] { tab.click(button) }
  expect tab.value(figure) == "0"
}

test "the calendar's last minute can be corrected" {
  tab = open_month("", "9999-12-31 23:59, +5", name: "December 9999")
  set_gauge_clock(tab, "-1")
  expect river_times(tab) == ["G1 1 Jan 00:00"]
}
