import test_tabs { css, open_tab, role }
import ../helpers { open_month, replace_list }

with test_tabs

test "three gate moves are accepted as one rise, and released again" {
  tab = open_tab("/")
  tab.click("Proposed C2–C4 → G2")
  expect tab.texts(css(".slip dd")) == ["+55.0 m³/s", "+53.0 m³/s", "130 min", "132 min"]
  tab.press("enter")
  expect tab.count(css(".slip")) == 0
  expect tab.texts(css("[data-standing=matched] .reference")) == ["C2", "C3", "C4", "G2"]
  tab.click("Tick C3")
  tab.click("Release match")
  expect tab.is_visible("Proposed C2–C4 → G2")
}

test "a confirmed match outlasts retuning and a reload" {
  tab = open_tab("/")
  tab.click("Proposed C1 → G1")
  tab.click("Confirm match")
  tab.type("Travel time at low flow", "5")
  tab.press("enter")
  tab.reload()
  expect tab.count(css(".tie")) == 1 and tab.is_visible("Matched C1 → G1")
}

test "a match made by hand takes its entries from a proposal" {
  tab = open_tab("/")
  tab.click("Tick G6")
  tab.click("Tick C9")
  tab.click("Confirm match")
  expect tab.is_visible("Matched C9 → G6")
  expect tab.texts(css("[data-standing=unexplained] .reference")).has("C8")
}

test "a poor fit is pointed out, and can still be confirmed with a remark" {
  tab = open_tab("/")
  tab.click("Tick C25")
  expect tab.has_text(css(".slip"), "C25 and G19 agree in time")
  tab.click("Tick G19")
  expect tab.texts(css(".slip dd.amiss")) == ["−47.0 m³/s"]
  tab.type("Remark on this match", "Still raining")
  tab.click("Confirm outside tolerance")
  expect tab.is_visible("Matched C25 → G19")
}

test "a river change can't be matched to a later operation" {
  tab = open_tab("/")
  tab.click("Tick G22")
  tab.click("Tick C29")
  expect tab.has_text(
    css(".slip"),
    "changed on 21 Dec 09:50, and Gate 1 wasn't moved until 21 Dec 10:15",
  )
  expect tab.texts(css(".slip button")) == ["Clear ticks"]
}

test "a confirmed entry can't be ticked along with another" {
  tab = open_tab("/")
  tab.click("Proposed C8 → G6")
  tab.click("Confirm match")
  tab.click("Tick C9")
  tab.click("Tick G6")
  expect tab.texts(css(".slip h3")) == ["C8 → G6"] and not tab.is_checked("Tick C9")
  tab.click("Tick C9")
  expect tab.texts(css(".slip h3")) == ["C9"]
}

test "leftovers are put down to rain or queried, and a reason can be withdrawn" {
  tab = open_tab("/")
  tab.click("Tick G3")
  tab.click(role(:button, "Rain or runoff"))
  tab.click("Tick G11")
  tab.click("Tick G12")
  tab.click(role(:button, "Query: unlogged operation?"))
  expect tab.texts(css("[data-standing=explained] .flag")) == ["1 rain"]
  expect tab.texts(css("[data-standing=queried] .flag")) == ["6 query", "7 query"]
  tab.click("Tick G11")
  tab.click("Withdraw reason")
  expect tab.texts(css("[data-standing=queried] .flag")) == ["7 query"]
}

test "late water is pointed out" {
  tab = open_tab("/")
  tab.click("Tick C30")
  tab.click("Tick G24")
  expect tab.texts(css(".slip dd.amiss")) == ["170 min"]
}

test "a match can be released after its rows are pasted in another order" {
  moves = ["2027-01-02 06:00, Unit 1, +20", "2027-01-02 06:00, Unit 2, +30"]
  tab = open_month(moves.join("\n"), "2027-01-02 07:50, +50")
  tab.click("Confirm 1 proposal")
  replace_list(tab, "Control room log", moves.reversed().join("\n"))
  tab.click("Matched C1, C2 → G1")
  tab.click("Release match")
  expect tab.is_visible("Proposed C1, C2 → G1")
}

test "a match that's outside tolerance can't be confirmed with a blank remark" {
  tab = open_month("2027-01-01 06:00, Unit 1, +50", "2027-01-29 08:00, -5, 40")
  tab.click("Tick C1")
  tab.click("Tick G1")
  for blank in ["", "   ", "\u{a0}\u{200b}"] {
    tab.type("Remark on this match", blank)
    tab.press("enter")
    expect tab.is_disabled("Confirm outside tolerance") and tab.is_visible("2 open")
    expect tab.has_text(css(".slip"), "needs a remark")
  }

  tab.type("Remark on this match", "Gauge clock was reset")
  tab.press("enter")
  expect tab.is_visible("Matched C1 → G1") and tab.is_visible("0 open")
}

test "a remark that was typed for one match isn't offered for the next" {
  tab = open_tab("/")
  tab.click("Proposed C1 → G1")
  expect not tab.has_text(css(".slip"), "needs a remark")
  tab.type("Remark on this match", "Checked")
  tab.type("Larger or smaller by", "1")
  expect tab.value("Remark on this match") == "Checked"
  tab.click("Proposed C8 → G6")
  expect tab.value("Remark on this match") == ""
}

test "the browser asks before a reload just while the slip has a remark to lose" {
  is_confirmed = each(false, true)
  tab = open_tab("/")
  tab.click("Proposed C1 → G1")
  tab.type("Remark on this match", "Checked")
  if is_confirmed { tab.press("enter") }
  tab.reload()
  expect tab.browser_messages().has("Leave site?") == not is_confirmed
}

test "a reason is given by keyboard alone, and the focus comes back to the tick" {
  tab = open_tab("/")
  tab.press_in("Tick G3", "enter")
  expect tab.is_focused("Tick G3") and tab.count(css(".slip")) == 0
  tab.press("space")
  for _ in 0..2 { tab.press("enter") }
  expect tab.is_focused(css(".slip h3")) and tab.is_checked("Tick G3") and tab.is_disabled("Undo")
  for key in ["tab", "tab", each("enter", "space")] { tab.press(key) }
  expect tab.value("Reason for G3") == "rain"
  expect tab.is_focused("Tick G3") and not tab.is_checked("Tick G3")
}

test "every way out of the slip returns to the tick that she came from, even an empty one" {
  tab = open_tab("/")
  tab.type("Reason for G19", "rain")
  way = each("Clear ticks", "Withdraw reason", "escape", "remark")
  tab.press_in("Tick G19", "space")
  if way == "remark" { tab.press_in("Tick C25", "space") }
  tab.press_in("Tick C26", "enter")
  expect tab.is_focused(css(".slip h3")) and not tab.is_checked("Tick C26")
  match way {
    "escape" => tab.press("escape")
    "remark" => {
      tab.type("Remark on this match", "Rain")
      tab.press("enter")
    }
    else => tab.press_in(way, "enter")
  }

  expect tab.is_focused("Tick C26") and tab.count(css(".slip")) == 0
}

test "the focus returns to the question mark, or to a tick if a release leaves none" {
  tab = open_tab("/")
  tab.press_in("Proposed C1 → G1", "enter")
  tab.press("escape")
  expect tab.is_focused("Proposed C1 → G1")
  for after in ["Matched C1 → G1", "Proposed C1 → G1", "Matched C1 → G1"] {
    for _ in 0..2 { tab.press("enter") }
    expect tab.is_focused(after)
  }

  tab.type("Larger or smaller by", "1")
  tab.press_in("Matched C1 → G1", "enter")
  tab.press("enter")
  expect tab.is_focused("Tick C1")
}

test "the focus returns to a tick that a match across midnight has redrawn" {
  tab = open_tab("/")
  tab.press_in("Tick C29", "space")
  tab.press_in("Tick G23", "space")
  tab.press("enter")
  tab.type("Remark on this match", "Ice")
  tab.press("enter")
  expect tab.is_visible("Matched C29 → G23") and tab.is_focused("Tick G23")
}

test "Escape outside the slip leaves the focus where it is" {
  tab = open_tab("/")
  tab.press_in("Tick G3", "space")
  tab.press_in("Tick C5", "escape")
  expect tab.is_focused("Tick C5") and tab.count(css(".slip")) == 0
}

test "an Enter that's held down in the slip decides once" {
  tab = open_tab("/")
  tab.press_in("Proposed C1 → G1", "enter")
  tab.key_down("enter")
  for _ in 0..2 { tab.key_repeat("enter") }
  tab.key_up("enter")
  expect tab.is_focused("Matched C1 → G1")
}

test "the tallest slip leaves her tick in sight as she goes into it" {
  tab = open_tab("/")
  tab.resize(each(360, 1280), 700)
  tab.type("Reason for G19", "rain")
  tab.focus("Tick C1")
  for entry in ["C25", "G19"] { tab.press_in("Tick {entry}", "space") }
  tab.press("enter")
  tick = tab.bounding_box("Tick G19")
  expect 0.0 < tick.y and tick.y + tick.height < tab.bounding_box(css(".slip")).y
}

test "ticks outlast retuning, and Escape clears them" {
  tab = open_tab("/")
  tab.click("Tick C30")
  tab.type("Early or late by", "30")
  tab.click("Tick G24")
  expect tab.texts(css(".slip h3")) == ["C30 → G24"]
  tab.press("escape")
  expect tab.count(css(".slip")) == 0
}

test "the slip doesn't cover the entry that was just ticked" {
  tab = open_tab("/")
  tab.resize(1280, 637)

  // Pointing at the tick itself would scroll the page, which a person's pointer doesn't.
  before = tab.bounding_box("Tick G3")
  tab.point_at(css(".desk"), before.x + 5.0, before.y + 5.0)
  tab.pointer_down()
  tab.pointer_up()
  tick = tab.bounding_box("Tick G3")
  expect tick.y + tick.height < tab.bounding_box(css(".slip")).y
}
