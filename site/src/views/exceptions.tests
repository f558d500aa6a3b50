import test_tabs { css, open_tab }
import ../helpers {
  add_row, open_month, register_rows, replace_list, sign, start_month, summary, use_lists,
}
import ../rules/entry { Side }
import ../rules/note { reasons_for }

with test_tabs

test "the exceptions are numbered as they are in the columns" {
  tab = open_tab("/")
  numbers = List.filled_by(18, index => "{index + 1}")
  expect tab.texts(css("#part-3 .exception-number")) == numbers
  expect tab.texts(css("#part-1 .exception-number")) == numbers
  expect tab.texts(css("#part-3 tbody td"))[..3]
    == ["1", "G3 1 Dec 17:40", "River +18.0, to 150.0 Showers"]
  tab.click("Find G22 in Part 1")
  expect tab.is_checked("Tick G22") and tab.is_focused("Tick G22")
}

test "near misses are pointed out" {
  tab = open_tab("/")
  expect Set.of(tab.texts(css(".hint"))).keys() == [
    "It repeats another row exactly.",
    "It cancels out with C12, 6 min away.",
    "It cancels out with C11, 6 min away.",
    "C25 and G19 agree in time, but differ by 22%.",
    "C29 and G22 agree in size, but the river moved first.",
    "C30 and G24 agree in size, but the water was 25 min late.",
    "C31 and G25 agree in size, but the water was 23 min late.",
    "The gauge's list ends before this.",
  ]
}

test "a remark outlasts a change of reason and a reload" {
  tab = open_tab("/")
  tab.type("Reason for G11", "unlogged")
  tab.type("Remark on G11", "Asked the night shift")
  expect tab.is_visible("0 explained")
  tab.type("Reason for G11", "gauge_fault")
  tab.reload()
  expect tab.value("Remark on G11") == "Asked the night shift" and tab.is_visible("1 explained")
  tab.type("Reason for G11", "")
  expect tab.is_visible("0 explained")
}

test "an entry that's put down to something else stays open until it has a remark" {
  tab = open_tab("/")
  tab.type("Reason for C13", "other")
  expect tab.is_visible("0 explained")
  tab.type("Remark on C13", "It bypasses the gauge")
  tab.press("enter")
  expect tab.is_visible("1 explained")
}

test "the operation that answers a query is pointed out, once it's pasted" {
  tab = open_tab("/")
  tab.type("Reason for G11", "unlogged")
  add_row(tab, "Control room log", "2026-12-12 02:12, Unit 2, +44")
  hint = "C17 and G11 agree in time and size. Tick both to match them."
  expect tab.texts(css(".hint")).count(shown => shown == hint) == 2
}

test "a half-typed remark stays with its entry when another tab renumbers the list" {
  (first, second) = (open_tab("/"), open_tab("/"))
  first.type("Reason for G11", "unlogged")
  first.type("Reason for G12", "rain")
  first.type("Remark on G12", "Cloudburst")
  add_row(second, "Gauge record", "2026-12-01 01:00, +1")
  first.press("enter")
  expect (second.value("Remark on G12"), second.value("Remark on G13")) == ("", "Cloudburst")
}

test "a half-typed remark lands on no other entry, whichever rows come or go" {
  rows = List.filled_by(4, index => "2027-01-02 0{index}:00, +{index + 1}")
  (first, second) = (open_month("", rows[1..].join("\n")), open_tab("/"))
  for number in 1..=3 { first.type("Reason for G{number}", "rain") }
  first.type("Remark on G2", "Cloudburst")

  bits = each(0..16)
  kept = [0, 1, 2, 3].filter(index => ((bits >> index) & 1) == 1)
  replace_list(second, "Gauge record", kept.map(index => rows[index]).join("\n"))
  first.focus("Station")
  for place, index in kept {
    if index == 0 { continue }  // The new row has no reason, and so no remark.
    expect second.value("Remark on G{place + 1}") == if index == 2 { "Cloudburst" } else { "" }
  }
}

test "a half-typed remark doesn't pass to the copy that takes its entry's place" {
  row = "2027-01-02 07:50, +5\n"
  (first, second) = (open_month("", row.repeat(2)), open_tab("/"))
  first.type("Reason for G2", "rain")
  first.type("Remark on G2", "Cloudburst")
  first.type("Reason for G1", "logged_twice")
  first.type("Remark on G1", "Delete this")
  replace_list(second, "Gauge record", row)
  first.focus("Station")
  expect second.value("Remark on G1") == "Cloudburst"
}

test "a river change that pairs with another month is open until it has a remark" {
  set_time_limit(120s)
  tab = open_month("2027-01-31 23:20, Unit 1, -42", "2027-01-31 23:00, +90, 128")
  for entry in ["C1", "G1"] { tab.type("Reason for {entry}", "other_month") }
  sign(tab)
  expect summary(tab) == "January 2027, Signed, items open, 0 matched, 1 explained, 1 open"
  expect register_rows(tab) == ["January 2027, Signed, items open, 1"]
  expect tab.texts(css(".entry :is(.reference, .flag span)")) == ["G1", "month", "C1", "carried"]
  expect tab.texts(css("#part-3 td:nth-child(5)")) == ["Needs a remark", ""]

  tab.type("Remark on G1", "See the December return, C32")
  tab.press("enter")
  sign(tab)
  expect summary(tab) == "January 2027, Reconciled, 0 matched, 2 explained, 0 open"
  expect tab.texts(css(".flag span")) == ["month", "carried"]
  expect not tab.is_visible("Needs a remark")

  tab.type("Remark on G1", each("", " \u{a0}"))
  tab.focus("Station")
  expect summary(tab) == "January 2027, Draft, 0 matched, 1 explained, 1 open"
  expect tab.is_visible("Needs a remark")
}

test "the slip says when the reason that she has chosen needs a remark" {
  (entry, reason, is_needed) = each(
    ("G3", "Pairs with another month", true),
    ("C32", "Pairs with another month", false),
    ("C32", "Other, as remarked", true),
  )
  tab = open_tab("/")
  tab.click("Tick {entry}")
  tab.click(css(".slip button", text: reason))
  expect tab.is_visible("That reason needs a remark, which goes in Part 3.") == is_needed
  expect tab.is_visible("1 explained") == not is_needed
}

test "whatever its reason, an entry is tagged as carried just if the next month has it" {
  set_time_limit(120s)
  tab = open_tab("/")
  start_month(tab, "February 2027")
  tab.click("Cancel")
  start_month(tab)
  use_lists(tab, "2027-01-31 23:20, Unit 1, -42", "2027-01-31 23:00, +90, 128")
  var carried = 0
  for side in Side.all {
    for reason in reasons_for(side) {
      tab.type("Reason for {side.letter}1", reason.name)
      tagged = tab.texts(css(".flag span")).count(tag => tag == "carried")
      expect register_rows(tab)[0] == "February 2027, Draft, {tagged}"
      carried += tagged
    }
  }

  expect carried == 1
}
