// What a printout has, and what it leaves out.
import random { Rng }
import test_tabs { BrowserTab, css, open_tab }
import ./helpers { open_month, sign, start_month, type_signature, use_lists }

with test_tabs

test "a printout has the reasons and remarks, and none of the buttons" {
  tab = open_tab("/")
  tab.type("Reason for G11", "unlogged")
  tab.type("Remark on G11", "Asked the night shift")
  tab.press("enter")
  expect tab.is_visible("Paste lists") and tab.is_visible("Sign the return")
  tab.set_printing(true)
  expect tab.is_visible("Query: unlogged operation?") and tab.is_visible("Asked the night shift")
  expect not tab.is_visible("Paste lists") and not tab.is_visible("Sign the return")
}

test "a printout leaves out Part 1's instructions, and keeps the other parts' notes" {
  tab = open_tab("/")
  expect tab.is_visible(css("#part-1 > header p"))
  tab.set_printing(true)
  expect not tab.is_visible(css("#part-1 > header p")) and tab.is_visible(css("#part-2 > header p"))
}

// On paper, a field cuts its text short, and shows what has merely been typed.
test "a printout has no fields" {
  tab = open_tab("/")
  tab.type("Reason for G11", "unlogged")
  tab.click("Tick G1")
  fields = css("input, select, textarea")
  expect tab.is_visible(fields)
  tab.set_printing(true)
  expect not tab.is_visible(fields)
  expect tab.texts(css("aside .print-only")) == ["70", "300", "150", "40"]
}

test "a printout has the names and the signature line below their captions" {
  tab = open_tab("/")
  tab.set_printing(true)
  captions = tab.bounding_boxes(css(".boxes label:not(.gauge-clock) .caption"))
  blanks = tab.bounding_boxes(css(".boxes label:not(.gauge-clock) .print-only"))
  expect blanks.size == 3
  for index, blank in blanks {
    expect blank.y > captions[index].y + 10.0 and blank.width > 150.0
  }
}

test "a long station's name is printed in full, even while it's being typed" {
  name = "Kettle Ghyll Upper and Lower Pumped Storage Power Station No. 2"
  tab = open_tab("/")
  tab.type("Station", name)
  tab.set_printing(true)
  expect tab.is_visible(name)
}

test "a name that's typed but not signed isn't printed as a signature" {
  tab = open_tab("/")
  type_signature(tab)
  tab.set_printing(true)
  expect not tab.is_visible(css("input.signature")) and tab.is_visible(css(".signature"))
}

test "half-typed words aren't printed over a signature" {
  tab = open_tab("/")
  sign(tab)
  tab.type("Station", "Long Tarn")
  tab.set_printing(true)
  expect tab.is_visible("Long Tarn") and tab.texts(css(".stamp")) == ["Draft"]
}

// The width of A4, within its margins.
const paper_width = 703

// Part 1's columns don't count, since they cut each entry to one line.
const holders = ".sheet :is(li, tr)"

// One item or table row has to have the entry's number and all of these words, and room for them.
fn expect_printed_whole(tab: BrowserTab, reference: Str, words: [Str]) {
  place = tab.texts(css(holders)).find_where(text => {
    text.words().list().has(reference) and words.all(it => text.contains(it))
  })

  box = tab.bounding_boxes(css(holders))[place else panic("{reference} isn't printed whole")]
  expect box.x >= 0.0 and box.x + box.width <= F64(paper_width)

  // On paper, each letter takes at least 3 by 12 pixels.
  expect box.width * box.height >= 3.0 * 12.0 * F64(words.sum(it => it.size))
}

fn print(tab: BrowserTab) {
  tab.resize(paper_width, 1000)
  tab.set_printing(true)
  expect not tab.overflows_horizontally(css(".sheet > section, .sheet :is(li, td), :is(li, td) p"))
}

test "a matched or proposed entry's name and pasted remark are printed whole" {
  set_time_limit(120s)
  (first, second) = ("Left abutment spillway radial gate 2", "Left abutment spillway radial gate 1")
  order = each("Opened on the duty engineer's order", "x".repeat(200))
  by_hand = "Staff gauge read by hand after the logger's battery failed"
  tab = open_month(
    "2027-01-04 05:50, {first}, +42, {order}\n2027-01-06 05:50, {second}, +42, Morning peak",
    "2027-01-04 08:16, +41, 79\n2027-01-06 08:16, +41, 79, {by_hand}",
  )
  tab.click("Proposed C1 → G1")
  tab.click("Confirm match")
  print(tab)
  expect tab.is_visible("Proposed C2 → G2")
  expect_printed_whole(tab, "C1", [first, order])
  expect_printed_whole(tab, "C2", [second, "Morning peak"])
  expect_printed_whole(tab, "G2", [by_hand])
}

// From a few letters to several lines of them, with or without spaces.
fn any_words(edit rng: Rng) -> Text {
  pieces: List<Text> = ["gate", "W", "<b>", "é", "閘門", "No.7"]
  List
    .filled_by(1 + rng.below([2, 12, 90][rng.below(3)]), _ => pieces[rng.below(pieces.size)])
    .join(["", " "][rng.below(2)])
}

test "every entry is printed whole, whatever it says and however it stands" {
  set_time_limit(120s)
  var rng = random.new(each(0..3))
  words = List.filled_by(6, _ => List.filled_by(3, _ => any_words(edit rng)))
  log = List.filled_by(6, at => {
    time: Text = if at == 0 { "2026-12-31 23:50" } else { "2027-01-0{at + 1} 06:00" }
    "{time}, {words[at][0]}, +40, {words[at][1]}"
  })

  // The first three days' rises fit their moves, and the rest are too small.
  record = List.filled_by(6, at => {
    time = if at == 0 { "01:40" } else { "07:50" }
    "2027-01-0{at + 1} {time}, +{if at < 3 { 40 } else { 9 }}, , {words[at][2]}"
  })

  tab = open_month(log[0], "", name: "December 2026")
  tab.type("Reason for C1", "other_month")
  start_month(tab)
  use_lists(tab, log[1..].join("\n"), record.join("\n"))
  for number in [1, 2] {
    tab.click("Proposed C{number} → G{number}")
    tab.click("Confirm match")
  }

  tab.type("Reason for C4", "gauge_fault")
  tab.type("Reason for G5", "unlogged")
  print(tab)
  expect tab.is_visible("Brought forward") and tab.is_visible("Proposed C3 → G3")
  for at, said in words {
    expect_printed_whole(tab, "C{at + 1}", [said[0], said[1]])
    expect_printed_whole(tab, "G{at + 1}", [said[2]])
  }
}
