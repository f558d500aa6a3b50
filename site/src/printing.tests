// Reads back the entries' names and pasted remarks from a printout.
import test_tabs { BrowserTab, css, open_tab }
import ./helpers { start_month, use_lists }

with test_tabs

// The width of A4, within its margins.
const paper_width = 703

// Part 1's columns don't count, since they cut each entry to one line.
const holders = ".sheet :is(li, tr)"

// One item or table row has to have the entry's number and all of these words, and room for them.
fn expect_printed_whole(tab: BrowserTab, reference: Str, words: [Str]) {
  place = tab.texts(css(holders)).find_where(text => {
    text.words().list().has(reference) and words.all(it => text.contains(it))
  })

  box = tab.bounding_boxes(css(holders))[place else panic("{reference} isn't printed whole")]
  expect box.x >= 0.0 and box.x + box.width <= F64(paper_width)

  // On paper, each letter takes at least 3 by 12 pixels.
  expect box.width * box.height >= 3.0 * 12.0 * F64(words.sum(it => it.size))
}

fn print(tab: BrowserTab) {
  tab.resize(paper_width, 1000)
  tab.set_printing(true)
  expect not tab.overflows_horizontally(css(".sheet > section, .sheet :is(li, td), .particulars p"))
}

test "a matched or proposed entry's name and pasted remark are printed whole" {
  set_time_limit(120s)
  (first, second) = ("Left abutment spillway radial gate 2", "Left abutment spillway radial gate 1")
  order = each("Opened on the duty engineer's order", "x".repeat(200))
  by_hand = "Staff gauge read by hand after the logger's battery failed"
  tab = open_tab("/")
  start_month(tab)
  use_lists(
    tab,
    "2027-01-04 05:50, {first}, +42, {order}\n2027-01-06 05:50, {second}, +42, Morning peak",
    "2027-01-04 08:16, +41, 79\n2027-01-06 08:16, +41, 79, {by_hand}",
  )
  tab.click("Proposed C1 → G1")
  tab.click("Confirm match")
  print(tab)
  expect tab.is_visible("Proposed C2 → G2")
  expect_printed_whole(tab, "C1", [first, order])
  expect_printed_whole(tab, "C2", [second, "Morning peak"])
  expect_printed_whole(tab, "G2", [by_hand])
}
