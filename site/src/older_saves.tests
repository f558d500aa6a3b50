// Opens what older versions of the page saved, in the browser or in a backup.
import json
import test_tabs { BrowserTab, css, open_tab }
import ./helpers {
  backup_of, register_rows, restore_backup, start_month, store_unheard, summary, use_lists,
}
import ./rules/backup
import ./rules/listing { Pasted }
import ./rules/monthly_return { Contents, Return }

with test_tabs

// Before there were months, the browser kept a single return.
type Kind = single_return | register | backup

// The page wrote each of these before the change that it's named for, so they mustn't be brought up
// to date.
const before_match_remarks: Str = embed "saves/before_match_remarks.json"
const before_months_january: Str = embed "saves/before_months_january.json"
const before_months_mixed: Str = embed "saves/before_months_mixed.json"
const before_gauge_clock_register: Str = embed "saves/before_gauge_clock_register.jsonl"
const before_gauge_clock_backup: Str = embed "saves/before_gauge_clock_backup.json"
const before_decimal_points_register: Str = embed "saves/before_decimal_points_register.jsonl"
const before_decimal_points_backup: Str = embed "saves/before_decimal_points_backup.json"

fn open_old_save(kind: Kind, text: Str) -> BrowserTab {
  tab = open_tab("/")
  match kind {
    :single_return => tab.store(:unsent, "return", text, is_heard: false)
    :register => store_unheard(tab, text)
    :backup => restore_backup(tab, text)
  }

  if kind != :backup { tab.reload() }
  tab
}

test "a return that was saved before matches had remarks keeps its decisions and signature" {
  tab = open_old_save(:single_return, before_match_remarks)
  expect tab.texts(css(".stamp")) == ["Signed, items open"] and tab.is_visible("Moira Teal")
  expect tab.texts(css(".month")) == ["December 2026 (sample)"]
  expect tab.is_visible("Matched C1 → G1") and tab.is_visible("Matched C25 → G19")
  expect (tab.value("Reason for G3"), tab.value("Reason for G11")) == ("rain", "unlogged")
  expect tab.value("Remark on G11") == "Asked the night shift"
  expect tab.texts(css("#part-5 tr:last-child td"))[6..] == ["Outside", "No remark"]
}

test "an old save takes its entries' month, and the sample carries nothing into it" {
  tab = open_old_save(:single_return, before_months_january)
  expect summary(tab) == "January 2027, Reconciled, 2 matched, 0 explained, 0 open"
  tab.click("Sample month")
  tab.type("Reason for C32", "other_month")
  expect summary(tab) == "December 2026 (sample), Draft, 0 matched, 1 explained, 56 open"
  tab.reload()
  start_month(tab)
  expect summary(tab) == "January 2027, Reconciled, 2 matched, 0 explained, 0 open"
  expect tab.texts(css("#part-6 .date")) == ["8 Jan 2027"] and tab.count(css("dialog")) == 0
}

test "an old save of two months is undated, and takes rows of any date" {
  tab = open_old_save(:single_return, before_months_mixed)
  expect summary(tab) == "Undated, Reconciled, 4 matched, 0 explained, 0 open"
  expect tab.count(css(".alert")) == 0
  tab.click("Paste lists")
  use_lists(tab, "2031-05-05 06:00, Unit 1, +5", "")
  tab.reload()
  expect summary(tab) == "Undated, Draft, 0 matched, 0 explained, 1 open"
  start_month(tab, "May 2020")
  tab.click("Cancel")
  expect register_rows(tab) == ["May 2020, Draft, 0", "Undated, Draft, 1"]
}

test "an old save that's deleted doesn't come back" {
  tab = open_old_save(:single_return, before_months_january)
  tab.click("Delete January 2027")
  tab.click("Delete it")
  tab.reload()
  expect register_rows(tab).is_empty()
}

test "an older register or backup opens at 0, with its signature and no warning" {
  (kind, text) =
    each((Kind.register, before_gauge_clock_register), (Kind.backup, before_gauge_clock_backup))
  tab = open_old_save(kind, text)
  tab.click("Open January 2027")
  expect register_rows(tab) == ["February 2027, Draft, 1", "January 2027, Reconciled, 0"]
  expect summary(tab) == "January 2027, Reconciled, 2 matched, 1 explained, 0 open"
  expect tab.is_visible("Moira Teal") and tab.value("Remark on G2") == "Showers"
  expect tab.value("Gauge clock fast by") == "0" and tab.count(css(".alert")) == 0
}

test "a return keeps a row that an older page set aside, until its lists are used again" {
  (kind, text) = each(
    (Kind.register, before_decimal_points_register),
    (Kind.backup, before_decimal_points_backup),
  )
  tab = open_old_save(kind, text)
  expect summary(tab) == "January 2027, Signed, items open, 0 matched, 0 explained, 1 open"
  expect register_rows(tab) == ["January 2027, Signed, items open, 1"]
  expect tab.is_visible("Moira Teal") and tab.value("Reason for G1") == "other_month"
  expect tab.has_text(css(".declaration"), "except for 1 open entry and 1 unreadable row.")
  expect backup_of(tab) == before_decimal_points_backup

  tab.click("Check the lists")
  tab.click("Use these lists")
  expect tab.texts(css(".entry .change")) == ["+41.0", "+90.0"] and tab.is_visible("0 unreadable")
  expect tab.value("Reason for G2") == "other_month" and not tab.is_visible("Check the lists")
}

test "an older page's backup is still refused if its rows aren't what that page read" {
  (sound, broken) = each(
    ("90000", "91000"),             // The rise has changed in its entry, and not in its list.
    ("41.0,120.5", "41.0, 120.5"),  // That page would have read the row that's set aside.
    (`"text":"2027-01-01`, `"text":"2027-01-02`),
    ("bad_change", "bad_flow"),
  )
  file = before_decimal_points_backup
  expect backup.read(file) is not none
  expect file.contains(sound) and backup.read(file.replace(sound, broken)) is none
}

// Returns a page whose saved entries were read from `was`, and whose saved list says `now`.
fn saved_with_reading(was: Str, now: Str, dam: Str = "") -> BrowserTab {
  contents = Contents {}.with_lists(Pasted { dam, river: was })
  saved = Return(Contents { ..contents, pasted: Pasted { dam, river: now } })
  open_old_save(:single_return, json.encode(saved))
}

test "a return that an earlier version misread says so" {
  tab = saved_with_reading("2027-01-02 07:50, 1, 250", "2027-01-02 07:50,  1,250")
  expect tab.is_visible("Check the lists")
}

test "a saved return is queried just when its lists now read otherwise, until they're used again" {
  lists: List<Text> = ["", "smudge", "2027-01-02 07:50, +5", "2027-01-02 07:50, +6"]
  (was, now) = (each(lists), each(lists))
  tab = saved_with_reading(was, now)
  expect tab.is_visible("Check the lists") == (was != now)
  if was == now { return }
  tab.click("Check the lists")
  tab.click("Use these lists")
  expect not tab.is_visible("Check the lists")
}

// The save has lost a row of the gauge's list, which is now an entry or unreadable.
fn saved_without(lost_row: Str) -> BrowserTab {
  rise = "2027-01-04 08:16, +41, 79"
  saved_with_reading(rise, "{rise}\n{lost_row}", dam: "2027-01-04 05:50, Unit 1, +42")
}

// desk.stet's tested claims judge each of these steps.
test "a misread save is read again and worked on, and Undo brings back its old reading" {
  tab = saved_without(each("2027-01-05 08:00, +5", "smudge"))
  tab.click("Check the lists")
  tab.click("Use these lists")
  tab.click("Confirm 1 proposal")
  expect tab.is_visible("2 matched")
  for _ in 0..2 { tab.click("Undo") }
  expect tab.is_visible("Check the lists")
  expect tab.texts(css(".progress a")) == ["0 matched", "0 explained", "2 open", "0 unreadable"]
  tab.click("Confirm 1 proposal")
  expect tab.is_visible("2 matched") and tab.is_visible("Check the lists")
}

test "a tab that opened on a sound save warns when another brings back the misread one" {
  first = saved_without("smudge")
  first.click("Check the lists")
  first.click("Use these lists")
  second = open_tab("/")
  expect not second.is_visible("Check the lists")
  first.click("Undo")
  expect second.is_visible("Check the lists")
}
