// The steps and readings that the page tests share.
import test_tabs { BrowserTab, css, open_blank_tab, open_tab }

pub fn open_touch_tab() -> BrowserTab {
  tab = open_blank_tab()
  tab.add_touch_screen()
  tab.visit("/")
  tab
}

// Takes a name such as "January 2027". A new month is left with its paste dialog open.
pub fn start_month(tab: BrowserTab, name: Str = "January 2027") {
  [month, year] = name.words().list() else panic("it isn't a month's name")
  tab.click("New month")
  tab.type("Month", month)
  tab.type("Year", year)
  tab.click(css("dialog .primary"))
}

// This and the next two need the paste dialog to be open.
pub fn fill_list(tab: BrowserTab, label: Str, rows: Str) {
  tab.type(label, "")
  tab.paste(label, rows)
}

pub fn fill_lists(tab: BrowserTab, log: Str, record: Str) {
  fill_list(tab, "Control room log", log)
  fill_list(tab, "Gauge record", record)
}

pub fn use_lists(tab: BrowserTab, log: Str, record: Str) {
  fill_lists(tab, log, record)
  tab.click("Use these lists")
}

// Opens the paste dialog, and leaves the other list as it is.
pub fn replace_list(tab: BrowserTab, label: Str, rows: Str) {
  tab.click("Paste lists")
  fill_list(tab, label, rows)
  tab.click("Use these lists")
}

// Opens the paste dialog, and adds a row to a list that ends with a line break, as the sample's do.
pub fn add_row(tab: BrowserTab, label: Str, row: Str) {
  tab.click("Paste lists")
  fill_list(tab, label, tab.value(label) + row)
  tab.click("Use these lists")
}

// Opens a tab on a new month that has these lists.
pub fn open_month(log: Str, record: Str, name: Str = "January 2027") -> BrowserTab {
  tab = open_tab("/")
  start_month(tab, name)
  use_lists(tab, log, record)
  tab
}

pub fn set_gauge_clock(tab: BrowserTab, typed: Str) {
  tab.type("Gauge clock fast by", typed)
  tab.press("enter")
}

pub fn type_signature(tab: BrowserTab) {
  tab.type("Signature of operations supervisor", "Moira Teal")
}

pub fn sign(tab: BrowserTab) {
  type_signature(tab)
  tab.click("Sign the return")
}

// As in "January 2027, Draft, 2 matched, 0 explained, 1 open".
pub fn summary(tab: BrowserTab) -> Text {
  (tab.texts(css(".month, .stamp")) + tab.texts(css(".progress a"))[..3]).join(", ")
}

// As in "January 2027, Draft, 1".
pub fn register_rows(tab: BrowserTab) -> List<Text> {
  tab.texts(css("#register td:not(:last-child)")).chunks(3).map(row => row.join(", "))
}

// It dismisses the notice, so that the next refusal can't be mistaken for this one.
pub fn expect_refusal(tab: BrowserTab, words: Str) {
  expect tab.has_text(css(".toasts"), words)
  tab.click(css(".toasts [data-kind=error] button"))
  expect tab.count(css(".toasts [data-kind=error]")) == 0
}

pub fn stored_register(tab: BrowserTab) -> Text {
  tab.stored(:unsent, "returns") else panic("no register has been saved")
}

// Saves a register as another tab would, without this one having heard of it yet.
pub fn store_unheard(tab: BrowserTab, register: Str) {
  tab.store(:unsent, "returns", register, is_heard: false)
}

pub fn backup_of(tab: BrowserTab) -> Text {
  tab.click("Back up")
  tab.downloads()[0].text()
}

pub fn choose_backup(tab: BrowserTab, text: Str) {
  tab.add_file("returns.json", "application/json", text.bytes)
  tab.type(css("#register input[type=file]"), "returns.json")
}

pub fn restore_backup(tab: BrowserTab, backup: Str) {
  choose_backup(tab, backup)
  tab.click("Replace it")
}

pub const late_move = "2026-12-31 23:20, Unit 1, -42"
pub const december_log = "2026-12-30 06:00, Unit 1, +42\n{late_move}"
pub const december_record = "2026-12-30 08:25, +41, 79\n2027-01-01 01:45, -41, 38"

pub fn sign_january(tab: BrowserTab) {
  start_month(tab)
  use_lists(
    tab,
    "{late_move}\n2027-01-04 05:50, Unit 1, +42",
    "2027-01-01 01:45, -41, 38\n2027-01-04 08:16, +41, 79",
  )
  tab.click("Confirm 2 proposals")
  sign(tab)
}

pub const both_signed: List<Text> = ["January 2027, Reconciled, 0", "December 2026, Reconciled, 0"]

// December carries its late move, and January, which is left open, matches it. Both are signed.
pub fn open_both_months() -> BrowserTab {
  tab = open_month(december_log, december_record, name: "December 2026")
  tab.click("Confirm 1 proposal")
  tab.type("Reason for C2", "other_month")
  sign(tab)
  sign_january(tab)
  tab
}

// The first is on January, which has one river change, and the second is on an empty December.
pub fn tabs_on_two_months() -> (BrowserTab, BrowserTab) {
  (first, second) = (open_tab("/"), open_tab("/"))
  start_month(first, "January 2027")
  use_lists(first, "", "2027-01-02 07:50, +5")
  start_month(second, "December 2026")
  use_lists(second, "", "")
  (first, second)
}
