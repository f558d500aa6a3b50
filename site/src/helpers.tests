import test_tabs { BrowserTab, css, open_tab }

// Takes a name such as "January 2027". A new month is left with its paste dialog open.
pub fn start_month(tab: BrowserTab, name: Str = "January 2027") {
  [month, year] = name.words().list() else panic("it isn't a month's name")
  tab.click("New month")
  tab.type("Month", month)
  tab.type("Year", year)
  tab.click(css("dialog .primary"))
}

pub fn use_lists(tab: BrowserTab, log: Str, record: Str) {
  tab.type("Control room log", "")
  tab.paste("Control room log", log)
  tab.type("Gauge record", "")
  tab.paste("Gauge record", record)
  tab.click("Use these lists")
}

pub fn sign(tab: BrowserTab) {
  tab.type("Signature of operations supervisor", "Moira Teal")
  tab.click("Sign the return")
}

// As in "January 2027, Draft, 2 matched, 0 explained, 1 open".
pub fn summary(tab: BrowserTab) -> Text {
  (tab.texts(css(".month, .stamp")) + tab.texts(css(".progress a"))[..3]).join(", ")
}

// As in "January 2027, Draft, 1".
pub fn register_rows(tab: BrowserTab) -> List<Text> {
  tab.texts(css("#register td:not(:last-child)")).chunks(3).map(row => row.join(", "))
}

pub fn backup_of(tab: BrowserTab) -> Text {
  tab.click("Back up")
  tab.downloads()[0].text()
}

pub fn choose(tab: BrowserTab, text: Str) {
  tab.add_file("returns.json", "application/json", text.bytes)
  tab.type(css("#register input[type=file]"), "returns.json")
}

pub const late_move = "2026-12-31 23:20, Unit 1, -42"
pub const december_log = "2026-12-30 06:00, Unit 1, +42\n{late_move}"
pub const december_record = "2026-12-30 08:25, +41, 79\n2027-01-01 01:45, -41, 38"

pub fn sign_january(tab: BrowserTab) {
  start_month(tab)
  use_lists(
    tab,
    "{late_move}\n2027-01-04 05:50, Unit 1, +42",
    "2027-01-01 01:45, -41, 38\n2027-01-04 08:16, +41, 79",
  )
  tab.click("Confirm 2 proposals")
  sign(tab)
}

// December carries its late move, and January, which is left open, matches it. Both are signed.
pub fn open_both_months() -> BrowserTab {
  tab = open_tab("/")
  start_month(tab, "December 2026")
  use_lists(tab, december_log, december_record)
  tab.click("Confirm 1 proposal")
  tab.type("Reason for C2", "other_month")
  sign(tab)
  sign_january(tab)
  tab
}
