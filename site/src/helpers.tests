import test_tabs { BrowserTab, css }

// Takes a name such as "January 2027". A new month is left with its paste dialog open.
pub fn start_month(tab: BrowserTab, name: Str = "January 2027") {
  [month, year] = name.words().list() else panic("it isn't a month's name")
  tab.click("New month")
  tab.type("Month", month)
  tab.type("Year", year)
  tab.click(css("dialog .primary"))
}

pub fn use_lists(tab: BrowserTab, log: Str, record: Str) {
  tab.type("Control room log", "")
  tab.paste("Control room log", log)
  tab.type("Gauge record", "")
  tab.paste("Gauge record", record)
  tab.click("Use these lists")
}

pub fn sign(tab: BrowserTab) {
  tab.type("Signature of operations supervisor", "Moira Teal")
  tab.click("Sign the return")
}

// As in "January 2027, Draft, 2 matched, 0 explained, 1 open".
pub fn summary(tab: BrowserTab) -> Text {
  (tab.texts(css(".month, .stamp")) + tab.texts(css(".progress a"))[..3]).join(", ")
}

// As in "January 2027, Draft, 1".
pub fn register_rows(tab: BrowserTab) -> List<Text> {
  tab.texts(css("#register td:not(:last-child)")).chunks(3).map(row => row.join(", "))
}
