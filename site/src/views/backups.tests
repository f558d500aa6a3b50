import json
import test_tabs { css, open_tab }
import ../helpers {
  backup_of, both_signed, choose_backup, december_log, expect_refusal, open_both_months,
  register_rows, start_month, stored_register, summary,
}
import ../rules/helpers as rule_helpers
import ../rules/listing { Pasted }
import ../rules/monthly_return { Return }

with test_tabs

test "a backup is restored in an empty browser, with its signatures and their dates" {
  first = open_both_months()
  file = backup_of(first)
  test_tabs.wait(48h)
  second = open_tab("/", browser: "other")
  second.type("Reason for G3", "rain")
  choose_backup(second, file)
  expect second.is_visible("The file has 2 returns. Nothing here will be lost or changed.")
  second.click("Replace it")
  second.reload()
  expect register_rows(second) == both_signed and summary(second) == summary(first)
  for month in ["December 2026", "January 2027"] {
    for tab in [first, second] { tab.click("Open {month}") }
    expect second.texts(css(".sheet")) == first.texts(css(".sheet"))
  }

  expect backup_of(second) == file and second.texts(css("#part-6 .date")) == ["1 Mar 2027"]
  second.click("Sample month")
  expect second.value("Reason for G3") == "rain"
}

test "restoring names what would be lost or changed, and declining keeps it" {
  tab = open_both_months()
  file = backup_of(tab)
  start_month(tab, "February 2027")
  tab.click("Cancel")
  choose_backup(tab, file)
  expect tab.is_visible("The file has 2 returns. February 2027 will be lost.")
  tab.click("Cancel")
  expect register_rows(tab).size == 3

  tab.click("Open December 2026")
  tab.type("Early or late by", "30")
  choose_backup(tab, file)
  expect tab.has_text(css("dialog"), "February 2027 will be lost. December 2026 will be changed.")
  tab.click("Replace it")
  expect register_rows(tab) == both_signed and tab.is_disabled("Undo")
}

test "restoring asks again if another tab has started a month meanwhile" {
  tab = open_both_months()
  choose_backup(tab, backup_of(tab))
  start_month(open_tab("/"), "February 2027")
  tab.click("Replace it")
  expect tab.has_text(css("dialog"), "February 2027 will be lost.")
  tab.click("Replace it")
  expect register_rows(tab) == both_signed
}

// December is sound in itself, but matches the operation that January has matched.
fn matched_in_both(file: Str) -> Text {
  register = backup.read(file) else panic("the backup is sound")
  december = register.returns[register.listed()[1]].value
  var edited =
    december.contents.with_lists(Pasted { dam: december_log, river: "2026-12-31 23:50, -40, 39" })
  expect edited.ledger.confirm(rule_helpers.match_of(edited.ledger.entries.keys()[1..]))
  file.replace(json.encode(december), json.encode(Return(edited)))
}

test "a file that's damaged or breaks a rule is refused, and changes nothing" {
  tab = open_both_months()
  (file, saved) = (backup_of(tab), stored_register(tab))
  for bad in [Text(file.first_bytes(file.size / 2)), matched_in_both(file)] {
    choose_backup(tab, bad)
    expect tab.count(css("dialog")) == 0
    expect_refusal(tab, "Nothing has changed.")
    expect register_rows(tab) == both_signed and stored_register(tab) == saved
  }
}
