// Carries water from December 2026 into January 2027, on the page.
import test_tabs { BrowserTab, css, open_tab, role }
import ./helpers {
  both_signed, december_log, december_record, expect_refusal, late_move, open_both_months,
  open_month, register_rows, sign, sign_january, start_month, store_unheard, stored_register,
  summary, use_lists,
}

with test_tabs

const signed_january = "January 2027, Reconciled, 4 matched, 0 explained, 0 open"
const match_and_signature = "release the match C1 → G1 and withdraw the signature"

fn blocked_by_january(steps: Str) -> Text {
  "That would change what's brought forward to January 2027. First {steps} there."
}

fn release_late_match(tab: BrowserTab) {
  tab.click("Open January 2027")
  tab.click("Matched C1 → G1")
  tab.click("Release match")
}

test "a late operation is explained in December, and begins open in January" {
  tab = open_month(december_log, december_record, name: "December 2026")
  expect tab.is_visible("3 open") and tab.is_visible("0 unreadable")
  tab.click("Confirm 1 proposal")
  tab.click("Tick C2")
  tab.click(role(:button, "Pairs with another month"))
  sign(tab)
  expect summary(tab) == "December 2026, Reconciled, 2 matched, 1 explained, 0 open"
  expect tab.has_text(css(".declaration"), "1 row is outside the month.")

  for button in ["New month", "Start this month", "Cancel", "Tick C1"] { tab.click(button) }
  expect summary(tab) == "January 2027, Draft, 0 matched, 0 explained, 1 open"
  expect tab.texts(css(".whereabouts")) == ["C1 31 Dec 23:20"]
  expect tab.is_visible(role(:button, "Logged twice"))
  expect not tab.is_visible(role(:button, "Pairs with another month"))
  expect tab.count(css("option[value=other_month]")) == 0
}

test "January matches what was brought forward, and shows again after a reload" {
  tab = open_both_months()
  tab.reload()
  expect summary(tab) == signed_january and register_rows(tab) == both_signed
  expect tab.texts(css("#part-5 td:first-child")) == ["C1 → G1", "C2 → G2"]
  expect tab.texts(css("#part-5 td:nth-child(6)")) == ["145 min", "146 min"]
  expect tab.texts(css("#part-4 td")) == ["Control room log, line 1", late_move]
}

test "what's brought forward is marked and counted, on screen and in print" {
  tab = open_both_months()
  tab.click("Paste lists")
  expect tab.texts(css("[data-list=dam] .verdict, .outside"))
    == ["2 entries (1 brought forward), 31 Dec 2026 to 4 Jan 2027", "1 row is outside the month."]
  tab.click("Cancel")
  part = each("#part-3", "#part-5")
  if part == "#part-3" {
    release_late_match(tab)
    tab.click("Tick C1")
    tab.click(role(:button, "Gauge fault"))
  }

  for is_printing in [false, true] {
    tab.set_printing(is_printing)
    expect tab.count(css(".brought")) == 2 and tab.is_visible(css("{part} .brought"))
    expect tab.is_visible(css(".heads + .block [data-side=dam] .brought", text: "Brought forward"))
    expect tab.texts(css("#part-2 td:nth-child(5)")) == ["2", "2"]
    expect tab.is_visible("The log's count includes 1 entry brought forward.")
  }
}

test "December can be retuned, but can't take back what January has signed for" {
  tab = open_both_months()
  january = if each(false, true) { open_tab("/") } else { tab }
  tab.click("Open December 2026")
  tab.type("Reason for C2", "")
  expect_refusal(tab, blocked_by_january(match_and_signature))
  expect tab.value("Reason for C2") == "other_month"

  tab.click("Paste lists")
  for log in [december_log.replace(late_move, ""), december_log.replace("23:20", "23:21")] {
    use_lists(tab, log, december_record)
    expect_refusal(tab, blocked_by_january(match_and_signature))
    expect tab.value("Control room log") == log
  }

  for button in ["Cancel", "Discard"] { tab.click(button) }
  expect register_rows(tab) == both_signed and tab.is_disabled("Undo")
  tab.type("Larger or smaller by", "1")
  expect tab.texts(css(".stamp")) == ["Draft"] and tab.is_visible("Outside")
  january.click("Open January 2027")
  expect summary(january) == signed_january and january.value("Larger or smaller by") == "15"
}

test "an operation is withdrawn once January lets go of it, and isn't added to a signed January" {
  tab = open_both_months()
  release_late_match(tab)
  tab.click("Open December 2026")
  tab.type("Reason for C2", "")
  expect summary(tab) == "December 2026, Draft, 2 matched, 0 explained, 1 open"
  tab.click("Open January 2027")
  expect summary(tab) == "January 2027, Draft, 2 matched, 0 explained, 1 open"
  expect tab.is_visible("Matched C1 → G2") and tab.value("Reason for G1") == ""
  sign(tab)
  tab.click("Open December 2026")
  tab.type("Reason for C2", "other_month")
  expect_refusal(tab, blocked_by_january("withdraw the signature"))
  tab.type("Reason for C2", "not_seen")
  expect tab.value("Reason for C2") == "not_seen"
  expect register_rows(tab) == ["January 2027, Signed, items open, 1", "December 2026, Draft, 1"]
}

test "the carried copy of a row can be renumbered, but not matched as well" {
  tab = open_month("{december_log}\n{late_move}", december_record, name: "December 2026")
  tab.click("Confirm 1 proposal")
  tab.type("Reason for C2", "logged_twice")
  tab.type("Reason for C3", "other_month")
  sign(tab)
  sign_january(tab)

  tab.click("Open December 2026")
  tab.click("Paste lists")
  use_lists(tab, december_log, "{december_record}\n2026-12-31 23:50, -40, 39")
  expect tab.value("Reason for C2") == "other_month"
  for entry in ["C2", "G2"] { tab.click("Tick {entry}") }
  tab.type("Remark on this match", "It came quickly")
  tab.click("Confirm outside tolerance")
  expect_refusal(tab, blocked_by_january(match_and_signature))
  expect summary(tab) == "December 2026, Draft, 2 matched, 1 explained, 1 open"
  tab.click("Open January 2027")
  expect summary(tab) == signed_january
}

test "deleting December leaves January, and starting it again withdraws what it carried" {
  tab = open_both_months()
  tab.click("Delete December 2026")
  tab.click("Delete it")
  expect summary(tab) == signed_january
  tab.reload()
  start_month(tab, "December 2026")
  expect_refusal(tab, blocked_by_january(match_and_signature))
  tab.click("Cancel")
  expect summary(tab) == signed_january and register_rows(tab).size == 1
  expect tab.count(css("#part-1 .brought")) == 1

  release_late_match(tab)
  start_month(tab, "December 2026")
  tab.click("Cancel")
  expect summary(tab) == "December 2026, Draft, 0 matched, 0 explained, 0 open"
  tab.click("Open January 2027")
  expect summary(tab) == "January 2027, Draft, 2 matched, 0 explained, 1 open"
}

test "Undo and Redo are refused like any step, and are still there to take afterward" {
  (december, january) = (open_tab("/"), open_tab("/"))
  start_month(january)
  january.click("Cancel")
  start_month(december, "December 2026")
  use_lists(december, late_move, "")
  december.type("Reason for C1", "other_month")
  january.type("Reason for C1", "not_seen")
  december.click("Undo")
  expect_refusal(december, blocked_by_january("withdraw the reason for C1"))
  expect december.is_disabled("Redo")

  january.click("Undo")
  december.click("Undo")
  expect register_rows(january) == ["January 2027, Draft, 0", "December 2026, Draft, 1"]
  expect january.is_disabled("Redo")
  sign(january)
  december.click("Redo")
  expect_refusal(december, blocked_by_january("withdraw the signature"))
  january.click("Withdraw signature")
  december.click("Redo")
  expect register_rows(january) == ["January 2027, Draft, 1", "December 2026, Draft, 0"]
}

test "a step is refused for what another tab has only just done in January" {
  tab = open_both_months()
  signed = stored_register(tab)
  release_late_match(tab)
  tab.click("Open December 2026")
  store_unheard(tab, signed)
  tab.type("Reason for C2", "")
  expect_refusal(tab, blocked_by_january(match_and_signature))
  expect register_rows(tab) == both_signed
}
