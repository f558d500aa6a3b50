import test_tabs { open_tab }

with test_tabs

test "a missing remark's message goes at the first key, and comes back if that's erased" {
  (field, message) = each(("Remark on G3", "Needs a remark"), ("Remark on C1 → G1", "No remark"))
  tab = open_tab("/")
  tab.type("Reason for G3", "other")
  tab.click("Proposed C1 → G1")
  tab.click("Confirm match")
  tab.type("Larger or smaller by", "1")
  tab.focus(field)
  expect tab.is_visible(message)
  tab.type(field, "R")
  expect not tab.is_visible(message)
  tab.type(field, "")
  expect tab.is_visible(message)
}
