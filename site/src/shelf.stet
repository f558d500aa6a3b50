// What's kept in the browser: the register, and which of its returns was last opened.
import json
import page
import router
import storage
import widgets/toasts
import ./rules/archive { Archive }
import ./rules/monthly_return { Return }
import ./rules/period { Period }
import ./rules/register { Register }
import ./sample/sample

// Both of the next two keys begin with this.
pub const key_prefix = "return"
const register_key = "returns"
const key_before_months = "return"
const opened_key = "opened"

// This is only read, so an older version of the page would still find its return.
live before_months = storage.slot(key_before_months, Return(sample.month()), area: :unsent)

// What the browser held when this tab last read or wrote it.
var stored = Archive {}.reading(stored_text())

pub var register = @stored.register
pub var has_failed = false
pub live is_damaged = @stored.is_damaged

task keep_unsaved_work {
  run while @has_failed

  await router.ask_before_leaving("Leave, and lose the changes that couldn't be saved?")
}

// Until a register has been saved, it has just the return that the page used to keep.
fn stored_text() -> Text {
  if Storage.get(:unsent, register_key) is some(text) { return text }
  saved = @before_months.found else return Storage.get(:unsent, key_before_months) else ""
  json.encode(saved.dated(sample.month().pasted))
}

// Takes in whatever another tab has saved, even if this one hasn't heard of it yet.
pub fn catch_up() {
  text = stored_text()
  if text == @stored.text { return }
  (saved, shown) = (copy @stored.register, copy @register)
  @stored = @stored.reading(text)
  @register = @stored.register.with_unsaved(saved, shown)
  @has_failed = @register != @stored.register
  for period in shown.differences(saved) {
    if @register.returns.get(period) == shown.returns.get(period) { continue }
    toasts.show(
      "Another tab's work has replaced the changes to {period.title()} that couldn't be saved here.",
      kind: :error,
      duration: 0s,
    )
  }
}

// A register that can't be saved is still shown, and goes with the next save.
pub fn keep(take next: Register) {
  archive = @stored.holding(next)
  @register = next
  @has_failed = not Storage.set(:unsent, register_key, archive.text)
  if @has_failed {
    return toasts.show("That change couldn't be saved.", kind: :error)
  }

  // What couldn't be read is put aside if there's room, in case someone can mend it.
  if @is_damaged {
    _ = Storage.set(:unsent, "{register_key}.unread", @stored.text)
  }

  @stored = archive
}

// A tab remembers its own return. A new one begins with the last that any tab opened.
pub fn last_opened() -> Period? {
  for area in [page.StorageArea.session, :local] {
    if Storage.get(area, opened_key) is some(text) { return json.try_decode<Period>(text) }
  }

  none
}

// If there's no room for this, a reload shows another return, and no work is lost.
pub fn remember_opened(period: Period, area: page.StorageArea) {
  claim before Storage.set(_, key, _) { key == opened_key }

  _ = Storage.set(area, opened_key, json.encode(period))
}
