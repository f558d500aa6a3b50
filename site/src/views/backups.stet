// The buttons that save the register to a file, and bring it back.
import browser
import locale
import uploads
import widgets/dialog
import widgets/toasts
import ../desk
import ../rules/backup
import ../rules/period { Period }
import ../rules/register { Register }
import ../shelf

// A file's register, while she's being asked about it.
var offered: Register? = none

fn back_up() {
  today = locale.local_date(Clock.now()) else panic("the device's clock has no date")
  Files.download(File([backup.write(shelf.register)], "dam-returns-{today}.json"))
}

fn titles(periods: [Period]) -> Text { periods.map(period => period.title()).join(", ") }

fn may_restore(restored: Register, replaced: Register) -> Bool {
  differences = replaced.differences(restored)
  lost = replaced.listed().filter(period => not restored.returns.has(period))
  changed = replaced.listed().filter(period => differences.has(period) and not lost.has(period))
  var detail = "The file has {restored.listed().size.with_noun("return", "returns")}."
  if not lost.is_empty() { detail.add(" {titles(lost)} will be lost.") }
  if not changed.is_empty() { detail.add(" {titles(changed)} will be changed.") }
  if lost.is_empty() and changed.is_empty() { detail.add(" Nothing here will be lost or changed.") }
  await dialog.confirm(
    "Replace the register with this file's?",
    detail: detail,
    accept: "Replace it",
    is_destructive: true,
  )
}

action read_file(file: File) {
  skip if running

  @offered = backup.read((await Files.read_text(file)) else "")
  if @offered is not none { return }
  toasts.show(
    "That file isn't a backup, is damaged or breaks a rule of the returns. Nothing has changed.",
    kind: :error,
    duration: 20s,
  )
}

// This is a task, since a question from the file's own handler can be dropped as out of date.
task restore {
  run while @offered is not none

  restored = copy @offered else return

  // She's asked again if another tab saves while she's making up her mind.
  loop {
    replaced = copy shelf.register
    if not await may_restore(restored, replaced) or desk.restore(restored, replaced) { break }
  }

  @offered = none
}

pub view Backups() {
  <button class="small" disabled={shelf.register.listed().is_empty()} on.click={back_up()}>
    "Back up"
  </button>
  <uploads.FileButton
    class="small"
    multiple={false}
    on.files={for file in value { read_file(file) }}
  >
    "Restore"
  </uploads.FileButton>
}
