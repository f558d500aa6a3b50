// The buttons above the paper, with a running count of the work.
import icons { Icon }
import widgets/dialog
import ../desk
import ../rules/monthly_return { Contents }
import ../sample/sample
import ./paste_form

// There's no need to ask about an empty return or the untouched sample, unless it's signed.
fn may_replace_return() -> Bool {
  is_untouched = desk.contents == Contents {} or desk.contents == sample.month()
  if is_untouched and desk.signature is none { return true }
  await dialog.confirm(
    "Replace this return?",
    detail: "The page keeps one return at a time, so print this one first if you need it.",
    accept: "Replace it",
    is_destructive: true,
  )
}

action start_new_month() {
  skip if running

  if not await may_replace_return() { return }
  desk.start_over(sample.without_its_names(desk.contents.next_month()))
  paste_form.open()
}

action load_sample() {
  skip if running

  if await may_replace_return() { desk.start_over(sample.month()) }
}

pub view Toolbar() {
  <div class="toolbar screen-only">
    <button class="lead" on.click={paste_form.open()}>
      <Icon name={icons.clipboard_paste}/>"Paste lists"
    </button>
    <button on.click={start_new_month()}>"New month"</button>
    <button on.click={load_sample()}>"Sample month"</button>
    <button aria-label="Undo" disabled={not desk.can_undo} on.click={desk.step_back()}>
      <Icon name={icons.undo_2}/><span class="wide-only">"Undo"</span>
    </button>
    <button aria-label="Redo" disabled={not desk.can_redo} on.click={desk.step_forward()}>
      <Icon name={icons.redo_2}/><span class="wide-only">"Redo"</span>
    </button>
    <p class="progress" role="status">
      <a href="#part-5">"{desk.tallies.sum(it => it.matched)} matched"</a>
      <a href="#part-3">"{desk.tallies.sum(it => it.explained)} explained"</a>
      <a href="#part-2">"{desk.tallies.sum(it => it.open())} open"</a>
      <a href="#part-4">"{desk.contents.unreadable.size} unreadable"</a>
    </p>
    <button aria-label="Print" on.click={Window.print()}>
      <Icon name={icons.printer}/><span class="wide-only">"Print"</span>
    </button>
  </div>
}
