// The buttons above the paper, with a running count of the work.
import icons { Icon }
import widgets/dialog
import ../desk
import ../sample/sample
import ./month_form
import ./paste_form

// There's no need to ask about the untouched sample, unless it's signed.
fn may_replace_sample() -> Bool {
  if desk.contents == sample.month() and desk.signature is none { return true }
  await dialog.confirm(
    "Start the sample again?",
    detail: "What you've done to the sample will go. No month in the register is touched.",
    accept: "Start again",
    is_destructive: true,
  )
}

action load_sample() {
  skip if running

  if desk.period != :sample { return desk.open(:sample) }
  if await may_replace_sample() { desk.start_sample_over() }
}

pub view Toolbar() {
  <div class="toolbar screen-only">
    <button class="lead" on.click={paste_form.open()}>
      <Icon name={icons.clipboard_paste}/>"Paste lists"
    </button>
    <button on.click={month_form.open()}>"New month"</button>
    <button on.click={load_sample()}>"Sample month"</button>
    <button aria-label="Undo" disabled={not desk.can_undo} on.click={desk.step_back()}>
      <Icon name={icons.undo_2}/><span class="wide-only">"Undo"</span>
    </button>
    <button aria-label="Redo" disabled={not desk.can_redo} on.click={desk.step_forward()}>
      <Icon name={icons.redo_2}/><span class="wide-only">"Redo"</span>
    </button>
    <p class="progress" role="status">
      <a href="#part-5">"{desk.tallies.sum(it => it.matched)} matched"</a>
      <a href="#part-3">"{desk.tallies.sum(it => it.explained)} explained"</a>
      <a href="#part-2">"{desk.tallies.sum(it => it.open())} open"</a>
      <a href="#part-4">"{desk.contents.unreadable.size} unreadable"</a>
    </p>
    <button aria-label="Print" on.click={Window.print()}>
      <Icon name={icons.printer}/><span class="wide-only">"Print"</span>
    </button>
  </div>
}
