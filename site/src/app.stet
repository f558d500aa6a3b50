// A monthly return that matches a dam's operations to the changes at a gauge downstream.
import widgets/dialog
import widgets/shortcuts { Command }
import widgets/toasts
import ./desk
import ./picks
import ./rules/carrying
import ./rules/ledger { Ledger }
import ./rules/monthly_return { Contents, Return }
import ./rules/register { Register }
import ./shelf
import ./views/account { Account }
import ./views/backups
import ./views/columns { Columns }
import ./views/confirmed_matches { ConfirmedMatches }
import ./views/declaration { Declaration }
import ./views/exceptions { Exceptions }
import ./views/in_full { InFull }
import ./views/masthead { Masthead }
import ./views/month_form { MonthDialog }
import ./views/part { Part }
import ./views/paste_form { PasteDialog }
import ./views/register_list { RegisterList }
import ./views/set_aside { RowsSetAside }
import ./views/slip { Slip }
import ./views/toolbar { Toolbar }
import ./views/tuner { ConfirmAll, Tuner }

// These claims cover every control, including any that's added later.
// A return is only changed by starting, amending, signing, deleting or restoring it, or by Undo or
// Redo.
claim never uses Storage.set except [desk.save, shelf.remember_opened]

claim never uses desk.save except [
  desk.amend,
  desk.start_month,
  desk.delete,
  desk.restore,
  desk.save_again,
  desk.start_sample_over,
  desk.set_signature,
  desk.step_back,
  desk.step_forward,
]

claim never uses Return.set_signature except [Declaration]

// The tuner isn't listed here, so its sliders and boxes can do nothing to the return but retune it.
claim never uses desk.save except [
  desk.retune,
  ConfirmAll,
  Slip,
  Exceptions,
  ConfirmedMatches,
  Masthead,
  PasteDialog,
  MonthDialog,
  RegisterList,
  backups.restore,
  Declaration,
  Toolbar,
  run_shortcut,
]

// A decision is only made by the controls that are meant for it.
claim never uses Ledger.confirm except [Slip, ConfirmAll]
claim never uses Ledger.release except [Slip]
claim never uses Ledger.set_match_remark except [ConfirmedMatches]
claim never uses Ledger.set_note except [Slip, Exceptions]
claim never uses Ledger.set_gauge_clock except [masthead.GaugeClockBox]
claim never uses Ledger.relist except [Contents.with_lists, carrying.bring_forward]

// Nothing gets round the rule that a match outside tolerance needs a remark.
claim never uses Ledger.confirm except [Contents.confirm]
claim never uses Ledger.set_match_remark except [Contents.set_match_remark]

// Only the paste dialog changes the lists, and nothing replaces a return without leave.
claim never uses desk.use_lists except [PasteDialog]
claim never uses Register.delete except [desk.delete]
claim never uses Register.restore except [desk.restore]
claim before desk.start_sample_over() { toolbar.may_replace_sample returned true }
claim before desk.delete(period) { register_list.may_delete(period) returned true }

claim before desk.restore(restored, replaced) {
  backups.may_restore(restored, replaced) returned true
}

type Shortcut = undo | redo | clear_ticks

const commands: List<Command<Shortcut>> = [
  Command { id: :undo, label: "Undo", keys: "mod+z" },
  Command { id: :redo, label: "Redo", keys: "mod+shift+z" },
  Command { id: :clear_ticks, label: "Clear ticks", keys: "escape" },
]

fn run_shortcut(shortcut: Shortcut) {
  match shortcut {
    :undo => desk.step_back()
    :redo => desk.step_forward()
    :clear_ticks => picks.clear()
  }
}

view Page() {
  var listener = shortcuts.Listener()

  fn press(key: KeyEvent) {
    if @listener.press(key, commands) is some(shortcut) { run_shortcut(shortcut) }
  }

  <div class="desk light" on.keydown={press(event)}>
    <Toolbar/>
    <RegisterList/>
    // The key keeps what's half typed on one return off the next.
    <main class="sheet" key={desk.period}>
      if desk.is_misread {
        <div class="alert warning" role="alert">
          <p>
            "Some rows of the pasted lists are now read differently from how this return has them."
          </p>
          <button class="small screen-only" on.click={paste_form.open()}>"Check the lists"</button>
        </div>
      }
      <Masthead/>
      <Workings/>
      <Schedules/>
    </main>
    <MonthDialog/>
    <PasteDialog/>
    <dialog.ConfirmDialog/>
    <toasts.ToastList/>
  </div>
}

view Workings() {
  <Part
    number={1}
    title="Operations against the river"
    guidance="Press a question mark to review a proposal. Tick entries to match them yourself, or to explain them. Enter goes from a tick to the slip."
    prints_guidance={false}
  >
    <div class="workings">
      <div class="tuner-area"><Tuner/></div>
      <div class="columns-area"><Columns/><InFull/><Slip/></div>
    </div>
  </Part>
}

view Schedules() {
  <Part
    number={2}
    title="Account of entries"
    guidance="A proposal stays open until it's confirmed."
  >
    <Account/>
  </Part>
  <Part number={3} title="Exceptions" guidance="Entries with no match, confirmed or proposed.">
    <Exceptions/>
  </Part>
  <Part number={4} title="Rows set aside" guidance="These aren't counted as entries.">
    <RowsSetAside/>
  </Part>
  <Part number={5} title="Confirmed matches" guidance="Changes are net, in m³/s.">
    <ConfirmedMatches/>
  </Part>
  <Part number={6} title="Declaration" guidance="Any later change takes the signature off.">
    <Declaration/>
  </Part>
}
