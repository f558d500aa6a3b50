// A monthly return that matches a dam's operations to the changes at a gauge downstream.
import widgets/dialog
import widgets/shortcuts { Command }
import widgets/toasts
import ./desk
import ./picks
import ./views/account { Account, ConfirmedMatches, UnreadableRows }
import ./views/columns { Columns }
import ./views/declaration { Declaration }
import ./views/exceptions { Exceptions }
import ./views/masthead { Masthead }
import ./views/part { Part }
import ./views/paste_form { PasteDialog }
import ./views/slip { Slip }
import ./views/toolbar { Toolbar }
import ./views/tuner { Tuner }

type Shortcut = undo | redo | clear_ticks

const commands: List<Command<Shortcut>> = [
  Command { id: :undo, label: "Undo", keys: "mod+z" },
  Command { id: :redo, label: "Redo", keys: "mod+shift+z" },
  Command { id: :clear_ticks, label: "Clear ticks", keys: "escape" },
]

view Page() {
  var listener = shortcuts.Listener()

  fn press(key: KeyEvent) {
    shortcut = @listener.press(key, commands) else return
    match shortcut {
      :undo => desk.step_back()
      :redo => desk.step_forward()
      :clear_ticks => picks.clear()
    }
  }

  <div class="desk light" on.keydown={press(event)}>
    <Toolbar/>
    <main class="sheet">
      if desk.is_damaged {
        <div class="alert warning" role="alert">
          "The return that this browser had saved couldn't be read, so this is the sample."
        </div>
      }
      <Masthead/>
      <Workings/>
      <Schedules/>
    </main>
    <PasteDialog/>
    <dialog.ConfirmDialog/>
    <toasts.ToastList/>
  </div>
}

view Workings() {
  <Part
    number={1}
    title="Operations against the river"
    guidance="Press a question mark to review a proposal. Tick entries to match them yourself, or to explain them."
  >
    <div class="workings">
      <div class="tuner-area"><Tuner/></div>
      <div class="columns-area"><Columns/><Slip/></div>
    </div>
  </Part>
}

view Schedules() {
  <Part
    number={2}
    title="Account of entries"
    guidance="A proposal stays open until it's confirmed."
  >
    <Account/>
  </Part>
  <Part number={3} title="Exceptions" guidance="Entries with no match, confirmed or proposed.">
    <Exceptions/>
  </Part>
  <Part number={4} title="Unreadable rows" guidance="These aren't counted as entries.">
    <UnreadableRows/>
  </Part>
  <Part number={5} title="Confirmed matches" guidance="Changes are net, in m³/s.">
    <ConfirmedMatches/>
  </Part>
  <Part number={6} title="Declaration" guidance="Any later change takes the signature off.">
    <Declaration/>
  </Part>
}
