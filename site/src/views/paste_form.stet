// The dialog where the two lists are pasted or corrected.
import router
import uploads
import widgets/dialog
import widgets/toasts
import ../desk
import ../rules/cells { DateOrder }
import ../rules/entry { Side }
import ../rules/monthly_return { Contents }
import ../rules/period { Period }
import ../rules/wording

// Lists that were typed for one return are never offered to another.
var open_for: Period? = none

task close_with_its_return {
  restart on desk.period

  if @open_for != desk.period { @open_for = none }
}

pub fn open() { @open_for = desk.period }

table columns_of(side: Side) -> Str {
  :dam   => "Date and time, turbine or gate, change in m³/s, and any remark."
  :river => "Date and time, change in m³/s, flow afterward if known, and any remark."
}

table example_row(side: Side) -> Str {
  :dam   => "2026-12-01 05:50, Unit 1, +42"
  :river => "2026-12-01 08:16, +41, 79"
}

pub view PasteDialog() {
  if @open_for == desk.period { <PasteForm/> }
}

view PasteForm() {
  var draft = desk.pasted
  var original = desk.pasted
  live preview = desk.contents.with_lists(@draft)

  // Whatever she hasn't edited here keeps up with the saved return.
  task follow_other_tabs {
    restart on desk.pasted

    saved = copy desk.pasted
    follow(edit @draft.dam, edit @original.dam, saved.dam)
    follow(edit @draft.river, edit @original.river, saved.river)
    follow(edit @draft.date_order, edit @original.date_order, saved.date_order)
  }

  task keep_draft {
    run while @draft != desk.pasted

    await router.ask_before_leaving("Leave without using these lists?")
  }

  fn use_lists() {
    if desk.use_lists(@draft) { @open_for = none }
  }

  action cancel() {
    skip if running

    if @draft == desk.pasted
        or await dialog.confirm(
          "Discard your changes to the lists?",
          accept: "Discard",
          decline: "Keep editing",
        ) {
      @open_for = none
    }
  }

  <dialog.AlertDialog class="paste" aria-label="The two lists" on.close={cancel()}>
    <form on.submit={use_lists()}>
      <hgroup>
        <h2>"The two lists: {desk.period.title()}"</h2>
        <p>
          "Paste from a spreadsheet or a CSV file, in any order. If the gauge's clock is fast or slow, leave its times as they are, and say so beside its name."
        </p>
      </hgroup>
      <div class="lists">
        <ListField side={:dam} text={edit @draft.dam} preview={@preview}/>
        <ListField side={:river} text={edit @draft.river} preview={@preview}/>
      </div>
      if @original != desk.pasted {
        <p class="alert warning" role="status">
          "Another tab has changed a list that you've edited here. Using yours will replace it."
        </p>
      }
      if @preview.misses_its_month() {
        <p class="alert warning" role="status">
          "{wording.missed_month} Check the month and the date order."
        </p>
      }
      <Losses count={desk.ledger.decisions() - @preview.ledger.decisions()}/>
      <footer>
        <label class="order">
          "03/11/2026 means"
          <select value={edit @draft.date_order}>
            for order in DateOrder.all { <option value={order.name}>{order.label}</option> }
          </select>
        </label>
        <button type="button" on.click={cancel()}>"Cancel"</button>
        <button class="primary">"Use these lists"</button>
      </footer>
    </form>
  </dialog.AlertDialog>
}

fn follow<T: Equal + Copy + Owned>(edit draft: T, edit original: T, saved: T) {
  if draft == original or draft == saved { (draft, original) = (saved, saved) }
}

view ListField(side: Side, edit text: Text, preview: Contents) {
  action load(file: File) {
    restart if running

    if await Files.read_text(file) is some(loaded) {
      // A Mac's spreadsheet may end its lines with CR alone. The browser mends that in a paste.
      @text = loaded.replace("\r\n", "\n").replace("\r", "\n")
    } else {
      toasts.show("That file isn't UTF-8 text. Open it, and paste its rows instead.", kind: :error)
    }
  }

  entries = preview.ledger.entries.keys().filter(entry => entry.side == side)
  brought = entries.count(entry => preview.is_brought_forward(entry))
  unreadable = preview.unreadable.filter(row => row.side == side)
  outside = preview.outside.count(row => row.side == side)

  <div class="field" data-list={side}>
    <header>
      <h3 class="caption">{side.title}</h3>
      <uploads.FileButton
        class="small"
        aria-label="Open a file for {side.title}"
        multiple={false}
        on.files={for file in value { load(file) }}
      >
        "Open a file"
      </uploads.FileButton>
    </header>
    <p class="small-print">{columns_of(side)}</p>
    <textarea
      aria-label={side.title}
      autofocus={side == :dam}
      spellcheck="false"
      placeholder={example_row(side)}
      value={edit @text}
    ></textarea>
    <p class="verdict">
      {entries.size.with_noun("entry", "entries")}
      if brought > 0 { " ({brought} brought forward)" }
      if wording.date_range(entries, preview.ledger.gauge_clock) is some(dates) { ", {dates}" }
    </p>
    if outside > 0 {
      <p class="outside">"{outside.with_noun("row is", "rows are")} outside the month."</p>
    }
    if unreadable.first() is some(row) {
      <p class="amiss">
        "{unreadable.size} unreadable. Line {row.line_number}: {row.fault.message}"
      </p>
    }
  </div>
}

view Losses(count: Int) {
  if count == 0 { return }
  <p class="alert warning losses" role="status">
    "This will undo {count} of your matches and reasons, whose rows have changed or gone."
  </p>
}
