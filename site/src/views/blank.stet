// A blank on the return, which is filled in with a line of text. Style sheets can't see a field's
// value, so each blank repeats it in `data-text`.
import router

// What's typed is handed over, as one step to undo, at Enter, on leaving the field or on printing.
helper typing(text: Str, on.fill: Text) {
  var typed: Text? = none
  pub live shown: Text = @typed else text

  task keep_typing {
    run while @shown != text

    await router.ask_before_leaving("Leave without saving what you've typed?")
  }

  task finish_before_printing {
    run while @shown != text

    await Window.wait_for(["beforeprint"])
    finish()
  }

  pub fn show(so_far: Str) { @typed = so_far }

  pub fn finish() {
    if @typed.take() is some(finished) { on.fill(finished.trim()) }
  }
}

pub view Blank(text: Str, on.fill: Text, ...input) {
  live draft = typing(text, on.fill: on.fill(value))

  <input
    ...
    class="typed screen-only"
    data-text={@draft.shown}
    value={@draft.shown}
    on.input={@draft.show(value)}
    on.change={@draft.finish()}
    on.blur={@draft.finish()}
  />
  <Printed text={text}/>
}

// This one wraps its line, and grows to show all of it.
pub view GrowingBlank(text: Str, on.fill: Text, ...textarea) {
  live draft = typing(text, on.fill: on.fill(value.replace("\n", " ")))

  <div class="growing typed screen-only" data-text={@draft.shown}>
    <textarea
      ...
      rows="1"
      value={@draft.shown}
      on.input={@draft.show(value)}
      on.keydown.enter.prevent={@draft.finish()}
      on.blur={@draft.finish()}
    ></textarea>
  </div>
  <Printed text={text}/>
}

// A field would cut a long text short on paper.
view Printed(text: Str) {
  <span class="typed filled print-only">{text}</span>
}
