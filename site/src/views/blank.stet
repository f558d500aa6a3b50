// A blank on the return, which is filled in with a line of text.
import router

// What's typed is handed over, as one step to undo, at Enter, on leaving the field or on printing.
pub view Blank(text: Str, on.fill: Text, ...input) {
  var typed: Text? = none
  live shown: Text = @typed else text

  task keep_typing {
    run while @shown != text

    await router.ask_before_leaving("Leave without saving what you've typed?")
  }

  task finish_before_printing {
    run while @shown != text

    await Window.wait_for(["beforeprint"])
    finish()
  }

  fn finish() {
    if @typed.take() is some(finished) { on.fill(finished.trim()) }
  }

  <input
    ...
    class="typed screen-only"
    value={@shown}
    on.input={@typed = value}
    on.change={finish()}
    on.blur={finish()}
  />
  // A field would cut a long text short on paper.
  <span class="typed filled print-only">{text}</span>
}
