// The buttons above the paper, with a running count of the work.
import icons { Icon }
import ../desk
import ../rules/entry { Side }

pub view Toolbar() {
  tallies = Side.all.map(side => desk.statement.tally(side))

  <div class="toolbar screen-only">
    <button aria-label="Undo" disabled={not desk.can_undo} on.click={desk.step_back()}>
      <Icon name={icons.undo_2}/><span class="wide-only">"Undo"</span>
    </button>
    <button aria-label="Redo" disabled={not desk.can_redo} on.click={desk.step_forward()}>
      <Icon name={icons.redo_2}/><span class="wide-only">"Redo"</span>
    </button>
    <p class="progress" role="status">
      <a href="#part-5">"{tallies.sum(it => it.matched)} matched"</a>
      <a href="#part-3">"{tallies.sum(it => it.explained)} explained"</a>
      <a href="#part-2">"{tallies.sum(it => it.open())} open"</a>
      <a href="#part-4">"{desk.contents.unreadable.size} unreadable"</a>
    </p>
  </div>
}
