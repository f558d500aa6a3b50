// The entries that are ticked, and the decisions that can be made about them.
import ./desk
import ./rules/entry { Entry }
import ./rules/matches { Match }
import ./rules/note { Reason }
import ./rules/pairing { Pairing }
import ./rules/statement { Line }

var ticked = Set<Entry>()

pub live lines = desk.statement.lines.filter(line => @ticked.has(line.entry))

// The proposed or confirmed match that has just the ticked entries, if there is one.
pub live pairing: Pairing? = desk.pairings.first_where(it => it.lines == @lines)

// Ticks outlast retuning, but not a decision, whether it's made here, undone or made in another
// tab.
task clear_after_each_decision {
  restart on desk.ledger

  clear()
}

pub fn has(entry: Entry) -> Bool { @ticked.has(entry) }

pub fn clear() { @ticked.clear() }

// A confirmed match is only ever ticked whole, and by itself.
pub fn toggle(line: Line) {
  // The tick's scroll margin keeps it clear of the slip.
  Window.scroll_into_view("tick-{line.reference()}")
  if desk.ledger.confirmed.all.first_where(it => it.entries.has(line.entry)) is some(found) {
    return toggle_match(found)
  }

  if @lines.any(it => it.standing == :matched) { clear() }
  if not @ticked.swap_remove(line.entry) { @ticked.add(line.entry) }
}

pub fn toggle_match(found: Match) {
  entries = Set.of(found.entries)
  if @ticked == entries { clear() } else { @ticked = entries }
}

pub fn go_to(line: Line) {
  @ticked = Set.of([line.entry])
  Window.focus("tick-{line.reference()}")
}

pub fn give_reason(reason: Reason?) {
  desk.give_reason(@ticked.keys(), reason)
  clear()
}
