// The entries that are ticked, and the decisions that can be made about them.
import widgets/toasts
import ./desk
import ./rules/entry { Entry }
import ./rules/matches { Match }
import ./rules/note { Reason }
import ./rules/pairing { Pairing }
import ./rules/statement { Line }

// A knot is known by its match's first entry.
type Origin = tick(Entry) | knot(Entry)

var ticked = Set<Entry>()

// Where she was before she went to the slip.
var origin: Origin? = none

pub live lines = desk.statement.lines.filter(line => @ticked.has(line.entry))

// The proposed or confirmed match that has just the ticked entries, if there is one.
pub live pairing: Pairing? = desk.pairings.first_where(it => it.lines == @lines)

// Ticks outlast retuning and correcting the gauge's clock, but not a decision, whether it's made
// here, undone or made in another tab. Nor do they pass to another return.
task clear_after_each_decision {
  restart on desk.ledger.entries, desk.ledger.confirmed, desk.ledger.notes, desk.period

  clear()
}

pub fn has(entry: Entry) -> Bool { @ticked.has(entry) }

pub fn clear() { @ticked.clear() }

// A confirmed match is only ever ticked whole, and by itself.
pub fn toggle(line: Line) {
  @origin = :tick(line.entry)

  // The tick's scroll margin keeps it clear of the slip.
  Window.scroll_into_view("tick-{line.reference()}")
  if desk.ledger.confirmed.all.first_where(it => it.entries.has(line.entry)) is some(found) {
    return toggle_match(found)
  }

  if @lines.any(it => it.standing == :matched) { clear() }
  if not @ticked.swap_remove(line.entry) { @ticked.add(line.entry) }
}

fn toggle_match(found: Match) {
  entries = Set.of(found.entries)
  if @ticked == entries { clear() } else { @ticked = entries }
}

pub fn review(chosen: Pairing) {
  @origin = :knot(chosen.lines[0].entry)
  toggle_match(chosen.found)
  if @pairing is not none { Window.focus("decide") }
}

pub fn go_to(line: Line) {
  @origin = :tick(line.entry)
  @ticked = Set.of([line.entry])
  Window.focus("tick-{line.reference()}")
}

// The focus goes to the slip's title, where a second Enter can't decide anything.
pub fn enter_slip(from: Entry) {
  if @lines.is_empty() { return }
  @origin = :tick(from)
  Window.focus("slip-title")
}

// A released match may have no knot, and then its first entry's tick stands in.
fn return_focus() {
  came_from = @origin else return
  if came_from is :knot(first)
      and desk.pairings.first_where(it => it.lines[0].entry == first) is some(tied) {
    return Window.focus("knot-{tied.lines[0].reference()}")
  }

  entry = match came_from {
    :tick(it) | :knot(it) => it
  }

  line = desk.statement.lines.first_where(it => it.entry == entry) else return
  Window.focus("tick-{line.reference()}")
}

pub fn leave_slip() {
  clear()
  return_focus()
}

pub fn give_reason(reason: Reason?) {
  desk.give_reason(@ticked.keys(), reason)
  if @lines.any(line => line.lacks_remark()) {
    toasts.show("That reason needs a remark, which goes in Part 3.")
  }

  leave_slip()
}

// If another tab's tuning gets the match refused, the slip stays to say why.
pub fn confirm(found: Match) {
  desk.confirm([found])
  return_focus()
}

pub fn release(found: Match) {
  desk.release(found)
  return_focus()
}
