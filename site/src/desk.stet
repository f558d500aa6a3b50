// The return that's being worked on, and everything that follows from it.
import storage
import extra/undo
import widgets/toasts
import ./rules/entry { Side }
import ./rules/monthly_return { Contents, Return, Signature }
import ./rules/pairing { pairings_of }
import ./rules/statement { draw_up }
import ./rules/tuning { Tuning }
import ./sample/sample

var history = undo.History<Return>.new(max_steps: 100)

// Undo mustn't erase what another tab has done.
live store =
  storage.slot("return", Return(sample.month()), area: :unsent, on.outside_change: @history.clear())

// A slider's tuning while it's being dragged, which isn't saved until it's let go.
var trial: Tuning? = none

pub live is_damaged = @store.is_unreadable
pub live contents = @store.value.contents
pub live signature = @store.value.signature
pub live pasted = @contents.pasted
pub live listing = @pasted.read()
pub live ledger = @contents.ledger
pub live tuning = @trial else @contents.tuning
pub live statement = draw_up(@ledger, @tuning)
pub live tallies = Side.all.map(side => @statement.tally(side))
pub live pairings = pairings_of(@statement, @tuning)
pub live proposals = @pairings.filter(it => not it.is_confirmed).map(it => it.found)
pub live can_undo = @history.can_undo()
pub live can_redo = @history.can_redo()

// No control adds or drops a row, other than by changing the pasted lists.
tested claim @ledger.entries == @contents.pasted.read().entries
tested claim @contents.unreadable == @contents.pasted.read().unreadable

// Every change to the return ends here, so a claim that names this covers them all.
fn save(changed: Return) { @store.set(changed) }

// Makes one step that can be undone, and saves it.
fn record(change: fn(edit Return)) {
  var next = copy @store.value
  @history.change(edit next, change)
  save(next)
}

pub fn step_back() {
  var previous = copy @store.value
  if @history.undo(edit previous) { save(previous) }
}

pub fn step_forward() {
  var next = copy @store.value
  if @history.redo(edit next) { save(next) }
}

pub fn amend(change: fn(edit Contents)) {
  was_signed = @signature is not none
  record(it => {
    var amended = copy it.contents
    change(edit amended)
    it.amend(amended)
  })

  if was_signed and @signature is none {
    toasts.show("The return has changed, so it needs signing again. Undo puts the signature back.")
  }
}

pub fn set_signature(signed: Signature?) { record(it => it.set_signature(signed)) }

pub fn confirm_proposals() {
  proposed = @proposals
  amend(it => {
    for found in proposed { it.ledger.confirm(found) }
  })
}

// A slider that's let go where it began reports no change, so coming back there ends the trial.
pub fn try_tuning(tried: Tuning) {
  @trial = if tried == @contents.tuning { none } else { tried }
}

pub fn retune(chosen: Tuning) {
  // Nothing but the tuning changes, so every confirmed match and every reason stays.
  claim never uses save except [amend]
  claim before Return.amend(saved, amended) {
    identical(amended, Contents { ..saved.contents, tuning: chosen })
  }

  amend(it => it.retune(chosen))
  @trial = none
}
