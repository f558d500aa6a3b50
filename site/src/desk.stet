// The return that's being worked on, and everything that follows from it.
import storage
import ./rules/monthly_return { Contents, Return }
import ./rules/pairing { pairings_of }
import ./rules/statement { draw_up }
import ./rules/tuning { Tuning }
import ./sample/sample

live store = storage.slot("return", Return(sample.month()), area: :unsent)

// A slider's tuning while it's being dragged, which isn't saved until it's let go.
var trial: Tuning? = none

pub live contents = @store.value.contents
pub live ledger = @contents.ledger
pub live tuning = @trial else @contents.tuning
pub live statement = draw_up(@ledger, @tuning)
pub live pairings = pairings_of(@statement, @tuning)

pub fn amend(change: fn(edit Contents)) {
  var amended = copy @contents, next = copy @store.value
  change(edit amended)
  next.amend(amended)
  @store.set(next)
}

pub fn try_tuning(tried: Tuning) { @trial = tried }

pub fn retune(chosen: Tuning) {
  amend(it => it.retune(chosen))
  @trial = none
}
