// The return that's being worked on, and everything that follows from it.
import storage
import time { YearMonth }
import extra/undo
import widgets/toasts
import ./row_audit { row_audit }
import ./rules/carrying { Blocked }
import ./rules/entry { Entry, Side }
import ./rules/gauge_clock { GaugeClock }
import ./rules/ledger {
  differs_only_in_clock, differs_only_in_notes, only_adds_matches, refusal_of, suits_every_match,
}
import ./rules/listing { Pasted }
import ./rules/matches { Match, differs_only_in_remark }
import ./rules/monthly_return { Contents, Return, Signature, explains_new_matches }
import ./rules/note { Note, Reason }
import ./rules/pairing { pairings_of }
import ./rules/period { Period }
import ./rules/register { Register }
import ./rules/statement { draw_up }
import ./rules/tuning { Tuning }
import ./sample/sample
import ./shelf

part amendments

var opened = first_to_open()
var history = undo.History<Return>.new(max_steps: 100)

live other_tabs = storage.watch(shelf.key_prefix, on.outside_change: catch_up())
live current: Return = shelf.register.returns.get(@opened)?.value else Return(sample.month())

// A slider's tuning while it's being dragged, which isn't saved until it's let go.
var trial: Tuning? = none

pub live contents: Contents = @current.contents
pub live period = @contents.period
pub live signature = @current.signature
pub live stamp = @current.stamp()
pub live pasted = @contents.pasted
pub live listing = @pasted.read(@period)
pub live ledger = @contents.ledger
pub live gauge_clock = @ledger.gauge_clock
pub live brought_forward = @contents.brought_forward()
pub live tuning = @trial else @contents.tuning
pub live statement = draw_up(@ledger, @tuning)
pub live tallies = Side.all.map(side => @statement.tally(side))
pub live pairings = pairings_of(@statement, @tuning)
pub live proposals = @pairings.filter(it => not it.is_confirmed).map(it => it.found)
pub live can_undo = @history.can_undo()
pub live can_redo = @history.can_redo()

// An earlier version may have read the lists differently. They're only read again when she asks,
// since that can undo her matches and her signature.
pub live is_misread = not @contents.agrees_with(@listing)

// This only serves the tests.
live audit = row_audit()

fn can_open(period: Period) -> Bool { period == :sample or shelf.register.returns.has(period) }

fn newest() -> Period { shelf.register.listed().first() else :sample }

fn first_to_open() -> Period {
  if shelf.last_opened() is some(last) and can_open(last) { last } else { newest() }
}

// A tab that's only on the sample because nothing is kept has no place to keep.
task keep_this_tabs_place {
  run while not shelf.register.returns.is_empty()

  shelf.remember_opened(@opened, :session)
}

pub fn open(chosen: Period) {
  shelf.remember_opened(chosen, :session)
  shelf.remember_opened(chosen, :local)
  if chosen == @opened { return }
  (@opened, @trial) = (chosen, none)
  start_afresh()
}

// Undo mustn't bring back another return, or erase what another tab has done to this one.
fn start_afresh() {
  @history.clear()
  @audit.after_loading()
}

fn catch_up() {
  shown = copy @current
  shelf.catch_up()
  if not can_open(@opened) {
    toasts.show("{@opened.title()} has been removed in another tab.", kind: :warning)
    open(newest())
  } else if @current != shown {
    start_afresh()
  }
}

// Every change to the register ends here, so a claim that names this covers them all. Returns
// false, and says why, if the next month stands in the way.
fn save(change: fn(edit Register) fails Blocked) -> ignorable Bool {
  claim before Storage.set(_, _, _) { shelf.catch_up called }

  catch_up()
  var next = copy shelf.register
  change(edit next) catch blocked {
    toasts.show(blocked.message(), kind: :error, duration: 20s)
    return false
  }

  shelf.keep(next)
  true
}

// Takes a step in the open return, unless it turns out that another tab has removed that.
fn revise(step: fn(edit Register, edit Return) fails Blocked) -> ignorable Bool {
  shown = copy @opened
  save(register => {
    if @opened != shown { return }
    var revised = copy @current
    step(edit register, edit revised)
  })
}

// Makes one step that can be undone, and saves it.
fn record(change: fn(edit Return)) -> ignorable Bool {
  @audit.before_step()
  revise((register, revised) => @history.change(edit revised, it => {
    change(edit it)
    register.put(it)
  }))
}

// If this or the next is refused, the history is put back as it was.
pub fn step_back() {
  @audit.before_undo()
  if not @can_undo { return }
  revise((register, revised) => {
    if not @history.undo(edit revised) { return }
    register.put(revised) catch blocked {
      @history.redo(edit revised)
      fail blocked
    }
  })
}

pub fn step_forward() {
  if not @can_redo { return }
  revise((register, revised) => {
    if not @history.redo(edit revised) { return }
    register.put(revised) catch blocked {
      @history.undo(edit revised)
      fail blocked
    }
  })
}

// Opens a month, and first starts it if it isn't kept. Returns false if that's refused.
pub fn start_month(month: YearMonth) -> Bool {
  is_kept = save(register => register.start(month, sample.without_its_names(@contents)))
  if is_kept { open(:month(month)) }
  is_kept
}

pub fn save_again() {
  save(_ => {})
}

pub fn delete(deleted: Period) {
  save(register => register.delete(deleted))
  if not can_open(@opened) { open(newest()) }
}

// Returns false, and does nothing, if the register is no longer the one that she was asked about.
pub fn restore(backup: Register, replaced: Register) -> Bool {
  var is_restored = false
  save(register => {
    is_restored = register == replaced
    if is_restored { register.restore(backup) }
  })

  if not is_restored { return false }
  if @opened == :sample or not can_open(@opened) { open(newest()) }
  start_afresh()
  true
}

// Nobody signs for a change that they haven't been shown.
pub fn set_signature(signed: Signature?) {
  shown = copy @contents
  record(it => {
    if it.contents == shown { it.set_signature(signed) }
  })
}

// The fresh sample is unsigned, even if it says just what the last one did.
pub fn start_sample_over() {
  record(it => {
    if it.contents.period == :sample { it = Return(sample.month()) }
  })
}

// A slider that's let go where it began reports no change, so coming back there ends the trial.
pub fn try_tuning(tried: Tuning) {
  @trial = if tried == @contents.tuning { none } else { tried }
}
