// The changes that a control can make to the open return, each with a claim of all that it changes.
part of desk

// This is private, so that a control can only make one of the amendments below.
fn amend(change: fn(edit Contents)) -> ignorable Bool {
  (shown, was_signed) = (copy @opened, @signature is not none)
  is_made = record(it => {
    var amended = copy it.contents
    change(edit amended)
    it.amend(amended)
  })

  if was_signed and @signature is none and @opened == shown {
    toasts.show("The return has changed, so it needs signing again. Undo puts the signature back.")
  }

  is_made
}

pub fn name_station(station: Str) {
  claim before Return.amend(saved, amended) {
    identical(amended, Contents { ..saved.contents, station })
  }

  amend(it => it.station = station)
}

pub fn name_gauge(gauge: Str) {
  claim before Return.amend(saved, amended) {
    identical(amended, Contents { ..saved.contents, gauge })
  }

  amend(it => it.gauge = gauge)
}

pub fn set_gauge_clock(clock: GaugeClock) {
  claim never uses save except [amend]
  claim before Return.amend(saved, amended) {
    (was, now) = (saved.contents.ledger, amended.ledger)
    identical(amended, Contents { ..saved.contents, ledger: now })
      and differs_only_in_clock(now, was)
      and now.gauge_clock == if suits_every_match(clock, was) { clock } else { was.gauge_clock }
  }

  var is_accepted = true
  amend(it => is_accepted = it.ledger.set_gauge_clock(clock))
  if not is_accepted {
    toasts.show(refusal_of(clock, @pairings), kind: :error, duration: 20s)
  }
}

// Returns false if they're refused.
pub fn use_lists(lists: Pasted) -> Bool {
  claim before Return.amend(saved, amended) { amended == saved.contents.with_lists(lists) }

  amend(it => it = it.with_lists(lists))
}

pub fn confirm(chosen: [Match]) {
  claim before Return.amend(saved, amended) {
    differs_only_in_decisions(amended, saved.contents)
      and only_adds_matches(amended.ledger, saved.contents.ledger, chosen)
      and explains_new_matches(amended, saved.contents)
  }

  amend(it => it.confirm(chosen))
}

pub fn set_match_remark(remarked: Match) {
  claim before Return.amend(saved, amended) {
    (was, now) = (saved.contents.ledger, amended.ledger)
    differs_only_in_decisions(amended, saved.contents)
      and (identical(now, was) or differs_only_in_remark(now.confirmed, was.confirmed, remarked))
      and identical(now.notes, was.notes)
      and explains_new_matches(amended, saved.contents)
  }

  var is_accepted = true
  amend(it => is_accepted = it.set_match_remark(remarked))
  if not is_accepted {
    toasts.show("A match that's outside tolerance can't have a blank remark.")
  }
}

pub fn release(found: Match) {
  claim before Return.amend(saved, amended) {
    (was, now) = (saved.contents.ledger, amended.ledger)
    differs_only_in_decisions(amended, saved.contents)
      and now.confirmed.all == was.confirmed.all.filter(other => other != found)
      and identical(now.notes, was.notes)
  }

  amend(it => it.ledger.release(found))
}

pub fn give_reason(entries: [Entry], reason: Reason?) {
  claim before Return.amend(saved, amended) {
    differs_only_in_decisions(amended, saved.contents)
      and differs_only_in_notes(amended.ledger, saved.contents.ledger, entries)
  }

  amend(it => {
    allowed = entries.filter(entry => it.period.allows(entry, reason))
    it.ledger.set_reasons(allowed, reason)
  })
}

pub fn set_remark(entry: Entry, remark: Str) {
  claim before Return.amend(saved, amended) {
    differs_only_in_decisions(amended, saved.contents)
      and differs_only_in_notes(amended.ledger, saved.contents.ledger, [entry])
  }

  amend(it => {
    reason = it.ledger.notes.get(entry)?.reason else return
    it.ledger.set_note(entry, Note { reason, remark })
  })
}

spec fn differs_only_in_decisions(now: Contents, was: Contents) -> Bool {
  identical(now, Contents { ..was, ledger: now.ledger })
    and identical(now.ledger.entries, was.ledger.entries)
    and now.ledger.gauge_clock == was.ledger.gauge_clock
}

pub fn retune(chosen: Tuning) {
  // Nothing but the tuning changes, so every confirmed match and every reason stays.
  claim never uses save except [amend]
  claim before Return.amend(saved, amended) {
    identical(amended, Contents { ..saved.contents, tuning: chosen })
  }

  amend(it => it.retune(chosen))
  @trial = none
}
