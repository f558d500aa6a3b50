// The entries of both lists, and what the supervisor has decided about them.
import json { Json }
import ./copies { copies_in, has_copies, only_renumbers, successors_of }
import ./entry { Entry }
import ./gauge_clock { GaugeClock }
import ./matches {
  Match, Matches, dam_comes_first, differs_only_in_remark, is_successor, lists_each_entry_once,
}
import ./note { Note, Reason }
import ./pairing { Pairing }

part ledger/correcting, ledger/open_count, ledger/relisting

pub type Ledger {
  pub readonly entries: Set<Entry>,
  pub readonly confirmed: Matches,
  pub readonly notes: Map<Entry, Note>,
  pub readonly gauge_clock: GaugeClock = GaugeClock {},
}
  // Every decision is about entries that are in the lists, and no entry has two decisions.
  // allow(slow-guard): The loops go through each matched entry once.
  claim every found in @confirmed.all {
    every entry in found.entries { @entries.has(entry) and not @notes.has(entry) }
  }
  claim every entry, note in @notes { @entries.has(entry) and note.reason.suits(entry.side) }
  // No river change is matched to an operation that came after it.
  claim every found in @confirmed.all { dam_comes_first(found.entries, @gauge_clock) }

pub Ledger is Json

pub fn Ledger.new(take entries: Set<Entry>) -> Ledger {
  claim identical(result.entries, old entries)
  claim result.confirmed.all.is_empty() and result.notes.is_empty()
  claim result.gauge_clock.fast_by == 0

  Ledger { entries, confirmed: Matches(), notes: Map() }
}

pub fn Ledger.decisions(self) -> Int { @confirmed.all.size + @notes.size }

pub fn Ledger.is_unconfirmed(self, entry: Entry) -> Bool {
  claim result
    == (@entries.has(entry) and every found in @confirmed.all { not found.entries.has(entry) })

  @entries.has(entry) and not @confirmed.has_entry(entry)
}

pub fn Ledger.is_undecided(self, entry: Entry) -> Bool {
  @is_unconfirmed(entry) and not @notes.has(entry)
}

// Where a paste changes this, the entry may now stand for another copy of its row.
pub fn Ledger.copies_of(self, entry: Entry) -> Int {
  var copies = entry.repeat
  while @entries.has(entry.as_copy(copies)) { copies += 1 }
  copies
}

// A match takes the place of any notes on its entries. Returns false, and does nothing, if one of
// them has left the lists or is in a confirmed match, or if the river now comes first.
pub fn Ledger.confirm(edit self, found: Match) -> ignorable Bool {
  claim result
    == (dam_comes_first(found.entries, old @gauge_clock)
      and every entry in found.entries { (old self).is_unconfirmed(entry) })
  claim if result {
    @confirmed.all == old @confirmed.all + [found]
  } else {
    identical(self, old self)
  }

  claim identical(@entries, old @entries) and @gauge_clock == old @gauge_clock
  claim every other: Entry {
    if not found.entries.has(other) { @notes.get(other) == (old @notes).get(other) }
  }

  if not found.entries.all(entry => @is_unconfirmed(entry)) { return false }
  if not found.is_in_order(@gauge_clock) { return false }
  @notes.retain((entry, _) => not found.entries.has(entry))
  @confirmed.add(found)
}

pub fn Ledger.confirm_each(edit self, chosen: [Match]) {
  claim identical(@entries, old @entries) and only_adds_matches(self, old self, chosen)
  claim @gauge_clock == old @gauge_clock

  for found in chosen { @confirm(found) }
}

// No match is lost or made up, and a note only gives way to a match.
pub spec fn only_adds_matches(now: Ledger, was: Ledger, chosen: [Match]) -> Bool {
  (every found in was.confirmed.all { now.confirmed.all.has(found) })
    and (every found in now.confirmed.all { was.confirmed.all.has(found) or chosen.has(found) })
    and every entry: Entry {
      now.notes.get(entry) == was.notes.get(entry) or now.confirmed.has_entry(entry)
    }
}

pub fn Ledger.release(edit self, found: Match) {
  claim @confirmed.all == (old @confirmed.all).filter(other => other != found)
  claim identical(@entries, old @entries) and identical(@notes, old @notes)
  claim @gauge_clock == old @gauge_clock

  @confirmed.remove(found)
}

pub fn Ledger.set_match_remark(edit self, remarked: Match) {
  claim differs_only_in_remark(@confirmed, old @confirmed, remarked)
  claim identical(@entries, old @entries) and identical(@notes, old @notes)
  claim @gauge_clock == old @gauge_clock

  @confirmed.set_remark(remarked)
}

// Returns false, and does nothing, if the entry is matched or the reason is for the other list.
pub fn Ledger.set_note(edit self, entry: Entry, note: Note) -> ignorable Bool {
  claim result == ((old self).is_unconfirmed(entry) and note.reason.suits(entry.side))
  claim if result { @notes.get(entry) == note } else { identical(self, old self) }
  claim differs_only_in_notes(self, old self, [entry])

  if not @is_unconfirmed(entry) or not note.reason.suits(entry.side) { return false }
  @notes[entry] = note
  true
}

// Changing an entry's reason keeps its remark. With no reason, the whole note goes.
pub fn Ledger.set_reason(edit self, entry: Entry, reason: Reason?) {
  claim match reason {
    none => not @notes.has(entry)
    some(chosen) if (old self).is_unconfirmed(entry) and chosen.suits(entry.side) => @notes.get(
      entry
    ) is some(note)
      and note.reason == chosen
      and note.remark == ((old @notes).get(entry)?.remark else "")
    else => identical(self, old self)
  }

  claim differs_only_in_notes(self, old self, [entry])

  if reason is some(chosen) {
    remark: Text = @notes.get(entry)?.remark else ""
    @set_note(entry, Note { reason: chosen, remark })
  } else {
    _ = @notes.swap_remove(entry)
  }
}

pub fn Ledger.set_reasons(edit self, entries: [Entry], reason: Reason?) {
  claim differs_only_in_notes(self, old self, entries)

  for entry in entries { @set_reason(entry, reason) }
}

pub spec fn differs_only_in_notes(now: Ledger, was: Ledger, noted: [Entry]) -> Bool {
  identical(now.entries, was.entries)
    and identical(now.confirmed, was.confirmed)
    and now.gauge_clock == was.gauge_clock
    and every other: Entry {
      noted.has(other) or now.notes.get(other) == was.notes.get(other)
    }
}
