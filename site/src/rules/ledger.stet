// The entries of both lists, and what the supervisor has decided about them.
import json { Json }
import ./copies { copies_in, has_copies, only_renumbers, successors_of }
import ./entry { Entry }
import ./gauge_clock { GaugeClock }
import ./matches {
  Match, Matches, dam_comes_first, differs_only_in_remark, is_successor, lists_each_entry_once,
}
import ./note { Note, Reason }

pub type Ledger {
  pub readonly entries: Set<Entry>,
  pub readonly confirmed: Matches,
  pub readonly notes: Map<Entry, Note>,
  pub readonly gauge_clock: GaugeClock = GaugeClock {},
}
  // Every decision is about entries that are in the lists, and no entry has two decisions.
  // allow(slow-guard): The loops go through each matched entry once.
  claim every found in @confirmed.all {
    every entry in found.entries { @entries.has(entry) and not @notes.has(entry) }
  }
  claim every entry, note in @notes { @entries.has(entry) and note.reason.suits(entry.side) }
  // No river change is matched to an operation that came after it.
  claim every found in @confirmed.all { dam_comes_first(found.entries, @gauge_clock) }

pub Ledger is Json

pub fn Ledger.new(take entries: Set<Entry>) -> Ledger {
  claim identical(result.entries, old entries)
  claim result.confirmed.all.is_empty() and result.notes.is_empty()
  claim result.gauge_clock.fast_by == 0

  Ledger { entries, confirmed: Matches(), notes: Map() }
}

pub fn Ledger.decisions(self) -> Int { @confirmed.all.size + @notes.size }

// This is quicker than drawing up a statement, so the register can give it for every month.
pub fn Ledger.open_count(self) -> Int {
  claim result == @entries.keys().count(entry => not @is_settled(entry))

  proof counts_each_settled_entry_once(self)
  @entries.size
    - @confirmed.all.sum(found => found.entries.size)
    - @notes.count((entry, note) => note.explains(entry.side))
}

pub spec fn Ledger.is_settled(self, entry: Entry) -> Bool {
  @confirmed.has_entry(entry) or @is_explained(entry)
}

spec fn Ledger.is_explained(self, entry: Entry) -> Bool {
  @notes.get(entry) is some(note) and note.explains(entry.side)
}

// A settled entry is in just one match, or has just one note.
proof fn counts_each_settled_entry_once(ledger: Ledger) {
  claim ledger.entries.keys().count(entry => ledger.is_settled(entry))
    == ledger.confirmed.all.sum(found => found.entries.size)
      + ledger.notes.count((entry, note) => note.explains(entry.side))

  matched = ledger.confirmed.all.flat_map(found => found.entries)
  explained = ledger.notes.keys().filter(entry => ledger.is_explained(entry))
  settled = ledger.entries.keys().filter(entry => ledger.is_settled(entry))
  lists_each_entry_once(ledger.confirmed.all)
  prove explained.size == ledger.notes.count((entry, note) => note.explains(entry.side))
  prove (matched + explained).all_distinct(it => it) and settled.all_distinct(it => it)
  prove every entry: Entry { matched.has(entry) == ledger.confirmed.has_entry(entry) }
  prove every entry: Entry { explained.has(entry) == ledger.is_explained(entry) }
  prove every entry: Entry {
    if ledger.is_settled(entry) { ledger.entries.has(entry) }
  }

  prove every entry: Entry { settled.has(entry) == ledger.is_settled(entry) }
  prove every entry in matched + explained { settled.has(entry) }
  prove every entry in settled { (matched + explained).has(entry) }
  pigeonhole(matched + explained, it => it, settled)
  pigeonhole(settled, it => it, matched + explained)
}

pub fn Ledger.is_unconfirmed(self, entry: Entry) -> Bool {
  claim result
    == (@entries.has(entry) and every found in @confirmed.all { not found.entries.has(entry) })

  @entries.has(entry) and not @confirmed.has_entry(entry)
}

pub fn Ledger.is_undecided(self, entry: Entry) -> Bool {
  @is_unconfirmed(entry) and not @notes.has(entry)
}

// Where a paste changes this, the entry may now stand for another copy of its row.
pub fn Ledger.copies_of(self, entry: Entry) -> Int {
  var copies = entry.repeat
  while @entries.has(entry.as_copy(copies)) { copies += 1 }
  copies
}

// A match takes the place of any notes on its entries. Returns false, and does nothing, if one of
// them has left the lists or is in a confirmed match, or if the river now comes first.
pub fn Ledger.confirm(edit self, found: Match) -> ignorable Bool {
  claim result
    == (dam_comes_first(found.entries, old @gauge_clock)
      and every entry in found.entries { (old self).is_unconfirmed(entry) })
  claim if result {
    @confirmed.all == old @confirmed.all + [found]
  } else {
    identical(self, old self)
  }

  claim identical(@entries, old @entries) and @gauge_clock == old @gauge_clock
  claim every other: Entry {
    if not found.entries.has(other) { @notes.get(other) == (old @notes).get(other) }
  }

  if not found.entries.all(entry => @is_unconfirmed(entry)) { return false }
  if not found.is_in_order(@gauge_clock) { return false }
  @notes.retain((entry, _) => not found.entries.has(entry))
  @confirmed.add(found)
}

pub fn Ledger.confirm_each(edit self, chosen: [Match]) {
  claim identical(@entries, old @entries) and only_adds_matches(self, old self, chosen)
  claim @gauge_clock == old @gauge_clock

  for found in chosen { @confirm(found) }
}

// No match is lost or made up, and a note only gives way to a match.
pub spec fn only_adds_matches(now: Ledger, was: Ledger, chosen: [Match]) -> Bool {
  (every found in was.confirmed.all { now.confirmed.all.has(found) })
    and (every found in now.confirmed.all { was.confirmed.all.has(found) or chosen.has(found) })
    and every entry: Entry {
      now.notes.get(entry) == was.notes.get(entry) or now.confirmed.has_entry(entry)
    }
}

pub fn Ledger.release(edit self, found: Match) {
  claim @confirmed.all == (old @confirmed.all).filter(other => other != found)
  claim identical(@entries, old @entries) and identical(@notes, old @notes)
  claim @gauge_clock == old @gauge_clock

  @confirmed.remove(found)
}

pub fn Ledger.set_match_remark(edit self, remarked: Match) {
  claim differs_only_in_remark(@confirmed, old @confirmed, remarked)
  claim identical(@entries, old @entries) and identical(@notes, old @notes)
  claim @gauge_clock == old @gauge_clock

  @confirmed.set_remark(remarked)
}

// Returns false, and does nothing, if the entry is matched or the reason is for the other list.
pub fn Ledger.set_note(edit self, entry: Entry, note: Note) -> ignorable Bool {
  claim result == ((old self).is_unconfirmed(entry) and note.reason.suits(entry.side))
  claim if result { @notes.get(entry) == note } else { identical(self, old self) }
  claim differs_only_in_notes(self, old self, [entry])

  if not @is_unconfirmed(entry) or not note.reason.suits(entry.side) { return false }
  @notes[entry] = note
  true
}

// Changing an entry's reason keeps its remark. With no reason, the whole note goes.
pub fn Ledger.set_reason(edit self, entry: Entry, reason: Reason?) {
  claim match reason {
    none => not @notes.has(entry)
    some(chosen) if (old self).is_unconfirmed(entry) and chosen.suits(entry.side) => @notes.get(
      entry
    ) is some(note)
      and note.reason == chosen
      and note.remark == ((old @notes).get(entry)?.remark else "")
    else => identical(self, old self)
  }

  claim differs_only_in_notes(self, old self, [entry])

  if reason is some(chosen) {
    remark: Text = @notes.get(entry)?.remark else ""
    @set_note(entry, Note { reason: chosen, remark })
  } else {
    _ = @notes.swap_remove(entry)
  }
}

pub fn Ledger.set_reasons(edit self, entries: [Entry], reason: Reason?) {
  claim differs_only_in_notes(self, old self, entries)

  for entry in entries { @set_reason(entry, reason) }
}

pub spec fn differs_only_in_notes(now: Ledger, was: Ledger, noted: [Entry]) -> Bool {
  identical(now.entries, was.entries)
    and identical(now.confirmed, was.confirmed)
    and now.gauge_clock == was.gauge_clock
    and every other: Entry {
      noted.has(other) or now.notes.get(other) == was.notes.get(other)
    }
}

// Returns false, and does nothing, if the river would then come first in a confirmed match.
pub fn Ledger.set_gauge_clock(edit self, clock: GaugeClock) -> ignorable Bool {
  claim result == suits_every_match(clock, old self)
  claim @gauge_clock == if result { clock } else { old @gauge_clock }
  claim differs_only_in_clock(self, old self)

  if not @confirmed.all.all(found => found.is_in_order(clock)) { return false }
  @gauge_clock = clock
  true
}

pub spec fn suits_every_match(clock: GaugeClock, ledger: Ledger) -> Bool {
  every found in ledger.confirmed.all { dam_comes_first(found.entries, clock) }
}

// No entry is added or dropped, and no match, reason or remark is lost.
pub spec fn differs_only_in_clock(now: Ledger, was: Ledger) -> Bool {
  identical(now.entries, was.entries)
    and identical(now.confirmed, was.confirmed)
    and identical(now.notes, was.notes)
}

// Takes the entries of lists that were pasted again.
pub fn Ledger.relist(edit self, take entries: Set<Entry>) {
  claim identical(@entries, old entries) and @gauge_clock == old @gauge_clock
  claim carries_decisions_over(self, old self)
  claim spares_matches(self, old self)
  claim keeps_notes_on_their_rows(self, old self)

  successors = @successors_in(entries)
  @confirmed.carry_over(successors)
  prove every found in old @confirmed.all {
    every kept in @confirmed.all {
      if is_successor(kept, found, successors) {
        kept.entries.map(entry => entry.row()) == found.entries.map(entry => entry.row())
      }
    }
  }

  @notes = notes_carried_over(@notes, successors)
  @entries = entries
}

// The entries that would go with a match or a reason on them, if just these were listed.
pub fn Ledger.decided_but_unlisted(self, listed: Set<Entry>) -> List<Entry> {
  claim result.is_empty() == has_room_for_decided(listed, self)
  claim every entry in result {
    @entries.has(entry)
      and not @is_undecided(entry)
      and any other in @entries { other.row() == entry.row() and not listed.has(other) }
  }

  successors = @successors_in(listed)
  @entries.keys().filter(entry => not successors.has(entry) and not @is_undecided(entry))
}

fn Ledger.successors_in(self, listed: Set<Entry>) -> Map<Entry, Entry> {
  claim only_renumbers(result)
  claim every _, successor in result { listed.has(successor) }

  // A row that has lost no copy is left as it was.
  claim every entry in @entries {
    if every other in @entries { other.row() != entry.row() or listed.has(other) } {
      result.get(entry) == entry
    }
  }

  claim every entry in @entries {
    if @confirmed.has_entry(entry) and has_room_for_matched(listed, self, entry) {
      result.has(entry)
    }
  }

  matched = Set.of(@confirmed.all.flat_map(found => found.entries))
  ranked = @entries.keys().sorted_by(entry => {
    (rank(matched.has(entry), @notes.get(entry)?.reason), entry.repeat)
  })

  prove every entry: Entry { matched.has(entry) == @confirmed.has_entry(entry) }
  prove every at, entry in ranked {
    if matched.has(entry) { copies_in(ranked[..at], entry) < matched_copies(self, entry) }
  } by {
    matched_copies_come_first(self, ranked, at)
  }

  successors_of(ranked, listed)
}

// Where a row has lost copies, those that rank first stay.
table rank(is_matched: Bool, reason: Reason?) -> Int {
  true | _                   => 1
  _    | some(:logged_twice) => 4
  _    | none                => 3
  _    | _                   => 2
}

fn notes_carried_over(notes: Map<Entry, Note>, successors: Map<Entry, Entry>) -> Map<Entry, Note> {
  proved require only_renumbers(successors)
  claim every entry, successor in successors { result.get(successor) == notes.get(entry) }
  claim every noted, _ in result {
    any _, successor in successors { successor == noted }
  }

  var carried = Map<Entry, Note>()
  for entry, note in notes {
    invariant every other, successor in successors {
      carried.get(successor) == if _rest.has(other) { none } else { notes.get(other) }
    }

    if successors.get(entry) is some(successor) { carried[successor] = note }
  }

  carried
}

// A decision follows its entries, and stands just as long as they all do. None is made up.
pub spec fn carries_decisions_over(now: Ledger, was: Ledger) -> Bool {
  successors = was.successors_in(now.entries)
  keeps_matches = every found in was.confirmed.all {
    if every entry in found.entries { successors.has(entry) } {
      any kept in now.confirmed.all { is_successor(kept, found, successors) }
    }
  }

  adds_no_match = every kept in now.confirmed.all {
    any found in was.confirmed.all { is_successor(kept, found, successors) }
  }

  keeps_notes = every entry, successor in successors {
    now.notes.get(successor) == was.notes.get(entry)
  }

  adds_no_note = every noted, _ in now.notes {
    any _, successor in successors { successor == noted }
  }

  keeps_matches and adds_no_match and keeps_notes and adds_no_note
}

// A row that has lost no copy has its notes where they were, and no note passes to another row.
pub spec fn keeps_notes_on_their_rows(now: Ledger, was: Ledger) -> Bool {
  (every entry in was.entries {
    if every other in was.entries { other.row() != entry.row() or now.entries.has(other) } {
      now.notes.get(entry) == was.notes.get(entry)
    }
  })
    and every entry, note in now.notes {
      any other, its_note in was.notes { other.row() == entry.row() and its_note == note }
    }
}

// Every match and reason stands, on the same rows and with the same remark, and none is added.
pub spec fn keeps_every_decision(now: Ledger, was: Ledger) -> Bool {
  opaque

  carries_decisions_over(now, was) and has_room_for_decided(now.entries, was)
}

spec fn has_room_for_decided(listed: Set<Entry>, was: Ledger) -> Bool {
  every entry in was.entries {
    if was.confirmed.has_entry(entry) or was.notes.has(entry) {
      was.successors_in(listed).has(entry)
    }
  }
}

// No match is undone while each of its rows has as many copies left as were matched.
pub spec fn spares_matches(now: Ledger, was: Ledger) -> Bool {
  every found in was.confirmed.all {
    if every entry in found.entries { has_room_for_matched(now.entries, was, entry) } {
      any kept in now.confirmed.all {
        kept.remark == found.remark
          and kept.entries.map(entry => entry.row()) == found.entries.map(entry => entry.row())
      }
    }
  }
}

spec fn has_room_for_matched(listed: Set<Entry>, was: Ledger, entry: Entry) -> Bool {
  has_copies(listed, entry, matched_copies(was, entry))
}

spec fn matched_copies(ledger: Ledger, entry: Entry) -> Int {
  ledger.entries.keys().count(it => it.row() == entry.row() and ledger.confirmed.has_entry(it))
}

proof fn matched_copies_come_first(ledger: Ledger, ranked: [Entry], at: Size) {
  require at < ranked.size and is_permutation(ranked, ledger.entries.keys())
  require if ledger.confirmed.has_entry(ranked[at]) {
    every other in ranked[..at] { ledger.confirmed.has_entry(other) }
  }

  claim if ledger.confirmed.has_entry(ranked[at]) {
    copies_in(ranked[..at], ranked[at]) < matched_copies(ledger, ranked[at])
  }

  entry = ranked[at]
  if not ledger.confirmed.has_entry(entry) { return }
  count_same(
    ranked[..at],
    it => it.row() == entry.row(),
    it => it.row() == entry.row() and ledger.confirmed.has_entry(it),
  )
}
