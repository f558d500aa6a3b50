// Carries the decisions over to lists that were pasted again.
part of ledger

pub fn Ledger.relist(edit self, take entries: Set<Entry>) {
  claim identical(@entries, old entries) and @gauge_clock == old @gauge_clock
  claim carries_decisions_over(self, old self)
  claim spares_matches(self, old self)
  claim keeps_notes_on_their_rows(self, old self)

  successors = @successors_in(entries)
  @confirmed.carry_over(successors)
  prove every found in old @confirmed.all {
    every kept in @confirmed.all {
      if is_successor(kept, found, successors) {
        kept.entries.map(entry => entry.row()) == found.entries.map(entry => entry.row())
      }
    }
  }

  @notes = notes_carried_over(@notes, successors)
  @entries = entries
}

// The entries that would go with a match or a reason on them, if just these were listed.
pub fn Ledger.decided_but_unlisted(self, listed: Set<Entry>) -> List<Entry> {
  claim result.is_empty() == has_room_for_decided(listed, self)
  claim every entry in result {
    @entries.has(entry)
      and not @is_undecided(entry)
      and any other in @entries { other.row() == entry.row() and not listed.has(other) }
  }

  successors = @successors_in(listed)
  @entries.keys().filter(entry => not successors.has(entry) and not @is_undecided(entry))
}

fn Ledger.successors_in(self, listed: Set<Entry>) -> Map<Entry, Entry> {
  claim only_renumbers(result)
  claim every _, successor in result { listed.has(successor) }

  // A row that has lost no copy is left as it was.
  claim every entry in @entries {
    if every other in @entries { other.row() != entry.row() or listed.has(other) } {
      result.get(entry) == entry
    }
  }

  claim every entry in @entries {
    if @confirmed.has_entry(entry) and has_room_for_matched(listed, self, entry) {
      result.has(entry)
    }
  }

  matched = Set.of(@confirmed.all.flat_map(found => found.entries))
  ranked = @entries.keys().sorted_by(entry => {
    (rank(matched.has(entry), @notes.get(entry)?.reason), entry.repeat)
  })

  prove every entry: Entry { matched.has(entry) == @confirmed.has_entry(entry) }
  prove every at, entry in ranked {
    if matched.has(entry) { copies_in(ranked[..at], entry) < matched_copies(self, entry) }
  } by {
    matched_copies_come_first(self, ranked, at)
  }

  successors_of(ranked, listed)
}

// Where a row has lost copies, those that rank first stay.
table rank(is_matched: Bool, reason: Reason?) -> Int {
  true | _                   => 1
  _    | some(:logged_twice) => 4
  _    | none                => 3
  _    | _                   => 2
}

fn notes_carried_over(notes: Map<Entry, Note>, successors: Map<Entry, Entry>) -> Map<Entry, Note> {
  proved require only_renumbers(successors)
  claim every entry, successor in successors { result.get(successor) == notes.get(entry) }
  claim every noted, _ in result {
    any _, successor in successors { successor == noted }
  }

  var carried = Map<Entry, Note>()
  for entry, note in notes {
    invariant every other, successor in successors {
      carried.get(successor) == if _rest.has(other) { none } else { notes.get(other) }
    }

    if successors.get(entry) is some(successor) { carried[successor] = note }
  }

  carried
}

// A decision follows its entries, and stands just as long as they all do. None is made up.
pub spec fn carries_decisions_over(now: Ledger, was: Ledger) -> Bool {
  successors = was.successors_in(now.entries)
  keeps_matches = every found in was.confirmed.all {
    if every entry in found.entries { successors.has(entry) } {
      any kept in now.confirmed.all { is_successor(kept, found, successors) }
    }
  }

  adds_no_match = every kept in now.confirmed.all {
    any found in was.confirmed.all { is_successor(kept, found, successors) }
  }

  keeps_notes = every entry, successor in successors {
    now.notes.get(successor) == was.notes.get(entry)
  }

  adds_no_note = every noted, _ in now.notes {
    any _, successor in successors { successor == noted }
  }

  keeps_matches and adds_no_match and keeps_notes and adds_no_note
}

// A row that has lost no copy has its notes where they were, and no note passes to another row.
pub spec fn keeps_notes_on_their_rows(now: Ledger, was: Ledger) -> Bool {
  (every entry in was.entries {
    if every other in was.entries { other.row() != entry.row() or now.entries.has(other) } {
      now.notes.get(entry) == was.notes.get(entry)
    }
  })
    and every entry, note in now.notes {
      any other, its_note in was.notes { other.row() == entry.row() and its_note == note }
    }
}

// Every match and reason stands, on the same rows and with the same remark, and none is added.
pub spec fn keeps_every_decision(now: Ledger, was: Ledger) -> Bool {
  opaque

  carries_decisions_over(now, was) and has_room_for_decided(now.entries, was)
}

spec fn has_room_for_decided(listed: Set<Entry>, was: Ledger) -> Bool {
  every entry in was.entries {
    if was.confirmed.has_entry(entry) or was.notes.has(entry) {
      was.successors_in(listed).has(entry)
    }
  }
}

// No match is undone while each of its rows has as many copies left as were matched.
pub spec fn spares_matches(now: Ledger, was: Ledger) -> Bool {
  every found in was.confirmed.all {
    if every entry in found.entries { has_room_for_matched(now.entries, was, entry) } {
      any kept in now.confirmed.all {
        kept.remark == found.remark
          and kept.entries.map(entry => entry.row()) == found.entries.map(entry => entry.row())
      }
    }
  }
}

spec fn has_room_for_matched(listed: Set<Entry>, was: Ledger, entry: Entry) -> Bool {
  has_copies(listed, entry, matched_copies(was, entry))
}

spec fn matched_copies(ledger: Ledger, entry: Entry) -> Int {
  ledger.entries.keys().count(it => it.row() == entry.row() and ledger.confirmed.has_entry(it))
}

proof fn matched_copies_come_first(ledger: Ledger, ranked: [Entry], at: Size) {
  require at < ranked.size and is_permutation(ranked, ledger.entries.keys())
  require if ledger.confirmed.has_entry(ranked[at]) {
    every other in ranked[..at] { ledger.confirmed.has_entry(other) }
  }

  claim if ledger.confirmed.has_entry(ranked[at]) {
    copies_in(ranked[..at], ranked[at]) < matched_copies(ledger, ranked[at])
  }

  entry = ranked[at]
  if not ledger.confirmed.has_entry(entry) { return }
  count_same(
    ranked[..at],
    it => it.row() == entry.row(),
    it => it.row() == entry.row() and ledger.confirmed.has_entry(it),
  )
}
