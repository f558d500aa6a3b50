// Follows entries into lists that were pasted again, where a row may have fewer copies.
import ./entry { Entry }

// Gives each entry that stays its place in the new lists. A row's first copies in `ranked` stay.
pub fn successors_of(ranked: [Entry], listed: Set<Entry>) -> Map<Entry, Entry> {
  claim only_renumbers(result)
  claim every entry, successor in result { ranked.has(entry) and listed.has(successor) }
  claim every entry in ranked {
    if every other in ranked { other.row() != entry.row() or listed.has(other) } {
      result.get(entry) == entry
    }
  }

  claim every at, entry in ranked {
    if has_copies(listed, entry, copies_in(ranked[..at], entry) + 1) { result.has(entry) }
  }

  var staying = those_with_room(ranked, listed)
  spec unsorted = staying
  staying.sort_by(entry => entry.repeat)
  prove every entry: Entry { copies_in(staying, entry) == copies_in(unsorted, entry) }
  var successors = renumber(staying)
  spec renumbered = successors
  prove every entry, successor in renumbered { has_copies(listed, entry, successor.repeat + 1) }
  prove every entry, successor in renumbered { successor == entry.as_copy(successor.repeat) }
  prove every entry, successor in renumbered { ranked.has(entry) and listed.has(successor) }

  // A row that has lost no copy keeps its numbers, whatever they are.
  thinned = Set.of(ranked.filter(entry => not listed.has(entry)).map(entry => entry.row()))
  prove every row in thinned {
    any entry in ranked { entry.row() == row and not listed.has(entry) }
  }

  prove every entry in ranked { thinned.has(entry.row()) or listed.has(entry) }
  for at, entry in ranked {
    invariant every other: Entry {
      successors.get(other)
        == if ranked[..at].has(other) and not thinned.has(other.row()) {
          some(other)
        } else {
          renumbered.get(other)
        }
    }

    if not thinned.has(entry.row()) { successors[entry] = entry }
  }

  successors
}

// Keeps as many copies of each row, and numbers them from 0 again.
pub fn numbered_afresh(entries: [Entry]) -> Set<Entry> {
  claim every entry: Entry {
    result.has(entry) == (0 <= entry.repeat < copies_in(entries, entry))
  }

  repeats = repeats_in(entries)
  var numbered = Set<Entry>()
  for at, entry in entries {
    invariant every other: Entry {
      numbered.has(other) == (0 <= other.repeat < copies_in(entries[..at], other))
    }

    numbered.add(entry.as_copy(repeats[at]))
  }

  numbered
}

// No entry turns into another row, and no two into the same copy.
pub spec fn only_renumbers(successors: Map<Entry, Entry>) -> Bool {
  every entry, successor in successors {
    successor.row() == entry.row()
      and every other, its_successor in successors { other == entry or its_successor != successor }
  }
}

pub spec fn has_copies(listed: Set<Entry>, entry: Entry, copies: Int) -> Bool {
  every repeat: Int {
    if 0 <= repeat < copies { listed.has(entry.as_copy(repeat)) }
  }
}

pub spec fn copies_in(entries: [Entry], entry: Entry) -> Int {
  entries.count(other => other.row() == entry.row())
}

// For each entry, how many copies of its row come before it.
fn repeats_in(entries: [Entry]) -> List<Int> {
  claim result.size == entries.size
  claim every at, entry in entries { result[at] == copies_in(entries[..at], entry) }

  var repeats = List<Int>(), seen = Map<Entry, Int>()
  for at, entry in entries {
    invariant every other: Entry {
      (seen.get(other.row()) else 0) == copies_in(entries[..at], other)
    }

    edit copies = seen.get_or_insert(entry.row(), 0)
    repeats.push(copies)
    copies += 1
  }

  repeats
}

// A row is full from its first copy that isn't listed.
fn those_with_room(ranked: [Entry], listed: Set<Entry>) -> List<Entry> {
  claim every entry in result { ranked.has(entry) }
  claim every entry: Entry { has_copies(listed, entry, copies_in(result, entry)) }
  claim every at, entry in ranked {
    if has_copies(listed, entry, copies_in(ranked[..at], entry) + 1) { result.has(entry) }
  }

  repeats = repeats_in(ranked)
  var staying = List<Entry>(), full = Set<Entry>()
  for at, entry in ranked {
    invariant every other: Entry { has_copies(listed, other, copies_in(staying, other)) }
    invariant every other: Entry {
      if full.has(other.row()) {
        not has_copies(listed, other, copies_in(ranked[..at], other))
      } else {
        copies_in(staying, other) == copies_in(ranked[..at], other)
      }
    }

    invariant every earlier in 0..at {
      if has_copies(listed, ranked[earlier], copies_in(ranked[..earlier], ranked[earlier]) + 1) {
        staying.has(ranked[earlier])
      }
    }

    if full.has(entry.row()) { continue }
    if listed.has(entry.as_copy(repeats[at])) { staying.push(entry) } else { full.add(entry.row()) }
  }

  staying
}

fn renumber(entries: [Entry]) -> Map<Entry, Entry> {
  claim only_renumbers(result)
  claim every entry: Entry { result.has(entry) == entries.has(entry) }
  claim every entry, successor in result { 0 <= successor.repeat < copies_in(entries, entry) }

  repeats = repeats_in(entries)
  var successors = Map<Entry, Entry>()
  for at, entry in entries {
    invariant every other, successor in successors {
      0 <= successor.repeat < copies_in(entries[..at], other)
    }

    invariant only_renumbers(successors)

    successors[entry] = entry.as_copy(repeats[at])
  }

  successors
}
