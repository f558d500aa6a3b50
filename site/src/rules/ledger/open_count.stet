// Counts the entries that are neither matched nor explained.
part of ledger

// This is quicker than drawing up a statement, so the register can give it for every month.
pub fn Ledger.open_count(self) -> Int {
  claim result == @entries.keys().count(entry => not @is_settled(entry))

  proof counts_each_settled_entry_once(self)
  @entries.size
    - @confirmed.all.sum(found => found.entries.size)
    - @notes.count((entry, note) => note.explains(entry.side))
}

pub spec fn Ledger.is_settled(self, entry: Entry) -> Bool {
  @confirmed.has_entry(entry) or @is_explained(entry)
}

spec fn Ledger.is_explained(self, entry: Entry) -> Bool {
  @notes.get(entry) is some(note) and note.explains(entry.side)
}

// A settled entry is in just one match, or has just one note.
proof fn counts_each_settled_entry_once(ledger: Ledger) {
  claim ledger.entries.keys().count(entry => ledger.is_settled(entry))
    == ledger.confirmed.all.sum(found => found.entries.size)
      + ledger.notes.count((entry, note) => note.explains(entry.side))

  matched = ledger.confirmed.all.flat_map(found => found.entries)
  explained = ledger.notes.keys().filter(entry => ledger.is_explained(entry))
  settled = ledger.entries.keys().filter(entry => ledger.is_settled(entry))
  lists_each_entry_once(ledger.confirmed.all)
  prove explained.size == ledger.notes.count((entry, note) => note.explains(entry.side))
  prove (matched + explained).all_distinct(it => it) and settled.all_distinct(it => it)
  prove every entry: Entry { matched.has(entry) == ledger.confirmed.has_entry(entry) }
  prove every entry: Entry { explained.has(entry) == ledger.is_explained(entry) }
  prove every entry: Entry {
    if ledger.is_settled(entry) { ledger.entries.has(entry) }
  }

  prove every entry: Entry { settled.has(entry) == ledger.is_settled(entry) }
  prove every entry in matched + explained { settled.has(entry) }
  prove every entry in settled { (matched + explained).has(entry) }
  pigeonhole(matched + explained, it => it, settled)
  pigeonhole(settled, it => it, matched + explained)
}
