// Brings a month's late operations into the next month's return, or says why it can't.
import ./entry { Entry }
import ./ledger { keeps_every_decision, keeps_notes_on_their_rows }
import ./monthly_return { Contents, Return }
import ./pairing { pairings_of }
import ./period { Period, month_of }
import ./statement { draw_up }

// The later return is signed, or has decided on these entries, which would go.
pub data Blocked { later: Return, decided: List<Entry> }

pub fn bring_forward(carried: Set<Entry>, later: Return) -> Return {
  proved require later.contents.is_for(later.contents.period)
  proved require every entry in carried {
    entry.side == :dam and later.contents.period.previous() == Period.month(month_of(entry))
  }

  claim if succeeds {
    result.contents.brought_forward() == carried and is_spared(result, later)
  }

  claim if later.contents.brought_forward() == carried { succeeds and identical(result, later) }

  // What the later month carries in its turn stays the same, so the change goes no further.
  claim if succeeds {
    result.contents.is_for(later.contents.period) and every entry: Entry {
      result.contents.copies_carried(entry) == later.contents.copies_carried(entry)
    }
  }

  // It's only refused for a change, and then only for a signature or a decision on one that came.
  claim if fails {
    was = later.contents
    was.brought_forward() != carried
      and (later.signature is not none
        or any entry in was.brought_forward() { not was.ledger.is_undecided(entry) })
  }

  contents = later.contents
  if contents.brought_forward() == carried { return later }
  entries =
    carried.union(contents.ledger.entries.filter(entry => not contents.is_brought_forward(entry)))
  prove every entry: Entry {
    entries.has(entry)
      == if contents.period.covers(entry) {
        contents.ledger.entries.has(entry)
      } else {
        carried.has(entry)
      }
  }

  decided = contents.ledger.decided_but_unlisted(entries)
  prove if not decided.is_empty() {
    contents.brought_forward().has(decided[0]) and not contents.ledger.is_undecided(decided[0])
  }

  if later.signature is not none or not decided.is_empty() { fail Blocked { later, decided } }

  var ledger = copy contents.ledger
  ledger.relist(entries)
  prove keeps_every_decision(ledger, contents.ledger)
  revised = Contents { ..contents, ledger }
  proof carries_the_same(revised, contents)
  prove every entry: Entry {
    revised.copies_carried(entry) == contents.copies_carried(entry)
  } by {
    carries_as_many(revised, contents, entry)
  }

  Return(revised)
}

// A month only carries its own entries, so what it's brought makes no difference to that.
proof fn carries_the_same(now: Contents, was: Contents) {
  require was.is_for(was.period) and keeps_notes_on_their_rows(now.ledger, was.ledger)
  require every entry: Entry {
    if was.period.covers(entry) {
      now.ledger.entries.has(entry) == was.ledger.entries.has(entry)
    }
  }

  claim every entry: Entry { now.carries(entry) == was.carries(entry) }

  prove every entry: Entry { was.period.covers(entry.row()) == was.period.covers(entry) }
  prove every entry: Entry { was.period.covers(entry) or not was.carries(entry) }
  prove every entry, _ in now.ledger.notes { was.period.covers(entry) or not now.carries(entry) }
}

proof fn carries_as_many(now: Contents, was: Contents, entry: Entry) {
  require every other: Entry { now.carries(other) == was.carries(other) }
  claim now.copies_carried(entry) == was.copies_carried(entry)

  marked = now.ledger.entries.keys().filter(it => it.row() == entry.row() and now.carries(it))
  were_marked = was.ledger.entries.keys().filter(it => it.row() == entry.row() and was.carries(it))
  prove marked.all_distinct(it => it) and were_marked.all_distinct(it => it)
  prove every it in marked { was.carries(it) and was.ledger.notes.has(it) }
  prove every it in marked { were_marked.has(it) }
  prove every it in were_marked { now.carries(it) and now.ledger.notes.has(it) }
  prove every it in were_marked { marked.has(it) }
  pigeonhole(marked, it => it, were_marked)
  pigeonhole(were_marked, it => it, marked)
}

// A signed return doesn't change at all. Another only gains or loses undecided entries of the month
// before.
pub spec fn is_spared(now: Return, was: Return) -> Bool {
  (ledger, old_ledger) = (now.contents.ledger, was.contents.ledger)
  identical(now, was)
    or (was.signature is none
      and now.signature is none
      and identical(now.contents, Contents { ..was.contents, ledger })
      and ledger.gauge_clock == old_ledger.gauge_clock
      and keeps_every_decision(ledger, old_ledger)
      and every entry: Entry {
        if was.contents.period.covers(entry) {
          ledger.entries.has(entry) == old_ledger.entries.has(entry)
        }
      })
}

pub fn Blocked.message(self) -> Text {
  contents = @later.contents
  statement = draw_up(contents.ledger, contents.tuning)
  var steps = pairings_of(statement, contents.tuning)
    .filter(pairing => pairing.found.entries.any(entry => @decided.has(entry)))
    .map(pairing => "release the match {pairing.title()}")
  for line in statement.lines {
    if line.note is not none and @decided.has(line.entry) {
      steps.push("withdraw the reason for {line.reference()}")
    }
  }

  if @later.signature is not none { steps.push("withdraw the signature") }
  month = contents.period.title()
  "That would change what's brought forward to {month}. First {steps.join(" and ")} there."
}
