// Brings a month's late operations into the next month's return, or says why it can't.
import ./entry { Entry }
import ./monthly_return { Contents, Return }
import ./pairing { pairings_of }
import ./statement { draw_up }

// The later return is signed, or has decided on these entries, which would go.
pub data Blocked { later: Return, decided: List<Entry> }

pub fn bring_forward(carried: Set<Entry>, later: Return) -> Return {
  contents = later.contents
  if contents.brought_forward() == carried { return later }
  entries =
    carried.union(contents.ledger.entries.filter(entry => not contents.is_brought_forward(entry)))
  decided = contents.ledger.decided_but_unlisted(entries)
  if later.signature is not none or not decided.is_empty() { fail Blocked { later, decided } }

  var ledger = copy contents.ledger
  ledger.relist(entries)
  Return(Contents { ..contents, ledger })
}

pub fn Blocked.message(self) -> Text {
  contents = @later.contents
  statement = draw_up(contents.ledger, contents.tuning)
  var steps = pairings_of(statement, contents.tuning)
    .filter(pairing => pairing.found.entries.any(entry => @decided.has(entry)))
    .map(pairing => "release the match {pairing.title()}")
  for line in statement.lines {
    if line.note is not none and @decided.has(line.entry) {
      steps.push("withdraw the reason for {line.reference()}")
    }
  }

  if @later.signature is not none { steps.push("withdraw the signature") }
  month = contents.period.title()
  "That would change what's brought forward to {month}. First {steps.join(" and ")} there."
}
