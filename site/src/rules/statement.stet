// Where every entry stands, once the proposals are laid beside the supervisor's decisions.
import ./entry { Entry, Side }
import ./fit { measure }
import ./gauge_clock { GaugeClock, in_time_order }
import ./ledger { Ledger }
import ./matches { Match, Matches, dam_comes_first }
import ./note { Note }
import ./proposals { propose }
import ./tuning { Tuning }

// The last three are the ways of being open. A proposal isn't a match until it's confirmed.
pub table Standing | label: Str    | is_exception: Bool {
  matched          | "Matched"     | false
  explained        | "Explained"   | true
  proposed         | "Proposed"    | false
  queried          | "Queried"     | true
  unexplained      | "Unexplained" | true
}

// `at` is the entry's corrected time, `number` is its place in its own list, and `exception` is its
// place among the exceptions.
pub data Line {
  entry: Entry,
  at: Int,
  standing: Standing,
  note: Note?,
  number: Int,
  exception: Int?,
}

pub data Statement { lines: List<Line>, matches: Matches, gauge_clock: GaugeClock }

pub data Tally {
  entries: Int,
  matched: Int,
  explained: Int,
  proposed: Int,
  queried: Int,
  unexplained: Int,
}

pub fn draw_up(ledger: Ledger, tuning: Tuning) -> Statement {
  // Whatever the tuning, the confirmed matches are there, and just their entries count as matched.
  claim every found in ledger.confirmed.all { result.matches.all.has(found) }
  claim every line in result.lines {
    (line.standing == :matched) == ledger.confirmed.has_entry(line.entry)
  }

  // Any other match is within this tuning's tolerance.
  claim every found in result.matches.all {
    ledger.confirmed.all.has(found) or measure(found, tuning, ledger.gauge_clock).is_within(tuning)
  }

  // A river change is moved by the gauge clock's figure, and an operation isn't.
  claim result.gauge_clock == ledger.gauge_clock
  claim every line in result.lines {
    line.at
      == line.entry.at - if line.entry.side == :river { ledger.gauge_clock.fast_by } else { 0 }
  }

  // No river change is matched to an operation that came after it, even in a proposal.
  claim every found in result.matches.all { dam_comes_first(found.entries, ledger.gauge_clock) }

  // No match has an entry that isn't in the lists.
  claim every found in result.matches.all {
    every entry in found.entries { ledger.entries.has(entry) }
  }

  // No proposal takes an entry that has a note, and the note alone says whether it's explained.
  claim every entry, _ in ledger.notes { not result.matches.has_entry(entry) }
  claim every line in result.lines {
    (line.standing == :explained)
      == (ledger.notes.get(line.entry) is some(note) and note.explains(line.entry.side))
  }

  // The exceptions are just the entries that are in no match, and each has its own note.
  claim every line in result.lines {
    line.standing.is_exception == not result.matches.has_entry(line.entry)
  }

  claim every line in result.lines { line.note == ledger.notes.get(line.entry) }

  // Each entry of either list has exactly one line.
  claim is_permutation(result.lines.map(line => line.entry), ledger.entries.keys())
  claim every index in 1..result.lines.size { result.lines[index - 1].at <= result.lines[index].at }

  claim are_numbered(result.lines)

  undecided = ledger.entries.keys().filter(entry => ledger.is_undecided(entry))
  matches = admit(propose(undecided, tuning, ledger.gauge_clock), ledger)
  lines = lines_of(in_time_order(ledger.entries.keys(), ledger.gauge_clock), ledger, matches)
  Statement { lines, matches, gauge_clock: ledger.gauge_clock }
}

// Each list counts from 1 with no gaps or repeats, and so do the exceptions.
pub spec fn are_numbered(lines: [Line]) -> Bool {
  every index in 0..lines.size {
    (line, above) = (lines[index], lines[..index])
    line.number == 1 + above.count(it => it.entry.side == line.entry.side)
      and (line.exception is not none) == line.standing.is_exception
      and if line.exception is some(number) {
        number == 1 + above.count(it => it.standing.is_exception)
      }
  }
}

// The search isn't proved, so a proposal only gets in if all of its entries are free.
fn admit(proposals: [Match], ledger: Ledger) -> Matches {
  claim every found in ledger.confirmed.all { result.all.has(found) }
  claim every entry, _ in ledger.notes { not result.has_entry(entry) }
  claim every found in result.all { ledger.confirmed.all.has(found) or proposals.has(found) }
  claim every found in result.all {
    every entry in found.entries { ledger.entries.has(entry) }
  }

  var matches = ledger.confirmed
  for proposal in proposals {
    if proposal.entries.all(entry => ledger.is_undecided(entry)) { _ = matches.add(proposal) }
  }

  matches
}

fn lines_of(entries: [Entry], ledger: Ledger, matches: Matches) -> List<Line> {
  claim result.map(line => line.entry) == entries
  claim every line in result { line.standing == standing_of(line.entry, ledger, matches) }
  claim every line in result { line.note == ledger.notes.get(line.entry) }
  claim every line in result { line.at == ledger.gauge_clock.time_of(line.entry) }
  claim are_numbered(result)

  var lines = List<Line>(), numbers = [0, 0], exceptions = 0
  for entry in entries {
    invariant numbers[0] == lines.count(it => it.entry.side == :dam)
    invariant numbers[1] == lines.count(it => it.entry.side == :river)
    invariant exceptions == lines.count(it => it.standing.is_exception)

    standing = standing_of(entry, ledger, matches)
    numbers[Int(entry.side)] += 1
    if standing.is_exception { exceptions += 1 }
    lines.push(Line {
      entry,
      at: ledger.gauge_clock.time_of(entry),
      standing,
      note: ledger.notes.get(entry),
      number: numbers[Int(entry.side)],
      exception: if standing.is_exception { exceptions } else { none },
    })
  }

  lines
}

fn standing_of(entry: Entry, ledger: Ledger, matches: Matches) -> Standing {
  if ledger.confirmed.has_entry(entry) { return :matched }
  if matches.has_entry(entry) { return :proposed }
  note = ledger.notes.get(entry) else return :unexplained
  if note.explains(entry.side) { return :explained }
  if note.reason.is_query { :queried } else { :unexplained }
}

pub fn Line.reference(self) -> Text { "{@entry.side.letter}{@number}" }

pub fn Line.lacks_remark(self) -> Bool { @note is some(note) and note.lacks_remark(@entry.side) }

pub fn Tally.open(self) -> Int { @proposed + @queried + @unexplained }

pub fn Statement.tally(self, side: Side) -> Tally {
  claim result.matched + result.explained + result.open() == result.entries
  claim result.open() == @lines.count(line => {
    line.entry.side == side and line.standing != :matched and line.standing != :explained
  })

  claim result.matched
    == @lines.count(line => line.entry.side == side and line.standing == :matched)
  claim result.entries == @lines.count(line => line.entry.side == side)

  Tally {
    entries: @lines.count(line => line.entry.side == side),
    matched: @count(side, :matched),
    explained: @count(side, :explained),
    proposed: @count(side, :proposed),
    queried: @count(side, :queried),
    unexplained: @count(side, :unexplained),
  }
}

fn Statement.count(self, side: Side, standing: Standing) -> Int {
  @lines.count(line => line.entry.side == side and line.standing == standing)
}

// The account's figures are counts of the ledger's own entries, so no tuning can change them.
pub proof fn the_account_is_the_ledgers(ledger: Ledger, tuning: Tuning, side: Side) {
  require draw_up(ledger, tuning) returns _

  spec statement = draw_up(ledger, tuning)
  spec tally = statement.tally(side)
  spec entries = ledger.entries.keys()
  claim tally.entries == entries.count(entry => entry.side == side)
  claim tally.matched
    == entries.count(entry => entry.side == side and ledger.confirmed.has_entry(entry))
  claim tally.explained == entries.count(entry => {
    entry.side == side and ledger.notes.get(entry) is some(note) and note.explains(entry.side)
  })

  lines = statement.lines
  counts_agree(lines, entries, line => line.entry.side == side, entry => entry.side == side)
  counts_agree(
    lines,
    entries,
    line => line.entry.side == side and line.standing == :matched,
    entry => entry.side == side and ledger.confirmed.has_entry(entry),
  )
  counts_agree(
    lines,
    entries,
    line => line.entry.side == side and line.standing == :explained,
    entry => entry.side == side
      and ledger.notes.get(entry) is some(note)
      and note.explains(entry.side),
  )
}

proof fn counts_agree(
  lines: [Line],
  entries: [Entry],
  by_line: fn(Line) -> Bool,
  by_entry: fn(Entry) -> Bool,
) {
  require is_permutation(lines.map(line => line.entry), entries)
  require every line in lines { by_line(line) == by_entry(line.entry) }
  claim lines.count(by_line) == entries.count(by_entry)

  prove lines.map(line => line.entry).count(by_entry) == entries.count(by_entry)
}
