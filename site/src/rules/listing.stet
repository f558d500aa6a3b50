// Accounts for every row of the two pasted lists: as an entry, as a heading, or set aside because
// it can't be read or is dated outside the month.
import json { Json }
import ./cells { DateOrder }
import ./entry { Entry, Side }
import ./period { Period }
import ./rows { Fault, PastedRow, filled_lines, is_heading, read_row, rows_in }

pub data Pasted { dam: Text = "", river: Text = "", date_order: DateOrder = :day_first }
pub Pasted is Json

pub data Unreadable { side: Side, line_number: Int, text: Text, fault: Fault }

pub data Outside { side: Side, line_number: Int, text: Text }

pub data Heading { side: Side, text: Text }

pub data Listing {
  entries: Set<Entry> = Set(),
  unreadable: List<Unreadable> = [],
  outside: List<Outside> = [],
  headings: List<Heading> = [],
}

pub fn Pasted.rows(self) -> List<PastedRow> {
  rows_in(:dam, @dam, @date_order) + rows_in(:river, @river, @date_order)
}

pub fn Pasted.read(self, period: Period) -> Listing {
  // No row is lost, even one that says the same as another, and each list has one heading at most.
  claim result.size() == filled_lines(@dam.lines()) + filled_lines(@river.lines())
  claim result.headings.size <= 2
  claim keeps_heading(result.headings, :dam, @dam.lines())
  claim keeps_heading(result.headings, :river, @river.lines())
  claim has_every_row(result, :dam, @dam.lines(), @date_order, period)
  claim has_every_row(result, :river, @river.lines(), @date_order, period)
  claim every entry in result.entries { period.covers(entry) }

  Listing.of(@rows(), period)
}

pub spec fn Listing.size(self) -> Int {
  @entries.size + @unreadable.size + @outside.size + @headings.size
}

// A row that can be read, and is of this period, is an entry. Any other is shown as it was pasted,
// unless it's the heading.
pub spec fn has_every_row(
  listing: Listing,
  side: Side,
  lines: [Str],
  order: DateOrder,
  period: Period,
) -> Bool {
  every index in 0..lines.size {
    line = lines[index]
    if line.is_blank() or (is_heading(line) and filled_lines(lines[..index]) == 0) {
      true
    } else if read_row(side, line, order) returns entry {
      if period.covers(entry) {
        entry.side == side and listing.entries.has(entry)
      } else {
        any row in listing.outside {
          row.side == side and row.line_number == index + 1 and row.text == line
        }
      }
    } else {
      any row in listing.unreadable {
        row.side == side and row.line_number == index + 1 and row.text == line
      }
    }
  }
}

// Taking a row for a heading is a guess, so its words are kept for the return to show.
spec fn keeps_heading(headings: [Heading], side: Side, lines: [Str]) -> Bool {
  every index in 0..lines.size {
    line = lines[index]
    if not line.is_blank() and is_heading(line) and filled_lines(lines[..index]) == 0 {
      any heading in headings { heading.side == side and heading.text == line }
    }
  }
}

pub fn Listing.of(take rows: List<PastedRow>, period: Period) -> Listing {
  claim result.size() == (old rows).size
  claim result.headings.size == (old rows).count(row => row.reading is :heading)
  claim every row in old rows { result.accounts_for(row, period) }
  claim every entry in result.entries { period.covers(entry) }

  var listing = Listing {}
  for row in take rows {
    (side, line_number, text) = (row.side, row.line_number, row.text)
    match take row.reading {
      :heading => listing.headings.push(Heading { side, text })
      :entry(entry) if period.covers(entry) => listing.add_entry(entry)
      :entry(_) => listing.outside.push(Outside { side, line_number, text })
      :unreadable(fault) => listing.unreadable.push(Unreadable { side, line_number, text, fault })
    }
  }

  listing
}

pub spec fn Listing.accounts_for(self, row: PastedRow, period: Period) -> Bool {
  match row.reading {
    :heading => any it in @headings { it.side == row.side and it.text == row.text }
    :entry(entry) if period.covers(entry) => @entries.has(entry)
    :entry(_) => any it in @outside {
      it.side == row.side and it.line_number == row.line_number and it.text == row.text
    }
    :unreadable(_) => any it in @unreadable {
      it.side == row.side and it.line_number == row.line_number and it.text == row.text
    }
  }
}

fn Listing.add_entry(edit self, take entry: Entry) {
  claim @entries.has(old entry) and @entries.size == old @entries.size + 1
  claim every other in old @entries { @entries.has(other) }
  claim every other in @entries { other.at == old entry.at or (old @entries).has(other) }
  claim identical(self, Listing { ..old self, entries: @entries })

  while @entries.has(entry) {
    invariant entry == old entry or @entries.has(old entry)

    entry.repeat += 1
  }

  @entries.add(entry)
}
