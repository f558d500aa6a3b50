// How the page read the lists before a decimal point ended a number, when it set aside a row such
// as "10:50, 41.0,120.5". Only a backup's check reads that way, to tell an old return from a
// damaged one.
import ./cells { DateOrder }
import ./commas { runs_into_digits }
import ./listing { Listing, Pasted }
import ./period { Period }
import ./rows { Fault, PastedRow, filled_lines, time_and_cells }

pub fn read(pasted: Pasted, period: Period) -> Listing {
  // That reading lost no row either.
  claim result.size() == filled_lines(pasted.dam.lines()) + filled_lines(pasted.river.lines())
  claim result.headings.size <= 2
  claim every row in pasted.rows() {
    result.accounts_for(as_read_then(row, pasted.date_order), period)
  }

  claim every entry in result.entries { period.covers(entry) }

  Listing.of(pasted.rows().map(row => as_read_then(row, pasted.date_order)), period)
}

fn as_read_then(row: PastedRow, order: DateOrder) -> PastedRow {
  claim (result.reading is :heading) == (row.reading is :heading)

  if row.reading is :heading { return row }
  fault = older_fault(row, order) else return row
  PastedRow { ..row, reading: :unreadable(fault) }
}

// Returns none if the row read as it does today. A row with two faults has the one that was looked
// for first.
fn older_fault(row: PastedRow, order: DateOrder) -> Fault? {
  (_, after_time) = time_and_cells(row.text, order) catch _ { return none }
  in_doubt = after_time.map(cell => runs_into_digits(cell, row.text))
  match (row.side, row.reading, in_doubt) {
    (:dam, :entry(_), [_, true, ..]) => :bad_change
    (:river, _, [true, ..]) => :bad_change
    (:river, :unreadable(:bad_change | :zero_change), _) => none
    (:river, _, [_, true, ..]) => :bad_flow
    else => none
  }
}
