// How the page read the lists before a decimal point ended a number, when it set aside a row such
// as "10:50, 41.0,120.5". Only a backup's check reads that way, to tell an old return from a
// damaged one.
import ./cells { DateOrder }
import ./commas { runs_into_digits }
import ./listing { Listing, Pasted }
import ./period { Period }
import ./rows { Fault, PastedRow, time_and_cells }

pub fn read(pasted: Pasted, period: Period) -> Listing {
  var pasted_rows = pasted.rows()
  for edit row in pasted_rows {
    if older_fault(row, pasted.date_order) is some(fault) { row.reading = :unreadable(fault) }
  }

  Listing.of(pasted_rows, period)
}

// Returns none if the row read as it does today. A row with two faults has the one that was looked
// for first.
fn older_fault(row: PastedRow, order: DateOrder) -> Fault? {
  (_, after_time) = time_and_cells(row.text, order) catch _ { return none }
  in_doubt = after_time.map(cell => runs_into_digits(cell, row.text))
  match (row.side, row.reading, in_doubt) {
    (:dam, :entry(_), [_, true, ..]) => :bad_change
    (:river, _, [true, ..]) => :bad_change
    (:river, :unreadable(:bad_change | :zero_change), _) => none
    (:river, _, [_, true, ..]) => :bad_flow
    else => none
  }
}
