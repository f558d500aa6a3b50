// One row of either list, and the units that it's measured in.
import json { Json }
import time

pub const minutes_a_day = 1440

// A reading of the station's clock, in minutes since 1970 began. It covers the years 0 to 9999.
pub type Minute = Int where -719_528 * minutes_a_day <= it < 2_932_897 * minutes_a_day

// Flows are kept in liters a second, so that their sums are exact. One m³/s is this many.
pub const cumec = 1000

// The limit is several times the Amazon in flood.
pub type Flow = Int where -1_000_000 * cumec <= it <= 1_000_000 * cumec

pub table Side | title: Str         | letter: Str {
  dam          | "Control room log" | "C"
  river        | "Gauge record"     | "G"
}

// An entry is known by all that it says, so it stays the same entry when a list is pasted again.
pub data Entry {
  side: Side,
  // The time as it was pasted, which decides its month. GaugeClock says when it really happened.
  at: Minute,
  change: Flow,
  // The turbine or gate that was moved, which only the control room's entries have.
  plant: Text = "",
  // The river's flow once the change had passed, which only the gauge's entries may have.
  flow_after: Flow? = none,
  remark: Text = "",
  // How many rows above this one say exactly the same.
  repeat: Int = 0,
} where change != 0

pub Entry is Json

// Identical rows are copies of each other, and are numbered from 0.
pub fn Entry.as_copy(self, repeat: Int) -> Entry { Entry { ..self, repeat } }

pub fn Entry.row(self) -> Entry { @as_copy(0) }

pub fn date_of(at: Minute) -> time.Date { time.Date.from_day_number(at.floor_div(minutes_a_day)) }

pub fn net_change(entries: [Entry]) -> Int { entries.sum(entry => Int(entry.change)) }
