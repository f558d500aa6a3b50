// How far the gauge's clock is out, and so when each entry really happened.
import time
import unicode
import ./entry { Entry, minutes_a_day }

pub const most_minutes = 180

// The figure is in minutes, and is negative for a clock that's slow.
pub data GaugeClock { fast_by: Int = 0 } where -most_minutes <= fast_by <= most_minutes

// Reads the figure as she types it, or as a spreadsheet prints it.
pub fn GaugeClock.read(typed: Str) -> GaugeClock? {
  figure = unicode.trim(typed).replace("−", "-")
  if figure.is_empty() { return GaugeClock {} }
  fast_by = try figure.to_int()
  if -most_minutes <= fast_by <= most_minutes { GaugeClock { fast_by } } else { none }
}

pub fn GaugeClock.time_of(self, entry: Entry) -> Int {
  if entry.side == :river { entry.at - @fast_by } else { entry.at }
}

// Entries of one list that share a minute stay in the order that they came in.
pub fn in_time_order(entries: [Entry], clock: GaugeClock) -> List<Entry> {
  entries.sorted_by(entry => (clock.time_of(entry), Int(entry.side)))
}

// A corrected time can be just outside the years that a time.Date holds.
pub data CalendarDay { year: Int, month: Int, day: Int }

// The calendar repeats after this.
const days_in_400_years = 146_097

pub fn day_of(at: Int) -> CalendarDay {
  days = at.floor_div(minutes_a_day)
  date = time.Date.from_day_number(days.floor_mod(days_in_400_years))
  year = date.year + 400 * days.floor_div(days_in_400_years)
  CalendarDay { year, month: date.month, day: date.day }
}
