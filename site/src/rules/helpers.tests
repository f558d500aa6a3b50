import ./entry { Entry, cumec }
import ./gauge_clock { GaugeClock }
import ./matches { Match }

// These take a time in minutes, and flows in whole m³/s.
pub fn dam(at: Int, change: Int) -> Entry {
  Entry { side: :dam, at, change: change * cumec, plant: "Unit 1" }
}

pub fn river(at: Int, change: Int, flow_after: Int? = none) -> Entry {
  var entry = Entry { side: :river, at, change: change * cumec }
  if flow_after is some(flow) { entry.flow_after = flow * cumec }
  entry
}

pub fn match_of(entries: [Entry], fast_by: Int = 0) -> Match {
  Match(entries, GaugeClock { fast_by }) catch _ { panic("the test's entries don't make a match") }
}
