// Measures how well the two sides of a match agree.
import ./entry { Entry }
import ./gauge_clock { GaugeClock }
import ./matches { Match }
import ./tuning { Tuning }

pub data Fit {
  released: Int,
  recorded: Int,
  // The river's flow halfway through the change, which sets the expected travel time.
  flow: Int,
  travel: Int,
  expected_travel: Int,
}

pub fn measure(found: Match, tuning: Tuning, clock: GaugeClock) -> Fit {
  changes = found.on_side(:river)
  flow = flow_during(changes, tuning)
  Fit {
    released: found.net_change(:dam),
    recorded: found.net_change(:river),
    flow,
    travel: center_of(changes, clock) - center_of(found.on_side(:dam), clock),
    expected_travel: tuning.travel_time(flow),
  }
}

// Moves that blur together act at their average time, with the larger ones counting for more.
pub fn center_of(entries: [Entry], clock: GaugeClock) -> Int {
  start = clock.time_of(entries[0])
  weight = entries.sum(entry => entry.change.abs())
  start
    + entries.sum(entry => (clock.time_of(entry) - start) * entry.change.abs()).floor_div(weight)
}

pub fn flow_during(changes: [Entry], tuning: Tuning) -> Int {
  flows = changes.filter_map(entry => (try entry.flow_after) - entry.change / 2)
  if flows.is_empty() { tuning.middle_flow() } else { flows.sum() / flows.size }
}

pub fn Fit.minutes_late(self) -> Int { @travel - @expected_travel }

pub fn Fit.size_gap(self) -> Int { (@recorded - @released).abs() }

pub fn Fit.is_on_time(self, tuning: Tuning) -> Bool {
  @minutes_late().abs() <= tuning.time_tolerance
}

pub fn sizes_agree(released: Int, recorded: Int, tuning: Tuning) -> Bool {
  released != 0 and 100 * (recorded - released).abs() <= tuning.size_percent * released.abs()
}

pub fn Fit.is_within(self, tuning: Tuning) -> Bool {
  spec slack = tuning.size_percent * @released.abs()
  claim result
    == (@released != 0
      and -tuning.time_tolerance <= @travel - @expected_travel <= tuning.time_tolerance
      and -slack <= 100 * (@recorded - @released) <= slack)

  // No tolerance lets a rise pass for a fall, or for nothing.
  claim if result { @recorded != 0 and (@recorded > 0) == (@released > 0) }

  @is_on_time(tuning) and sizes_agree(@released, @recorded, tuning)
}

pub fn needs_remark(found: Match, tuning: Tuning, clock: GaugeClock) -> Bool {
  found.remark.is_blank() and not measure(found, tuning, clock).is_within(tuning)
}
