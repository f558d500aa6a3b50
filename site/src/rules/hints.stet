// Suggests why an entry may have been left over. A hint decides nothing.
import ./fit { measure, sizes_agree }
import ./gauge_clock { GaugeClock }
import ./matches { Match }
import ./statement { Line }
import ./tuning { Tuning }
import ./wording

pub fn hint_for(line: Line, lines: [Line], tuning: Tuning, clock: GaugeClock) -> Text? {
  if line.standing is not :unexplained | :queried { return none }
  entry = line.entry
  if entry.repeat > 0 { return "It repeats another row exactly." }

  nearby = leftovers_near(line, lines, 2 * tuning.slow_travel + tuning.time_tolerance)
  if nearby.filter_map(other => good_fit(line, other, tuning, clock)).first() is some(hint) {
    return hint
  }

  for other in nearby {
    if compare(line, other, tuning, clock) is some(hint) { return hint }
  }

  last_change = try lines.last_where(it => it.entry.side == :river)
  if last_change.at < line.at { "The gauge's list ends before this." } else { none }
}

// The nearest comes first.
fn leftovers_near(line: Line, lines: [Line], minutes: Int) -> List<Line> {
  at = line.at
  from = lines.partition_point(it => it.at < at - minutes)
  to = lines.partition_point(it => it.at <= at + minutes)
  leftovers = lines[from..to].filter(it => it.standing.is_exception and it != line)
  leftovers.sorted_by(it => (it.at - at).abs())
}

// A pair that fits isn't proposed if either has a reason, or if it would cross a proposal.
fn good_fit(line: Line, other: Line, tuning: Tuning, clock: GaugeClock) -> Text? {
  found = Match([line.entry, other.entry], clock) catch _ { return none }
  if not measure(found, tuning, clock).is_within(tuning) { return none }
  names = [line.reference(), other.reference()].sorted().join(" and ")
  "{names} agree in time and size. Tick both to match them."
}

fn compare(line: Line, other: Line, tuning: Tuning, clock: GaugeClock) -> Text? {
  match (line.entry.side, other.entry.side) {
    (:dam, :river) => near_miss(line, other, tuning, clock)
    (:river, :dam) => near_miss(other, line, tuning, clock)
    (:dam, :dam) => reversal(line, other, tuning)
    (:river, :river) => none
  }
}

fn reversal(line: Line, other: Line, tuning: Tuning) -> Text? {
  apart = (line.at - other.at).abs()
  if line.entry.change != -other.entry.change or apart > tuning.blur { return none }
  "It cancels out with {other.reference()}, {wording.span(apart)} away."
}

fn near_miss(operation: Line, change: Line, tuning: Tuning, clock: GaugeClock) -> Text? {
  names = "{operation.reference()} and {change.reference()}"
  is_right_size = sizes_agree(operation.entry.change, change.entry.change, tuning)
  found = Match([operation.entry, change.entry], clock) catch _ {
    return if is_right_size { "{names} agree in size, but the river moved first." } else { none }
  }

  fit = measure(found, tuning, clock)
  if is_right_size and not fit.is_on_time(tuning) {
    return "{names} agree in size, but the water was {wording.lateness(fit.minutes_late())}."
  }

  is_same_way = (fit.released > 0) == (fit.recorded > 0)
  if is_right_size or not is_same_way or not fit.is_on_time(tuning) { return none }
  "{names} agree in time, but differ by {(100 * fit.size_gap()).ceil_div(fit.released.abs())}%."
}
