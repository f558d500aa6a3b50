// How the return prints its times and flows, and words that more than one view uses.
import time
import ./entry { Entry, cumec, minutes_a_day }
import ./gauge_clock { GaugeClock, day_of }

pub const missed_month = "No pasted row is an entry of this month."

pub fn time_of_day(at: Int) -> Text {
  minutes = at.floor_mod(minutes_a_day)
  "{(minutes / 60).zero_pad(2)}:{(minutes % 60).zero_pad(2)}"
}

pub fn month(number: Int) -> Text { time.month_names[number - 1].first_bytes(3) }

pub fn full_date(date: time.Date) -> Text { "{date.day} {month(date.month)} {date.year}" }

fn day_and_month(at: Int) -> Text { "{day_of(at).day} {month(day_of(at).month)}" }

pub fn day_and_time(at: Int) -> Text { "{day_and_month(at)} {time_of_day(at)}" }

pub fn span(minutes: Int) -> Text {
  if minutes < 600 { "{minutes} min" } else { "{minutes / 60} h {minutes % 60} min" }
}

pub fn lateness(minutes: Int) -> Text {
  if minutes < 0 { "{span(-minutes)} early" } else { "{span(minutes)} late" }
}

// Prints a flow's size in m³/s, with one decimal place, or as many as it takes to be exact.
pub fn flow(liters: Int) -> Text {
  digits = (liters.abs() % cumec).zero_pad(3)
  "{liters.abs() / cumec}.{digits.strip_suffix("00") else digits.strip_suffix("0") else digits}"
}

pub fn change(liters: Int) -> Text {
  if liters < 0 { "−{flow(liters)}" } else { "+{flow(liters)}" }
}

pub fn detail(entry: Entry) -> Text {
  if entry.flow_after is some(after) { "flow {flow(after)}" } else { entry.plant }
}

pub fn entry(shown: Entry) -> Text {
  if shown.side == :dam { return "{shown.plant} {change(shown.change)}" }
  after = shown.flow_after else return "River {change(shown.change)}"
  "River {change(shown.change)}, to {flow(after)}"
}

pub fn date_range(entries: [Entry], gauge_clock: GaugeClock) -> Text? {
  times = entries.map(it => gauge_clock.time_of(it))
  [try times.min(), try times.max()].map(at => "{day_and_month(at)} {day_of(at).year}").join(" to ")
}

expect day_and_time(20_760 * 1440 + 65) == "3 Nov 01:05"
expect day_and_time(-1) == "31 Dec 23:59"
expect span(146) == "146 min" and span(725) == "12 h 5 min"
expect change(42_000) == "+42.0" and change(-50) == "−0.05" and flow(1205) == "1.205"
expect lateness(-20) == "20 min early"
