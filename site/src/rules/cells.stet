// Reads times and flows as loggers and spreadsheets write them.
import time
import ./commas { without_comma }
import ./entry { Flow, Minute, cumec, minutes_a_day }

pub table DateOrder | label: Str {
  day_first         | "3 November (day first)"
  month_first       | "March 11 (month first)"
}

const flow_units: List<Text> = ["m³/s", "m3/s", "cumecs"]

// Reads a date and then a time, such as "2026-11-03 06:40" or "3 Nov 2026 6:40 pm".
pub fn read_time(text: Str, order: DateOrder) -> Minute? {
  colon = try text.find(':')
  gap = try text.bytes[..colon].find_last_where(byte => byte is ' ' | 'T')
  date = try read_date(try text.slice(0, gap), order)
  Minute.of(
    date.day_number() * minutes_a_day + try read_time_of_day(try text.slice(gap + 1, text.size))
  )
}

fn read_date(text: Str, order: DateOrder) -> time.Date? {
  spaced = text.replace("-", " ").replace("/", " ").replace(".", " ")
  [first, second, third] = spaced.words().list() else return none
  if first.size == 4 and first[0].is_digit() { return date_from(first, second, third) }
  if order == :month_first and second.to_int() is not none {
    return date_from(third, first, second)
  }

  date_from(third, second, first)
}

// A year needs all four digits, since 26-11-03 could be any of three dates.
fn date_from(year: Str, month: Str, day: Str) -> time.Date? {
  if year.size != 4 { return none }
  time.Date.of(try year.parse_digits(10), try read_month(month), try day.parse_digits(10))
}

fn read_month(text: Str) -> Int? {
  if text.size < 3 { return text.parse_digits(10) }
  1 + try time.month_names.find_where(name => name.lower_ascii().starts_with(text.lower_ascii()))
}

// Returns the minutes since midnight, without any seconds.
fn read_time_of_day(text: Str) -> Int? {
  lower = text.lower_ascii()
  if lower.strip_suffix("am") is some(digits) { return read_half_day(digits) }
  if lower.strip_suffix("pm") is some(digits) { return 12 * 60 + try read_half_day(digits) }
  read_whole_day(lower)
}

fn read_half_day(text: Str) -> Int? {
  minutes = try read_whole_day(text.trim())
  if 60 <= minutes < 13 * 60 { minutes % (12 * 60) } else { none }
}

// Loggers write the end of a day as 24:00.
fn read_whole_day(text: Str) -> Int? {
  (hours, some(rest)) = text.cut(':') else return none
  (minutes, seconds) = rest.cut(':')
  if hours.size > 2 or read_sixtieths(seconds else "00") is none { return none }
  total = 60 * (try hours.parse_digits(10)) + try read_sixtieths(minutes)
  if total <= minutes_a_day { total } else { none }
}

fn read_sixtieths(text: Str) -> Int? {
  number = try text.parse_digits(10)
  if text.size == 2 and number < 60 { number } else { none }
}

// Reads a number of m³/s, such as "+42", "−7,5" or "1,250.0 m³/s", to the nearest liter.
pub fn read_flow(text: Str) -> Flow? {
  bare = flow_units.filter_map(unit => text.strip_suffix(unit)).first() else text
  plain = try without_comma(bare.trim().replace("−", "-"))
  if not plain.bytes.all(byte => byte is '0'..='9' | '+' | '-' | '.') { return none }
  Flow.of(try ((try plain.to_float()) * F64(cumec)).round().to_int())
}
