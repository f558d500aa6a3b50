import ./wording

// 3 November 2026 is day 20,760.
const midnight = 20_760 * 1440

test "a time can be written in the usual ways" {
  text = each(
    "2026-11-03 18:40",
    "2026-11-03T18:40:59",
    "2026/11/3 18:40",
    "03/11/2026 18:40",
    "3.11.2026  18:40",
    "3 Nov 2026 6:40 PM",
    "03-NOV-2026 18:40",
    "3 November 2026 6:40pm",
  )
  expect read_time(text, :day_first) == midnight + 18 * 60 + 40
}

test "the order of a date matters only where it's in doubt" {
  text = each("11/03/2026 00:00", "2026-11-03 00:00", "3 Nov 2026 00:00")
  expect read_time(text, :month_first) == midnight
}

test "midnight and noon" {
  expect read_time("2026-11-03 12:05 am", :day_first) == midnight + 5
  expect read_time("2026-11-03 12:05 pm", :day_first) == midnight + 725
  expect read_time("2026-11-02 24:00", :day_first) == midnight
}

test "a time that's impossible, incomplete or in another zone isn't guessed at" {
  text = each(
    "",
    "06:40",
    "2026-11-03",
    "2026-11-31 06:40",
    "2026-11-03 24:01",
    "2026-11-03 06:60",
    "2026-11-03 6:4",
    "03/11/26 06:40",
    "2026-11-03 13:00 pm",
    "2026-11-03T06:40:00Z",
    "2026-11-03 06:40+01:00",
    "9999-12-31 24:00",
  )
  expect read_time(text, :day_first) is none
}

test "a flow is read to the liter" {
  expect read_flow("+42") == 42_000
  expect read_flow("−7,5") == -7500
  expect read_flow("-0,125") == -125
  expect read_flow("1,250.5 m³/s") == 1_250_500
  expect read_flow("4.0999999") == 4100
}

test "a flow that's in doubt isn't guessed at" {
  expect read_flow(each("", "1,250", "4O", "42 MW", "NaN", "1e3", "--4", "1.2,5", "9999999"))
    is none
}

// These days run from 1900 to 2099.
type DayNumber = Int where -25_567 <= it <= 47_481
type MinuteOfDay = Int where 0 <= it < 1440

test "any minute of any day reads back" (day_number: DayNumber, minute: MinuteOfDay) {
  date = time.Date.from_day_number(day_number)
  (hour, minutes) = (minute / 60, (minute % 60).zero_pad(2))
  half_day = "{(hour + 11) % 12 + 1}:{minutes} {if hour < 12 { "am" } else { "pm" }}"
  month = time.month_names[date.month - 1]
  at = day_number * 1440 + minute
  for time_of_day in ["{hour}:{minutes}", "{hour.zero_pad(2)}:{minutes}:59", half_day] {
    expect read_time("{date.day}/{date.month}/{date.year} {time_of_day}", :day_first) == at
    expect read_time("{date.month}/{date.day}/{date.year} {time_of_day}", :month_first) == at
    for letters in 3..=month.size {
      name = month.first_bytes(letters)
      expect read_time("{name} {date.day} {date.year} {time_of_day}", :month_first) == at
      expect read_time("{date.day} {name} {date.year} {time_of_day}", :day_first) == at
      expect read_time("{date.year} {name} {date.day} {time_of_day}", :day_first) == at
    }

    for order in DateOrder.all {
      expect read_time("{date}T{time_of_day}", order) == at
      expect read_time("{date.day} {month} {date.year} {time_of_day}", order) == at
      expect read_time(
        "{date.day}-{month.first_bytes(3).upper_ascii()}-{date.year} {time_of_day}",
        order,
      ) == at
    }
  }
}

test "any flow reads back to the liter" (flow: Flow) {
  expect read_flow(wording.change(flow)) == flow
}

test "June may come first, as May can" {
  expect read_time("June 3 2026 06:40", :month_first) == read_time("2026-06-03 06:40", :month_first)
}
