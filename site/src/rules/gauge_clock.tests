import ./entry { Minute }
import ./helpers { dam, river }
import ./hints { hint_for }
import ./layout { lay_out }
import ./ledger { Ledger }
import ./pairing { pairings_of }
import ./statement { draw_up }
import ./tuning { Tuning }
import ./wording

test "a figure is a whole number from -180 to 180, or blank" {
  for fast_by in -180..=180 {
    expect GaugeClock.read("{fast_by}") == GaugeClock { fast_by }
  }

  for (typed, fast_by) in [("", 0), (" ", 0), (" +60 ", 60), ("−45", -45)] {
    expect GaugeClock.read(typed) == GaugeClock { fast_by }
  }

  for typed in ["181", "-181", "1.5", "1,5", "an hour", "60 min", "1e2", "1_0", "-", "--5", "6 0"] {
    expect GaugeClock.read(typed) is none
  }

  expect GaugeClock.read(each("-9223372036854775808", "99999999999999999999")) is none
}

test "a time falls on its calendar day" (at: Minute) {
  date = entry.date_of(at)
  expect day_of(at) == CalendarDay { year: date.year, month: date.month, day: date.day }
}

test "a corrected time can be beyond either end of the calendar" {
  (first, last) = (river(-719_528 * minutes_a_day, 5), river(2_932_897 * minutes_a_day - 1, 5))
  expect wording.date_range([first, last], GaugeClock { fast_by: 1 }) == "31 Dec -1 to 31 Dec 9999"
  expect wording.date_range([first, last], GaugeClock { fast_by: -1 }) == "1 Jan 0 to 1 Jan 10000"
}

// Everything that's worked out from the times, for a gauge whose clock was this many minutes fast.
fn workings(happened: [Entry], fast_by: Int) -> List<Text> {
  pasted =
    happened.map(it => if it.side == :river { Entry { ..it, at: it.at + fast_by } } else { it })
  var ledger = Ledger(Set.of(pasted))
  clock = GaugeClock { fast_by }
  ledger.set_gauge_clock(clock)
  statement = draw_up(ledger, Tuning {})

  var said = List<Text>()
  for block in lay_out(statement.lines, pairings_of(statement, Tuning {})) {
    for day in block.days {
      said.push("Day {day.date.day} at {day.top} of {block.height}")
    }

    for tie in block.ties {
      said.push("{tie.pairing.title()} {tie.pairing.fit.travel} {tie.knot}")
    }

    for row in block.rows {
      line = row.line
      hint = hint_for(line, statement.lines, Tuning {}, clock) else ""
      said.push("{line.reference()} {line.at} {line.exception else 0} {row.top} {hint}")
    }
  }

  said
}

type Slot = Int where 0 <= it <= 60
type Tens = Int where 1 <= it <= 3

// The entries lie on either side of a midnight.
test "correcting the clock is as good as retyping every row" (
  moves: [(Slot, Tens); 5],
  rises: [(Slot, Tens); 5],
  clock: GaugeClock,
) {
  happened = moves.map(((slot, tens)) => dam(1100 + 10 * slot, 10 * tens))
    + rises.map(((slot, tens)) => river(1100 + 10 * slot, 10 * tens))
  expect workings(happened, clock.fast_by) == workings(happened, 0)
}
