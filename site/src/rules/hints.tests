import ./entry { Entry }
import ./helpers { dam, river }
import ./ledger { Ledger }
import ./statement { draw_up }

// Returns the first entry's hint. With no flow given, the expected travel time is 110 minutes.
fn hint(entries: [Entry]) -> Text? {
  lines = draw_up(Ledger(Set.of(entries)), Tuning {}).lines
  hint_for(try lines.first_where(line => line.entry == entries[0]), lines, Tuning {}, GaugeClock {})
}

test "a near miss is looked for up to twice the slowest travel time, and the tolerance" {
  late = "C1 and G1 agree in size, but the water was 205 min late."
  expect hint([dam(0, 40), river(315, 40)]) == late and hint([river(315, 40), dam(0, 40)]) == late
  expect hint([dam(0, 40), river(316, 40)]) is none and hint([river(316, 40), dam(0, 40)]) is none
}

test "the nearest of two near misses is the one that's named" {
  expect hint([river(300, 40), dam(0, 40), dam(250, 40)])
    == "C2 and G1 agree in size, but the water was 60 min early."
}

test "a fall isn't a near miss for a rise, and nor is an entry that has a match" {
  expect hint([dam(0, 40), river(110, -40)]) is none
  expect hint([dam(0, 40), dam(100, 40), river(210, 40)]) is none
}

test "two moves cancel out only if they're equal, opposite and within the blur" {
  last = river(9000, 1)
  expect hint([dam(0, 12), dam(45, -12), last]) == "It cancels out with C2, 45 min away."
  expect hint([dam(0, 12), each(dam(46, -12), dam(45, -11), dam(45, 12)), last]) is none
}

type Slot = Int where 0 <= it <= 9
type Tens = Int where 1 <= it <= 3

test "an open exception that fits another is told so" (
  moves: [(Slot, Tens); 3],
  rises: [(Slot, Tens, Bool); 3],
) {
  operations = moves.map(((slot, tens)) => dam(5 * slot, 10 * tens))
  changes = rises.map(((slot, tens, _)) => river(110 + 5 * slot, 10 * tens))
  var ledger = Ledger(Set.of(operations + changes))
  for index, change in changes {
    if rises[index].2 { ledger.set_reason(change, :unlogged) }
  }

  lines = draw_up(ledger, Tuning {}).lines
  exceptions = lines.filter(line => line.standing.is_exception)
  for line in exceptions {
    due = line.entry.at + if line.entry.side == :dam { 110 } else { -110 }
    fits =
      exceptions.any(it => it.entry.change == line.entry.change and (it.entry.at - due).abs() <= 15)
    said = hint_for(line, lines, Tuning {}, GaugeClock {}) else ""
    expect said.contains("agree in time and size") == fits
  }
}
