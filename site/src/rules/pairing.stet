// A match as the return shows it, with its lines and its fit.
import ./entry { Side }
import ./fit { Fit, measure }
import ./matches { Match }
import ./statement { Line, Statement }
import ./tuning { Tuning }

pub data Pairing { found: Match, lines: List<Line>, is_confirmed: Bool, fit: Fit }

// The pairings are in the order of their first operations.
pub fn pairings_of(statement: Statement, tuning: Tuning) -> List<Pairing> {
  places = Set.of(statement.lines.map(line => line.entry))
  pairings = statement.matches.all.map(found => {
    positions = found.entries.map(entry => places.position(entry) else panic("it has no line"))
    lines = positions.sorted().map(position => statement.lines[position])
    is_confirmed = lines[0].standing == :matched
    Pairing { found, lines, is_confirmed, fit: measure(found, tuning, statement.gauge_clock) }
  })

  pairings.sorted_by(pairing => pairing.lines[0].number)
}

pub fn Pairing.title(self) -> Text { title_of(@lines) }

// Names some lines, which are in time order, as in "C2–C4 → G2".
pub fn title_of(lines: [Line]) -> Text {
  Side.all.filter_map(side => references(lines.filter(line => line.entry.side == side))).join(" → ")
}

fn references(lines: [Line]) -> Text? {
  (first, last) = (try lines.first(), try lines.last())
  if lines.size > 2 and last.number - first.number == lines.size - 1 {
    "{first.reference()}–{last.reference()}"
  } else {
    lines.map(line => line.reference()).join(", ")
  }
}
