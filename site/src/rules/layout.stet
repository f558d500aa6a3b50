// Places the rows of the facing columns, and the lines between them. All lengths are in pixels.
//
// Both columns share one scale of time, with the quiet spells cut short. So every line slants
// downward, and slow water slants more than fast.
import ./entry { Entry }
import ./gauge_clock { CalendarDay, day_of }
import ./pairing { Pairing }
import ./statement { Line }

pub const row_height = 30
pub const knot_size = 24  // As columns.css draws it.
const minutes_a_pixel = 4
const longest_drop = 42
const day_margin = 5

pub data Row { line: Line, top: Int }
pub data Day { date: CalendarDay, top: Int }

// A match is drawn as a strand from each of its rows to a knot between the columns.
pub data Strand { entry: Entry, level: Int }
pub data Tie { pairing: Pairing, knot: Int, strands: List<Strand> }

// One day, or several that matches join together. A printout breaks between blocks.
pub data Block { days: List<Day>, rows: List<Row>, ties: List<Tie>, height: Int }

// No knot touches another, however the matches cross.
spec fn knots_are_apart(ties: [Tie]) -> Bool {
  every later in 0..ties.size {
    every earlier in 0..later { (ties[later].knot - ties[earlier].knot).abs() > knot_size }
  }
}

pub fn lay_out(lines: [Line], pairings: [Pairing]) -> List<Block> {
  claim every block in result { knots_are_apart(block.ties) }

  by_first_entry = Map.of(pairings, pairing => (pairing.lines[0].entry, pairing))
  var blocks = List<Block>(), inside = List<Pairing>(), start = 0
  for index, line in lines {
    if by_first_entry.get(line.entry) is some(pairing) { inside.push(pairing) }
    if lines.get(index + 1) is some(next) and is_joined(line, next, inside) { continue }
    blocks.push(block_of(lines[start..index + 1], inside))
    inside.clear()
    start = index + 1
  }

  blocks
}

fn is_joined(line: Line, next: Line, begun: [Pairing]) -> Bool {
  day_of(line.at) == day_of(next.at)
    or begun.any(pairing => pairing.lines.any(it => it.at >= next.at))
}

fn block_of(lines: [Line], pairings: [Pairing]) -> Block {
  var days = List<Day>(), rows = List<Row>(), bottoms = [0, 0], height = 0
  for line in lines {
    (date, column) = (day_of(line.at), Int(line.entry.side))
    var top = height + day_margin
    if rows.last() is some(above) and day_of(above.line.at) == date {
      top = max(above.top + drop(line.at - above.line.at), bottoms[column])
    } else {
      days.push(Day { date, top: height })
    }

    rows.push(Row { line, top })
    bottoms[column] = top + row_height
    height = top + row_height + day_margin
  }

  Block { days, rows, ties: spaced_out(pairings.map(pairing => tie_for(pairing, rows))), height }
}

fn drop(minutes: Int) -> Int { min(minutes.ceil_div(minutes_a_pixel), longest_drop) }

fn tie_for(pairing: Pairing, rows: [Row]) -> Tie {
  strands = rows
    .filter(row => pairing.found.entries.has(row.line.entry))
    .map(row => Strand { entry: row.line.entry, level: row.top + row_height / 2 })

  turn = turn_of(strands)
  Tie { pairing, knot: (strands[turn - 1].level + strands[turn].level) / 2, strands }
}

// The strands are in time order, so the knot goes between the dam's last and the river's first.
fn turn_of(strands: [Strand]) -> Int { strands.count(strand => strand.entry.side == :dam) }

// Where matches cross, their knots go a row apart, in the order of their first river changes. Those
// are at least a row apart too, so no knot is pushed below its own.
fn spaced_out(take ties: List<Tie>) -> List<Tie> {
  claim knots_are_apart(result)

  ties.sort_by(tie => tie.strands[turn_of(tie.strands)].level)
  for index in 1..ties.size {
    invariant every later in 0..index {
      every earlier in 0..later { ties[earlier].knot + row_height <= ties[later].knot }
    }

    ties[index].knot = max(ties[index].knot, ties[index - 1].knot + row_height)
  }

  ties
}
