import random
import ./entry { Side }
import ./helpers { dam, river }
import ./ledger { Ledger }
import ./matches { Match }
import ./pairing { pairings_of }
import ./statement { draw_up }
import ./tuning { Tuning }

fn blocks_for(entries: [Entry]) -> List<Block> {
  statement = draw_up(Ledger(Set.of(entries)), Tuning {})
  lay_out(statement.lines, pairings_of(statement, Tuning {}))
}

expect blocks_for([]).is_empty()

test "each strand starts at the middle of its row" {
  [block] = blocks_for([dam(0, 20), dam(10, 20), dam(20, 20), river(120, 60)]) else panic("one day")
  expect block.rows.map(row => row.top) == [5, 35, 65, 90]
  expect block.ties[0].strands.map(strand => strand.level) == [20, 50, 80, 105]
  expect (block.ties[0].knot, block.height) == (92, 125)
  expect block.ties[0].pairing.title() == "C1–C3 → G1"
}

test "a match that crosses midnight keeps its two days in one block" {
  blocks = blocks_for([dam(1400, 5), river(1510, 5), river(3000, 9)])
  expect blocks.map(block => block.days.map(day => Int(day.date.day))) == [[1, 2], [3]]
}

type Slot = Int where 0 <= it <= 60

test "no rows overlap, and every line slants down" (moves: List<Slot>, rises: List<Slot>) {
  entries = moves.map(slot => dam(slot * 55, 5)) + rises.map(slot => river(slot * 55, 5))
  blocks = blocks_for(entries)
  expect blocks.sum(block => block.rows.size) == Set.of(entries).size
  for block in blocks {
    for side in Side.all {
      tops =
        block.rows.filter(row => row.line.entry.side == side).map(row => row.top) + [block.height]
      for index in 1..tops.size { expect tops[index - 1] + row_height <= tops[index] }
    }

    for tie in block.ties {
      expect tie.strands.size == tie.pairing.lines.size
      for from in tie.strands.filter(strand => strand.entry.side == :dam) {
        for to in tie.strands.filter(strand => strand.entry.side == :river) {
          expect from.level <= tie.knot < to.level
        }
      }
    }
  }
}

// Entries crowd round a midnight, and any of them may be matched by hand.
fn tangled_ledger(seed: u64) -> Ledger {
  var rng = random.new(seed)
  (count, spread) = (1 + rng.below(20), [5, 200, 3000][rng.below(3)])
  entries = List.filled_by(count, index => dam(1300 + rng.below(spread), 5 + index))
    + List.filled_by(count, index => river(1400 + rng.below(spread), 5 + index))
  var ledger = Ledger(Set.of(entries))
  for _ in 0..4 * count {
    chosen = Set.of(List.filled_by(2 + rng.below(2), _ => entries[rng.below(entries.size)]))
    found = Match(chosen.keys(), ledger.gauge_clock) catch _ { continue }
    ledger.confirm(found)
  }

  ledger
}

test "each match has one knot, between its own rows and clear of every other" (seed: u64) {
  statement = draw_up(tangled_ledger(seed), Tuning {})
  pairings = pairings_of(statement, Tuning {})
  blocks = lay_out(statement.lines, pairings)
  expect blocks.flat_map(block => block.ties.map(tie => tie.pairing.title())).sorted()
    == pairings.map(pairing => pairing.title()).sorted()

  var knots = List<Int>(), top = 0
  for block in blocks {
    for tie in block.ties {
      expect tie.strands.map(strand => strand.entry) == tie.pairing.lines.map(line => line.entry)
      expect tie.strands.all(strand => (strand.level <= tie.knot) == (strand.entry.side == :dam))
      expect knots.all(other => (top + tie.knot - other).abs() > knot_size)
      knots.push(top + tie.knot)
    }

    top += block.height
  }
}
