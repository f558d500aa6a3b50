import random
import ./entry { Side }
import ./helpers { dam, river }

// With no flow given, the expected travel time is 110 minutes.
fn proposed(entries: [Entry], tuning: Tuning = Tuning {}) -> List<List<Int>> {
  propose(entries, tuning, GaugeClock {}).map(found => found.entries.map(entry => Int(entry.at)))
}

test "an empty list has nothing to match" {
  expect proposed([]).is_empty() and proposed([dam(0, 5)]).is_empty()
}

test "the river's flow decides which operation is the cause" {
  expect proposed([river(150, 10, flow_after: 30), dam(80, 10), dam(0, 10)]) == [[0, 150]]
  expect proposed([river(150, 10, flow_after: 400), dam(80, 10), dam(0, 10)]) == [[80, 150]]
}

test "moves blur into one rise only if they're close enough together" {
  entries = [dam(0, 20), dam(15, 20), dam(30, 20), river(125, 58)]
  expect proposed(entries, Tuning { blur: 30 }) == [[0, 15, 30, 125]]
  expect proposed(entries, Tuning { blur: 29 }).is_empty()
}

test "one trip can arrive as two falls" {
  expect proposed([dam(0, -80), river(100, -50), river(125, -28)]) == [[0, 100, 125]]
}

test "twelve entries may count as one, and thirteen may not" {
  count = each(12, 13)
  exact = Tuning { size_percent: 1 }
  moves = List.filled_by(count, minute => dam(minute, 10)) + [river(116, 10 * count)]
  falls = [dam(0, -10 * count)] + List.filled_by(count, minute => river(104 + minute, -10))
  for entries in [moves, falls] {
    expect proposed(entries, exact).map(found => found.size) == if count == 12 { [13] } else { [] }
  }
}

test "several moves and several rises are left for the supervisor" {
  expect proposed([dam(0, 10), dam(10, 50), river(110, 30), river(120, 30)], Tuning {
    size_percent: 1,
  }).is_empty()
}

test "a changeover is matched by its net change" {
  expect proposed([dam(0, -40), dam(5, 60), river(112, 21)]) == [[0, 5, 112]]
}

test "a gate test isn't hidden in its neighbor's match" {
  expect proposed([dam(0, 40), dam(20, 30), dam(25, -30), river(122, 40)]) == [[0, 122]]
}

test "the closest pair is passed over if it would strand its neighbors" {
  entries = [dam(0, 40), dam(14, 40), river(124, 40), river(138, 40)]
  expect proposed(entries) == [[0, 124], [14, 138]]
}

test "no tolerance lets the river move first" {
  wide = Tuning { fast_travel: 5, slow_travel: 5, time_tolerance: 90 }
  expect proposed([river(100, 40), dam(each(100, 101), 40)], wide).is_empty()
  expect proposed([river(100, 40), dam(99, 40)], wide) == [[99, 100]]
}

fn best_by_trying_all(candidates: [Candidate]) -> Int {
  candidates
      .map(first => {
        first.score + best_by_trying_all(candidates.filter(next => first.precedes(next)))
      })
      .max()
    else 0
}

type Slot = Int where 0 <= it <= 9
type Step = Int where 1 <= it <= 3

test "the chain scores as well as any other" (moves: [(Slot, Step); 5], rises: [(Slot, Step); 5]) {
  rows = moves.map(((slot, step)) => dam(slot * 9, step * 10))
    + rises.map(((slot, step)) => river(110 + slot * 9, step * 11))
  entries = List.filled_by(rows.size, repeat => Entry { ..rows[repeat], repeat })
  candidates = candidates_among(entries, Tuning {}, GaugeClock {})
  chain = best_chain(candidates)
  expect chain.sum(it => it.score) == best_by_trying_all(candidates)
  expect chain.all(it => measure(it.found, Tuning {}, GaugeClock {}).is_within(Tuning {}))
  for index in 1..chain.size { expect chain[index - 1].precedes(chain[index]) }
}

// What follows is a slow, plain version of the search, which shares none of its code.
data Group { first: Int, last: Int, entries: List<Entry> }
data Choice { moves: Group, changes: Group, score: Int }

fn total(entries: [Entry]) -> Int { entries.sum(entry => Int(entry.change)) }

fn average_time(entries: [Entry]) -> Int {
  entries.sum(entry => entry.at * entry.change.abs()) / entries.sum(entry => entry.change.abs())
}

fn groups_in(entries: [Entry], tuning: Tuning) -> List<Group> {
  var groups = List<Group>()
  for first in 0..entries.size {
    for last in first..entries.size {
      part = entries[first..last + 1]
      ends = List.filled_by(part.size, cut => [total(part[..cut + 1]), total(part[cut..])])
      if entries[last].at - entries[first].at <= tuning.blur and not ends.any(it => it.has(0)) {
        groups.push(Group { first, last, entries: part })
      }
    }
  }

  groups
}

fn plain_score(moves: [Entry], changes: [Entry], tuning: Tuning) -> Int? {
  if moves.size > 1 and changes.size > 1 { return none }
  if moves.any(move => changes.any(change => change.at <= move.at)) { return none }

  (low, high) = (tuning.low_flow * 1000, tuning.high_flow * 1000)
  flows = changes.filter_map(change => change.flow_after.map(after => after - change.change / 2))
  flow = if flows.is_empty() {
    (low + high) / 2
  } else {
    (flows.sum() / flows.size).clamp(low, high)
  }

  travel =
    tuning.slow_travel - (tuning.slow_travel - tuning.fast_travel) * (flow - low) / (high - low)

  time_off = (average_time(changes) - average_time(moves) - travel).abs()
  size_off = 100 * (total(changes) - total(moves)).abs()
  size_allowed = tuning.size_percent * total(moves).abs()
  if time_off > tuning.time_tolerance or size_off > size_allowed { return none }
  1000
    - 300 * time_off / tuning.time_tolerance
    - 300 * size_off / size_allowed
    - 20 * (moves.size + changes.size - 2)
}

fn follows(later: Choice, earlier: Choice) -> Bool {
  later.moves.first > earlier.moves.last and later.changes.first > earlier.changes.last
}

fn best_total(choices: [Choice]) -> Int {
  totals = choices.map(first => first.score + best_total(choices.filter(it => follows(it, first))))
  totals.max() else 0
}

// Times go in fives and sizes in tens, so that ties and exact limits come up often.
fn draw_list(edit rng: random.Rng, side: Side) -> List<Entry> {
  var entries = List<Entry>()
  for repeat in 0..rng.below(8) {
    (at, change) = (5 * rng.below(24), [-20, -10, 10, 10, 20, 30][rng.below(6)])
    flow_after: Int? = if rng.below(3) == 0 { none } else { 30 + 50 * rng.below(8) }
    entry = if side == :dam {
      dam(at, change)
    } else {
      river(30 + at, change, flow_after: flow_after)
    }

    entries.push(Entry { ..entry, repeat })
  }

  entries
}

test "the proposals are the best that a plain search finds, under any tuning and clock" (
  seed: u64,
) {
  var rng = random.new(seed)
  for _ in 0..20 {
    tuning = Tuning {
      fast_travel: 5 + 5 * rng.below(6),
      slow_travel: 30 + 5 * rng.below(6),
      time_tolerance: 5 + 5 * rng.below(8),
      size_percent: 5 + 5 * rng.below(10),
      blur: 5 * rng.below(12),
    }

    (log, record) = (draw_list(edit rng, :dam), draw_list(edit rng, :river))
    for fast_by in [0, rng.below(361) - 180] { compare_searches(log, record, tuning, fast_by) }
  }
}

fn as_logged(record: [Entry], fast_by: Int) -> List<Entry> {
  record.map(entry => Entry { ..entry, at: entry.at + fast_by })
}

// The plain search is given the true times, and the real one those that the gauge's clock showed.
fn compare_searches(log: [Entry], record: [Entry], tuning: Tuning, fast_by: Int) {
  var choices = Map<List<Entry>, Choice>()
  for moves in groups_in(log.sorted_by(entry => entry.at), tuning) {
    for changes in groups_in(record.sorted_by(entry => entry.at), tuning) {
      score = plain_score(moves.entries, changes.entries, tuning) else continue
      choices[moves.entries + as_logged(changes.entries, fast_by)] = Choice {
        moves,
        changes,
        score,
      }
    }
  }

  (pasted, clock) = (as_logged(record, fast_by) + log, GaugeClock { fast_by })
  candidates = candidates_among(pasted, tuning, clock)
  expect Set.of(candidates.map(it => it.found.entries)) == Set.of(choices.keys())
  chain = propose(pasted, tuning, clock).map(found => choices[found.entries])
  for index in 1..chain.size { expect follows(chain[index], chain[index - 1]) }
  expect chain.sum(choice => choice.score) == best_total(choices.values())
}
