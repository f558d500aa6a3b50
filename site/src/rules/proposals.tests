import ./helpers { dam, river }

// With no flow given, the expected travel time is 110 minutes.
fn proposed(entries: [Entry], tuning: Tuning = Tuning {}) -> List<List<Int>> {
  propose(entries, tuning).map(found => found.entries.map(entry => Int(entry.at)))
}

test "an empty list has nothing to match" {
  expect proposed([]).is_empty() and proposed([dam(0, 5)]).is_empty()
}

test "the river's flow decides which operation is the cause" {
  expect proposed([river(150, 10, flow_after: 30), dam(80, 10), dam(0, 10)]) == [[0, 150]]
  expect proposed([river(150, 10, flow_after: 400), dam(80, 10), dam(0, 10)]) == [[80, 150]]
}

test "moves blur into one rise only if they're close enough together" {
  entries = [dam(0, 20), dam(15, 20), dam(30, 20), river(125, 58)]
  expect proposed(entries, Tuning { blur: 30 }) == [[0, 15, 30, 125]]
  expect proposed(entries, Tuning { blur: 29 }).is_empty()
}

test "one trip can arrive as two falls" {
  expect proposed([dam(0, -80), river(100, -50), river(125, -28)]) == [[0, 100, 125]]
}

test "a changeover is matched by its net change" {
  expect proposed([dam(0, -40), dam(5, 60), river(112, 21)]) == [[0, 5, 112]]
}

test "a gate test isn't hidden in its neighbor's match" {
  expect proposed([dam(0, 40), dam(20, 30), dam(25, -30), river(122, 40)]) == [[0, 122]]
}

test "the closest pair is passed over if it would strand its neighbors" {
  entries = [dam(0, 40), dam(14, 40), river(124, 40), river(138, 40)]
  expect proposed(entries) == [[0, 124], [14, 138]]
}

test "no tolerance lets the river move first" {
  wide = Tuning { fast_travel: 5, slow_travel: 5, time_tolerance: 90 }
  expect proposed([river(100, 40), dam(each(100, 101), 40)], wide).is_empty()
  expect proposed([river(100, 40), dam(99, 40)], wide) == [[99, 100]]
}

fn best_by_trying_all(candidates: [Candidate]) -> Int {
  candidates
      .map(first => {
        first.score + best_by_trying_all(candidates.filter(next => first.precedes(next)))
      })
      .max()
    else 0
}

type Slot = Int where 0 <= it <= 9
type Step = Int where 1 <= it <= 3

test "the chain scores as well as any other" (moves: [(Slot, Step); 5], rises: [(Slot, Step); 5]) {
  entries = moves.map(((slot, step)) => dam(slot * 9, step * 10))
    + rises.map(((slot, step)) => river(110 + slot * 9, step * 11))
  candidates = candidates_among(entries, Tuning {})
  chain = best_chain(candidates)
  expect chain.sum(it => it.score) == best_by_trying_all(candidates)
  expect chain.all(it => measure(it.found, Tuning {}).is_within(Tuning {}))
  for index in 1..chain.size { expect chain[index - 1].precedes(chain[index]) }
}
