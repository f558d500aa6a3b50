// Proposes matches among the entries that the supervisor hasn't decided on.
//
// It lists every pairing that's within tolerance, and then picks the best chain of them that keeps
// both lists in order, since one wave doesn't overtake another. Taking the closest pairs first
// wouldn't do, because one of them can use up the only partner that its neighbor has.
import ./entry { Entry, net_change }
import ./fit { Fit, center_of, flow_during, measure, sizes_agree }
import ./gauge_clock { GaugeClock, in_time_order }
import ./matches { Match, dam_comes_first }
import ./tuning { Tuning }

// A longer run than this can still be matched by hand.
const longest_run = 12

// A match always scores more than it can lose. An extra entry has to improve the fit to pay its
// way.
const match_score = 1000
const misfit_penalty = 300
const extra_entry_penalty = 20

// Neighbors in one list, from position `start` on, that could have blurred into one change.
data Run { start: Int, entries: List<Entry>, center: Int, net: Int }

data Candidate { operations: Run, changes: Run, found: Match, score: Int }

// The best chain that ends at a candidate, and the best total of any chain up to that one.
data Link { previous: Int?, total: Int, best_so_far: Int }

pub fn propose(undecided: [Entry], tuning: Tuning, clock: GaugeClock) -> List<Match> {
  // Confirming every proposal at once never confirms one that's outside tolerance.
  claim every found in result { measure(found, tuning, clock).is_within(tuning) }
  claim every found in result { dam_comes_first(found.entries, clock) }

  best_chain(candidates_among(undecided, tuning, clock)).map(candidate => candidate.found)
}

fn candidates_among(undecided: [Entry], tuning: Tuning, clock: GaugeClock) -> List<Candidate> {
  claim every candidate in result { measure(candidate.found, tuning, clock).is_within(tuning) }
  claim every candidate in result { dam_comes_first(candidate.found.entries, clock) }

  entries = in_time_order(undecided, clock)
  dam_runs =
    runs_of(entries.filter(it => it.side == :dam), tuning, clock).sorted_by(run => run.center)

  var candidates = List<Candidate>()
  for changes in runs_of(entries.filter(it => it.side == :river), tuning, clock) {
    departure = changes.center - tuning.travel_time(flow_during(changes.entries, tuning))
    from = dam_runs.partition_point(run => run.center < departure - tuning.time_tolerance)
    to = dam_runs.partition_point(run => run.center <= departure + tuning.time_tolerance)
    candidates.append(dam_runs[from..to].filter_map(run => pair_up(run, changes, tuning, clock)))
  }

  candidates
}

fn runs_of(entries: [Entry], tuning: Tuning, clock: GaugeClock) -> List<Run> {
  var runs = List<Run>()
  for start, first in entries {
    for last in start..min(entries.size, start + longest_run) {
      if entries[last].at - first.at > tuning.blur { break }
      run = entries[start..last + 1]
      if has_idle_end(run) { continue }
      runs.push(Run { start, entries: run, center: center_of(run, clock), net: net_change(run) })
    }
  }

  runs
}

// A move and its reversal add nothing to a neighbor's match, and mustn't be hidden in it.
fn has_idle_end(run: [Entry]) -> Bool {
  for cut in 0..run.size {
    if net_change(run[..cut + 1]) == 0 or net_change(run[cut..]) == 0 { return true }
  }

  false
}

// Several against several would fit by chance too often, so that's left to the supervisor.
fn pair_up(operations: Run, changes: Run, tuning: Tuning, clock: GaugeClock) -> Candidate? {
  if operations.entries.size > 1 and changes.entries.size > 1 { return none }
  if not sizes_agree(operations.net, changes.net, tuning) { return none }
  found = Match(operations.entries + changes.entries, clock) catch _ { return none }
  fit = measure(found, tuning, clock)
  if not fit.is_within(tuning) { return none }
  extras = found.entries.size - 2
  score = match_score - misfit(fit, tuning) - extras * extra_entry_penalty
  Candidate { operations, changes, found, score }
}

// Time and size each cost the share of their tolerance that they use.
fn misfit(fit: Fit, tuning: Tuning) -> Int {
  in_time = misfit_penalty * fit.minutes_late().abs() / tuning.time_tolerance
  in_size = misfit_penalty * 100 * fit.size_gap() / (tuning.size_percent * fit.released.abs())
  in_time + in_size
}

fn Run.end(self) -> Int { @start + @entries.size }

fn Candidate.precedes(self, other: Candidate) -> Bool {
  @operations.end() <= other.operations.start and @changes.end() <= other.changes.start
}

// The candidates have to be in the order of their first river changes.
fn best_chain(candidates: [Candidate]) -> List<Candidate> {
  claim every candidate in result { candidates.has(candidate) }

  var links = List<Link>()
  for candidate in candidates { links.push(link_for(candidate, candidates, links)) }

  best = links.last()?.best_so_far else return []
  var chain = List<Candidate>(), position: Int? = links.find_where(link => link.total == best)
  while position is some(index) {
    chain.push(candidates[index])
    position = links[index].previous
  }

  chain.reversed()
}

// Totals grow through the month, so this seldom has to look far back.
fn link_for(candidate: Candidate, candidates: [Candidate], links: [Link]) -> Link {
  var previous: Int? = none, best = 0
  for index, link in reverse links {
    if link.best_so_far < best { break }
    if link.total >= best and candidates[index].precedes(candidate) {
      (previous, best) = (some(index), link.total)
    }
  }

  total = best + candidate.score
  Link { previous, total, best_so_far: max(total, links.last()?.best_so_far else 0) }
}
