// What a match is. Proposed and confirmed matches share these types, and so share their rules.
import fields
import json { Json }
import ./copies { only_renumbers }
import ./entry { Entry, Side, net_change }
import ./gauge_clock { GaugeClock }

pub type Refusal = one_sided | river_first(operation: Entry, change: Entry)

// Some operations at the dam, and the changes that they made in the river. The remark is the
// supervisor's, so a proposal has none. Which came first depends on the gauge's clock, so the
// ledger and the statement keep that rule.
pub type Match { pub readonly entries: List<Entry>, pub readonly remark: Text = "" }
  claim has_both_sides(@entries)
  // allow(slow-guard): A match has only a few entries.
  claim has_no_repeats(@entries)

pub Match is Json
pub Match is fields.Fields

pub spec fn has_both_sides(entries: [Entry]) -> Bool {
  (any entry in entries { entry.side == :dam }) and (any entry in entries { entry.side == :river })
}

// Water takes time to arrive, so the same minute won't do.
pub spec fn dam_comes_first(entries: [Entry], clock: GaugeClock) -> Bool {
  every operation in entries {
    every change in entries {
      if operation.side == :dam and change.side == :river {
        operation.at < change.at - clock.fast_by
      }
    }
  }
}

pub spec fn has_no_repeats(entries: [Entry]) -> Bool {
  every later in 0..entries.size {
    every earlier in 0..later { entries[earlier] != entries[later] }
  }
}

pub fn Match.new(entries: [Entry], clock: GaugeClock) -> Match {
  // allow(slow-guard): A match has only a few entries.
  require every index in 0..entries.size { not entries[..index].has(entries[index]) }
  claim succeeds == (has_both_sides(entries) and dam_comes_first(entries, clock))
  claim if succeeds { result.entries == entries }

  if entries.all(entry => entry.side == :dam) or entries.all(entry => entry.side == :river) {
    fail Refusal.one_sided
  }

  if out_of_order(entries, clock) is some((operation, change)) {
    fail Refusal.river_first(operation, change)
  }

  Match { entries }
}

// Finds an operation, and a river change that came too soon to be its effect.
fn out_of_order(entries: [Entry], clock: GaugeClock) -> (Entry, Entry)? {
  claim (result is none) == dam_comes_first(entries, clock)

  for operation in entries {
    for change in entries {
      if operation.side == :dam
          and change.side == :river
          and clock.time_of(change) <= operation.at {
        return (operation, change)
      }
    }
  }

  none
}

pub fn Match.is_in_order(self, clock: GaugeClock) -> Bool { out_of_order(@entries, clock) is none }

pub fn Match.with_remark(self, remark: Str) -> Match {
  claim identical(result.entries, @entries) and result.remark == remark

  Match { ..self, remark }
}

pub fn Match.on_side(self, side: Side) -> List<Entry> {
  @entries.filter(entry => entry.side == side)
}

pub fn Match.net_change(self, side: Side) -> Int { net_change(@on_side(side)) }

pub type Matches { pub readonly all: List<Match> }
  // No entry belongs to two matches.
  // allow(slow-guard): A month has a few hundred matches, which only this page saves.
  claim every later in 0..@all.size {
    every earlier in 0..later { are_apart(@all[earlier], @all[later]) }
  }

pub Matches is Json

pub fn are_apart(first: Match, second: Match) -> Bool {
  second.entries.all(entry => not first.entries.has(entry))
}

// This says it again without `are_apart`, so that a slip there can't hide.
pub proof fn no_entry_is_in_two_matches(matches: Matches, entry: Entry, first: Size, second: Size) {
  require first < second < matches.all.size
  claim not (matches.all[first].entries.has(entry) and matches.all[second].entries.has(entry))
}

pub proof fn lists_each_entry_once(all: [Match]) {
  require every later in 0..all.size {
    every earlier in 0..later { are_apart(all[earlier], all[later]) }
  }

  spec entries = all.flat_map(found => found.entries)
  claim entries.all_distinct(it => it) and entries.size == all.sum(found => found.entries.size)

  if not all.is_empty() { lists_each_entry_once(all[..all.size - 1]) }
}

pub fn Matches.new() -> Matches { Matches { all: [] } }

pub fn Matches.has_entry(self, entry: Entry) -> Bool {
  claim result == any found in @all { found.entries.has(entry) }

  @all.any(found => found.entries.has(entry))
}

// Returns false, and does nothing, if one of its entries is in a match already.
pub fn Matches.add(edit self, added: Match) -> Bool {
  claim result == every entry in added.entries { not (old self).has_entry(entry) }
  claim if result { @all == old @all + [added] } else { identical(self, old self) }

  if added.entries.any(entry => @has_entry(entry)) { return false }
  @all.push(added)
  true
}

pub fn Matches.remove(edit self, removed: Match) {
  claim @all == (old @all).filter(found => found != removed)

  @all.retain(found => found != removed)
}

pub fn Matches.set_remark(edit self, remarked: Match) {
  claim differs_only_in_remark(self, old self, remarked)

  @all = @all.map(found => if found.entries == remarked.entries { remarked } else { found })
}

// Every match keeps its entries, and just the one with these entries takes this remark.
pub spec fn differs_only_in_remark(now: Matches, was: Matches, remarked: Match) -> Bool {
  now.all.size == was.all.size and every at, found in was.all {
    now.all[at].entries == found.entries
      and now.all[at].remark
        == if found.entries == remarked.entries { remarked.remark } else { found.remark }
  }
}

// Keeps the matches whose entries all have successors, and moves them to those.
pub fn Matches.carry_over(edit self, successors: Map<Entry, Entry>) {
  proved require only_renumbers(successors)

  claim every found in old @all {
    if every entry in found.entries { successors.has(entry) } {
      any kept in @all { is_successor(kept, found, successors) }
    }
  }

  claim every kept in @all {
    any found in old @all { is_successor(kept, found, successors) }
  }

  @all.retain(found => found.entries.all(entry => successors.has(entry)))
  spec staying = @all
  @all = @all.map(found => found.carried_over(successors))
  prove every later in 0..@all.size {
    every earlier in 0..later { are_apart(@all[earlier], @all[later]) }
  } by {
    successors_are_apart(staying[earlier], staying[later], @all[earlier], @all[later], successors)
  }
}

proof fn successors_are_apart(
  first: Match,
  second: Match,
  new_first: Match,
  new_second: Match,
  successors: Map<Entry, Entry>,
) {
  require only_renumbers(successors) and are_apart(first, second)
  require is_successor(new_first, first, successors)
    and is_successor(new_second, second, successors)
  claim are_apart(new_first, new_second)
}

fn Match.carried_over(self, successors: Map<Entry, Entry>) -> Match {
  proved require only_renumbers(successors) and every entry in @entries { successors.has(entry) }
  claim is_successor(result, self, successors)

  Match { ..self, entries: @entries.map(entry => successors[entry]) }
}

pub spec fn is_successor(kept: Match, found: Match, successors: Map<Entry, Entry>) -> Bool {
  kept.remark == found.remark
    and kept.entries.size == found.entries.size
    and every at, entry in found.entries { successors.get(entry) == kept.entries[at] }
}
