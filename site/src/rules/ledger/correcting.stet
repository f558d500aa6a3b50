// Changes the figure for the gauge's clock, or says why it can't.
part of ledger

// Returns false, and does nothing, if the river would then come first in a confirmed match.
pub fn Ledger.set_gauge_clock(edit self, clock: GaugeClock) -> ignorable Bool {
  claim result == suits_every_match(clock, old self)
  claim @gauge_clock == if result { clock } else { old @gauge_clock }
  claim differs_only_in_clock(self, old self)

  if not @confirmed.all.all(found => found.is_in_order(clock)) { return false }
  @gauge_clock = clock
  true
}

pub spec fn suits_every_match(clock: GaugeClock, ledger: Ledger) -> Bool {
  every found in ledger.confirmed.all { dam_comes_first(found.entries, clock) }
}

// No entry is added or dropped, and no match, reason or remark is lost.
pub spec fn differs_only_in_clock(now: Ledger, was: Ledger) -> Bool {
  identical(now.entries, was.entries)
    and identical(now.confirmed, was.confirmed)
    and identical(now.notes, was.notes)
}

// A mistyped figure can run into every match of the month.
const most_matches_named = 5

pub fn refusal_of(clock: GaugeClock, pairings: [Pairing]) -> Text {
  in_the_way = pairings.filter(it => it.is_confirmed and not it.found.is_in_order(clock))
  var named = in_the_way.map(it => it.title())
  named.truncate(most_matches_named)
  if named.size < in_the_way.size { named.push("and {in_the_way.size - named.size} more") }
  "That figure would put a river change at or before an operation that it's matched to. First release {named.join("; ")}."
}
