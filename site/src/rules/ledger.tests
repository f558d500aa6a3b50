import ./helpers { dam, match_of, river }

fn two_pairs() -> Ledger {
  Ledger(Set.of([dam(0, 5), river(60, 5), dam(300, -5), river(360, -5)]))
}

test "a match is confirmed once, and only from listed entries" {
  var ledger = two_pairs()
  expect not ledger.confirm(match_of([dam(1, 5), river(60, 5)]))
  expect ledger.confirm(match_of([dam(0, 5), river(60, 5)]))
  expect not ledger.confirm(match_of([dam(0, 5), river(360, -5)]))
  expect ledger.confirmed.all.size == 1
}

test "an entry is matched or noted, and never both" {
  var ledger = two_pairs()
  expect ledger.set_note(river(60, 5), Note { reason: :rain })
  expect ledger.confirm(match_of([dam(0, 5), river(60, 5)]))
  expect ledger.notes.is_empty()
  expect not ledger.set_note(river(60, 5), Note { reason: :rain })
}

test "rain can't explain a turbine" {
  var ledger = two_pairs()
  expect not ledger.set_note(dam(0, 5), Note { reason: :rain })
}

test "correcting a row releases its match and no other" {
  var ledger = two_pairs()
  rise = match_of([dam(0, 5), river(60, 5)])
  ledger.confirm(rise)
  ledger.confirm(match_of([dam(300, -5), river(360, -5)]))
  ledger.relist(Set.of([river(360, -5), dam(310, -5), river(60, 5), dam(0, 5)]))
  expect ledger.confirmed.all == [rise]
  expect ledger.is_undecided(river(360, -5))
}

test "a saved ledger reads back, unless it has been altered to break a rule" {
  var ledger = two_pairs()
  ledger.confirm(match_of([dam(0, 5), river(60, 5)]))
  ledger.set_note(river(360, -5), Note { reason: :unlogged })
  saved = json.encode(ledger)
  expect json.try_decode<Ledger>(saved) == ledger
  expect json.try_decode<Ledger>(saved.replace(`"at":0,`, `"at":61,`)) is none
}

test "a decision leaves other entries' reasons alone" {
  var ledger = two_pairs()
  (rise, query) = (match_of([dam(0, 5), river(60, 5)]), Note { reason: :unlogged, remark: "Asked" })
  ledger.set_note(river(360, -5), query)
  before = copy ledger
  ledger.confirm(rise)
  ledger.set_reason(dam(300, -5), :too_small)
  expect ledger.notes.get(river(360, -5)) == query and ledger.decisions() == 3
  ledger.release(rise)
  ledger.set_reason(dam(300, -5), none)
  expect ledger == before
}

test "a figure is refused just if it would put a matched river change at or before its move" {
  var ledger = two_pairs()
  ledger.confirm(match_of([dam(0, 5), dam(300, -5), river(360, -5)]))
  before = copy ledger
  expect not ledger.set_gauge_clock(GaugeClock { fast_by: each(60, 61) }) and ledger == before
  expect ledger.set_gauge_clock(GaugeClock { fast_by: 59 }) and ledger.confirmed == before.confirmed
}

test "a match that was made under another figure isn't confirmed if the river now comes first" {
  var ledger = two_pairs()
  ledger.set_gauge_clock(GaugeClock { fast_by: 60 })
  expect not ledger.confirm(match_of([dam(0, 5), river(60, 5)]))
}

test "a saved match is judged by the saved figure" {
  var ledger = Ledger(Set.of([dam(90, 5), river(60, 5)]))
  ledger.set_gauge_clock(GaugeClock { fast_by: -31 })
  expect ledger.confirm(match_of([dam(90, 5), river(60, 5)], fast_by: -31))
  saved = json.encode(ledger)
  expect json.try_decode<Ledger>(saved) == ledger
  expect json.try_decode<Ledger>(saved.replace("-31", each("-30", "0", "-181"))) is none
}

// Each of these has the shape of a saved type, without its rules.
data LooseMatch is Json { entries: List<Entry> }
data LooseMatches is Json { all: List<LooseMatch> }
data LooseLedger is Json { entries: Set<Entry>, confirmed: LooseMatches, notes: Map<Entry, Note> }

fn can_load(matched: List<List<Entry>>, rained_on: [Entry]) -> Bool {
  saved = json.encode(LooseLedger {
    entries: two_pairs().entries,
    confirmed: LooseMatches { all: matched.map(entries => LooseMatch { entries }) },
    notes: Map.of(rained_on, entry => (entry, Note { reason: :rain })),
  })

  json.try_decode<Ledger>(saved) is not none
}

test "each rule is checked when a ledger is loaded" {
  (start, rise, stop, fall) = (dam(0, 5), river(60, 5), dam(300, -5), river(360, -5))
  expect can_load([[start, rise]], [fall])
  expect not can_load([[start, rise], [start, fall]], [])
  expect not can_load([[stop, rise]], [])
  expect not can_load([[start, stop]], [])
  expect not can_load([[start, river(61, 5)]], [])
  expect not can_load([[start, rise]], [rise])
  expect not can_load([], [river(61, 5)])
  expect not can_load([], [start])
}

test "a saved match can't count one move twice" {
  expect not can_load([[dam(0, 5), dam(0, 5), river(60, 5)]], [])
}
