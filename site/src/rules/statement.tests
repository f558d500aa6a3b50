import ./helpers { dam, match_of, river }

fn one_of_each() -> Ledger {
  var ledger = Ledger(Set.of([
    river(3000, 9), dam(0, 5), river(110, 5), dam(300, -5), river(410, -5), river(1000, 7),
    river(2000, 8),
  ]))
  ledger.confirm(match_of([dam(0, 5), river(110, 5)]))
  ledger.set_note(river(1000, 7), Note { reason: :rain })
  ledger.set_note(river(2000, 8), Note { reason: :unlogged })
  ledger
}

test "entries and exceptions are numbered in time order" {
  lines = draw_up(one_of_each(), Tuning {}).lines
  expect lines.map(line => "{line.reference()} {line.standing.name} {line.exception else 0}") == [
    "C1 matched 0", "G1 matched 0", "C2 proposed 0", "G2 proposed 0", "G3 explained 1",
    "G4 queried 2", "G5 unexplained 3",
  ]
}

test "proposals and queries count as open" {
  tally = draw_up(one_of_each(), Tuning {}).tally(:river)
  expect (tally.matched, tally.explained, tally.open(), tally.entries) == (1, 1, 3, 5)
}

test "retuning drops a proposal, and keeps a confirmed match that fits no better" {
  statement = draw_up(one_of_each(), Tuning { fast_travel: 10, slow_travel: 10 })
  expect statement.matches.all == [match_of([dam(0, 5), river(110, 5)])]
  expect statement.tally(:dam).unexplained == 1
}

test "a note takes an entry out of its proposal" {
  var ledger = one_of_each()
  ledger.set_note(river(410, -5), Note { reason: :other_user })
  expect draw_up(ledger, Tuning {}).tally(:dam).proposed == 0
}
