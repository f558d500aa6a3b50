import ./helpers { dam, match_of, river }

test "several moves are timed from their weighted center, at the flow halfway up the rise" {
  found = match_of([dam(40, 10), river(150, 38, flow_after: 124), dam(0, 30)])
  expect measure(found, Tuning {}, GaugeClock {})
    == Fit { released: 40_000, recorded: 38_000, flow: 105_000, travel: 140, expected_travel: 130 }
}

// With no flow given, the expected travel time is 110 minutes.
fn fits(at: Int, change: Int) -> Bool {
  measure(match_of([dam(0, -100), river(at, change)]), Tuning {}, GaugeClock {})
    .is_within(Tuning {})
}

test "each tolerance includes its limits" {
  expect fits(each(95, 125), each(-85, -115))
  expect not fits(94, -100) and not fits(126, -100)
  expect not fits(110, -84) and not fits(110, -116)
}

test "a rise never fits a fall" { expect not fits(110, 100) }
