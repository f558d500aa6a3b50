import ./helpers { dam, match_of, river }

test "a match needs an entry from each list" {
  expect Match([], GaugeClock {}) fails Refusal.one_sided
  expect Match([dam(0, 5), dam(9, 5)], GaugeClock {}) fails Refusal.one_sided
  expect Match([river(0, 5)], GaugeClock {}) fails Refusal.one_sided
}

test "one late operation spoils a match, even in the same minute" {
  late = dam(each(60, 61), 5)
  expect Match([dam(0, 5), river(60, 10), late], GaugeClock {}) fails Refusal.river_first(_, _)
}

test "each side of a match is added up with its signs" {
  found = Match([dam(0, 30), dam(59, -4), river(60, 25)], GaugeClock {})
  expect (found.net_change(:dam), found.net_change(:river)) == (26_000, 25_000)
}

test "an entry is free again only once its match is removed" {
  first = match_of([dam(0, 5), river(60, 5)])
  second = match_of([dam(9, 5), river(60, 5)])
  var matches = Matches()
  expect matches.add(first)
  expect not matches.add(second)
  matches.remove(first)
  expect matches.add(second)
  expect matches.all == [second]
}
