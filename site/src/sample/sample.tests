import ../rules/statement { draw_up }

test "the sample's proposals are the matches that it was written to have" {
  statement = draw_up(month().ledger, month().tuning)
  proposed = statement.matches.all.map(found => {
    statement.lines
      .filter(line => found.entries.has(line.entry))
      .map(line => line.reference())
      .join(" ")
  })

  expect proposed == [
    "C1 G1",
    "C2 C3 C4 G2",  // Three gate moves blur into one rise.
    "C5 G4",
    "C6 C7 G5",
    "C8 G6",   // C9 is the same row again.
    "C10 G7",  // The fall arrives after midnight.
    "C14 C15 G8",
    "C16 G9 G10",  // One trip is recorded as two falls.
    "C17 G14",
    "C18 G15",
    "C19 G16",
    "C20 C21 C22 C23 G17",  // In flood, the water takes half as long.
    "C24 G18",
    "C26 G20",
    "C27 C28 G21",  // A unit stops and a gate opens, and only the difference shows.
  ]
}

test "the sample's exceptions are the ones that it was written to have" {
  lines = draw_up(month().ledger, month().tuning).lines
  expect lines.filter(line => line.standing.is_exception).map(line => line.reference()) == [
    "G3",                        // Showers raise the river.
    "C9",                        // A row is logged twice.
    "C11", "C12",                // A gate test cancels out.
    "C13",                       // A tiny move is logged out of order.
    "G11", "G12",                // A unit runs, and nobody logs it.
    "G13",                       // A storm begins.
    "C25", "G19",                // Rain hides part of a fall.
    "G22", "C29",                // A move is written up after its fall has passed the gauge.
    "G23",                       // The operation behind this fall is in an unreadable row.
    "C30", "G24", "C31", "G25",  // Ice slows the river.
    "C32",                       // The last rise arrives in January.
  ]
  expect month().unreadable.map(row => (row.side, row.line_number)) == [(:dam, 30), (:river, 27)]
}
