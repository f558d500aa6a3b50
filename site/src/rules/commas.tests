import random
import ./entry { Side }
import ./rows { fault_in, read_row }

test "a gauge's change with a comma in it isn't taken for a change and a flow" {
  expect fault_in(:river, each(", 1,250", ", -7,5", ", -7,5, ice", "\t1,250")) == :bad_change
  expect fault_in(:river, ", 1, 250") is none and fault_in(:river, ",1,250") is none
}

test "a number isn't cut at its comma, whatever space or words are round it" {
  expect fault_in(:river, ",  +1,250") == :bad_change
  expect fault_in(:dam, ", Gate 1, +1,250 approx") == :bad_change
  expect fault_in(:river, ", -41, 1,250 est.") == :bad_flow
}

test "a spaced row sets aside any figure with a comma, in any column" (whole: u8, rest: u16) {
  for gap in [" ", "   ", "\t", "\u{a0}"] {
    for (side, before) in [(Side.dam, ", Gate 1"), (Side.river, ""), (Side.river, ", -1")] {
      for after in ["", " m³/s", " or so", "?", ".5", ", ice"] {
        expect fault_in(side, "{before},{gap}{Int(whole) + 1}") is none
        expect fault_in(side, "{before},{gap}{Int(whole) + 1},{rest}{after}") is not none
      }
    }
  }
}

// Tabs leave no doubt about where each cell ends.
test "a row reads as it would with tabs, unless a comma could be part of a number" (seed: u64) {
  var rng = random.new(seed)
  side = Side.all[rng.below(2)]
  var with_tabs = "2026-11-03 06:40", with_commas = "2026-11-03 06:40"
  var is_in_doubt = false, could_go_on = false
  for column in 0..3 {
    var cell = Text(["2nd start", "Late"][rng.below(2)]), places: Int? = none
    is_number = column == 1 or (column == 0 and side == :river)
    if is_number {
      cell = "{if column == 0 { "-" } else { "" }}{1 + rng.below(999)}"
      if rng.below(4) > 0 { places = rng.below(6) }
      if places is some(count) { cell.add(".{"5".repeat(count)}") }
      cell.add(["", "", " m³/s"][rng.below(3)])
    }

    gap = ["", "", " ", "  "][rng.below(4)]
    if could_go_on and gap == "" and cell[0].is_digit() { is_in_doubt = true }
    could_go_on = is_number and gap != "" and (places is none or places == 3)
    with_tabs.add("\t{cell}")
    with_commas.add(",{gap}{cell}")
  }

  if is_in_doubt {
    expect read_row(side, with_commas, :day_first) fails _
  } else {
    expect read_row(side, with_commas, :day_first) == read_row(side, with_tabs, :day_first)
  }
}

test "a decimal point only ends a number where commas divide the columns" {
  expect fault_in(:river, each("; 41.0,120.5", "\t41.0,120.5", `, "41.0,120.5"`)) == :bad_change
}

test "a remark may begin with a digit, if the row is spaced evenly" (change: u8, gates: u8) {
  for comma in [",", ", ", " , ", ";", "\t"] {
    for (side, first) in [(Side.dam, "Gate 1"), (Side.river, "-1")] {
      cells: List<Text> = ["", first, "{Int(change) + 1}", "{gates} gates open"]
      expect fault_in(side, cells.join(comma)) is none
    }
  }
}
