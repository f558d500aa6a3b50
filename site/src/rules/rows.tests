import random

pub fn fault_in(side: Side, cells: Str) -> Fault? {
  _ = read_row(side, "2026-11-03 06:40{cells}", :day_first) catch fault { return fault }
  none
}

test "each fault is named" {
  expect fault_in(:dam, " Unit 1 +42") == :no_columns
  expect fault_in(:dam, ", +42, 120") == :no_plant
  expect fault_in(:dam, ", Unit 1") == :bad_change
  expect fault_in(:dam, ", Unit 1, 0.0") == :zero_change
  expect fault_in(:dam, ", Gate 1, 1,250") == :extra_number
  expect fault_in(:river, ", +42, ice") == :bad_flow
  expect fault_in(:river, ", +42, 41") == :impossible_flow
  expect fault_in(:river, ", -42, -1") == :impossible_flow
  expect fault_in(:river, ", +42, 42") is none
}

test "a remark doesn't swallow a change" {
  expect fault_in(:dam, ", Unit 1, 42, Peak2026-11-03 11:00, Gate 1, 20") == :extra_number
  expect fault_in(:dam, ", Gates 1, 2, and 3, +42") == :extra_number
}

test "two rows on one line are set aside" (seed: u64) {
  var rng = random.new(seed)
  for (side, cells) in [(Side.dam, "|Unit 1|"), (Side.river, "|-1|")] {
    rows = List.filled_by(2, _ => {
      when = ["2026-11-03 06:40", "3/11/2026|6:40 pm"][rng.below(2)]
      remark = ["", "|", "|Peak", "|Late|see log"][rng.below(4)]
      "{when}{cells}{1 + rng.below(99)}{remark}".replace("|", [",", ", ", ";", "\t"][rng.below(4)])
    })

    for row in rows { expect read_row(side, row, :day_first) succeeds }
    expect read_row(side, rows.join(["", " ", "\r", "\u{2028}"][rng.below(4)]), :day_first) fails _
  }
}

test "a remark may have a time or a number" {
  remark = each("Shut until 2026-11-04 08:00", "Rang at 06:30, no answer", "Note: gates 1, 2")
  expect fault_in(:dam, ", Gate 1, -5, {remark}") is none
}
