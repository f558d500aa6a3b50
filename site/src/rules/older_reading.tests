import ./entry { Side }

fn older_fault_in(side: Side, cells: Str) -> Fault? {
  row = "2026-11-03 06:40{cells}"
  pasted = if side == :dam { Pasted { dam: row } } else { Pasted { river: row } }
  read(pasted, :undated).unreadable.first()?.fault
}

test "a decimal point didn't end a number, and a row had the first fault that was found" {
  expect older_fault_in(:dam, ", Unit 1, 42.5,2nd start") == :bad_change
  expect older_fault_in(:dam, ", Unit 1, 42.5,2") == :extra_number
  expect older_fault_in(:dam, ", Unit 1, 42.5, 2nd start") is none
  expect older_fault_in(:river, each(", 41.0,120.5", ", 0.0,120.5")) == :bad_change
  expect older_fault_in(:river, ", 41, 12.5,2nd reading") == :bad_flow
  expect older_fault_in(:river, ", 0, 12.5,2nd reading") == :zero_change
  expect older_fault_in(:river, each(", 41.0, 120.5", ", 41, ,2nd reading")) is none
}
