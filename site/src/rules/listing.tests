import random
import time { YearMonth }

const morning = 20_760 * 1440 + 6 * 60 + 40

test "an operation is read whatever divides its columns" {
  dam = each(
    "2026-11-03 06:40, Unit 1, +42.5, start, late",
    "03/11/2026\t06:40\tUnit 1\t42,5\tstart, late\t\t\r\n",
    "\u{feff}Date;Plant;m3/s\n\n3.11.2026 06:40;Unit 1;42,5;start, late",
    `"2026-11-03 06:40", "Unit 1", "42.5", "start, late"`,
  )
  listing = Pasted { dam }.read(:undated)
  expect listing.unreadable.is_empty()
  expect listing.entries.keys()
    == [Entry { side: :dam, at: morning, change: 42_500, plant: "Unit 1", remark: "start, late" }]
}

test "the gauge's flow may be left out" {
  entries =
    Pasted { river: "2026-11-03 06:40, -5, 80\n2026-11-03 06:40, -5" }.read(:undated).entries
  expect entries.map(it => (it.change, it.flow_after)) == [(-5000, some(80_000)), (-5000, none)]
}

test "a row that's logged twice is two entries" {
  entries = Pasted { dam: "2026-11-03 06:40, Unit 1, 5\n".repeat(3) }.read(:undated).entries
  expect entries.map(it => it.repeat) == [0, 1, 2]
}

test "an unreadable row keeps its line number and its words, and spoils no other" {
  listing =
    Pasted { river: "\n2026-11-03 06:40, \"5\n2026-11-03 07:40, 5\nTime, m3/s" }.read(:undated)
  expect listing.entries.size == 1
  expect listing.unreadable == [
    Unreadable {
      side: :river,
      line_number: 2,
      text: "2026-11-03 06:40, \"5",
      fault: :unclosed_quote,
    },
    Unreadable { side: :river, line_number: 4, text: "Time, m3/s", fault: :bad_time },
  ]
}

fn fault_in(side: Side, cells: Str) -> Fault? {
  _ = read_row(side, "2026-11-03 06:40{cells}", :day_first) catch fault { return fault }
  none
}

test "each fault is named" {
  expect fault_in(:dam, " Unit 1 +42") == :no_columns
  expect fault_in(:dam, ", +42, 120") == :no_plant
  expect fault_in(:dam, ", Unit 1") == :bad_change
  expect fault_in(:dam, ", Unit 1, 0.0") == :zero_change
  expect fault_in(:dam, ", Gate 1, 1,250") == :extra_number
  expect fault_in(:river, ", +42, ice") == :bad_flow
  expect fault_in(:river, ", +42, 41") == :impossible_flow
  expect fault_in(:river, ", -42, -1") == :impossible_flow
  expect fault_in(:river, ", +42, 42") is none
}

test "any text is either read or set aside" (text: Text) {
  row = "2026-11-03 06:40,{text}"
  listing = Pasted { dam: row, river: row }.read(:undated)
  filled = row.lines().count(line => not line.is_blank())
  expect listing.entries.size + listing.unreadable.size == 2 * filled
}

test "a first row with a time or a number in it isn't passed over as a heading" {
  dam = each("Time not noted, Unit 1, +42", "Date?\tUnit 1\t-7,5", "Time 06:40, Unit 1, started")
  expect Pasted { dam }.read(:undated).unreadable.map(row => row.text) == [dam]
}

test "a heading may name its units" {
  river = each("Time, Change (m3/s)", `"DATE";"m³/s"`, "When and how much")
  expect Pasted { river }.read(:undated)
    == Listing { headings: [Heading { side: :river, text: river }] }
}

test "a gauge's change with a comma in it isn't taken for a change and a flow" {
  expect fault_in(:river, each(", 1,250", ", -7,5", ", -7,5, ice", "\t1,250")) == :bad_change
  expect fault_in(:river, ", 1, 250") is none and fault_in(:river, ",1,250") is none
}

table Kind | dam: Str                      | river: Str {
  blank    | " "                           | ""
  rise     | "2026-11-03 06:40, Unit 1, 5" | "2026-11-03 06:40, 5"
  fall     | "2026-11-03 06:40;Unit 1;-2"  | "2026-11-03 06:40;-2;9"
  zero     | "2026-11-03 06:40, Unit 1, 0" | "2026-11-03 06:40, 0"
  smudge   | "smudge"                      | "smudge"
}

test "each list keeps its own rows, repeats and all" (log: List<Kind>, record: List<Kind>) {
  (dam, river) = (log.map(it => it.dam).join("\n"), record.map(it => it.river).join("\r\n"))
  listing = Pasted { dam, river }.read(:undated)
  for (side, kinds) in [(Side.dam, log), (Side.river, record)] {
    expect listing.entries.keys().filter(it => it.side == side).map(it => Int(it.change))
      == kinds.filter(it => it is :rise | :fall).map(it => if it == :rise { 5000 } else { -2000 })
    expect listing.unreadable.filter(it => it.side == side).map(it => kinds[it.line_number - 1])
      == kinds.filter(it => it is :zero | :smudge)
  }
}

test "a first row whose change can't be read isn't passed over as a heading" {
  dam = each("Time not noted Unit 1 +42", "Date?\tGate 1\t1,250", "Time not noted, Unit 1, +42 MW")
  expect Pasted { dam }.read(:undated).unreadable.map(row => row.text) == [dam]
}

test "a first row with a figure is counted, whatever else it says" (words: Text, figure: Int) {
  dam = "Time {words.replace("\n", " ")} {figure}{words.replace("\n", " ")}"
  expect Pasted { dam }.read(:undated).unreadable.size == 1
}

test "a number isn't cut at its comma, whatever space or words are round it" {
  expect fault_in(:river, ",  +1,250") == :bad_change
  expect fault_in(:dam, ", Gate 1, +1,250 approx") == :bad_change
  expect fault_in(:river, ", -41, 1,250 est.") == :bad_flow
}

test "a spaced row sets aside any figure with a comma, in any column" (whole: u8, rest: u16) {
  for gap in [" ", "   ", "\t", "\u{a0}"] {
    for (side, before) in [(Side.dam, ", Gate 1"), (Side.river, ""), (Side.river, ", -1")] {
      for after in ["", " m³/s", " or so", "?", ".5", ", ice"] {
        expect fault_in(side, "{before},{gap}{Int(whole) + 1}") is none
        expect fault_in(side, "{before},{gap}{Int(whole) + 1},{rest}{after}") is not none
      }
    }
  }
}

// Tabs leave no doubt about where each cell ends.
test "a row reads as it would with tabs, unless a comma could be part of a number" (seed: u64) {
  var rng = random.new(seed)
  side = Side.all[rng.below(2)]
  var with_tabs = "2026-11-03 06:40", with_commas = "2026-11-03 06:40"
  var is_in_doubt = false, could_go_on = false
  for column in 0..3 {
    var cell = Text(["2nd start", "Late"][rng.below(2)]), places: Int? = none
    is_number = column == 1 or (column == 0 and side == :river)
    if is_number {
      cell = "{if column == 0 { "-" } else { "" }}{1 + rng.below(999)}"
      if rng.below(4) > 0 { places = rng.below(6) }
      if places is some(count) { cell.add(".{"5".repeat(count)}") }
      cell.add(["", "", " m³/s"][rng.below(3)])
    }

    gap = ["", "", " ", "  "][rng.below(4)]
    if could_go_on and gap == "" and cell[0].is_digit() { is_in_doubt = true }
    could_go_on = is_number and gap != "" and (places is none or places == 3)
    with_tabs.add("\t{cell}")
    with_commas.add(",{gap}{cell}")
  }

  if is_in_doubt {
    expect read_row(side, with_commas, :day_first) fails _
  } else {
    expect read_row(side, with_commas, :day_first) == read_row(side, with_tabs, :day_first)
  }
}

test "a decimal point only ends a number where commas divide the columns" {
  expect fault_in(:river, each("; 41.0,120.5", "\t41.0,120.5", `, "41.0,120.5"`)) == :bad_change
}

test "a remark may begin with a digit, if the row is spaced evenly" (change: u8, gates: u8) {
  for comma in [",", ", ", " , ", ";", "\t"] {
    for (side, first) in [(Side.dam, "Gate 1"), (Side.river, "-1")] {
      cells: List<Text> = ["", first, "{Int(change) + 1}", "{gates} gates open"]
      expect fault_in(side, cells.join(comma)) is none
    }
  }
}

test "a remark doesn't swallow a change" {
  expect fault_in(:dam, ", Unit 1, 42, Peak2026-11-03 11:00, Gate 1, 20") == :extra_number
  expect fault_in(:dam, ", Gates 1, 2, and 3, +42") == :extra_number
}

test "two rows on one line are set aside" (seed: u64) {
  var rng = random.new(seed)
  for (side, cells) in [(Side.dam, "|Unit 1|"), (Side.river, "|-1|")] {
    rows = List.filled_by(2, _ => {
      when = ["2026-11-03 06:40", "3/11/2026|6:40 pm"][rng.below(2)]
      remark = ["", "|", "|Peak", "|Late|see log"][rng.below(4)]
      "{when}{cells}{1 + rng.below(99)}{remark}".replace("|", [",", ", ", ";", "\t"][rng.below(4)])
    })

    for row in rows { expect read_row(side, row, :day_first) succeeds }
    expect read_row(side, rows.join(["", " ", "\r", "\u{2028}"][rng.below(4)]), :day_first) fails _
  }
}

test "a remark may have a time or a number" {
  remark = each("Shut until 2026-11-04 08:00", "Rang at 06:30, no answer", "Note: gates 1, 2")
  expect fault_in(:dam, ", Gate 1, -5, {remark}") is none
}

test "a month has its first minute and its last, and no other month's or year's" {
  times = [
    "2027-01-31 23:59", "2027-02-01 00:00", "2027-02-28 23:59", "2027-02-28 24:00",
    "2026-02-10 12:00",
  ]
  river = times.map(at => "{at}, +5").join("\n")
  listing = Pasted { river }.read(:month(YearMonth { year: 2027, month: 2 }))
  expect listing.entries.size == 2 and listing.unreadable.is_empty()
  expect listing.outside.map(row => row.line_number) == [1, 4, 5]
  expect Pasted { river }.read(:undated).entries.size == 5
}
