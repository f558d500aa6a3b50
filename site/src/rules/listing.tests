import time { YearMonth }

const morning = 20_760 * 1440 + 6 * 60 + 40

test "an operation is read whatever divides its columns" {
  dam = each(
    "2026-11-03 06:40, Unit 1, +42.5, start, late",
    "03/11/2026\t06:40\tUnit 1\t42,5\tstart, late\t\t\r\n",
    "\u{feff}Date;Plant;m3/s\n\n3.11.2026 06:40;Unit 1;42,5;start, late",
    `"2026-11-03 06:40", "Unit 1", "42.5", "start, late"`,
  )
  listing = Pasted { dam }.read(:undated)
  expect listing.unreadable.is_empty()
  expect listing.entries.keys()
    == [Entry { side: :dam, at: morning, change: 42_500, plant: "Unit 1", remark: "start, late" }]
}

test "the gauge's flow may be left out" {
  entries =
    Pasted { river: "2026-11-03 06:40, -5, 80\n2026-11-03 06:40, -5" }.read(:undated).entries
  expect entries.map(it => (it.change, it.flow_after)) == [(-5000, some(80_000)), (-5000, none)]
}

test "a row that's logged twice is two entries" {
  entries = Pasted { dam: "2026-11-03 06:40, Unit 1, 5\n".repeat(3) }.read(:undated).entries
  expect entries.map(it => it.repeat) == [0, 1, 2]
}

test "an unreadable row keeps its line number and its words, and spoils no other" {
  listing =
    Pasted { river: "\n2026-11-03 06:40, \"5\n2026-11-03 07:40, 5\nTime, m3/s" }.read(:undated)
  expect listing.entries.size == 1
  expect listing.unreadable == [
    Unreadable {
      side: :river,
      line_number: 2,
      text: "2026-11-03 06:40, \"5",
      fault: :unclosed_quote,
    },
    Unreadable { side: :river, line_number: 4, text: "Time, m3/s", fault: :bad_time },
  ]
}

test "any text is either read or set aside" (text: Text) {
  row = "2026-11-03 06:40,{text}"
  listing = Pasted { dam: row, river: row }.read(:undated)
  filled = row.lines().count(line => not line.is_blank())
  expect listing.entries.size + listing.unreadable.size == 2 * filled
}

test "a first row with a time or a number in it isn't passed over as a heading" {
  dam = each("Time not noted, Unit 1, +42", "Date?\tUnit 1\t-7,5", "Time 06:40, Unit 1, started")
  expect Pasted { dam }.read(:undated).unreadable.map(row => row.text) == [dam]
}

test "a heading may name its units" {
  river = each("Time, Change (m3/s)", `"DATE";"m³/s"`, "When and how much")
  expect Pasted { river }.read(:undated)
    == Listing { headings: [Heading { side: :river, text: river }] }
}

table Kind | dam: Str                      | river: Str {
  blank    | " "                           | ""
  rise     | "2026-11-03 06:40, Unit 1, 5" | "2026-11-03 06:40, 5"
  fall     | "2026-11-03 06:40;Unit 1;-2"  | "2026-11-03 06:40;-2;9"
  zero     | "2026-11-03 06:40, Unit 1, 0" | "2026-11-03 06:40, 0"
  smudge   | "smudge"                      | "smudge"
}

test "each list keeps its own rows, repeats and all" (log: List<Kind>, record: List<Kind>) {
  (dam, river) = (log.map(it => it.dam).join("\n"), record.map(it => it.river).join("\r\n"))
  listing = Pasted { dam, river }.read(:undated)
  for (side, kinds) in [(Side.dam, log), (Side.river, record)] {
    expect listing.entries.keys().filter(it => it.side == side).map(it => Int(it.change))
      == kinds.filter(it => it is :rise | :fall).map(it => if it == :rise { 5000 } else { -2000 })
    expect listing.unreadable.filter(it => it.side == side).map(it => kinds[it.line_number - 1])
      == kinds.filter(it => it is :zero | :smudge)
  }
}

test "a first row whose change can't be read isn't passed over as a heading" {
  dam = each("Time not noted Unit 1 +42", "Date?\tGate 1\t1,250", "Time not noted, Unit 1, +42 MW")
  expect Pasted { dam }.read(:undated).unreadable.map(row => row.text) == [dam]
}

test "a first row with a figure is counted, whatever else it says" (words: Text, figure: Int) {
  dam = "Time {words.replace("\n", " ")} {figure}{words.replace("\n", " ")}"
  expect Pasted { dam }.read(:undated).unreadable.size == 1
}

test "a month has its first minute and its last, and no other month's or year's" {
  times = [
    "2027-01-31 23:59", "2027-02-01 00:00", "2027-02-28 23:59", "2027-02-28 24:00",
    "2026-02-10 12:00",
  ]
  river = times.map(at => "{at}, +5").join("\n")
  listing = Pasted { river }.read(:month(YearMonth { year: 2027, month: 2 }))
  expect listing.entries.size == 2 and listing.unreadable.is_empty()
  expect listing.outside.map(row => row.line_number) == [1, 4, 5]
  expect Pasted { river }.read(:undated).entries.size == 5
}
