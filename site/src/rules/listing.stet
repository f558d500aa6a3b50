// Turns the two pasted lists into entries, and sets aside the rows that can't be read or are dated
// outside the month.
import csv
import json { Json }
import unicode
import ./cells { DateOrder, read_flow, read_time }
import ./entry { Entry, Flow, Minute, Side }
import ./period { Period }

pub data Pasted { dam: Text = "", river: Text = "", date_order: DateOrder = :day_first }
pub Pasted is Json

pub table Fault   | message: Str {
  unclosed_quote  | "A quotation mark is out of place."
  no_columns      | "No tab, comma or semicolon divides it into columns."
  bad_time        | "It doesn't begin with a real date and time, such as 2026-12-01 05:50."
  no_plant        | "The time isn't followed by the name of a turbine or gate, such as Unit 2."
  bad_change      | "The change isn't a plain number of m³/s, such as +42 or -7.5."
  zero_change     | "The change is zero, so it's neither a rise nor a fall."
  bad_flow        | "The flow afterward isn't a plain number of m³/s."
  impossible_flow | "The river's flow would be below zero before or after this change."
  extra_number    | "It has a number too many, so the change is in doubt."
}

pub data Unreadable { side: Side, line_number: Int, text: Text, fault: Fault }

pub data Outside { side: Side, line_number: Int, text: Text }

pub data Heading { side: Side, text: Text }

pub data Listing {
  entries: Set<Entry> = Set(),
  unreadable: List<Unreadable> = [],
  outside: List<Outside> = [],
  headings: List<Heading> = [],
}

// The page used to set aside a row such as "10:50, 41.0,120.5". Only a backup's check still reads
// that way, to tell an old return from a damaged one.
pub type Edition = current | before_decimal_points

const heading_words: List<Text> = ["date", "time", "when"]

pub fn Pasted.read(self, period: Period, edition: Edition = :current) -> Listing {
  // No row is lost, even one that says the same as another, and each list has one heading at most.
  claim result.rows() == filled_lines(@dam.lines()) + filled_lines(@river.lines())
  claim result.headings.size <= 2
  claim keeps_heading(result.headings, :dam, @dam.lines())
  claim keeps_heading(result.headings, :river, @river.lines())
  claim has_every_row(result, :dam, @dam.lines(), @date_order, period, edition)
  claim has_every_row(result, :river, @river.lines(), @date_order, period, edition)
  claim every entry in result.entries { period.covers(entry) }

  var listing = Listing {}
  listing.add_list(:dam, @dam, @date_order, period, edition)
  listing.add_list(:river, @river, @date_order, period, edition)
  listing
}

pub spec fn Listing.rows(self) -> Int {
  @entries.size + @unreadable.size + @outside.size + @headings.size
}

pub spec fn filled_lines(lines: [Str]) -> Int { lines.count(line => not line.is_blank()) }

// A row that can be read, and is of this period, is an entry. Any other is shown as it was pasted,
// unless it's the heading.
pub spec fn has_every_row(
  listing: Listing,
  side: Side,
  lines: [Str],
  order: DateOrder,
  period: Period,
  edition: Edition,
) -> Bool {
  every index in 0..lines.size {
    line = lines[index]
    if line.is_blank() or (is_heading(line) and filled_lines(lines[..index]) == 0) {
      true
    } else if read_row(side, line, order, edition: edition) returns entry {
      if period.covers(entry) {
        entry.side == side and listing.entries.has(entry)
      } else {
        any row in listing.outside {
          row.side == side and row.line_number == index + 1 and row.text == line
        }
      }
    } else {
      any row in listing.unreadable {
        row.side == side and row.line_number == index + 1 and row.text == line
      }
    }
  }
}

// Taking a row for a heading is a guess, so its words are kept for the return to show.
spec fn keeps_heading(headings: [Heading], side: Side, lines: [Str]) -> Bool {
  every index in 0..lines.size {
    line = lines[index]
    if not line.is_blank() and is_heading(line) and filled_lines(lines[..index]) == 0 {
      any heading in headings { heading.side == side and heading.text == line }
    }
  }
}

fn Listing.add_list(
  edit self,
  side: Side,
  text: Str,
  order: DateOrder,
  period: Period,
  edition: Edition,
) {
  claim @rows() == old @rows() + filled_lines(text.lines())
  claim @headings.size <= old @headings.size + 1
  claim keeps_heading(@headings, side, text.lines())
  claim has_every_row(self, side, text.lines(), order, period, edition)
  claim every entry in @entries { period.covers(entry) or (old @entries).has(entry) }
  claim every entry in old @entries { @entries.has(entry) }
  claim every row in old @unreadable { @unreadable.has(row) }
  claim every row in old @outside { @outside.has(row) }
  claim every heading in old @headings { @headings.has(heading) }

  lines = text.lines()
  var is_first = true
  for index, line in lines {
    invariant @headings.size <= old @headings.size + (if is_first { 0 } else { 1 })
    invariant is_first == (filled_lines(lines[..index]) == 0)
    invariant has_every_row(self, side, lines[..index], order, period, edition)
    invariant every entry in @entries { period.covers(entry) or (old @entries).has(entry) }
    invariant keeps_heading(@headings, side, lines[..index])

    if line.is_blank() { continue }
    if is_first and is_heading(line) {
      @headings.push(Heading { side, text: line })
    } else {
      @add_row(side, index + 1, line, order, period, edition)
    }

    is_first = false
  }
}

fn Listing.add_row(
  edit self,
  side: Side,
  line_number: Int,
  text: Str,
  order: DateOrder,
  period: Period,
  edition: Edition,
) {
  entry = read_row(side, text, order, edition: edition) catch fault {
    return @unreadable.push(Unreadable { side, line_number, text, fault })
  }

  if period.covers(entry) {
    @add_entry(entry)
  } else {
    @outside.push(Outside { side, line_number, text })
  }
}

fn Listing.add_entry(edit self, take entry: Entry) {
  claim @entries.has(old entry) and @entries.size == old @entries.size + 1
  claim every other in old @entries { @entries.has(other) }
  claim every other in @entries { other.at == old entry.at or (old @entries).has(other) }
  claim identical(self, Listing { ..old self, entries: @entries })

  while @entries.has(entry) {
    invariant entry == old entry or @entries.has(old entry)

    entry.repeat += 1
  }

  @entries.add(entry)
}

// A row with a colon or a digit may have a time or a change, so it's never taken for a heading.
// The 3 in m3/s doesn't count.
fn is_heading(line: Str) -> Bool {
  plain = unicode.trim(line).replace("\"", "").lower_ascii()
  if plain.replace("m3", "").bytes.any(byte => byte is '0'..='9' | ':') { return false }
  heading_words.any(word => plain.starts_with(word))
}

fn read_row(side: Side, line: Str, order: DateOrder, edition: Edition = :current) -> Entry {
  claim if succeeds { result.side == side }

  row = split_row(line)
  if row.size < 2 { fail Fault.no_columns }

  // A spreadsheet may have the date and the time in a column each.
  time_cells = if row[0].has(':') { 1 } else { 2 }
  at = read_time(row[..time_cells].join(" "), order) else fail Fault.bad_time
  match side {
    :dam => read_operation(at, row[time_cells..], line, edition)
    :river => read_river_change(at, row[time_cells..], line, edition)
  }
}

// Where a space follows the comma before it, 1,250 may be one number and not two cells.
fn is_cut_short(cell: Str, line: Str, edition: Edition) -> Bool {
  if read_flow(cell) is none { return false }
  if edition == :current and separator_of(line) == ',' and has_decimal_point(cell) { return false }
  pieces = line.split(',').list()
  for index in 1..pieces.size {
    space = pieces[index - 1].strip_suffix(cell) else continue
    next = pieces[index].bytes.first() else continue
    if not space.is_empty() and space.is_blank() and next.is_digit() { return true }
  }

  false
}

// A point before exactly three digits may only mark off the thousands, as in 1.250,5.
fn has_decimal_point(number: Str) -> Bool {
  (_, some(rest)) = number.cut('.') else return false
  (rest.bytes.find_where(byte => not byte.is_digit()) else rest.size) != 3
}

// A row begins with its date, so the first separator in it is the real one.
fn separator_of(line: Str) -> u8? { line.bytes.first_where(byte => byte is '\t' | ',' | ';') }

// Each line is read by itself, so that a stray quote can't swallow the rows below it.
fn split_row(line: Str) -> List<Text> {
  byte = separator_of(line) else fail Fault.no_columns
  separator = csv.Separator.of(byte) else panic("those are all separators")
  leniency = csv.Leniency { quotes: :allow_stray, trim_around_quotes: true }
  rows = csv.rows(csv.repair(line, separator, leniency), separator) catch _ {
    fail Fault.unclosed_quote
  }

  rows.flat_map(row => row.map(cell => Text(unicode.trim(cell))))
}

fn read_operation(at: Minute, row: [Text], line: Str, edition: Edition) -> Entry {
  plant = row.first() else fail Fault.no_plant
  if plant.is_empty() or read_flow(plant) is not none { fail Fault.no_plant }
  change = read_change(row.get(1) else "")
  remark = read_remark(row)
  if is_cut_short(row[1], line, edition) { fail Fault.bad_change }
  Entry { side: :dam, at, change, plant, remark }
}

fn read_river_change(at: Minute, row: [Text], line: Str, edition: Edition) -> Entry {
  (change_cell, flow_cell) = (row.first() else "", row.get(1) else "")
  if is_cut_short(change_cell, line, edition) { fail Fault.bad_change }
  change = read_change(change_cell)
  if is_cut_short(flow_cell, line, edition) { fail Fault.bad_flow }
  flow_after = read_flow_after(flow_cell, change)
  Entry { side: :river, at, change, flow_after, remark: read_remark(row) }
}

fn read_change(cell: Str) -> Flow {
  change = read_flow(cell) else fail Fault.bad_change
  if change == 0 { fail Fault.zero_change }
  change
}

fn read_flow_after(cell: Str, change: Flow) -> Flow? {
  if cell.is_empty() { return none }
  flow = read_flow(cell) else fail Fault.bad_flow
  if flow < 0 or flow < change { fail Fault.impossible_flow }
  flow
}

// In either list, the remark is whatever follows the first two cells after the time.
fn read_remark(row: [Text]) -> Text {
  rest = row[min(2, row.size)..]
  for index, cell in rest {
    // Further along, a number is only taken for a change if it begins with something like a sign.
    if read_flow(cell) is none { continue }
    if index == 0 or not cell[0].is_digit() { fail Fault.extra_number }
  }

  remark = rest.filter(cell => not cell.is_empty()).join(", ")
  if holds_another_row(remark) { fail Fault.extra_number }
  remark
}

// A row that's pasted on to the end of another shows as a time, with a number in a later column.
fn holds_another_row(remark: Str) -> Bool {
  with_commas = remark.replace("\t", ",").replace(";", ",")
  pieces = with_commas.split(',').list()
  position = pieces.find_where(piece => has_clock(piece)) else return false
  pieces[position + 1..].any(piece => read_flow(unicode.trim(piece)) is not none)
}

fn has_clock(text: Str) -> Bool {
  for at in 2..text.size {
    if text[at - 2].is_digit() and text[at - 1] == ':' and text[at].is_digit() { return true }
  }

  false
}
