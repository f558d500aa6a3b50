// Reads each row of a pasted list as an entry or a heading, or says why it can't.
import csv
import unicode
import ./cells { DateOrder, read_flow, read_time }
import ./commas { may_be_cut_short, separator_of }
import ./entry { Entry, Flow, Minute, Side }

pub table Fault   | message: Str {
  unclosed_quote  | "A quotation mark is out of place."
  no_columns      | "No tab, comma or semicolon divides it into columns."
  bad_time        | "It doesn't begin with a real date and time, such as 2026-12-01 05:50."
  no_plant        | "The time isn't followed by the name of a turbine or gate, such as Unit 2."
  bad_change      | "The change isn't a plain number of m³/s, such as +42 or -7.5."
  zero_change     | "The change is zero, so it's neither a rise nor a fall."
  bad_flow        | "The flow afterward isn't a plain number of m³/s."
  impossible_flow | "The river's flow would be below zero before or after this change."
  extra_number    | "It has a number too many, so the change is in doubt."
}

pub type Reading = heading | entry(Entry) | unreadable(Fault)

// A line that isn't blank.
pub data PastedRow { side: Side, line_number: Int, text: Str, reading: Reading }

const heading_words: List<Text> = ["date", "time", "when"]

pub fn rows_in(side: Side, list: Str, order: DateOrder) -> List<PastedRow> {
  claim result.size == filled_lines(list.lines())
  claim result.count(row => row.reading is :heading) <= 1
  claim reads_every_line(result, side, list.lines(), order)

  lines = list.lines()
  var rows = List<PastedRow>()
  for index, line in lines {
    invariant rows.size == filled_lines(lines[..index])

    if line.is_blank() { continue }
    reading = reading_of(side, line, order, rows.is_empty())
    rows.push(PastedRow { side, line_number: index + 1, text: line, reading })
  }

  rows
}

pub spec fn filled_lines(lines: [Str]) -> Int { lines.count(line => not line.is_blank()) }

spec fn reads_every_line(rows: [PastedRow], side: Side, lines: [Str], order: DateOrder) -> Bool {
  every index in 0..lines.size {
    line = lines[index]
    line.is_blank() or any row in rows {
      row.side == side
        and row.line_number == index + 1
        and row.text == line
        and if is_heading(line) and filled_lines(lines[..index]) == 0 {
          row.reading is :heading
        } else if read_row(side, line, order) returns entry {
          entry.side == side and row.reading == :entry(entry)
        } else {
          row.reading is :unreadable(_)
        }
    }
  }
}

fn reading_of(side: Side, line: Str, order: DateOrder, is_first: Bool) -> Reading {
  if is_first and is_heading(line) { return :heading }
  entry = read_row(side, line, order) catch fault { return :unreadable(fault) }
  :entry(entry)
}

// A row with a colon or a digit may have a time or a change, so it's never taken for a heading.
// The 3 in m3/s doesn't count.
pub fn is_heading(line: Str) -> Bool {
  plain = unicode.trim(line).replace("\"", "").lower_ascii()
  if plain.replace("m3", "").bytes.any(byte => byte is '0'..='9' | ':') { return false }
  heading_words.any(word => plain.starts_with(word))
}

pub fn read_row(side: Side, line: Str, order: DateOrder) -> Entry {
  claim if succeeds { result.side == side }

  (at, row) = time_and_cells(line, order)
  match side {
    :dam => read_operation(at, row, line)
    :river => read_river_change(at, row, line)
  }
}

// Returns a row's time, and the cells that follow it.
pub fn time_and_cells(line: Str, order: DateOrder) -> (Minute, List<Text>) {
  var row = split_row(line)
  if row.size < 2 { fail Fault.no_columns }

  // A spreadsheet may have the date and the time in a column each.
  time_cells = if row[0].has(':') { 1 } else { 2 }
  at = read_time(row[..time_cells].join(" "), order) else fail Fault.bad_time
  row.remove_range(0, time_cells)
  (at, row)
}

// Each line is read by itself, so that a stray quote can't swallow the rows below it.
fn split_row(line: Str) -> List<Text> {
  byte = separator_of(line) else fail Fault.no_columns
  separator = csv.Separator.of(byte) else panic("those are all separators")
  leniency = csv.Leniency { quotes: :allow_stray, trim_around_quotes: true }
  rows = csv.rows(csv.repair(line, separator, leniency), separator) catch _ {
    fail Fault.unclosed_quote
  }

  rows.flat_map(row => row.map(cell => Text(unicode.trim(cell))))
}

fn read_operation(at: Minute, row: [Text], line: Str) -> Entry {
  plant = row.first() else fail Fault.no_plant
  if plant.is_empty() or read_flow(plant) is not none { fail Fault.no_plant }
  change = read_change(row.get(1) else "")
  remark = read_remark(row)
  if may_be_cut_short(row[1], line) { fail Fault.bad_change }
  Entry { side: :dam, at, change, plant, remark }
}

fn read_river_change(at: Minute, row: [Text], line: Str) -> Entry {
  (change_cell, flow_cell) = (row.first() else "", row.get(1) else "")
  if may_be_cut_short(change_cell, line) { fail Fault.bad_change }
  change = read_change(change_cell)
  if may_be_cut_short(flow_cell, line) { fail Fault.bad_flow }
  flow_after = read_flow_after(flow_cell, change)
  Entry { side: :river, at, change, flow_after, remark: read_remark(row) }
}

fn read_change(cell: Str) -> Flow {
  change = read_flow(cell) else fail Fault.bad_change
  if change == 0 { fail Fault.zero_change }
  change
}

fn read_flow_after(cell: Str, change: Flow) -> Flow? {
  if cell.is_empty() { return none }
  flow = read_flow(cell) else fail Fault.bad_flow
  if flow < 0 or flow < change { fail Fault.impossible_flow }
  flow
}

// In either list, the remark is whatever follows the first two cells after the time.
fn read_remark(row: [Text]) -> Text {
  rest = row[min(2, row.size)..]
  for index, cell in rest {
    // Further along, a number is only taken for a change if it begins with something like a sign.
    if read_flow(cell) is none { continue }
    if index == 0 or not cell[0].is_digit() { fail Fault.extra_number }
  }

  remark = rest.filter(cell => not cell.is_empty()).join(", ")
  if holds_another_row(remark) { fail Fault.extra_number }
  remark
}

// A row that's pasted on to the end of another shows as a time, with a number in a later column.
fn holds_another_row(remark: Str) -> Bool {
  with_commas = remark.replace("\t", ",").replace(";", ",")
  pieces = with_commas.split(',').list()
  position = pieces.find_where(piece => has_time_of_day(piece)) else return false
  pieces[position + 1..].any(piece => read_flow(unicode.trim(piece)) is not none)
}

fn has_time_of_day(text: Str) -> Bool {
  for at in 2..text.size {
    if text[at - 2].is_digit() and text[at - 1] == ':' and text[at].is_digit() { return true }
  }

  false
}
