// A comma may divide two cells, begin a number's decimals or mark off its thousands. Where that's
// in doubt, the number isn't guessed at.

// A row begins with its date, so the first separator in it is the real one.
pub fn separator_of(line: Str) -> u8? { line.bytes.first_where(byte => byte is '\t' | ',' | ';') }

// Within a cell, 7,5 is 7.5 and 1,250.5 is 1250.5. Returns none for one such as 1,250, which could
// be either kind.
pub fn without_comma(number: Str) -> Text? {
  (whole, some(rest)) = number.cut(',') else return number
  if rest.find('.') == 3 { return "{whole}{rest}" }
  if rest.size == 3 and whole.to_int() != 0 { return none }
  "{whole}.{rest}"
}

// Whether a cell may be just the first part of a number that goes on after a comma.
pub fn may_be_cut_short(cell: Str, line: Str) -> Bool {
  if separator_of(line) == ',' and ends_in_decimals(cell) { return false }
  runs_into_digits(cell, line)
}

// A point before exactly three digits may only mark off the thousands, as in 1.250,5.
fn ends_in_decimals(number: Str) -> Bool {
  (_, some(rest)) = number.cut('.') else return false
  (rest.bytes.find_where(byte => not byte.is_digit()) else rest.size) != 3
}

// The comma before the cell has a space after it, and the next has a digit, as in ", 1,250".
pub fn runs_into_digits(cell: Str, line: Str) -> Bool {
  if cell.is_empty() { return false }
  pieces = line.split(',').list()
  for index in 1..pieces.size {
    space = pieces[index - 1].strip_suffix(cell) else continue
    next = pieces[index].bytes.first() else continue
    if not space.is_empty() and space.is_blank() and next.is_digit() { return true }
  }

  false
}
