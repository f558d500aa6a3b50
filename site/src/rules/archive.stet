// The register as the browser keeps it, which is one text with a line of JSON for each return.
//
// One text is saved whole or not at all, so two months never disagree. Its lines are remembered, so
// that work on one month doesn't wait for all the others to be written or read again.
import json
import ./monthly_return { Return }
import ./period { Period }
import ./register { Register, Returns }

pub data Archive {
  text: Text = "",
  register: Register = Register(),
  lines: Map<Period, Text> = Map(),
  is_damaged: Bool = false,
}

pub fn Archive.holding(self, register: Register) -> Archive {
  var lines = Map<Period, Text>()
  for period, kept in register.returns {
    is_unchanged = @register.returns.get(period) == kept
    lines[period] = if is_unchanged { @lines[period] } else { json.encode(kept.value) }
  }

  Archive { text: lines.values().join("\n"), register, lines }
}

// A line that's damaged takes no other return with it.
pub fn Archive.reading(self, text: Str) -> Archive {
  var returns: Returns = Map(), lines = Map<Period, Text>()
  saved_lines = text.lines()
  for line in saved_lines {
    kept = @return_in(line) else continue
    lines[kept.contents.period] = line
    returns[kept.contents.period] = kept
  }

  register = Register.of(returns) else return Archive { text, is_damaged: true }
  Archive { text, register, lines, is_damaged: lines.size != saved_lines.size }
}

fn Archive.return_in(self, line: Str) -> Frozen<Return>? {
  for period, known in @lines {
    if known == line { return @register.returns[period] }
  }

  Frozen.of(try json.try_decode<Return>(line))
}
