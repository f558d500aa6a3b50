// Part 5, which lists the confirmed matches, each with its fit and a place for a remark.
import fields
import json
import ../desk
import ../rules/entry { Entry }
import ../rules/fit { needs_remark }
import ../rules/matches { Match }
import ../rules/pairing { Pairing }
import ../rules/wording
import ./blank { GrowingBlank }
import ./brought_forward { BroughtForward }
import ./remark_box { RemarkBox }
import ./schedule { Schedule, column }

data MatchRow {
  title: Text,
  first: Entry,
  began: Text,
  released: Text,
  recorded: Text,
  travel: Text,
  expected: Text,
  fit: Text,
  needs_remark: Bool,
  found: Match,
}

MatchRow is fields.Fields

fn match_row(pairing: Pairing) -> MatchRow {
  fit = pairing.fit
  MatchRow {
    title: pairing.title(),
    first: pairing.lines[0].entry,
    began: wording.day_and_time(pairing.lines[0].at),
    released: wording.change(fit.released),
    recorded: wording.change(fit.recorded),
    travel: wording.span(fit.travel),
    expected: wording.span(fit.expected_travel),
    fit: if fit.is_within(desk.tuning) { "Within" } else { "Outside" },
    needs_remark: needs_remark(pairing.found, desk.tuning, desk.gauge_clock),
    found: pairing.found,
  }
}

pub view ConfirmedMatches() {
  live rows = desk.pairings.filter(it => it.is_confirmed).map(it => match_row(it))
  live columns = [
    column("title", "Entries"),
    column("began", "First move"),
    column("released", "Dam", numeric: true),
    column("recorded", "River", numeric: true),
    column("expected", "Should take", numeric: true),
    column("travel", "Took", numeric: true),
    column("fit", "Tolerance"),
    column("found.remark", "Remark"),
  ]

  // A row is known by its entries, since its title can change while a remark is being typed in it.
  <Schedule
    label="Confirmed matches"
    rows={@rows}
    id_of={row => json.encode(row.found.entries)}
    columns={@columns}
  >
    view draw(row, field, text) {
      if field == "found.remark" {
        <MatchRemark row={row}/>
      } else {
        if field == "began" { <BroughtForward entry={row.first}/> }
        <span class="figure">{text}</span>
      }
    }
  </Schedule>
}

view MatchRemark(row: MatchRow) {
  <RemarkBox is_missing={row.needs_remark} message="No remark">
    <GrowingBlank
      key={row.found.entries.map(entry => desk.ledger.copies_of(entry))}
      aria-label="Remark on {row.title}"
      text={row.found.remark}
      on.fill={desk.set_match_remark(row.found.with_remark(value))}
    />
  </RemarkBox>
}
