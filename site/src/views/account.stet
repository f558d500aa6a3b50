// The parts of the return that account for every pasted row.
import fields
import json
import ../desk
import ../rules/entry { Entry, Side }
import ../rules/fit { needs_remark }
import ../rules/matches { Match }
import ../rules/pairing { Pairing }
import ../rules/wording
import ./blank { GrowingBlank }
import ./brought_forward { BroughtForward }
import ./paste_form
import ./schedule { Schedule, column }

data AccountRow {
  list: Text,
  matched: Int,
  explained: Int,
  open: Int,
  entries: Int,
  open_because: List<Text>,
  unreadable: Int,
}

AccountRow is fields.Fields

fn account_row(side: Side) -> AccountRow {
  tally = desk.statement.tally(side)
  AccountRow {
    list: side.title,
    matched: tally.matched,
    explained: tally.explained,
    open: tally.open(),
    entries: tally.entries,
    open_because: [
      "{tally.proposed} proposed",
      "{tally.queried} queried",
      "{tally.unexplained} unexplained",
    ],
    unreadable: desk.contents.unreadable.count(row => row.side == side),
  }
}

pub view Account() {
  live columns = [
    column("list", "List"), column("matched", "Matched"), column("explained", "+ Explained"),
    column("open", "+ Open"), column("entries", "= Entries"),
    column("open_because", "Of those open"), column("unreadable", "Unreadable"),
  ]

  <Schedule
    label="Account"
    rows={Side.all.map(side => account_row(side))}
    id_of={row => row.list}
    columns={@columns}
  >
    view draw(row, field, text) {
      if field == "open_because" {
        for index, count in row.open_because key index {
          if index > 0 { ", " }
          <span class="count">{count}</span>
        }
      } else {
        "{text}"
      }
    }
  </Schedule>
  if not desk.brought_forward.is_empty() {
    <p class="heading small-print">
      "The log's count includes {desk.brought_forward.size.with_noun("entry", "entries")} brought forward."
    </p>
  }
}

data UnreadableRow { place: Text, text: Text, fault: Text }
UnreadableRow is fields.Fields

data OutsideRow { place: Text, text: Text }
OutsideRow is fields.Fields

fn place_of(side: Side, line_number: Int) -> Text { "{side.title}, line {line_number}" }

pub view RowsSetAside() {
  live columns = [
    column("place", "Row"),
    column("text", "As pasted", cell_class: "pasted"),
    column("fault", "Fault"),
  ]
  live unreadable = desk.contents.unreadable.map(row => UnreadableRow {
    place: place_of(row.side, row.line_number),
    text: row.text,
    fault: row.fault.message,
  })

  live outside = desk.contents.outside.map(row => OutsideRow {
    place: place_of(row.side, row.line_number),
    text: row.text,
  })

  <h3 class="caption">"Unreadable rows"</h3>
  <Schedule label="Unreadable rows" rows={@unreadable} id_of={row => row.place} columns={@columns}/>
  if not @outside.is_empty() {
    <h3 class="caption">"Rows outside the month"</h3>
    <Schedule
      label="Rows outside the month"
      rows={@outside}
      id_of={row => row.place}
      columns={@columns[..2]}
    />
  }
  if not @unreadable.is_empty() or not @outside.is_empty() {
    <p class="nil screen-only">
      <button class="small" on.click={paste_form.open()}>"Correct the lists"</button>
    </p>
  }
  for heading in desk.listing.headings key heading.side {
    <p class="heading small-print">
      "{heading.side.title}, first row, taken as a heading: "<q>{heading.text}</q>
    </p>
  }
}

data MatchRow {
  title: Text,
  first: Entry,
  began: Text,
  released: Text,
  recorded: Text,
  travel: Text,
  expected: Text,
  fit: Text,
  needs_remark: Bool,
  found: Match,
}

MatchRow is fields.Fields

fn match_row(pairing: Pairing) -> MatchRow {
  fit = pairing.fit
  MatchRow {
    title: pairing.title(),
    first: pairing.lines[0].entry,
    began: wording.day_and_clock(pairing.lines[0].at),
    released: wording.change(fit.released),
    recorded: wording.change(fit.recorded),
    travel: wording.span(fit.travel),
    expected: wording.span(fit.expected_travel),
    fit: if fit.is_within(desk.tuning) { "Within" } else { "Outside" },
    needs_remark: needs_remark(pairing.found, desk.tuning, desk.gauge_clock),
    found: pairing.found,
  }
}

pub view ConfirmedMatches() {
  live rows = desk.pairings.filter(it => it.is_confirmed).map(it => match_row(it))
  live columns = [
    column("title", "Entries"),
    column("began", "First move"),
    column("released", "Dam", numeric: true),
    column("recorded", "River", numeric: true),
    column("expected", "Should take", numeric: true),
    column("travel", "Took", numeric: true),
    column("fit", "Tolerance"),
    column("found.remark", "Remark"),
  ]

  // A row is known by its entries, since its title can change while a remark is being typed in it.
  <Schedule
    label="Confirmed matches"
    rows={@rows}
    id_of={row => json.encode(row.found.entries)}
    columns={@columns}
  >
    view draw(row, field, text) {
      if field == "found.remark" {
        <MatchRemark row={row}/>
      } else {
        if field == "began" { <BroughtForward entry={row.first}/> }
        <span class="figure">{text}</span>
      }
    }
  </Schedule>
}

view MatchRemark(row: MatchRow) {
  <div class="remark">
    <GrowingBlank
      key={row.found.entries.map(entry => desk.ledger.copies_of(entry))}
      aria-label="Remark on {row.title}"
      text={row.found.remark}
      on.fill={desk.set_match_remark(row.found.with_remark(value))}
    />
    if row.needs_remark { <p class="amiss">"No remark"</p> }
  </div>
}
