// Part 3, which numbers the entries that are in no match, each with a place for its explanation.
import fields
import json
import ../desk
import ../picks
import ../rules/hints { hint_for }
import ../rules/note { Reason, reasons_for }
import ../rules/statement { Line }
import ../rules/wording
import ./blank { Blank }
import ./brought_forward { BroughtForward }
import ./remark_box { RemarkBox }
import ./schedule { Schedule, column }

data Exception { line: Line, hint: Text? }
Exception is fields.Fields

pub view Exceptions() {
  live rows = desk.statement.lines
    .filter(line => line.standing.is_exception)
    .map(line => Exception {
      line,
      hint: hint_for(line, desk.statement.lines, desk.tuning, desk.gauge_clock),
    })

  live columns = [
    column("line.exception", "No."), column("line.entry.side", "Entry"),
    column("hint", "Particulars"), column("line.note.reason", "Reason"),
    column("line.note.remark", "Remark"), column("line.standing", "Standing"),
  ]

  // A row is known by its entry, since its number can change while a remark is being typed in it.
  <Schedule
    label="Exceptions"
    rows={@rows}
    id_of={row => json.encode(row.line.entry)}
    columns={@columns}
  >
    view draw(row, field, _) {
      line = row.line
      match field {
        "line.exception" => <b class="exception-number" data-tone={line.standing}>
          "{line.exception else 0}"
        </b>
        "line.entry.side" => <Whereabouts line={line}/>
        "hint" => <Particulars row={row}/>
        "line.note.reason" => <ReasonField line={line}/>
        "line.note.remark" => <RemarkField line={line}/>
        else => <span class="caption" data-tone={line.standing}>{line.standing.label}</span>
      }
    }
  </Schedule>
}

view Whereabouts(line: Line) {
  <span class="whereabouts">
    <button
      class="link"
      aria-label="Find {line.reference()} in Part 1"
      on.click={picks.go_to(line)}
    >
      {line.reference()}
    </button>
    " {wording.day_and_time(line.at)}"
  </span>
}

view Particulars(row: Exception) {
  entry = row.line.entry

  <div class="particulars">
    <BroughtForward entry={entry}/>
    <p>"{wording.entry(entry)} "<span class="small-print">{entry.remark}</span></p>
    if row.hint is some(hint) { <p class="hint">{hint}</p> }
  </div>
}

view ReasonField(line: Line) {
  reason: Reason? = line.note?.reason

  <select
    class="screen-only"
    aria-label="Reason for {line.reference()}"
    value={reason}
    on.change={desk.give_reason([line.entry], value)}
  >
    <option value="">"None given"</option>
    for choice in reasons_for(line.entry.side).filter(it => desk.period.allows(line.entry, it)) {
      <option value={choice.name}>{choice.label}</option>
    }
  </select>
  <span class="print-only">{reason?.label else ""}</span>
}

view RemarkField(line: Line) {
  note = line.note else return

  <RemarkBox is_missing={line.lacks_remark()} message="Needs a remark">
    <Blank
      key={desk.ledger.copies_of(line.entry)}
      class="remark"
      aria-label="Remark on {line.reference()}"
      text={note.remark}
      on.fill={desk.set_remark(line.entry, value)}
    />
  </RemarkBox>
}
