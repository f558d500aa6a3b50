// The two lists in facing columns, joined by slanting lines.
import icons { Icon }
import ../desk
import ../picks
import ../rules/entry { Side }
import ../rules/layout { Block, Row, Strand, Tie, lay_out, row_height }
import ../rules/statement { Line }
import ../rules/wording
import ./brought_forward { BroughtForward }

pub view Columns() {
  live blocks = lay_out(desk.statement.lines, desk.pairings)
  live largest = desk.statement.lines.map(line => line.entry.change.abs()).max() else 1

  <div class="heads caption">
    <span>"Date"</span>
    <span>"{Side.dam.title} "<small>"m³/s"</small></span>
    <span></span>
    <span>"{Side.river.title} "<small>"m³/s"</small></span>
  </div>
  if @blocks.is_empty() {
    <p class="nil small-print">
      "There are no entries yet. "
      <span class="screen-only">"Press Paste lists to enter the month's."</span>
    </p>
  }
  for block in @blocks key block.days[0].date {
    <DayBlock block={block} largest={@largest}/>
  }
}

view DayBlock(block: Block, largest: Int) {
  <div class="block" style.height="{block.height}px">
    for day in block.days key day.date {
      <div class="day" style.top="{day.top}px">
        <span><b>"{day.date.day}"</b>" {wording.month(day.date.month)}"</span>
      </div>
    }
    <svg viewBox="0 0 100 {block.height}" preserveAspectRatio="none" aria-hidden="true">
      for tie in block.ties key tie.pairing.title() { <Strands tie={tie} largest={largest}/> }
    </svg>
    for row in block.rows key row.line.reference() {
      <EntryRow row={row}/>
      // A knot follows its first row, so that the Tab key reaches it there.
      if block.ties.first_where(it => it.pairing.lines[0] == row.line) is some(tie) {
        <Knot tie={tie}/>
      }
    }
  </div>
}

// Under each line is a band of water, as wide as its share of the month's largest change.
view Strands(tie: Tie, largest: Int) {
  <g
    class="tie"
    class.confirmed={tie.pairing.is_confirmed}
    class.picked={picks.pairing == tie.pairing}
  >
    <g class="water">
      for index, strand in tie.strands key index {
        <StrandLine
          strand={strand}
          knot={tie.knot}
          width={4 + 18 * strand.entry.change.abs() / largest}
        />
      }
    </g>
    <g class="ink">
      for index, strand in tie.strands key index {
        <StrandLine strand={strand} knot={tie.knot} width={1}/>
      }
    </g>
  </g>
}

view StrandLine(strand: Strand, knot: Int, width: Int) {
  edge = if strand.entry.side == :dam { 0 } else { 100 }

  <line x1="{edge}" y1="{strand.level}" x2="50" y2="{knot}" stroke-width="{width}"/>
}

view Knot(tie: Tie) {
  pairing = tie.pairing

  <button
    id="knot-{pairing.lines[0].reference()}"
    class="plain knot"
    class.confirmed={pairing.is_confirmed}
    style.top="{tie.knot}px"
    aria-label="{pairing.lines[0].standing.label} {pairing.title()}"
    aria-pressed={picks.pairing == pairing}
    on.click={picks.review(pairing)}
  >
    if pairing.is_confirmed { <Icon name={icons.check}/> } else { "?" }
  </button>
}

view EntryRow(row: Row) {
  (line, entry) = (row.line, row.line.entry)

  <label
    class="entry typed"
    data-side={entry.side}
    data-standing={line.standing}
    style.top="{row.top}px"
    style.height="{row_height + 1}px"
  >
    <input
      class="screen-only"
      type="checkbox"
      id="tick-{line.reference()}"
      aria-label="Tick {line.reference()}"
      aria-description="{wording.day_and_time(line.at)}, {wording.entry(entry)}, {line.standing.name}"
      checked={picks.has(entry)}
      on.change={picks.toggle(line)}
      on.keydown.enter={picks.enter_slip(entry)}
    />
    <span class="reference">{line.reference()}</span>
    <span class="time">{wording.time_of_day(line.at)}</span>
    <span class="detail" title="{wording.detail(entry)} {entry.remark}">
      <BroughtForward entry={entry}/>
      "{wording.detail(entry)} "<i>{entry.remark}</i>
    </span>
    <b class="change">{wording.change(entry.change)}</b>
    <ExceptionFlag line={line}/>
  </label>
}

view ExceptionFlag(line: Line) {
  number = line.exception else return

  <span class="flag" title="Exception {number}: {line.standing.name}">
    <b class="exception-number">"{number}"</b>
    if line.note is some(note) and note.reason.tag_on(line.entry.side) is some(tag) {
      <span>" {tag}"</span>
    }
  </span>
}
