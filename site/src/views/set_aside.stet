// Part 4, which quotes the pasted rows that aren't entries.
import fields
import ../desk
import ../rules/entry { Side }
import ./paste_form
import ./schedule { Schedule, column }

data UnreadableRow { place: Text, text: Text, fault: Text }
UnreadableRow is fields.Fields

data OutsideRow { place: Text, text: Text }
OutsideRow is fields.Fields

fn place_of(side: Side, line_number: Int) -> Text { "{side.title}, line {line_number}" }

pub view RowsSetAside() {
  live columns = [
    column("place", "Row"),
    column("text", "As pasted", cell_class: "pasted"),
    column("fault", "Fault"),
  ]
  live unreadable = desk.contents.unreadable.map(row => UnreadableRow {
    place: place_of(row.side, row.line_number),
    text: row.text,
    fault: row.fault.message,
  })

  live outside = desk.contents.outside.map(row => OutsideRow {
    place: place_of(row.side, row.line_number),
    text: row.text,
  })

  <h3 class="caption">"Unreadable rows"</h3>
  <Schedule label="Unreadable rows" rows={@unreadable} id_of={row => row.place} columns={@columns}/>
  if not @outside.is_empty() {
    <h3 class="caption">"Rows outside the month"</h3>
    <Schedule
      label="Rows outside the month"
      rows={@outside}
      id_of={row => row.place}
      columns={@columns[..2]}
    />
  }
  if not @unreadable.is_empty() or not @outside.is_empty() {
    <p class="nil screen-only">
      <button class="small" on.click={paste_form.open()}>"Correct the lists"</button>
    </p>
  }
  for heading in desk.listing.headings key heading.side {
    <p class="footnote small-print">
      "{heading.side.title}, first row, taken as a heading: "<q>{heading.text}</q>
    </p>
  }
}
