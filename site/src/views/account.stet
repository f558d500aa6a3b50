// Part 2, which counts each list's entries by how they stand.
import fields
import ../desk
import ../rules/entry { Side }
import ./schedule { Schedule, column }

data AccountRow {
  list: Text,
  matched: Int,
  explained: Int,
  open: Int,
  entries: Int,
  open_because: List<Text>,
  unreadable: Int,
}

AccountRow is fields.Fields

fn account_row(side: Side) -> AccountRow {
  tally = desk.statement.tally(side)
  AccountRow {
    list: side.title,
    matched: tally.matched,
    explained: tally.explained,
    open: tally.open(),
    entries: tally.entries,
    open_because: [
      "{tally.proposed} proposed",
      "{tally.queried} queried",
      "{tally.unexplained} unexplained",
    ],
    unreadable: desk.contents.unreadable.count(row => row.side == side),
  }
}

pub view Account() {
  live columns = [
    column("list", "List"), column("matched", "Matched"), column("explained", "+ Explained"),
    column("open", "+ Open"), column("entries", "= Entries"),
    column("open_because", "Of those open"), column("unreadable", "Unreadable"),
  ]

  <Schedule
    label="Account"
    rows={Side.all.map(side => account_row(side))}
    id_of={row => row.list}
    columns={@columns}
  >
    view draw(row, field, text) {
      if field == "open_because" {
        for index, count in row.open_because key index {
          if index > 0 { ", " }
          <span class="count">{count}</span>
        }
      } else {
        "{text}"
      }
    }
  </Schedule>
  if not desk.brought_forward.is_empty() {
    <p class="footnote small-print">
      "The log's count includes {desk.brought_forward.size.with_noun("entry", "entries")} brought forward."
    </p>
  }
}
