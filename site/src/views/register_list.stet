// The register of kept returns, which lies above the paper and isn't printed.
import fields
import widgets/dialog
import ../desk
import ../rules/monthly_return { Stamp }
import ../rules/period { Period }
import ../shelf
import ./backups { Backups }
import ./schedule { Schedule, column }

data Row { period: Period, title: Text, stamp: Stamp, open: Int }
Row is fields.Fields

fn may_delete(period: Period) -> Bool {
  await dialog.confirm(
    "Delete {period.title()}?",
    detail: "Its lists, decisions and signature will go, and Undo won't bring them back.",
    accept: "Delete it",
    is_destructive: true,
  )
}

action delete(period: Period) {
  skip if running

  if await may_delete(period) { desk.delete(period) }
}

pub view RegisterList() {
  live rows = shelf.register.listed().map(period => {
    kept = shelf.register.returns[period]
    Row {
      period,
      title: period.title(),
      stamp: kept.value.stamp(),
      open: kept.contents.ledger.open_count(),
    }
  })

  live columns = [
    column("title", "Return"), column("stamp", "Stamp"), column("open", "Open"),
    column("period", "Delete"),
  ]

  <section id="register" class="register screen-only" aria-label="Register">
    <header>
      <h2>"Register"</h2>
      if @rows.is_empty() { <p class="small-print">"No month is kept yet."</p> }
      <div class="backups"><Backups/></div>
    </header>
    <StorageWarnings/>
    if not @rows.is_empty() {
      <div class="rows">
        <Schedule label="Kept returns" rows={@rows} id_of={row => row.title} columns={@columns}>
          view draw(row, field, text) {
            match field {
              "title" => <button
                class="link"
                aria-label="Open {row.title}"
                aria-current={row.period == desk.period}
                on.click={desk.open(row.period)}
              >
                {row.title}
              </button>
              "stamp" => <span class="caption" data-stamp={row.stamp}>{row.stamp.label}</span>
              "period" => <button
                class="link"
                aria-label="Delete {row.title}"
                on.click={delete(row.period)}
              >
                "Delete"
              </button>
              else => "{text}"
            }
          }
        </Schedule>
      </div>
    }
  </section>
}

view StorageWarnings() {
  if shelf.is_damaged {
    <div class="alert warning" role="alert">
      "Some of what this browser had saved couldn't be read, and is missing from the register."
    </div>
  }
  if shelf.has_failed {
    <div class="alert warning" role="alert">
      <p>
        "Your latest changes aren't saved, and the browser may be full. Back up, then delete an old month."
      </p>
      <button class="small" on.click={desk.save_again()}>"Save again"</button>
    </div>
  }
}
