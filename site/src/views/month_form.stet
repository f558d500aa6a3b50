// The dialog that asks which month to start.
import locale
import time { YearMonth }
import widgets/dialog
import ../desk
import ../shelf
import ./paste_form

// The dialog is open while it has a month to offer.
var offered: YearMonth? = none

pub fn open() {
  today = locale.local_date(Clock.now()) else panic("the device's clock has no date")
  @offered = shelf.register.month_to_offer(today)
}

pub view MonthDialog() {
  if @offered is some(first) { <MonthForm first={first}/> }
}

view MonthForm(first: YearMonth) {
  var chosen = first
  live is_kept = shelf.register.returns.has(:month(@chosen))

  fn start() {
    is_new = not @is_kept
    if not desk.start_month(@chosen) { return }
    @offered = none
    if is_new { paste_form.open() }
  }

  <dialog.Dialog class="which" aria-label="Which month?" on.close={@offered = none}>
    <form on.submit={start()}>
      <h2>"Which month?"</h2>
      <div class="fields">
        <label>
          "Month"
          <select value={edit @chosen.month}>
            for index, name in time.month_names key index {
              <option value="{index + 1}">{name}</option>
            }
          </select>
        </label>
        <label>"Year" <input inputmode="numeric" required value={edit @chosen.year}/></label>
      </div>
      <p class="small-print" role="status">
        if @is_kept {
          "This month is in the register already."
        } else {
          "It takes the names and tuning of the return that's open."
        }
      </p>
      <footer>
        <button type="button" on.click={@offered = none}>"Cancel"</button>
        <button class="primary">
          if @is_kept { "Open this month" } else { "Start this month" }
        </button>
      </footer>
    </form>
  </dialog.Dialog>
}
