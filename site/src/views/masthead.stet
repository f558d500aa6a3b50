// The return's title, and the boxes that say where and when it's for.
import ../desk
import ../rules/wording
import ./blank { Blank }
import ./declaration { Stamp }

pub view Masthead() {
  <header>
    <div>
      <p class="caption">"Monthly return of operations and river changes"</p>
      <h1>"Dam Release Reconciliation"</h1>
      <p class="month typed filled">{desk.period.title()}</p>
      <p class="small-print">
        "Every sudden rise and fall at the gauge is to be traced to an operation at the dam, or otherwise explained."
      </p>
    </div>
    <Stamp/>
  </header>
  <div class="boxes">
    <label>
      <span class="caption">"Station"</span>
      <Blank text={desk.contents.station} on.fill={desk.name_station(value)}/>
    </label>
    <label>
      <span class="caption">"Downstream gauge"</span>
      <Blank text={desk.contents.gauge} on.fill={desk.name_gauge(value)}/>
    </label>
    <div>
      <span class="caption">"Entries dated"</span>
      <span class="typed period">
        {wording.period(desk.ledger.entries.keys(), desk.gauge_clock) else "No entries"}
      </span>
    </div>
  </div>
}
