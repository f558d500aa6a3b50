// The return's title, and the boxes that say where and when it's for.
import widgets/toasts
import ../desk
import ../rules/gauge_clock { GaugeClock, most_minutes }
import ../rules/wording
import ./blank { Blank }
import ./declaration { RubberStamp }

pub view Masthead() {
  <header>
    <div>
      <p class="caption">"Monthly return of operations and river changes"</p>
      <h1>"Dam Release Reconciliation"</h1>
      <p class="month typed filled">{desk.period.title()}</p>
      <p class="small-print">
        "Every sudden rise and fall at the gauge is to be traced to an operation at the dam, or otherwise explained."
      </p>
    </div>
    <RubberStamp/>
  </header>
  <div class="boxes">
    <label>
      <span class="caption">"Station"</span>
      <Blank text={desk.contents.station} on.fill={desk.name_station(value)}/>
    </label>
    <label>
      <span class="caption">"Downstream gauge"</span>
      <Blank text={desk.contents.gauge} on.fill={desk.name_gauge(value)}/>
    </label>
    <GaugeClockBox/>
    <div>
      <span class="caption">"Entries dated"</span>
      <span class="typed date-range">
        {wording.date_range(desk.ledger.entries.keys(), desk.gauge_clock) else "No entries"}
      </span>
    </div>
  </div>
}

view GaugeClockBox() {
  fn enter(typed: Str) {
    if GaugeClock.read(typed) is some(clock) { return desk.set_gauge_clock(clock) }
    toasts.show(
      "The clock's figure has to be a whole number of minutes, from -{most_minutes} to {most_minutes}.",
      kind: :error,
    )
  }

  <label class="gauge-clock">
    <span class="caption">"Gauge clock fast by"</span>
    <span class="minutes">
      <Blank
        aria-label="Gauge clock fast by"
        aria-description="In minutes, and negative if it's slow"
        text="{desk.gauge_clock.fast_by}"
        on.fill={enter(value)}
      />
      <span class="small-print">"min (negative if slow)"</span>
    </span>
  </label>
}
