// The controls for travel times and tolerances.
import widgets/range_slider { Range }
import ../desk
import ../rules/tuning { Setting, Tuning }
import ./travel_chart { TravelChart }

// The slider reaches this many minutes, or an hour past the saved time if that's further.
const usual_longest_travel = 240

pub view Tuner() {
  // A slider reports no change if its drag is interrupted, though its thumb stays where it got to.
  fn settle() {
    if desk.tuning != desk.contents.tuning { desk.retune(desk.tuning) }
  }

  <aside aria-label="Tuning" on.pointercancel={settle()}>
    <div class="group">
      <h3 class="caption">"Travel time from dam to gauge"</h3>
      <TravelChart/>
      <TravelSlider/>
      <p>
        <NumberBox setting={:fast_travel} label="Travel time at high flow"/>" min at "
        <NumberBox setting={:high_flow} label="High flow"/>" m³/s or more"
      </p>
      <p>
        <NumberBox setting={:slow_travel} label="Travel time at low flow"/>" min at "
        <NumberBox setting={:low_flow} label="Low flow"/>" m³/s or less"
      </p>
    </div>
    <div class="group">
      <h3 class="caption">"Tolerance"</h3>
      <Dial setting={:time_tolerance} label="Early or late by" unit=" min"/>
      <Dial setting={:size_percent} label="Larger or smaller by" unit="%"/>
      <Dial setting={:blur} label="Moves blur within" unit=" min"/>
    </div>
    <div class="group screen-only">
      <p class="small-print">
        "Dashed lines are proposals, which change as you tune. Solid lines are confirmed, and stay."
      </p>
      <ConfirmAll/>
    </div>
  </aside>
}

pub view ConfirmAll() {
  <button disabled={desk.proposals.is_empty()} on.click={desk.confirm(desk.proposals)}>
    if desk.proposals.is_empty() {
      "No proposals to confirm"
    } else {
      "Confirm {desk.proposals.size.with_noun("proposal", "proposals")}"
    }
  </button>
}

view TravelSlider() {
  live saved = Range {
    low: desk.contents.tuning.fast_travel,
    high: desk.contents.tuning.slow_travel,
  }

  var travel = @saved
  live tried = desk.tuning.adjusted(:fast_travel, @travel.low).adjusted(:slow_travel, @travel.high)

  task follow_the_return {
    restart on @saved

    @travel = @saved
  }

  <div class="screen-only" on.input={desk.try_tuning(@tried)} on.change={desk.retune(@tried)}>
    <range_slider.Slider
      aria-label="Travel time"
      low_label="Fastest"
      high_label="Slowest"
      min={1}
      max={(@saved.high + 60).clamp(usual_longest_travel, Setting.slow_travel.most)}
      value={edit @travel}
    />
  </div>
}

view NumberBox(setting: Setting, label: Str) {
  <input
    class="typed screen-only"
    inputmode="numeric"
    aria-label={label}
    value={desk.tuning.get(setting)}
    on.change={desk.retune(desk.tuning.adjusted(setting, value))}
  />
  <span class="typed filled print-only">"{desk.tuning.get(setting)}"</span>
}

view Dial(setting: Setting, label: Str, unit: Str) {
  <div class="dial">
    {label}
    <span class="typed">"{desk.tuning.get(setting)}{unit}"</span>
    <input
      class="screen-only"
      type="range"
      aria-label={label}
      min="{setting.least}"
      max="{setting.most}"
      value={desk.tuning.get(setting)}
      on.input={desk.try_tuning(desk.tuning.adjusted(setting, value))}
      on.change={desk.retune(desk.tuning)}
    />
  </div>
}
