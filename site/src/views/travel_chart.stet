// Plots each match's travel time against the river's flow, over the tuning's curve and tolerance.
import ../desk
import ../rules/entry { cumec }
import ../rules/tuning { Tuning }
import ../rules/wording

// These are the edges of the plot, in the picture's units.
const left = 30
const right = 256
const top = 4
const bottom = 124

// The flow at the plot's right edge, and the time at its top.
data Scale { flow: Int, minutes: Int }

fn Scale.x(self, flow: Int) -> Int { left + (right - left) * flow / @flow }

// A match made by hand may be days late, and is drawn at the edge.
fn Scale.y(self, minutes: Int) -> Int {
  bottom - (bottom - top) * minutes.clamp(0, @minutes) / @minutes
}

fn Scale.curve(self, tuning: Tuning, minutes_late: Int) -> List<Text> {
  [0, tuning.low_flow * cumec, tuning.high_flow * cumec, @flow].map(flow => {
    "{@x(flow)},{@y(tuning.travel_time(flow) + minutes_late)}"
  })
}

pub view TravelChart() {
  tuning = desk.tuning
  highest_flow = max(tuning.high_flow * cumec, desk.pairings.map(it => it.fit.flow).max() else 0)
  scale = Scale {
    flow: highest_flow * 9 / 8,
    minutes: (tuning.slow_travel + tuning.time_tolerance) * 5 / 4,
  }

  band = scale.curve(tuning, tuning.time_tolerance)
    + scale.curve(tuning, -tuning.time_tolerance).reversed()

  <svg
    viewBox="0 0 260 140"
    role="img"
    aria-label="Travel time against river flow, with a dot for each match"
  >
    <polygon points={band.join(" ")}/>
    <polyline class="curve" points={scale.curve(tuning, 0).join(" ")}/>
    <polyline class="axes" points="{left},{top} {left},{bottom} {right},{bottom}"/>
    for index, minutes in [tuning.slow_travel, tuning.fast_travel] key index {
      <text x="{left - 4}" y="{scale.y(minutes) + 3}" text-anchor="end">"{minutes}"</text>
    }
    for flow in [tuning.low_flow, tuning.high_flow] {
      <text x="{scale.x(flow * cumec)}" y="{bottom + 13}" text-anchor="middle">"{flow}"</text>
    }
    <text x="{left + 4}" y="{top + 8}">"min"</text>
    <text x="{right}" y="{bottom - 4}" text-anchor="end">"river flow, m³/s"</text>
    for pairing in desk.pairings.sorted_by(it => it.is_confirmed) key pairing.title() {
      fit = pairing.fit
      <circle
        class.confirmed={pairing.is_confirmed}
        cx="{scale.x(fit.flow)}"
        cy="{scale.y(fit.travel)}"
        r="2.75"
      >
        <title>
          "{pairing.title()}: {wording.span(fit.travel)} at {wording.flow(fit.flow)} m³/s"
        </title>
      </circle>
    }
  </svg>
}
