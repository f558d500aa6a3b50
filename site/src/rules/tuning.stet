// How long water takes to reach the gauge, and how closely a match has to fit.
import ./entry { cumec, minutes_a_day }

// The travel times and the two spans are in minutes, and the flows are in whole m³/s.
pub data Tuning {
  low_flow: Int = 40,
  slow_travel: Int = 150,
  high_flow: Int = 300,
  fast_travel: Int = 70,
  time_tolerance: Int = 15,
  size_percent: Int = 15,
  blur: Int = 45,
}
  where 0 <= low_flow < high_flow <= max_flow
    and 1 <= fast_travel <= slow_travel <= minutes_a_day
    and 1 <= time_tolerance <= 90
    and 1 <= size_percent <= 50
    and 0 <= blur <= 180

const max_flow = 100_000

pub table Setting | least: Int | most: Int {
  low_flow        | 0          | max_flow - 1
  slow_travel     | 1          | minutes_a_day
  high_flow       | 1          | max_flow
  fast_travel     | 1          | minutes_a_day
  time_tolerance  | 1          | 90
  size_percent    | 1          | 50
  blur            | 0          | 180
}

pub fn Tuning.get(self, setting: Setting) -> Int {
  match setting {
    :low_flow => @low_flow
    :high_flow => @high_flow
    :slow_travel => @slow_travel
    :fast_travel => @fast_travel
    :time_tolerance => @time_tolerance
    :size_percent => @size_percent
    :blur => @blur
  }
}

// A travel time or a flow that passes its partner takes the partner along.
pub fn Tuning.adjusted(self, setting: Setting, wanted: Int) -> Tuning {
  claim result.get(setting) == wanted.clamp(setting.least, setting.most)
  claim every other: Setting {
    if other != setting and not pushes(self, setting, result.get(setting), other) {
      result.get(other) == @get(other)
    }
  }

  value = wanted.clamp(setting.least, setting.most)
  match setting {
    :low_flow => Tuning { ..self, low_flow: value, high_flow: max(@high_flow, value + 1) }
    :high_flow => Tuning { ..self, high_flow: value, low_flow: min(@low_flow, value - 1) }
    :slow_travel => Tuning { ..self, slow_travel: value, fast_travel: min(@fast_travel, value) }
    :fast_travel => Tuning { ..self, fast_travel: value, slow_travel: max(@slow_travel, value) }
    :time_tolerance => Tuning { ..self, time_tolerance: value }
    :size_percent => Tuning { ..self, size_percent: value }
    :blur => Tuning { ..self, blur: value }
  }
}

spec fn pushes(tuning: Tuning, setting: Setting, value: Int, other: Setting) -> Bool {
  match (setting, other) {
    (:low_flow, :high_flow) | (:fast_travel, :slow_travel) => value >= tuning.get(other)
    (:high_flow, :low_flow) | (:slow_travel, :fast_travel) => value <= tuning.get(other)
    else => false
  }
}

// The time falls in a straight line from the low flow to the high one, and is level beyond them.
pub fn Tuning.travel_time(self, flow: Int) -> Int {
  claim @fast_travel <= result <= @slow_travel
  claim if flow <= @low_flow * cumec { result == @slow_travel }
  claim if flow >= @high_flow * cumec { result == @fast_travel }

  (low, high) = (@low_flow * cumec, @high_flow * cumec)
  @slow_travel - (@slow_travel - @fast_travel) * (flow.clamp(low, high) - low) / (high - low)
}

pub proof fn more_water_is_never_slower(tuning: Tuning, flow: Int, higher_flow: Int) {
  require flow <= higher_flow
  claim tuning.travel_time(higher_flow) <= tuning.travel_time(flow)
}

// This stands in where the gauge's list gives no flow.
pub fn Tuning.middle_flow(self) -> Int { (@low_flow + @high_flow) * cumec / 2 }

expect Tuning {}.travel_time(105 * cumec) == 130
expect Tuning {}.adjusted(:fast_travel, 200) == Tuning { fast_travel: 200, slow_travel: 200 }
expect Tuning {}.adjusted(:high_flow, -5) == Tuning { low_flow: 0, high_flow: 1 }

test "any number can be given for any setting" (changes: List<(Setting, Int)>) {
  var tuning = Tuning {}
  for (setting, wanted) in changes { tuning = tuning.adjusted(setting, wanted) }
  expect tuning.travel_time(tuning.middle_flow()) >= 1
}
