// The jar's rules move in whole hours and whole panes. This glides between them, for the picture.
import ../rules/jar { Jar }
import ../rules/layout { degrees_per_pane }
import ../rules/weather { hours_a_day, weather_on }

// While days race by, the picture keeps to this hour, since day and night would flash.
const time_lapse_hour = 11.0

// A calm picture has no movement that's just for show, such as swaying fronds or falling rain.
pub data Manner { is_time_lapse: Bool = false, is_calm: Bool = false }

// `turn` is in degrees and `hour` is the time of day. `lid` and `blind` go from 0, when they're up,
// to 1.
pub data Motion { seconds: F64 = 0.0, turn: F64, hour: F64, lid: F64, blind: F64, sunniness: F64 }

pub fn Motion.new(jar: Jar) -> Motion {
  Motion {
    sunniness: min(1.0, F64(weather_on(jar.day(), jar.seed).sunshine) / 100.0),
    turn: F64(jar.setting.turn * degrees_per_pane),
    hour: F64(Int(jar.hour) % hours_a_day),
    lid: if jar.is_sealed() { 1.0 } else { 0.0 },
    blind: if jar.setting.shade == :bare { 0.0 } else { 1.0 },
  }
}

pub fn Motion.follow(edit self, jar: Jar, seconds: F64, manner: Manner) {
  goal = Motion(jar)
  hour = if manner.is_time_lapse { time_lapse_hour } else { goal.hour }
  if not manner.is_calm { @seconds += seconds }
  @turn += shortest_way(@turn, goal.turn, 360.0) * easing(12.0, seconds)
  @hour = (@hour + shortest_way(@hour, hour, 24.0) * easing(1.3, seconds) + 24.0) % 24.0
  @sunniness += (goal.sunniness - @sunniness) * easing(1.5, seconds)
  @lid += (goal.lid - @lid) * easing(7.0, seconds)
  @blind += (goal.blind - @blind) * easing(5.0, seconds)
}

// How much of the way that's left to go in this frame.
fn easing(speed: F64, seconds: F64) -> F64 { 1.0 - (-speed * seconds).exp() }

fn shortest_way(from: F64, to: F64, circle: F64) -> F64 {
  to - from - circle * ((to - from) / circle).round()
}
