// Tells a tap on the picture from a drag that turns the jar.
import ../paint/space { Point, jar_radius }
import ../rules/layout { degrees_per_pane, radians }

// The near glass keeps up with the pointer.
const pane_width: F64 = jar_radius * radians(F64(degrees_per_pane))

// A press that wanders less than this is still a tap.
const tap_slack = 12.0

pub type Gesture {
  pub readonly pointer: Int,
  start: Point,
  turned: Int = 0,
  pub readonly is_tap: Bool = true,
}

pub fn Gesture.new(pointer: Int, start: Point) -> Gesture { Gesture { pointer, start } }

// Returns how many more panes the jar should turn clockwise.
pub fn Gesture.move_to(edit self, point: Point) -> Int {
  if (point - @start).length() > tap_slack { @is_tap = false }
  panes = ((@start.x - point.x) / pane_width).round().to_int_clamped(-999, 999)
  panes - replace(edit @turned, panes)
}
