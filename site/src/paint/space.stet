// Where things are in the picture. Its origin is the middle of the jar's base, y points down, and
// we look at the jar from a little above, with the window behind it.
import vectors
import ../rules/layout { Spot, bearing_of, radians, ring_of, spots }
import ../rules/world { World }

pub type Point = vectors.Vec2<F64>

pub const jar_radius = 208.0
pub const inner_radius = 201.0
pub const neck_radius = 158.0
pub const shoulder_y = -350.0
pub const neck_y = -432.0
pub const mouth_y = -462.0
pub const floor_y = -8.0

// An open lid hovers this far above the jar.
pub const lid_lift = 78.0

// A level circle looks this much less tall than it's wide.
pub const tilt = 0.34

const ring_width = 44.0

// The part of the picture that always shows, whatever the canvas's shape.
const frame_width = 560.0
const frame_height = 770.0
const frame_middle_y = -252.0

// How the picture fits a canvas, whose size is in CSS pixels.
pub data Camera { width: F64, height: F64 }

pub fn Camera.scale(self) -> F64 { min(@width / frame_width, @height / frame_height) }

pub fn Camera.origin(self) -> Point {
  Point { x: @width / 2.0, y: @height / 2.0 - frame_middle_y * @scale() }
}

pub fn Camera.to_picture(self, pixel: Point) -> Point { (pixel - @origin()) / @scale() }

pub fn is_on_lid(point: Point, is_sealed: Bool) -> Bool {
  middle_y = if is_sealed { mouth_y } else { mouth_y - lid_lift }
  point.x.abs() < neck_radius + 20.0 and (point.y - middle_y).abs() < 65.0
}

pub fn gravel_y(world: World) -> F64 { floor_y - 19.0 * F64(world.gravel) }

pub fn ground_y(world: World) -> F64 { gravel_y(world) - 22.0 * F64(world.soil) }

// A place on the floor plan, which has the window at the top.
pub fn on_plan(bearing: F64, radius: F64) -> Point {
  Point { x: radians(bearing).sin(), y: -radians(bearing).cos() } * radius
}

pub fn place_of(spot: Spot) -> Point {
  on_plan(F64(bearing_of(spot)), F64(ring_of(spot)) * ring_width)
}

// A level surface in a jar that has been turned by `turn` degrees.
pub data Level { y: F64, turn: F64 }

pub fn Level.project(self, place: Point) -> Point {
  turned = place.rotate(Point { x: radians(@turn).cos(), y: radians(@turn).sin() })
  Point { x: turned.x, y: @y + turned.y * tilt }
}

// The patch that's drawn at a point. There's some slack, since the ground looks thin from here.
pub fn Level.spot_at(self, point: Point) -> Spot? {
  place = Point { x: point.x, y: (point.y - @y) / tilt }.rotate(Point {
    x: radians(@turn).cos(),
    y: -radians(@turn).sin(),
  })

  if place.length() > jar_radius + ring_width { return none }
  spots.min_by(spot => (place_of(spot) - place).length_squared().to_int_clamped(0, 1_000_000))
}
