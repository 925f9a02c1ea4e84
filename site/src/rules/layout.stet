// The jar's floor plan. The ground is one patch in the middle with four rings of patches round it,
// and the glass is a ring of panes, one above each patch of the outermost ring.
//
// A bearing is in degrees, clockwise as seen from above. In the room, 0 points at the window.
import math { tau }

pub const ring_count = 4
pub const patch_count = 61
pub const pane_count = 24
pub const degrees_per_pane = 15

// Two patches touch if their middles are less than this many patch widths apart.
const reach = 1.4

pub type Spot = Int where 0 <= it < patch_count
pub type Pane = Int where 0 <= it < pane_count

pub const spots: List<Spot> = List.filled_by(patch_count, spot => spot)

pub table ring_of(spot: Spot) -> Int {
  0       => 0
  1..=6   => 1
  7..=18  => 2
  19..=36 => 3
  else    => 4
}

pub fn bearing_of(spot: Spot) -> Int {
  ring = ring_of(spot)
  if ring == 0 { return 0 }
  first_in_ring = 1 + 3 * ring * (ring - 1)
  (spot - first_in_ring) * 60 / ring
}

pub fn spot_below(pane: Pane) -> Spot { patch_count - pane_count + pane }

// The patches that touch this one.
pub fn neighbors(spot: Spot) -> [Spot] { neighbor_table[spot] }

pub spec fn is_within_a_step(from: Spot, to: Spot) -> Bool { to == from or neighbors(from).has(to) }

const neighbor_table: List<List<Spot>> = spots.map(touching)

fn touching(spot: Spot) -> List<Spot> {
  spots.filter(other => other != spot and distance(spot, other) < reach)
}

fn distance(from: Spot, to: Spot) -> F64 {
  (near, far) = (F64(ring_of(from)), F64(ring_of(to)))
  angle = radians(F64(bearing_of(from) - bearing_of(to)))
  (near - far * angle.cos()).hypot(far * angle.sin())
}

pub fn radians(degrees: F64) -> F64 { degrees * tau / 360.0 }

const cosines: List<Int> = List.filled_by(360, degrees => {
  (100.0 * radians(F64(degrees)).cos()).round().to_int_clamped(-100, 100)
})

// How squarely one bearing faces another, from 100 if they agree to -100 if they're opposite.
pub fn facing(bearing: Int, toward: Int) -> Int { cosines[(bearing - toward).floor_mod(360)] }

// How far a patch lies toward a bearing, from 100 at that edge of the jar to -100 at the other.
pub fn lean(spot: Spot, toward: Int) -> Int {
  facing(bearing_of(spot), toward) * ring_of(spot) / ring_count
}
