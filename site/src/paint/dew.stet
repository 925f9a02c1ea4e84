// Mist and beads on the glass, and the drips that run down it.
import browser
import ../rules/layout { degrees_per_pane, pane_count }
import ../rules/units { Units }
import ../rules/water { heavy_beads }
import ../rules/world { World }
import ./brush { Color, Pen, Scatter, blend, disc, glow, mix, oval, ramp }
import ./space { Level, inner_radius, on_plan, shoulder_y, tilt }

const drip_seconds = 1.8

pub type Side = far | near

// `fallen` goes from 0 at the top of the glass to 1 at the ground.
data Drip { bearing: F64, fallen: F64 = 0.0 }

pub type Dew { beads: [Units; pane_count], drips: List<Drip> = [] }

pub fn Dew.new(world: World) -> Dew { Dew { beads: world.beads } }

// A pane that has suddenly lost much of its water has had it run down.
pub fn Dew.follow(edit self, world: World, seconds: F64) {
  for edit drip in @drips { drip.fallen += seconds / drip_seconds }
  @drips.retain(drip => drip.fallen < 1.0)
  for pane in 0..pane_count {
    if @beads[pane] - world.beads[pane] > heavy_beads / 3 {
      @drips.push(Drip { bearing: F64(pane * degrees_per_pane + world.beads[pane] % 11 - 5) })
    }
  }

  @beads = world.beads
}

pub fn Dew.paint(self, pen: Pen, ground: Level, side: Side) {
  for pane, units in @beads {
    if side_of(ground.turn + F64(pane * degrees_per_pane)) == side {
      paint_pane(pen, ground, pane, units)
    }
  }

  for drip in @drips {
    if side_of(ground.turn + drip.bearing) == side { paint_drip(pen, ground, drip) }
  }
}

fn side_of(bearing: F64) -> Side {
  if on_plan(bearing, 1.0).y > 0.0 { :near } else { :far }
}

fn paint_pane(pen: Pen, ground: Level, pane: Int, units: Units) {
  if units == 0 { return }
  bearing = ground.turn + F64(pane * degrees_per_pane)
  wetness = ramp(F64(units), 0.0, 1.3 * F64(heavy_beads))
  middle = on_plan(bearing, inner_radius)
  mist = if side_of(bearing) == :near { 0.12 } else { 0.26 }
  glow(
    pen,
    middle.x,
    shoulder_y + 85.0 + middle.y * tilt,
    26.0 + middle.y.abs() * 0.25,
    135.0,
    Color(0xf4fbff),
    mist * wetness,
  )

  var scatter = Scatter("beads", number: pane)
  for _ in 0..min(units / 7, 30) {
    place = on_plan(bearing + scatter.between(-8.0, 8.0), inner_radius)
    depth = scatter.between(0.0, 1.0) * scatter.between(0.5, 1.0)
    size = scatter.between(1.0, 2.1) * scatter.between(1.0, 1.2 + wetness)
    paint_bead(pen, place.x, mix(shoulder_y, ground.y - 20.0, depth) + place.y * tilt, size)
  }
}

fn paint_bead(pen: Pen, x: F64, y: F64, size: F64) {
  oval(pen, x, y + size * 0.25, size, size * 1.15, "rgb(25 70 85 / 0.3)")
  oval(pen, x, y, size * 0.85, size, "rgb(225 245 255 / 0.5)")
  disc(pen, x - size * 0.25, y - size * 0.35, size * 0.3, "#fff")
}

fn paint_drip(pen: Pen, ground: Level, drip: Drip) {
  place = on_plan(ground.turn + drip.bearing, inner_radius - 2.0)
  top = shoulder_y + 30.0 + place.y * tilt
  y = mix(top, ground.y + place.y * tilt, drip.fallen * drip.fallen)
  pen.fill_style =
    blend(pen, (0.0, top), (0.0, y), ["rgb(235 250 255 / 0)", "rgb(235 250 255 / 0.55)"])
  pen.fill_rect(place.x - 1.5, top, 3, y - top)
  paint_bead(pen, place.x, y, 5.0)
}
