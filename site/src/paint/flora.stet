// Moss, ferns, fallen leaves and mold. Each is drawn to the size of its carbon.
import browser
import math { pi }
import ../rules/layout { Spot, radians }
import ../rules/plants { Plant }
import ../rules/world { Patch, World }
import ./brush { Color, Pen, Scatter, disc, glow, make_stamp, mix, outline, oval, ramp }
import ./space { Level, Point, inner_radius, on_plan, place_of }

// A plant is stamped in its healthy colors, and then over that in its withered ones.
type Foliage { healthy: HTMLCanvasElement, withered: HTMLCanvasElement }

pub type Stamps { cushions: List<Foliage>, frond: Foliage }

pub fn Stamps.new() -> Stamps {
  (brown, straw) = (Color(0x5e4a24), Color(0xd2b56a))
  greens = [0xa4d653, 0x7cc75a, 0xc0dc5c]
  Stamps {
    cushions: List.filled_by(greens.size, i => Foliage {
      healthy: make_stamp(90, 56, pen => draw_cushion(pen, i, Color(0x1c4a22), Color(greens[i]))),
      withered: make_stamp(90, 56, pen => draw_cushion(pen, i, brown, straw)),
    }),
    frond: Foliage {
      healthy: make_stamp(170, 250, pen => draw_frond(pen, Color(0x1f6636), Color(0x8fdd6b))),
      withered: make_stamp(170, 250, pen => draw_frond(pen, brown, straw)),
    },
  }
}

// A dome of tiny shoots, which are lighter toward the top.
fn draw_cushion(pen: Pen, number: Int, dark: Color, light: Color) {
  oval(pen, 45.0, 38.0, 37.0, 14.0, dark.css())
  var scatter = Scatter("cushion", number: number)
  for _ in 0..900 {
    (angle, reach) = (scatter.between(0.0, 2.0 * pi), scatter.between(0.0, 1.0).sqrt())
    lumpy = reach * (1.0 + 0.09 * (angle * 5.0 + F64(number) * 2.0).sin())
    x = 45.0 + 38.0 * lumpy * angle.cos()
    y = 37.0 + lumpy * angle.sin() * if angle > pi { 27.0 } else { 14.0 }
    pen.begin_path()
    pen.move_to(x, y)
    pen.line_to(x + (x - 45.0) * 0.05 + scatter.between(-1.0, 1.0), y - scatter.between(1.0, 4.0))
    outline(pen, 1.9, dark.toward(light, ramp(y + scatter.between(-13.0, 13.0), 56.0, 8.0)).css())
  }
}

// The frond rises from (40, 250), and arches to the right.
fn draw_frond(pen: Pen, dark: Color, light: Color) {
  pairs = 23

  // A shadow keeps fronds that overlap from running together.
  pen.shadow_color = "rgb(5 35 20 / 0.3)"
  pen.shadow_blur = 3
  var at = Point { x: 40.0, y: 250.0 }
  for i in 0..pairs {
    along = F64(i) / F64(pairs)
    heading = 80.0 * along * along
    next = at + on_plan(heading, mix(17.0, 7.0, along))
    pen.begin_path()
    pen.move_to(at.x, at.y)
    pen.line_to(next.x, next.y)
    outline(pen, mix(2.8, 0.9, along), dark.css())
    at = next
    if i < 3 { continue }
    length = 4.0 + 42.0 * min(0.35 + along * 2.2, (1.0 - along) * 1.25)
    draw_leaflet(pen, at, heading - 66.0, length, dark.toward(light, 0.35 + 0.65 * along))
    draw_leaflet(pen, at, heading + 66.0, length, dark.toward(light, 0.1 + 0.7 * along))
  }
}

fn draw_leaflet(pen: Pen, from: Point, heading: F64, length: F64, color: Color) {
  lobes = 8
  for i in 0..lobes {
    along = (F64(i) + 0.5) / F64(lobes)
    at = from + on_plan(heading, length * along)
    width = (1.5 + length * 0.1) * (1.05 - along * along * 0.8)
    oval(pen, at.x, at.y, width, 0.6 + length * 0.065, color.css(), angle: radians(heading))
  }
}

fn Foliage.stamp(self, pen: Pen, withering: F64, x: F64, y: F64, width: F64, height: F64) {
  pen.draw_image(@healthy, x, y, width, height)
  if withering == 0.0 { return }
  pen.global_alpha = withering
  pen.draw_image(@withered, x, y, width, height)
  pen.global_alpha = 1
}

fn withering_of(plant: Plant, moisture: Int) -> F64 {
  ramp(F64(max(plant.driest - moisture, moisture - plant.wettest)), -5.0, 10.0)
}

fn growth_of(plant: Plant, carbon: Int) -> F64 { (F64(carbon) / F64(plant.full_size)).sqrt() }

pub fn paint_moss(pen: Pen, stamps: Stamps, world: World, level: Level, spot: Spot) {
  (carbon, moisture) = (world.patches[spot].moss, world.moisture_at(spot))
  at = level.project(place_of(spot))
  var scatter = Scatter("moss", number: spot)
  width = scatter.between(70.0, 92.0) * growth_of(:moss, carbon)
  height = width * scatter.between(0.42, 0.58)
  cushion = stamps.cushions[spot % stamps.cushions.size]
  cushion.stamp(
    pen,
    withering_of(:moss, moisture),
    at.x - width / 2.0,
    at.y - height * 0.72,
    width,
    height,
  )
}

// `breeze` is a time in seconds, by which the fronds sway.
pub fn paint_fern(pen: Pen, stamps: Stamps, world: World, level: Level, spot: Spot, breeze: F64) {
  (carbon, moisture) = (world.patches[spot].fern, world.moisture_at(spot))
  at = level.project(place_of(spot))
  growth = growth_of(:fern, carbon)
  var scatter = Scatter("fern", number: spot)
  for i in 0..min(3 + carbon / 250, 10) {
    outward = on_plan(level.turn + F64(i + spot) * 137.5, 1.0).x

    // Fronds lean away from glass that they'd otherwise poke through.
    lean = outward * scatter.between(0.15, 0.65) - 0.3 * at.x / inner_radius
    size = growth * scatter.between(0.8, 1.5)
    pen.save()
    pen.translate(at.x, at.y)
    pen.rotate(lean + 0.014 * (breeze * 0.9 + F64(i + spot)).sin())
    pen.scale(size * if outward < 0.0 { -0.7 } else { 0.7 }, size)
    stamps.frond.stamp(pen, withering_of(:fern, moisture), -40.0, -250.0, 170.0, 250.0)
    pen.restore()
  }
}

const leaf_colors: List<Text> = ["#b5772f", "#8a5526", "#cf9a45"]

pub fn paint_debris(pen: Pen, level: Level, spot: Spot, patch: Patch) {
  var leaves = Scatter("leaves", number: spot), molds = Scatter("mold", number: spot)
  for i in 0..min(patch.litter / 12, 12) {
    at = level.project(somewhere_in(spot, edit leaves))
    oval(
      pen,
      at.x,
      at.y - 3.0,
      6.0,
      2.1,
      leaf_colors[i % leaf_colors.size],
      angle: leaves.between(-0.7, 0.7),
    )
  }

  for _ in 0..min(patch.mold / 15, 8) {
    at = level.project(somewhere_in(spot, edit molds))
    glow(pen, at.x, at.y - 8.0, 12.0, 8.0, Color(0xeef0ea), 0.8)
    disc(pen, at.x + 2.0, at.y - 11.0, 1.1, "#7d8a86")
  }
}

pub fn somewhere_in(spot: Spot, edit scatter: Scatter) -> Point {
  place_of(spot) + on_plan(scatter.between(0.0, 360.0), scatter.between(3.0, 19.0))
}
