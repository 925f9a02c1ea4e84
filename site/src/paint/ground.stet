// The layers of gravel and soil. Soil is darker where it's damper.
import browser
import math { pi }
import ../rules/layout { Spot, degrees_per_pane, pane_count, spot_below, spots }
import ../rules/world { World }
import ./brush { Color, Pen, Scatter, glow, outline, oval, ramp }
import ./space { Level, floor_y, gravel_y, ground_y, inner_radius, on_plan, place_of, tilt }

const dry_soil = Color(0xb89468)
const wet_soil = Color(0x2f1d13)
const pebble_colors: List<Text> = ["#b9b2a6", "#8f8b86", "#d9cfbd", "#a58f78", "#73767a", "#c9b49a"]

pub fn paint_ground(pen: Pen, world: World, turn: F64) {
  if world.gravel > 0 { paint_gravel(pen, world, turn) }
  if world.soil > 0 {
    paint_soil_side(pen, world, turn)
    paint_soil_top(pen, world, turn)
  }
}

pub fn paint_marker(pen: Pen, level: Level, spot: Spot) {
  point = level.project(place_of(spot))
  oval(pen, point.x, point.y, 27.0, 27.0 * tilt, "rgb(255 250 210 / 0.1)")
  outline(pen, 5.0, "rgb(0 0 0 / 0.35)")
  outline(pen, 2.5, "#fff6c4")
}

fn soil_color(moisture: Int) -> Color { dry_soil.toward(wet_soil, ramp(F64(moisture), 20.0, 90.0)) }

// Traces the side of a layer, as it's seen through the near glass.
fn trace_layer(pen: Pen, bottom: F64, top: F64) {
  pen.begin_path()
  pen.ellipse(0, bottom, inner_radius, inner_radius * tilt, 0, 0, pi)
  pen.ellipse(0, top - 1.0, inner_radius, inner_radius * tilt, 0, pi, 0, counterclockwise: true)
}

fn paint_gravel(pen: Pen, world: World, turn: F64) {
  top = gravel_y(world)
  trace_layer(pen, floor_y, top)
  pen.fill_style = "#4a4540"
  pen.fill()
  if world.soil == 0 { paint_gravel_top(pen, Level { y: top, turn }) }

  var scatter = Scatter("gravel")
  for row in 0..world.gravel * 2 {
    for column in 0..56 {
      place =
        on_plan(turn + (F64(column) + scatter.between(0.0, 0.8)) * 360.0 / 56.0, inner_radius - 3.0)
      y = floor_y - 9.5 * F64(row) - scatter.between(3.0, 7.0) + place.y * tilt
      size = scatter.between(8.0, 13.0)
      if place.y > 0.0 {
        paint_pebble(pen, place.x, y, size, squash: 0.3 + 0.7 * place.y / inner_radius)
      }
    }
  }

  if world.reservoir > 0 {
    fullness = min(1.0, F64(world.reservoir) / F64(world.reservoir_capacity()))
    trace_layer(pen, floor_y, floor_y + (top - floor_y) * fullness)
    pen.fill_style = "rgb(60 150 200 / 0.5)"
    pen.fill()
  }
}

fn paint_gravel_top(pen: Pen, level: Level) {
  oval(pen, 0.0, level.y, inner_radius, inner_radius * tilt, "#5d5751")
  var scatter = Scatter("loose gravel")
  for i in 0..420 {
    point = level.project(on_plan(F64(i) * 137.5, 192.0 * (F64(i) / 420.0).sqrt()))
    paint_pebble(pen, point.x, point.y, scatter.between(7.0, 12.0))
  }
}

// A pebble's size also picks its color and its slant.
fn paint_pebble(pen: Pen, x: F64, y: F64, size: F64, squash: F64 = 1.0) {
  color = pebble_colors[(size * 100.0).to_int_clamped(0, 9999) % pebble_colors.size]
  oval(pen, x, y, size * squash, size * 0.58, color, angle: (size * 40.0).sin() * 0.35)
  oval(pen, x - squash, y - size * 0.2, size * squash * 0.55, size * 0.2, "rgb(255 255 255 / 0.22)")
}

fn paint_soil_side(pen: Pen, world: World, turn: F64) {
  (bottom, top) = (gravel_y(world), ground_y(world))
  dampness = pen.create_linear_gradient(-inner_radius, 0, inner_radius, 0)
  for pane in 0..pane_count {
    place = on_plan(turn + F64(pane * degrees_per_pane), 1.0)
    color = soil_color(world.moisture_at(spot_below(pane))).toward(wet_soil, 0.3)
    if place.y > -0.01 {
      dampness.add_color_stop(ramp(place.x, -1.0, 1.0), color.css())
    }
  }

  trace_layer(pen, bottom, top)
  pen.fill_style = dampness
  pen.fill()

  var scatter = Scatter("grit")
  for i in 0..world.soil * 130 {
    place = on_plan(turn + scatter.between(0.0, 360.0), inner_radius - 2.0)
    y = scatter.between(top + 3.0, bottom - 2.0) + place.y * tilt
    size = scatter.between(0.8, 2.6)
    if place.y > 0.0 { oval(pen, place.x, y, size, size * 0.7, grit_color(i)) }
  }
}

fn grit_color(number: Int) -> Str {
  if number % 3 == 0 { "rgb(235 215 180 / 0.35)" } else { "rgb(20 10 5 / 0.3)" }
}

fn paint_soil_top(pen: Pen, world: World, turn: F64) {
  level = Level { y: ground_y(world), turn }
  pen.save()
  oval(
    pen,
    0.0,
    level.y,
    inner_radius,
    inner_radius * tilt,
    soil_color(world.mean_moisture()).css(),
  )
  pen.clip()
  for spot in spots {
    point = level.project(place_of(spot))
    moisture = world.moisture_at(spot)
    color = soil_color(moisture).toward(Color(0x5b93a8), ramp(F64(moisture), 100.0, 130.0))
    glow(pen, point.x, point.y, 48.0, 48.0 * tilt, color, 0.9)
  }

  var scatter = Scatter("crumbs")
  for i in 0..260 {
    point = level.project(
      on_plan(scatter.between(0.0, 360.0), inner_radius * scatter.between(0.0, 1.0).sqrt())
    )
    size = scatter.between(1.0, 3.0)
    oval(pen, point.x, point.y, size, size * 0.55, grit_color(i))
  }

  pen.restore()
}
