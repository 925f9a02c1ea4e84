// The wall, the window, its blind and the sill that the jar stands on.
import browser
import ../rules/climate { Setting, Shade, Sill }
import ./brush { Color, Pen, Scatter, blend, disc, glow, mix }
import ./motion { Motion }
import ./outdoors { Sky }

// The wall and the sill go on this far, which is past the edge of any canvas.
const far = 5000.0

const window_side = 335.0
const window_top = -860.0
const window_bottom = -112.0
const sill_back = -88.0
const sill_front = 98.0

table wall_color(sill: Sill) -> Color {
  :north => Color(0x8fa9b3)
  :east  => Color(0xa9b79a)
  :south => Color(0xe0b877)
  :west  => Color(0xc9937f)
}

pub fn paint_room(pen: Pen, setting: Setting, sky: Sky, motion: Motion) {
  pen.fill_style = wall_color(setting.sill).css()
  pen.fill_rect(-far, -far, 2.0 * far, 2.0 * far)
  fill_window(pen, 32.0, "rgb(0 0 0 / 0.1)")
  fill_window(pen, 27.0, "#f6f1e4")
  fill_window(pen, 7.0, "#d9d1bd")

  pen.save()
  trace_window(pen, 0.0)
  pen.clip()
  sky.paint(pen, setting.sill)
  if motion.blind > 0.01 { paint_blind(pen, setting.shade, motion.blind) }
  pen.restore()

  paint_sill(pen)
  paint_sunlight(pen, setting, sky)
}

fn trace_window(pen: Pen, margin: F64) {
  pen.begin_path()
  side = window_side + margin
  pen.rect(-side, window_top - margin, 2.0 * side, window_bottom - window_top + 2.0 * margin)
}

fn fill_window(pen: Pen, margin: F64, color: Str) {
  trace_window(pen, margin)
  pen.fill_style = color
  pen.fill()
}

fn paint_blind(pen: Pen, shade: Shade, lowered: F64) {
  hem = mix(window_top, window_bottom - 34.0, lowered)
  (cloth, alpha) = if shade == :linen { (Color(0xd8c7a3), 0.93) } else { (Color(0xffffff), 0.5) }
  folds = pen.create_linear_gradient(-window_side, 0, window_side, 0)
  for i in 0..=18 {
    folds.add_color_stop(
      F64(i) / 18.0,
      cloth.toward(Color(0x6b5d48), 0.13 * F64(i % 2)).css(alpha: alpha),
    )
  }

  pen.fill_style = folds
  pen.fill_rect(-window_side, window_top, 2.0 * window_side, hem - window_top)

  thread = cloth.css(alpha: 0.8)
  for x in -330..=330 by 22 {
    disc(pen, F64(x), hem, 11.0, thread)
    if shade == :linen { continue }
    for row in 0..16 {
      disc(pen, F64(x), hem - 26.0 - F64(row * 44 + x.floor_mod(44)), 2.6, thread)
    }
  }
}

fn paint_sill(pen: Pen) {
  pen.fill_style = blend(pen, (0.0, sill_back), (0.0, sill_front), ["#b98d5e", "#d9b382"])
  pen.fill_rect(-far, sill_back, 2.0 * far, sill_front - sill_back)

  pen.fill_style = "rgb(110 70 35 / 0.12)"
  var grain = Scatter("grain")
  for _ in 0..70 {
    (x, y) = (grain.between(-1100.0, 800.0), grain.between(sill_back, sill_front))
    pen.fill_rect(x, y, grain.between(120.0, 520.0), grain.between(0.6, 1.8))
  }

  pen.fill_style = blend(pen, (0.0, sill_front), (0.0, sill_front + 90.0), ["#0006", "#0000"])
  pen.fill_rect(-far, sill_front, 2.0 * far, 90)
  pen.fill_style = "#9a6f45"
  pen.fill_rect(-far, sill_front, 2.0 * far, 22)
  pen.fill_style = "#ebcca0"
  pen.fill_rect(-far, sill_front - 1.0, 2.0 * far, 2)
}

// The jar's shadow falls away from the sun.
fn paint_sunlight(pen: Pen, setting: Setting, sky: Sky) {
  strength = sky.daylight * sky.sunniness * F64(setting.sill.sun * setting.shade.passes) / 8000.0
  slant = -(F64(setting.sill.sun_bearing) + sky.arc * 50.0)
  glow(pen, -slant, 5.0, 560.0, 92.0, Color(0xfff1c2), 0.8 * strength)
  glow(pen, slant, 26.0, 270.0, 76.0, Color(0x3a2a14), 0.7 * strength)
  glow(pen, 0.0, 10.0, 262.0, 92.0, Color(0x2a1c0e), 0.9)
}

// This goes over everything. The room never gets so dark that the jar can't be watched.
pub fn paint_nightfall(pen: Pen, sky: Sky) {
  if sky.daylight == 1.0 { return }
  darkness = 1.0 - sky.daylight
  shadow = pen.create_radial_gradient(0, -170, 130, 0, -170, 560)
  shadow.add_color_stop(0, Color(0x101838).css(alpha: 0.16 * darkness))
  shadow.add_color_stop(1, Color(0x0a102c).css(alpha: 0.66 * darkness))
  pen.fill_style = shadow
  pen.fill_rect(-far, -far, 2.0 * far, 2.0 * far)
}
