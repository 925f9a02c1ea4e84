// The brass lid, and the paper tag that counts the sealed days.
import browser
import math { pi, tau }
import ./brush { Pen, blend, disc, outline }
import ./motion { Motion }
import ./space { lid_lift, mouth_y, neck_radius, neck_y, on_plan, tilt }

const lid_radius: F64 = neck_radius + 7.0
const lid_depth = 30.0
const twine = "#c8a871"

// An open lid hovers over the jar, waiting to be put on.
pub fn paint_lid(pen: Pen, motion: Motion) {
  lifted = 1.0 - motion.lid
  pen.save()
  pen.translate(
    26.0 * lifted,
    mouth_y + 16.0 - lifted * (lid_lift + 4.0 * (motion.seconds * 1.4).sin()),
  )
  pen.rotate(0.11 * lifted)
  paint_rim(pen, motion.turn + 60.0 * motion.lid)
  paint_top(pen)
  pen.restore()
}

fn paint_rim(pen: Pen, turn: F64) {
  pen.begin_path()
  pen.ellipse(0, 0, lid_radius, lid_radius * tilt, 0, 0, pi)
  pen.line_to(-lid_radius, -lid_depth)
  pen.line_to(lid_radius, -lid_depth)
  pen.fill_style = blend(pen, (-lid_radius, 0.0), (lid_radius, 0.0), [
    "#8c6425", "#ecd08a", "#c1953f", "#a87b2f", "#7a541d",
  ])
  pen.fill()

  pen.begin_path()
  for degrees in 0..360 by 4 {
    ridge = on_plan(turn + F64(degrees), lid_radius - 1.0)
    if ridge.y < 0.0 { continue }
    pen.move_to(ridge.x, ridge.y * tilt - 6.0)
    pen.line_to(ridge.x, ridge.y * tilt - lid_depth + 6.0)
  }

  outline(pen, 1.5, "rgb(80 50 10 / 0.28)")
}

fn paint_top(pen: Pen) {
  pen.begin_path()
  pen.ellipse(0, -lid_depth, lid_radius, lid_radius * tilt, 0, 0, tau)
  pen.fill_style = blend(pen, (-lid_radius, -90.0), (lid_radius, 30.0), [
    "#d5ae5c", "#f7e5ad", "#d9b363", "#b98e3d",
  ])
  pen.fill()
  outline(pen, 2.0, "#f8e9b8")
  pen.begin_path()
  pen.ellipse(0, -lid_depth, lid_radius - 22.0, (lid_radius - 22.0) * tilt, 0, 0, tau)
  outline(pen, 2.0, "rgb(110 75 20 / 0.3)")
}

pub fn paint_tag(pen: Pen, sealed_days: Int, motion: Motion) {
  if motion.lid < 0.01 { return }
  pen.save()
  pen.global_alpha = motion.lid
  for drop in [0.0, 4.0] {
    pen.begin_path()
    pen.ellipse(0, neck_y + drop, neck_radius + 2.0, neck_radius * tilt, 0, 0, pi)
    outline(pen, 2.6, twine)
  }

  pen.translate(neck_radius - 4.0, neck_y + 14.0)
  pen.begin_path()
  pen.move_to(0, 0)
  pen.quadratic_curve_to(52, 14, 62, 62)
  outline(pen, 2.0, twine)
  pen.translate(62, 62)
  pen.rotate(-0.14 + 0.025 * (motion.seconds * 0.8).sin())
  paint_card(pen, sealed_days)
  pen.restore()
}

fn paint_card(pen: Pen, sealed_days: Int) {
  pen.begin_path()
  for (x, y) in [(-16, -12), (16, -12), (38, 12), (38, 92), (-38, 92), (-38, 12)] {
    pen.line_to(x, y)
  }

  pen.close_path()
  pen.fill_style = "#f7ecd2"
  pen.fill()
  outline(pen, 1.2, "#b99e6c")
  disc(pen, 0.0, 0.0, 4.0, "#9c7d4a")

  pen.fill_style = "#43321c"
  pen.text_align = :center
  pen.font = "bold 36px Georgia, 'Liberation Serif', serif"
  pen.fill_text(sealed_days.with_commas(), 0, 47, max_width: 66)
  pen.font = "italic 15px Georgia, 'Liberation Serif', serif"
  pen.fill_text(if sealed_days == 1 { "day" } else { "days" }, 0, 66)
  pen.fill_text("sealed", 0, 82)
}
