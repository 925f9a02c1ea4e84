// Springtails and snails. Each is drawn at the origin, facing right.
import browser
import ./brush { Color, Pen, disc, outline, oval }
import ./critters { Critter }
import ./space { Level }

const shell_colors = [Color(0xe3a04b), Color(0xd9774f), Color(0xecc76a), Color(0xc98f86)]
const snail_skin = "#ecdcc0"

pub fn paint_critter(pen: Pen, level: Level, id: Int, critter: Critter, seconds: F64) {
  at = level.project(critter.place)
  phase = seconds + F64(id) * 1.7
  pen.save()
  pen.translate(at.x, at.y - 5.0)
  pen.scale(
    if level.project(critter.heading).x < 0.0 { -critter.size } else { critter.size },
    critter.size,
  )
  match critter.species {
    :springtail =>
      paint_springtail(pen, if critter.is_moving { (phase * 7.0).sin().abs() } else { 0.0 })
    :snail => {
      paint_snail_body(pen, phase)
      paint_shell(pen, shell_colors[id % shell_colors.size])
    }
  }

  pen.restore()
}

fn paint_springtail(pen: Pen, hop: F64) {
  oval(pen, 0.0, 2.0, 5.0, 1.5, "rgb(0 0 0 / 0.35)")
  pen.translate(0, -10.0 * hop)
  pen.begin_path()
  for x in [-2.0, 0.0, 2.0] {
    pen.move_to(x, 0)
    pen.line_to(x * 1.3, 2.4)
  }

  pen.move_to(6.5, -5.5)
  pen.line_to(4.5, -2)
  pen.line_to(8.5, -3.5)
  outline(pen, 0.7, "#f3ead6")
  oval(pen, -0.6, -1.0, 4.2, 2.0, "#fffaf0")
  disc(pen, 4.0, -1.4, 1.7, "#ffeccb")
}

fn paint_snail_body(pen: Pen, phase: F64) {
  head = 23.0 + 1.6 * (phase * 1.6).sin()
  oval(pen, 0.0, 3.0, 27.0, 4.5, "rgb(0 0 0 / 0.3)")
  pen.begin_path()
  pen.move_to(-28, 2)
  pen.quadratic_curve_to(-10, -9, 10, -8)
  pen.bezier_curve_to(head - 7.0, -9, head - 6.0, -19, head, -18)
  pen.bezier_curve_to(head + 8.0, -16, head + 3.0, 3, 13, 3)
  pen.fill_style = snail_skin
  pen.fill()

  for side in [-1.0, 1.0] {
    (x, y) = (head + 2.5 + side * 4.5 + 1.5 * (phase * 1.1 + side).sin(), -29.0 + side)
    pen.begin_path()
    pen.move_to(head + side, -16)
    pen.line_to(x, y)
    outline(pen, 1.7, snail_skin)
    disc(pen, x, y, 2.0, snail_skin)
    disc(pen, x + 0.4, y - 0.2, 1.1, "#2e2118")
  }
}

fn paint_shell(pen: Pen, color: Color) {
  groove = color.toward(Color(0x3d1e0c), 0.6).css()
  disc(pen, -4.0, -16.0, 15.0, color.css())
  outline(pen, 1.0, groove)
  pen.begin_path()
  for step in 0..=40 {
    (angle, radius) = (F64(step) * 0.34, F64(step) * 0.36)
    pen.line_to(-4.0 + radius * angle.cos(), -16.0 + radius * angle.sin())
  }

  outline(pen, 1.6, groove)
  oval(pen, -10.0, -25.0, 5.0, 2.2, "rgb(255 255 255 / 0.45)", angle: -0.6)
}
