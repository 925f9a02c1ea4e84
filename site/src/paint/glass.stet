// The jar itself, which is painted in two parts, one behind its contents and one in front.
import browser
import math { pi, tau }
import ./brush { Pen, blend, outline, oval }
import ./space { floor_y, inner_radius, jar_radius, mouth_y, neck_radius, neck_y, shoulder_y, tilt }

pub fn trace_jar(pen: Pen) {
  pen.begin_path()
  pen.ellipse(0, 0, jar_radius, jar_radius * tilt, 0, 0, pi)
  pen.line_to(-jar_radius, shoulder_y)
  pen.bezier_curve_to(-jar_radius, neck_y + 20.0, -neck_radius, neck_y + 22.0, -neck_radius, neck_y)
  pen.ellipse(0, mouth_y, neck_radius, neck_radius * tilt, 0, pi, tau)
  pen.line_to(neck_radius, neck_y)
  pen.bezier_curve_to(neck_radius, neck_y + 22.0, jar_radius, neck_y + 20.0, jar_radius, shoulder_y)
  pen.close_path()
}

pub fn paint_far_glass(pen: Pen) {
  (edge, middle) = ("rgb(35 85 80 / 0.5)", "rgb(60 115 105 / 0.3)")
  trace_jar(pen)
  pen.fill_style =
    blend(pen, (-jar_radius, 0.0), (jar_radius, 0.0), [edge, middle, middle, middle, edge])
  pen.fill()
  oval(pen, 0.0, floor_y, inner_radius, inner_radius * tilt, "rgb(215 240 232 / 0.25)")
  outline(pen, 2.0, "rgb(255 255 255 / 0.3)")
}

pub fn paint_near_glass(pen: Pen) {
  trace_jar(pen)
  outline(pen, 7.0, "rgb(40 85 80 / 0.3)")
  outline(pen, 2.5, "rgb(240 255 250 / 0.8)")
  paint_gleam(pen, -180.0, 13.0, 0.4)
  paint_gleam(pen, -162.0, 4.0, 0.28)
  paint_gleam(pen, 189.0, 6.0, 0.3)

  pen.begin_path()
  pen.ellipse(0, neck_y, neck_radius, neck_radius * tilt, 0, 0, pi)
  outline(pen, 2.0, "rgb(255 255 255 / 0.35)")
  pen.begin_path()
  pen.ellipse(0, mouth_y, neck_radius, neck_radius * tilt, 0, 0, tau)
  outline(pen, 10.0, "rgb(170 210 200 / 0.6)")
  outline(pen, 3.0, "rgb(255 255 255 / 0.85)")
}

fn paint_gleam(pen: Pen, x: F64, width: F64, alpha: F64) {
  (clear, bright) = ("rgb(255 255 255 / 0)", "rgb(255 255 255 / {alpha})")
  pen.fill_style = blend(pen, (0.0, shoulder_y), (0.0, 20.0), [clear, bright, bright, clear, clear])
  pen.fill_rect(x - width / 2.0, shoulder_y, width, 20.0 - shoulder_y)
}
