// Small helpers that all the painting shares.
import browser
import math { tau }
import ../rules/dice { Dice }

pub type Pen = CanvasRenderingContext2D

pub data Color { red: F64, green: F64, blue: F64 }

pub fn Color.new(hex: Int) -> Color {
  Color { red: F64(hex >> 16), green: F64((hex >> 8) & 255), blue: F64(hex & 255) }
}

pub fn Color.toward(self, other: Color, amount: F64) -> Color {
  Color {
    red: mix(@red, other.red, amount),
    green: mix(@green, other.green, amount),
    blue: mix(@blue, other.blue, amount),
  }
}

pub fn Color.css(self, alpha: F64 = 1.0) -> Text {
  "rgb({@red.round()} {@green.round()} {@blue.round()} / {alpha.to_fixed(3)})"
}

pub fn mix(from: F64, to: F64, amount: F64) -> F64 { from + (to - from) * amount }

// How far a value is from `low` to `high`, from 0 to 1.
pub fn ramp(value: F64, low: F64, high: F64) -> F64 {
  ((value - low) / (high - low)).clamp(0.0, 1.0)
}

// Irregularity that's the same in every frame, for the same name and number.
pub type Scatter { dice: Dice }

pub fn Scatter.new(name: Str, number: Int = 0) -> Scatter {
  Scatter { dice: Dice(u32.wrap(name.bytes.sum(byte => Int(byte))), number) }
}

pub fn Scatter.between(edit self, low: F64, high: F64) -> F64 {
  mix(low, high, F64(@dice.below(10_000)) / 10_000.0)
}

pub fn oval(pen: Pen, x: F64, y: F64, across: F64, down: F64, color: Str, angle: F64 = 0.0) {
  pen.fill_style = color
  pen.begin_path()
  pen.ellipse(x, y, across, down, angle, 0, tau)
  pen.fill()
}

pub fn disc(pen: Pen, x: F64, y: F64, radius: F64, color: Str) {
  oval(pen, x, y, radius, radius, color)
}

// An oval that fades to nothing at its edge.
pub fn glow(pen: Pen, x: F64, y: F64, across: F64, down: F64, color: Color, alpha: F64) {
  fade = pen.create_radial_gradient(0, 0, 0, 0, 0, 1)
  fade.add_color_stop(0, color.css(alpha: alpha))
  fade.add_color_stop(0.5, color.css(alpha: alpha * 0.6))
  fade.add_color_stop(1, color.css(alpha: 0.0))
  pen.save()
  pen.transform(across, 0, 0, down, x, y)
  pen.fill_style = fade
  pen.fill_rect(-1, -1, 2, 2)
  pen.restore()
}

// A gradient whose colors are evenly spaced.
pub fn blend(pen: Pen, from: (F64, F64), to: (F64, F64), colors: [Str]) -> CanvasGradient {
  gradient = pen.create_linear_gradient(from.0, from.1, to.0, to.1)
  for i, color in colors {
    gradient.add_color_stop(F64(i) / F64(colors.size - 1), color)
  }

  gradient
}

// Draws a line along the current path.
pub fn outline(pen: Pen, width: F64, color: Str) {
  pen.line_width = width
  pen.line_cap = :round
  pen.stroke_style = color
  pen.stroke()
}

// Paints something once, so that each frame only has to stamp it.
pub fn make_stamp(width: Int, height: Int, paint: fn(Pen)) -> HTMLCanvasElement {
  sharpness = 2
  canvas = document.create_element("canvas")
  canvas.width = width * sharpness
  canvas.height = height * sharpness
  if canvas.get_context("2d") is some(pen) {
    pen.scale(sharpness, sharpness)
    paint(pen)
  }

  canvas
}
